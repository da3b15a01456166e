// Changing an inspection's plugging limit, and which condemned tubes it has room for.
import error
import json { Json }
import server/http { Request, Response }
import server/verbs { Verbs }
import ./access { Engineer }
import ./inspections
import ./layout { Place }
import ./state { database, Inspection, State, TubeCount }
import ./tubes { Clearance, Plugging, Signature, Status }

pub fn add_routes(edit router: http.Router<Text>) {
  router.with(
    inspections.bulk,
    group => group.write("POST /inspections/:id/plug-limit", post_limit),
  )
}

pub fn change_limit(edit state: State, id: Str, plug_limit: TubeCount, signed: Signature) {
  state.check_not_signed_off(id)
  inspection = state.inspection(id)
  cleared = state.count_cleared(id)
  if cleared <= plug_limit {
    fill_room(edit state, id, plug_limit - cleared)
  } else if plug_limit < inspection.plug_limit {
    withdraw_jobs(edit state, id, cleared - plug_limit)
  }

  state.inspections.put(id, Inspection { ..inspection, plug_limit, limit_changed: signed })
}

// Clears the tubes that have waited longest, as many as there's room for.
fn fill_room(edit state: State, id: Str, room: Size) {
  line = state.places_with(id, :awaiting_approval).sorted_by(place => state.read_at(id, place))
  set_clearance(edit state, id, line.first_items(room), :within_limit)
}

// Sends up to `excess` unapproved tubes back to wait, the last condemned first. One that's half
// plugged can't go back, and its other end mustn't be plugged beyond the limit.
fn withdraw_jobs(edit state: State, id: Str, excess: Size) {
  line = unapproved(state, id, :to_plug).sorted_by(place => state.read_at(id, place))
  if line.size < excess and not unapproved(state, id, :half_plugged).is_empty() {
    lowest = state.count_cleared(id) - line.size
    fail error.conflict(
      "A half-plugged tube would be beyond a limit under {lowest}. Confirm its other end first.",
      code: "half_plugged",
    )
  }

  set_clearance(edit state, id, line.last_items(excess), :awaited)
}

fn unapproved(state: State, id: Str, status: Status) -> List<Place> {
  state.places_with(id, status).filter(place => {
    state.tubes.get((id, place)) is some(:condemned(_, plugging))
      and plugging.clearance is :within_limit
  })
}

fn set_clearance(edit state: State, id: Str, places: [Place], clearance: Clearance) {
  for place in places {
    :condemned(reading, _) = state.tube(id, place) else panic("only condemned tubes are in line")
    state.tubes.put((id, place), :condemned(reading, Plugging { clearance }))
  }
}

data NewLimit is Json { plug_limit: TubeCount }

fn post_limit(engineer: Engineer, request: Request, id: Str, new: NewLimit) -> Response {
  database.write(request, engineer.caller, (state, tx) => {
    access.check_engineer(tx)
    change_limit(edit state, id, new.plug_limit, access.signature(tx))
    http.json_of(200, inspections.view(state, id))
  })
}
