// Changing an inspection's plugging limit, and which condemned tubes it has room for.
import json { Json }
import server/http { Request, Response }
import server/verbs { Verbs }
import ./access { Engineer }
import ./inspections
import ./layout { Place }
import ./state { database, Inspection, State, TubeCount }
import ./tubes { Clearance, Plugging, Signature }

pub fn add_routes(edit router: http.Router<Text>) {
  router.with(
    inspections.bulk,
    group => group.write("POST /inspections/:id/plug-limit", post_limit),
  )
}

pub fn change_limit(edit state: State, id: Str, plug_limit: TubeCount, signed: Signature) {
  state.check_not_signed_off(id)
  inspection = state.inspection(id)
  cleared = state.count_cleared(id)
  if cleared < plug_limit { fill_room(edit state, id, plug_limit - cleared) }

  state.inspections.put(id, Inspection { ..inspection, plug_limit, limit_changed: signed })
}

// Clears the tubes that have waited longest, as many as there's room for.
fn fill_room(edit state: State, id: Str, room: Size) {
  line = state.places_with(id, :awaiting_approval).sorted_by(place => state.read_at(id, place))
  set_clearance(edit state, id, line.first_items(room), :within_limit)
}

fn set_clearance(edit state: State, id: Str, places: [Place], clearance: Clearance) {
  for place in places {
    :condemned(reading, _) = state.tube(id, place) else panic("only condemned tubes are in line")
    state.tubes.put((id, place), :condemned(reading, Plugging { clearance }))
  }
}

data NewLimit is Json { plug_limit: TubeCount }

fn post_limit(engineer: Engineer, request: Request, id: Str, new: NewLimit) -> Response {
  database.write(request, engineer.caller, (state, tx) => {
    access.check_engineer(tx)
    change_limit(edit state, id, new.plug_limit, access.signature(tx))
    http.json_of(200, inspections.view(state, id))
  })
}
