// Plugging the condemned tubes, one end at a time, and approving those beyond the limit.
import error
import json { Json }
import server/http { Created, Reply, Request, Response }
import server/verbs { Verbs }
import ./access { Engineer, Technician }
import ./inspections
import ./layout { Ordinal, Place, Places }
import ./line
import ./state { database, State, TubeKey }
import ./tubes { End, Plugging, PlugRefusal, Signature, Status, Tube }
import ./views { TubeView }

pub fn add_routes(edit router: http.Router<Text>) {
  router.read("GET /inspections/:id/plug-jobs", list_jobs)
  router.write("POST /inspections/:id/plugs", post_plug)

  router.with(inspections.bulk, group => {
    // allow(mass-assignment): a Place is only a row and a position, which the sender chooses.
    group.write("POST /inspections/:id/approvals", post_approval)
    group.write("DELETE /inspections/:id/approvals/:row/:position", delete_approval)
  })
}

// One end of one tube. It's both a job that's offered and a plug that's confirmed.
pub data Plug is Json { row: Ordinal, position: Ordinal, end: End }

fn Plug.place(self) -> Place { Place { row: @row, position: @position } }

// The tube is condemned and isn't awaiting approval, and this end of it has no plug yet.
spec fn is_open_job(state: State, id: Str, place: Place, end: End) -> Bool {
  state.tubes.row((id, place)) is some(:condemned(_, plugging))
    and plugging.clearance is not :awaited
    and (if end is :inlet { plugging.inlet } else { plugging.outlet }) is none
}

// Returns the jobs at one end, or at both. Half-plugged tubes come first, since one that's left so
// still leaks from its open end.
pub fn open_jobs(state: State, id: Str, only: End? = none) -> List<Plug> {
  claim succeeds
  claim if succeeds {
    every job: Plug {
      result.has(job)
        == (is_open_job(state, id, job.place(), job.end) and (only is none or only == job.end))
    }
  }

  claim if succeeds { result.all_distinct(job => job) }

  var jobs = List<Plug>()
  places = state.places_with(id, :half_plugged) + state.places_with(id, :to_plug)
  prove places.all_distinct(place => place)
  for done, place in places {
    invariant jobs.all_distinct(job => job)
    invariant every job in jobs {
      places[..done].has(job.place()) and is_open_job(state, id, job.place(), job.end)
    }

    invariant every job: Plug {
      if places[..done].has(job.place()) and is_open_job(state, id, job.place(), job.end) {
        jobs.has(job)
      }
    }

    :condemned(_, plugging) = state.tube(id, place) else panic("only condemned tubes are plugged")
    jobs += unconfirmed_ends(place, plugging)
  }

  jobs.filter(job => only is none or only == job.end)
}

fn unconfirmed_ends(place: Place, plugging: Plugging) -> List<Plug> {
  claim every job: Plug {
    result.has(job) == (job.place() == place and plugging.confirmation(job.end) is none)
  }

  claim result.all_distinct(job => job)

  End.all
    .filter(end => plugging.confirmation(end) is none)
    .map(end => Plug { row: place.row, position: place.position, end })
}

data JobSearch is http.Query { end: End? }
data JobsView is Json { items: List<Plug> }

fn list_jobs(_: Technician, request: Request, id: Str, wanted: JobSearch) -> JobsView {
  database.read(request, state => {
    _ = state.inspection(id)
    JobsView { items: open_jobs(state, id, wanted.end) }
  })
}

pub fn confirm(edit state: State, id: Str, place: Place, end: End, signed: Signature) {
  claim succeeds == (state.is_under_way(id) and is_open_job(old state, id, place, end))
  claim if succeeds { state.tubes.row((id, place))?.plug_at(end) == signed }

  // No other end of any tube gains or loses a plug.
  claim every key: TubeKey {
    every other: End {
      (succeeds and key.0 == id and key.1 == place and other == end)
        or state.tubes.row(key)?.plug_at(other) == (old state).tubes.row(key)?.plug_at(other)
    }
  }

  state.check_not_signed_off(id)
  _ = state.inspection(id)
  :condemned(reading, plugging) = state.tube(id, place) else fail error.conflict(
    "That tube isn't to be plugged. Check the row and position, and take out any plug that's there.",
    code: "wrong_tube",
  )

  confirmed = plugging.confirmed(end, signed) catch why { fail refusal(why) }
  state.tubes.put((id, place), :condemned(reading, confirmed))
}

fn refusal(why: PlugRefusal) -> error.Error {
  match why {
    :needs_approval => error.conflict("That tube needs an engineer's approval.", code: "{why}")
    :already_confirmed => error.conflict("That end is already confirmed.", code: "{why}")
  }
}

fn post_plug(caller: Technician, request: Request, id: Str, plug: Plug) -> Response {
  place = plug.place()
  database.write(request, caller, (state, tx) => {
    confirm(edit state, id, place, plug.end, access.signature(tx))
    Created(TubeView.at(state, id, place)).respond()
  })
}

pub fn approve(edit state: State, id: Str, places: [Place], signed: Signature) {
  claim succeeds
    == (state.is_under_way(id) and every place in places {
      (old state).tubes.row((id, place))?.status() == Status.awaiting_approval
    })

  // It clears the tubes that were named, and changes no other.
  claim if succeeds {
    every key: TubeKey {
      if key.0 == id and places.has(key.1) {
        (old state).tubes.row(key) is some(:condemned(reading, _))
          and state.tubes.row(key)
            == Tube.condemned(reading, Plugging { clearance: :approved(signed) })
      } else {
        state.tubes.row(key) == (old state).tubes.row(key)
      }
    }
  }

  state.check_not_signed_off(id)
  _ = state.inspection(id)
  for place in places {
    if state.tube(id, place).status() is not :awaiting_approval {
      fail error.conflict(
        "Row {place.row}, position {place.position} isn't awaiting approval.",
        code: "not_awaiting",
      )
    }
  }

  approved = Plugging { clearance: :approved(signed) }
  for place in places {
    invariant every key: TubeKey {
      state.tubes.row(key) == (old state).tubes.row(key)
        or ((old state).tubes.row(key) is some(:condemned(was, plugging))
          and plugging.clearance is :awaited
          and state.tubes.row(key) == Tube.condemned(was, approved))
    }

    :condemned(reading, _) = state.tube(id, place) else panic("only condemned tubes wait")
    state.tubes.put((id, place), :condemned(reading, approved))
  }
}

data Approval is Json { tubes: Places }

fn post_approval(engineer: Engineer, request: Request, id: Str, approval: Approval) -> Response {
  database.write(request, engineer.caller, (state, tx) => {
    access.check_engineer(tx)
    approve(edit state, id, approval.tubes, access.signature(tx))
    http.empty(204)
  })
}

// Sends an approved tube back to its place in the line, where the limit may have room for it.
pub fn take_back_approval(edit state: State, id: Str, place: Place) {
  claim succeeds
    == (state.is_under_way(id)
      and (old state).tubes.row((id, place)) is some(:condemned(_, plugging))
      and plugging is Plugging { clearance: :approved(_), inlet: none, outlet: none })

  // The tube loses only its approval, and any other can only be given room.
  claim every key: TubeKey {
    if succeeds and key.0 == id and key.1 == place {
      state.tubes.row(key) is some(:condemned(reading, plugging))
        and (old state).tubes.row(key)?.reading() == reading
        and plugging is Plugging { clearance: :awaited | :within_limit, inlet: none, outlet: none }
    } else {
      state.tubes.row(key) == (old state).tubes.row(key)
        or (key.0 == id and line.is_moved(old state, state, key, :awaited, :within_limit))
    }
  }

  claim line.clears_in_turn(old state, state, id)
  claim if succeeds and state.inspections.row(id) is some(terms) {
    state.count(id, :awaiting_approval) == 0 or state.count_cleared(id) >= terms.plug_limit
  }

  state.check_not_signed_off(id)
  plug_limit = state.inspection(id).plug_limit
  tube = state.tube(id, place)
  check_has_no_plug(tube)
  :condemned(reading, Plugging { clearance: :approved(_), .. }) =
    tube else fail error.conflict("That tube has no approval.", code: "not_approved")

  state.tubes.put((id, place), :condemned(reading, Plugging { clearance: :awaited }))
  cleared = state.count_cleared(id)
  if cleared < plug_limit { line.fill_room(edit state, id, plug_limit - cleared) }
}

pub fn check_has_no_plug(tube: Tube) {
  if tube.plug_at(:inlet) is not none or tube.plug_at(:outlet) is not none {
    fail error.conflict("That tube already has a plug in it.", code: "has_plug")
  }
}

fn delete_approval(
  engineer: Engineer,
  request: Request,
  id: Str,
  row: Ordinal,
  position: Ordinal,
) -> Response {
  place = Place { row, position }
  database.write(request, engineer.caller, (state, tx) => {
    access.check_engineer(tx)
    take_back_approval(edit state, id, place)
    http.json_of(200, TubeView.at(state, id, place))
  })
}
