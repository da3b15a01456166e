// Plugging the condemned tubes, one end at a time.
import error
import json { Json }
import server/http { Created, Reply, Request, Response }
import server/verbs { Verbs }
import ./access { Technician }
import ./layout { Ordinal, Place }
import ./state { database, State, TubeKey }
import ./tubes { End, Plugging, PlugRefusal, Signature, Tube }
import ./views { TubeView }

pub fn add_routes(edit router: http.Router<Text>) {
  router.read("GET /inspections/:id/plug-jobs", list_jobs)
  router.write("POST /inspections/:id/plugs", post_plug)
}

// One end of one tube. It's both a job that's offered and a plug that's confirmed.
pub data Plug is Json { row: Ordinal, position: Ordinal, end: End }

fn Plug.place(self) -> Place { Place { row: @row, position: @position } }

// The tube is condemned and isn't awaiting approval, and this end of it has no plug yet.
spec fn is_open_job(state: State, id: Str, place: Place, end: End) -> Bool {
  state.tubes.row((id, place)) is some(:condemned(_, plugging))
    and plugging.clearance is not :awaited
    and (if end is :inlet { plugging.inlet } else { plugging.outlet }) is none
}

// Returns the jobs at one end, or at both. Half-plugged tubes come first, since one that's left so
// still leaks from its open end.
pub fn open_jobs(state: State, id: Str, only: End? = none) -> List<Plug> {
  claim succeeds
  claim if succeeds {
    every job: Plug {
      result.has(job)
        == (is_open_job(state, id, job.place(), job.end) and (only is none or only == job.end))
    }
  }

  claim if succeeds { result.all_distinct(job => job) }

  var jobs = List<Plug>()
  places = state.places_with(id, :half_plugged) + state.places_with(id, :to_plug)
  prove places.all_distinct(place => place)
  for done, place in places {
    invariant jobs.all_distinct(job => job)
    invariant every job in jobs {
      places[..done].has(job.place()) and is_open_job(state, id, job.place(), job.end)
    }

    invariant every job: Plug {
      if places[..done].has(job.place()) and is_open_job(state, id, job.place(), job.end) {
        jobs.has(job)
      }
    }

    :condemned(_, plugging) = state.tube(id, place) else panic("only condemned tubes are plugged")
    jobs += unconfirmed_ends(place, plugging)
  }

  jobs.filter(job => only is none or only == job.end)
}

fn unconfirmed_ends(place: Place, plugging: Plugging) -> List<Plug> {
  claim every job: Plug {
    result.has(job) == (job.place() == place and plugging.confirmation(job.end) is none)
  }

  claim result.all_distinct(job => job)

  End.all
    .filter(end => plugging.confirmation(end) is none)
    .map(end => Plug { row: place.row, position: place.position, end })
}

data JobSearch is http.Query { end: End? }
data JobsView is Json { items: List<Plug> }

fn list_jobs(_: Technician, request: Request, id: Str, wanted: JobSearch) -> JobsView {
  database.read(request, state => {
    state.check_has_inspection(id)
    JobsView { items: open_jobs(state, id, wanted.end) }
  })
}

pub fn confirm(edit state: State, id: Str, place: Place, end: End, signed: Signature) {
  claim succeeds == (state.is_under_way(id) and is_open_job(old state, id, place, end))
  claim if succeeds { state.tubes.row((id, place))?.confirmation(end) == signed }

  // No other end of any tube gains or loses a plug.
  claim every key: TubeKey {
    every other: End {
      (succeeds and key.0 == id and key.1 == place and other == end)
        or state.tubes.row(key)?.confirmation(other)
          == (old state).tubes.row(key)?.confirmation(other)
    }
  }

  state.check_not_signed_off(id)
  state.check_has_inspection(id)
  :condemned(reading, plugging) = state.tube(id, place) else fail error.conflict(
    "That tube isn't to be plugged. Check the row and position, and take out any plug that's there.",
    code: "wrong_tube",
  )

  confirmed = plugging.confirmed(end, signed) catch why { fail refusal(why) }
  state.tubes.put((id, place), :condemned(reading, confirmed))
}

fn refusal(why: PlugRefusal) -> error.Error {
  match why {
    :needs_approval => error.conflict("That tube needs an engineer's approval.", code: "{why}")
    :already_confirmed => error.conflict("That end is already confirmed.", code: "{why}")
  }
}

pub fn check_has_no_plug(tube: Tube) {
  if tube.confirmation(:inlet) is not none or tube.confirmation(:outlet) is not none {
    fail error.conflict("That tube already has a plug in it.", code: "has_plug")
  }
}

fn post_plug(caller: Technician, request: Request, id: Str, plug: Plug) -> Response {
  place = plug.place()
  database.write(request, caller, (state, tx) => {
    confirm(edit state, id, place, plug.end, access.signature(tx))
    Created(TubeView.at(state, id, place)).respond()
  })
}
