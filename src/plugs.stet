// Plugging the condemned tubes, one end at a time.
import error
import json { Json }
import server/http { Created, Reply, Request, Response }
import server/verbs { Verbs }
import ./access { Technician }
import ./layout { Ordinal, Place }
import ./state { database, State }
import ./tubes { End, PlugRefusal, Signature }
import ./views { TubeView }

pub fn add_routes(edit router: http.Router<Text>) {
  router.read("GET /inspections/:id/plug-jobs", list_jobs)
  router.write("POST /inspections/:id/plugs", post_plug)
}

// One end of one tube. It's both a job that's offered and a plug that's confirmed.
pub data Plug is Json { row: Ordinal, position: Ordinal, end: End }

// Half-plugged tubes come first, since one that's left so still leaks from its open end.
pub fn open_jobs(state: State, id: Str) -> List<Plug> {
  var jobs = List<Plug>()
  for place in state.places_with(id, :half_plugged) + state.places_with(id, :to_plug) {
    :condemned(_, plugging) = state.tube(id, place) else panic("only condemned tubes are plugged")
    for end in End.all {
      if plugging.confirmation(end) is none {
        jobs.push(Plug { row: place.row, position: place.position, end })
      }
    }
  }

  jobs
}

data JobSearch is http.Query { end: End? }
data JobsView is Json { items: List<Plug> }

fn list_jobs(_: Technician, request: Request, id: Str, wanted: JobSearch) -> JobsView {
  database.read(request, state => {
    _ = state.inspection(id)
    JobsView {
      items: open_jobs(state, id).filter(job => wanted.end is none or wanted.end == job.end),
    }
  })
}

pub fn confirm(edit state: State, id: Str, place: Place, end: End, signed: Signature) {
  _ = state.inspection(id)
  :condemned(reading, plugging) = state.tube(id, place) else fail error.conflict(
    "That tube isn't to be plugged. Check the row and position, and take out any plug that's there.",
    code: "wrong_tube",
  )

  confirmed = plugging.confirmed(end, signed) catch why { fail refusal(why) }
  state.tubes.put((id, place), :condemned(reading, confirmed))
}

fn refusal(why: PlugRefusal) -> error.Error {
  match why {
    :already_confirmed => error.conflict("That end is already confirmed.", code: "{why}")
  }
}

fn post_plug(caller: Technician, request: Request, id: Str, plug: Plug) -> Response {
  place = Place { row: plug.row, position: plug.position }
  database.write(request, caller, (state, tx) => {
    confirm(edit state, id, place, plug.end, access.signature(tx))
    Created(TubeView.of(place, state.tube(id, place))).respond()
  })
}
