// The queue of tubes to test.
import json { Json }
import server/http { Request, Response }
import server/verbs { Verbs }
import ./access { Engineer, Technician }
import ./inspections
import ./layout { Place, Places }
import ./paging { Page, Paging }
import ./state { database, State }
import ./tubes { Reason }
import ./views { TubeView }

pub fn add_routes(edit router: http.Router<Text>) {
  router.with(inspections.bulk, group => group.write("POST /inspections/:id/sample", post_sample))
  router.read("GET /inspections/:id/queue", list)
}

// Queues the untested tubes among these places, and returns them.
pub fn enqueue(edit state: State, id: Str, places: [Place], reason: Reason) -> List<Place> {
  var added = List<Place>()
  for place in places {
    if state.tubes.get((id, place)) is some(:untested) {
      state.tubes.put((id, place), :queued(reason))
      added.push(place)
    }
  }

  added
}

pub fn add_sample(edit state: State, id: Str, places: [Place]) -> List<Place> {
  _ = state.inspection(id)
  for place in places { _ = state.tube(id, place) }

  enqueue(edit state, id, places, :sample)
}

data Sample is Json { tubes: Places }
data SampleView is Json { added: Int }

fn post_sample(engineer: Engineer, request: Request, id: Str, sample: Sample) -> Response {
  database.write(request, engineer.caller, (state, _) => {
    http.json_of(200, SampleView { added: add_sample(edit state, id, sample.tubes).size })
  })
}

fn list(_: Technician, request: Request, id: Str, wanted: Paging) -> Page<TubeView> {
  database.read(request, state => {
    _ = state.inspection(id)
    queued = state.tubes.all_by(it => it.queue).under(id)
    page = queued.page(wanted.from, wanted.limit, ((_, place), tube) => TubeView.of(place, tube))
    Page { items: page.items, next: page.next }
  })
}
