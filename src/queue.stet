// The queue of tubes to test, and the runs that technicians claim from it.
import error
import json { Json }
import server/http { Created, Reply, Request, Response }
import server/saved_state { Tx }
import server/verbs { Verbs }
import ./access { Engineer, Technician }
import ./inspections
import ./layout { Place, Places }
import ./paging { Page, Paging }
import ./state { database, plug_count, State, TubeKey }
import ./tubes { Hold, Reason, Signature, Tube }
import ./views { TubeView }

pub fn add_routes(edit router: http.Router<Text>) {
  // allow(mass-assignment): a Place is only a row and a position, which the sender chooses.
  router.with(inspections.bulk, group => group.write("POST /inspections/:id/sample", post_sample))
  router.read("GET /inspections/:id/queue", list)

  // allow(mass-assignment): as above.
  router.write("POST /inspections/:id/runs", post_run)
  router.write("DELETE /inspections/:id/runs/:run", delete_run)
}

// Gives this reason to the tubes at these places that are untested, or that it moves up. Returns
// those that were untested.
pub fn enqueue(edit state: State, id: Str, places: [Place], reason: Reason) -> List<Place> {
  claim every key: TubeKey {
    state.tubes.row(key)
      == if key.0 == id and places.has(key.1) {
        (old state).tubes.row(key)?.wanted_for(reason)
      } else {
        (old state).tubes.row(key)
      }
  }

  claim state.tubes.rows_with(it => it.cleared, id).size()
    == (old state).tubes.rows_with(it => it.cleared, id).size()

  claim state.tubes.sum_change((old state).tubes, plug_count) == 0

  var added = List<Place>()
  for done, place in places {
    invariant state.tubes.rows_with(it => it.cleared, id).size()
      == (old state).tubes.rows_with(it => it.cleared, id).size()
    invariant every key: TubeKey {
      state.tubes.row(key)
        == if key.0 == id and places[..done].has(key.1) {
          (old state).tubes.row(key)?.wanted_for(reason)
        } else {
          (old state).tubes.row(key)
        }
    }

    tube = state.tubes.get((id, place)) else continue
    if tube is :untested { added.push(place) }
    wanted = tube.wanted_for(reason)
    if wanted != tube { state.tubes.put((id, place), wanted) }
  }

  added
}

pub fn add_sample(edit state: State, id: Str, places: [Place]) -> List<Place> {
  claim succeeds
    == (state.is_under_way(id)
      and every place in places { (old state).tubes.row((id, place)) is not none })
  claim if succeeds {
    every place in places { state.tubes.row((id, place)) is not some(:untested) }
  }

  state.check_not_signed_off(id)
  state.check_has_inspection(id)
  for place in places { state.check_has_tube(id, place) }

  enqueue(edit state, id, places, :sample)
}

data Sample is Json { tubes: Places }
data SampleView is Json { added: Int }

fn post_sample(engineer: Engineer, request: Request, id: Str, sample: Sample) -> Response {
  database.write(request, engineer.caller, (state, _) => {
    http.json_of(200, SampleView { added: add_sample(edit state, id, sample.tubes).size })
  })
}

fn list(_: Technician, request: Request, id: Str, wanted: Paging) -> Page<TubeView> {
  database.read(request, state => {
    state.check_has_inspection(id)
    queued = state.tubes.all_by(it => it.queue).under(id)
    page = queued.page(wanted.from, wanted.limit, (key, tube) => TubeView.of(state, key, tube))
    Page { items: page.items, next: page.next }
  })
}

pub type RunSize = Int where 1 <= it <= 500

pub data WantedRun is Json { max_tubes: RunSize = 20, start: Place? = none }

// Claims a tube, and the queued tubes that are connected to it. Returns them, nearest first.
pub fn claim_run(
  edit state: State,
  id: Str,
  wanted: WantedRun,
  run: Str,
  signed: Signature,
) -> List<Place> {
  claim if succeeds and state.inspections.row(id) is some(terms) {
    terms.pattern.is_chain(result) and 1 <= result.size <= wanted.max_tubes
  }

  // The technician holds the tubes that they're told of, and no other tube changes.
  claim if succeeds {
    every key: TubeKey {
      if key.0 == id and result.has(key.1) {
        state.tubes.row(key) is some(:claimed(hold)) and hold.run == run and hold.signed == signed
      } else {
        state.tubes.row(key) == (old state).tubes.row(key)
      }
    }
  }

  state.check_not_signed_off(id)
  pattern = state.inspection(id).pattern
  start = wanted.start else head_of_queue(state, id)
  if state.tube(id, start) is not :queued(_) {
    fail error.conflict("That tube isn't in the queue.", code: "not_queued")
  }

  places = pattern.spread(
    start,
    place => state.tubes.get((id, place)) is some(:queued(_)),
    wanted.max_tubes,
  )
  for place in places {
    invariant every key: TubeKey {
      state.tubes.row(key) == (old state).tubes.row(key)
        or ((old state).tubes.row(key) is some(:queued(reason))
          and state.tubes.row(key) is some(:claimed(hold))
          and hold.reason == reason
          and hold.signed == signed)
    }

    :queued(reason) = state.tube(id, place) else panic("a run has only queued tubes, once each")
    state.tubes.put((id, place), :claimed(Hold { run, reason, signed }))
  }

  places
}

fn head_of_queue(state: State, id: Str) -> Place {
  [(_, place)] = state.tubes.all_by(it => it.queue).under(id).limit(1).keys()
    else fail error.conflict("No tubes are waiting to be tested.", code: "queue_empty")
  place
}

data RunView is Json { id: Text, tubes: List<Place> }

fn post_run(caller: Technician, request: Request, id: Str, wanted: WantedRun) -> Response {
  database.write(request, caller, (state, tx) => {
    run = tx.new_id()
    places = claim_run(edit state, id, wanted, run, access.signature(tx))
    Created(RunView { id: run, tubes: places }).respond()
  })
}

// Puts a run's unreported tubes back in the queue.
pub fn release_run(edit state: State, tx: Tx, id: Str, run: Str) {
  claim if succeeds {
    every key: TubeKey {
      if key.0 == id and (old state).tubes.row(key) is some(:claimed(hold)) and hold.run == run {
        state.tubes.row(key) == Tube.queued(hold.reason)
      } else {
        state.tubes.row(key) == (old state).tubes.row(key)
      }
    }
  }

  state.check_not_signed_off(id)
  held = state.tubes.all_with_key(it => it.run, (id, run)).keys()
  if held.is_empty() { fail error.not_found("No tubes are held in that run.") }

  prove every key: TubeKey {
    held.has(key)
      == (key.0 == id and state.tubes.row(key) is some(:claimed(hold)) and hold.run == run)
  }

  for done, key in held {
    invariant every other: TubeKey {
      if held[..done].has(other) {
        (old state).tubes.row(other) is some(:claimed(was))
          and access.may_release(tx, was)
          and state.tubes.row(other) == Tube.queued(was.reason)
      } else {
        state.tubes.row(other) == (old state).tubes.row(other)
      }
    }

    some(:claimed(hold)) = state.tubes.get(key) else panic("only claimed tubes are in a run")
    if not access.may_release(tx, hold) { fail error.forbidden("That's someone else's run.") }
    state.tubes.put(key, :queued(hold.reason))
  }
}

fn delete_run(caller: Technician, request: Request, id: Str, run: Str) -> Response {
  database.write(request, caller, (state, tx) => {
    release_run(edit state, tx, id, run)
    http.empty(204)
  })
}
