// Signing off an inspection, after which it can only be read.
import error
import json { Json }
import server/http { Request, Response }
import server/verbs { Verbs }
import ./access { Engineer }
import ./clusters { Cluster }
import ./inspections
import ./layout { Place }
import ./state { database, Inspection, State }
import ./tubes { Signature, Status }

pub fn add_routes(edit router: http.Router<Text>) {
  router.with(
    inspections.bulk,
    group => group.write("POST /inspections/:id/sign-off", post_sign_off),
  )
}

pub spec fn is_left_over(state: State, id: Str, found: [Cluster], place: Place) -> Bool {
  state.tubes.row((id, place))?.status() == Status.awaiting_approval
    or state.tubes.row((id, place)) is some(:queued(:retest | :widening | :follow_up))
    or any cluster in found { cluster.untested_edge.has(place) }
}

pub fn left_over(state: State, id: Str) -> Set<Place> {
  claim succeeds == state.inspections.has(id)
  claim if succeeds and clusters.find_all(state, id) returns found {
    every place: Place { result.has(place) == is_left_over(state, id, found, place) }
  }

  var places = Set.of(state.places_with(id, :awaiting_approval))
  queued = state.places_with(id, :queued)
  places.extend(queued.filter(place => state.tubes.get((id, place)) is not some(:queued(:sample))))

  // An older build may have left part of an edge in the sample.
  for cluster in clusters.find_all(state, id) { places.extend(cluster.untested_edge) }

  places
}

pub fn sign_off(edit state: State, id: Str, defers: Bool, signed: Signature) {
  claim if clusters.find_all(old state, id) returns found {
    succeeds
      == ((old state).is_under_way(id) and every place: Place {
        (old state).tubes.row((id, place))?.status()
            is not some(:claimed | :to_plug | :half_plugged)
          and (defers or not is_left_over(old state, id, found, place))
      })
  }

  claim if succeeds { state.inspections.row(id)?.signed_off == signed }

  state.check_not_signed_off(id)
  inspection = state.inspection(id)
  if state.has_unfinished_work(id) {
    fail error.conflict("Some tubes are still claimed, or have plugging jobs.", code: "unfinished")
  }

  if not defers and not left_over(state, id).is_empty() {
    fail error.conflict(
      "Some tubes await a reading or an approval. Send `defer` to leave them for the next shutdown.",
      code: "work_left",
    )
  }

  state.inspections.put(id, Inspection { ..inspection, signed_off: signed })
}

data SignOff is Json { defer: Bool = false }

fn post_sign_off(engineer: Engineer, request: Request, id: Str, wanted: SignOff) -> Response {
  database.write(request, engineer.caller, (state, tx) => {
    access.check_engineer(tx)
    sign_off(edit state, id, wanted.defer, access.signature(tx))
    http.json_of(200, inspections.view(state, id))
  })
}
