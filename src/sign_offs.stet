// Signing off an inspection, after which it can only be read.
import error
import json { Json }
import server/http { Request, Response }
import server/verbs { Verbs }
import ./access { Engineer }
import ./clusters
import ./inspections
import ./layout { Place }
import ./state { database, Inspection, State }
import ./tubes { Signature }

pub fn add_routes(edit router: http.Router<Text>) {
  router.with(
    inspections.bulk,
    group => group.write("POST /inspections/:id/sign-off", post_sign_off),
  )
}

// The tubes that await approval, are on an untested edge, or are queued for more than the sample.
pub fn left_over(state: State, id: Str) -> Set<Place> {
  var places = Set.of(state.places_with(id, :awaiting_approval))
  places.extend(state.places_with(id, :queued)
    .filter(place => { state.tubes.get((id, place)) is not some(:queued(:sample)) }))

  // An older build may have left part of an edge in the sample.
  places.extend(clusters.find_all(state, id).flat_map(cluster => cluster.untested_edge))
  places
}

pub fn sign_off(edit state: State, id: Str, defers: Bool, signed: Signature) {
  state.check_not_signed_off(id)
  inspection = state.inspection(id)
  if state.has_unfinished_work(id) {
    fail error.conflict("Some tubes are still claimed, or have plugging jobs.", code: "unfinished")
  }

  if not defers and not left_over(state, id).is_empty() {
    fail error.conflict(
      "Some tubes await a reading or an approval. Send `defer` to leave them for the next shutdown.",
      code: "work_left",
    )
  }

  state.inspections.put(id, Inspection { ..inspection, signed_off: signed })
}

data SignOff is Json { defer: Bool = false }

fn post_sign_off(engineer: Engineer, request: Request, id: Str, wanted: SignOff) -> Response {
  database.write(request, engineer.caller, (state, tx) => {
    access.check_engineer(tx)
    sign_off(edit state, id, wanted.defer, access.signature(tx))
    http.json_of(200, inspections.view(state, id))
  })
}
