// Clusters of damage. They're worked out from the tubes each time they're asked for and never
// stored, so they merge, split and reopen with nothing to keep in step.
import json { Json }
import ./layout { Pattern, Place }
import ./state { State }

pub data Cluster is Json {
  is_closed: Bool,
  tubes: List<Place>,
  untested_edge: List<Place>,  // The tubes that border it and have no reading yet.
}

// Returns an inspection's clusters, in the order of their first damaged tubes.
pub fn find_all(state: State, id: Str) -> List<Cluster> {
  pattern = state.inspection(id).pattern
  var found = List<Cluster>(), covered = Set<Place>()
  for (_, place) in state.tubes.all_with_key(it => it.damaged, id).keys() {
    if covered.has(place) { continue }
    cluster = cluster_at(state, id, pattern, place)
    covered.extend(cluster.tubes)
    found.push(cluster)
  }

  found
}

fn cluster_at(state: State, id: Str, pattern: Pattern, start: Place) -> Cluster {
  inside = pattern.spread(start, place => state.tubes.get((id, place))?.joins_cluster() == true)
  edge = pattern.border(inside)
    .filter(place => state.tubes.get((id, place)) is some(tube) and tube is not :sound(_))
  Cluster { is_closed: edge.is_empty(), tubes: inside.sorted(), untested_edge: edge.sorted() }
}
