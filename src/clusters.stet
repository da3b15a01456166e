// Clusters of damage. They're worked out from the tubes each time they're asked for and never
// stored, so they merge, split and reopen with nothing to keep in step.
import json { Json }
import ./layout { Pattern, Place }
import ./state { State }

pub data Cluster is Json {
  is_closed: Bool,
  tubes: List<Place>,
  untested_edge: List<Place>,  // The tubes that border it and have no reading yet.
}

// The spec's rule: each tube that borders the cluster has tested sound.
spec fn Cluster.is_ringed(self, state: State, id: Str, pattern: Pattern) -> Bool {
  every near: Place {
    if pattern.is_on_border(@tubes, near) { state.tubes.row((id, near)) is none | some(:sound(_)) }
  }
}

// It's open just while a bordering tube awaits its reading, and it lists all of those.
spec fn Cluster.has_exact_edge(self, state: State, id: Str, pattern: Pattern) -> Bool {
  @is_closed == @untested_edge.is_empty() and every near: Place {
    @untested_edge.has(near)
      == (pattern.is_on_border(@tubes, near)
        and state.tubes.row((id, near)) is some(:untested | :queued(_) | :claimed(_)))
  }
}

// Returns an inspection's clusters, in the order of their first damaged tubes.
pub fn find_all(state: State, id: Str) -> List<Cluster> {
  claim succeeds == state.inspections.has(id)
  claim if succeeds and state.inspections.row(id) is some(terms) {
    every cluster in result {
      if cluster.is_closed { cluster.is_ringed(state, id, terms.pattern) }
    }
  }

  claim if succeeds and state.inspections.row(id) is some(terms) {
    every cluster in result { cluster.has_exact_edge(state, id, terms.pattern) }
  }

  // No damage is left out of the report.
  claim if succeeds {
    every place: Place {
      if state.tubes.row((id, place)) is some(:worn(_) | :condemned(_, _)) {
        any cluster in result { cluster.tubes.has(place) }
      }
    }
  }

  pattern = state.inspection(id).pattern
  var found = List<Cluster>(), covered = Set<Place>()
  damaged = state.tubes.all_with_key(it => it.damaged, id).keys()
  for done, (_, place) in damaged {
    invariant every i in 0..done { covered.has(damaged[i].1) }
    invariant every seen: Place {
      if covered.has(seen) {
        any earlier in found { earlier.tubes.has(seen) }
      }
    }

    if covered.has(place) { continue }
    cluster = cluster_at(state, id, pattern, place)
    covered.extend(cluster.tubes)
    found.push(cluster)
  }

  found
}

fn cluster_at(state: State, id: Str, pattern: Pattern, start: Place) -> Cluster {
  claim if result.is_closed { result.is_ringed(state, id, pattern) }
  claim result.has_exact_edge(state, id, pattern)

  // An untested tube can't be hidden by counting it as part of the cluster.
  claim result.tubes.has(start)
  claim every place in result.tubes {
    place == start
      or state.tubes.row((id, place)) is some(:worn(_) | :condemned(_, _) | :plugged_earlier)
  }

  inside = pattern.spread(start, place => state.tubes.get((id, place))?.joins_cluster() == true)
  edge = pattern.border(inside)
    .filter(place => state.tubes.get((id, place)) is some(tube) and tube is not :sound(_))
  Cluster { is_closed: edge.is_empty(), tubes: inside.sorted(), untested_edge: edge.sorted() }
}
