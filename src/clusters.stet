// Clusters of damage. They're worked out from the tubes each time they're asked for and never
// stored, so they merge, split and reopen with nothing to keep in step.
import json { Json }
import ./layout { Pattern, Place }
import ./state { Care, State, chain_has_ring_queued }
import ./tubes { Hold }

pub data Cluster is Json {
  is_closed: Bool,
  tubes: List<Place>,
  untested_edge: List<Place>,  // The tubes that border it and have no reading yet.
}

// The spec's rule: each tube that borders the cluster has tested sound.
spec fn Cluster.is_ringed(self, state: State, id: Str, pattern: Pattern) -> Bool {
  every near: Place {
    if pattern.is_on_border(@tubes, near) { state.tubes.row((id, near)) is none | some(:sound(_)) }
  }
}

// It's open just while a bordering tube awaits its reading, and it lists all of those.
spec fn Cluster.has_exact_edge(self, state: State, id: Str, pattern: Pattern) -> Bool {
  @is_closed == @untested_edge.is_empty() and every near: Place {
    @untested_edge.has(near)
      == (pattern.is_on_border(@tubes, near)
        and state.tubes.row((id, near)) is some(:untested | :queued(_) | :claimed(_)))
  }
}

// It's one connected patch of damaged tubes and old plugs, with some damage in it.
spec fn Cluster.is_one_patch(self, state: State, id: Str, pattern: Pattern) -> Bool {
  pattern.is_connected(@tubes)
    and @tubes.all_distinct(place => place)
    and (any place in @tubes {
      state.tubes.row((id, place)) is some(:worn(_) | :condemned(_, _))
    })
    and every place in @tubes {
      state.tubes.row((id, place)) is some(:worn(_) | :condemned(_, _) | :plugged_earlier)
    }
}

// No damaged tube or old plug that borders it is left out of it.
spec fn Cluster.is_whole(self, state: State, id: Str, pattern: Pattern) -> Bool {
  every near: Place {
    if pattern.is_on_border(@tubes, near) {
      state.tubes.row((id, near)) is not some(:worn(_) | :condemned(_, _) | :plugged_earlier)
    }
  }
}

spec fn Cluster.has_edge_in_hand(self, state: State, id: Str, care: Care) -> Bool {
  every near in @untested_edge {
    state.tubes.row((id, near)) is some(:queued(reason) | :claimed(Hold { reason, .. }))
      and (care is :in_hand or reason is not :follow_up | :sample)
  }
}

spec fn Cluster.is_apart_from(self, other: Cluster) -> Bool {
  every place in @tubes { not other.tubes.has(place) }
}

// Every tube beside damage has a reading, or is an old plug.
pub spec fn is_all_ringed(state: State, id: Str) -> Bool {
  every place: Place {
    every near: Place {
      if state.tubes.row((id, place)) is some(:worn(_) | :condemned(_, _))
          and state.inspections.row(id) is some(terms)
          and terms.pattern.borders(place, near) {
        state.tubes.row((id, near)) is not some(:untested | :queued(_) | :claimed(_))
      }
    }
  }
}

// Returns an inspection's clusters, in the order of their first damaged tubes.
pub fn find_all(state: State, id: Str) -> List<Cluster> {
  claim succeeds == state.inspections.has(id)
  claim if succeeds and state.inspections.row(id) is some(terms) {
    every cluster in result {
      if cluster.is_closed { cluster.is_ringed(state, id, terms.pattern) }
    }
  }

  claim if succeeds and state.inspections.row(id) is some(terms) {
    every cluster in result { cluster.has_exact_edge(state, id, terms.pattern) }
  }

  // An untested tube can't be hidden by counting it as part of a cluster.
  claim if succeeds and state.inspections.row(id) is some(terms) {
    every cluster in result {
      cluster.is_one_patch(state, id, terms.pattern) and cluster.is_whole(state, id, terms.pattern)
    }
  }

  claim if succeeds {
    every i in 0..result.size {
      every j in 0..i { result[i].is_apart_from(result[j]) }
    }
  }

  // No cluster stays open for want of a job, or behind less urgent ones. safeguards.stet proves
  // that every change keeps the condition true.
  claim every care: Care {
    if succeeds and state.is_searched(id, care) {
      every cluster in result { cluster.has_edge_in_hand(state, id, care) }
    }
  }

  // No damage is left out of the report.
  claim if succeeds {
    every place: Place {
      if state.tubes.row((id, place)) is some(:worn(_) | :condemned(_, _)) {
        any cluster in result { cluster.tubes.has(place) }
      }
    }
  }

  claim if succeeds and result.all(cluster => cluster.is_closed) { is_all_ringed(state, id) }

  pattern = state.inspection(id).pattern
  var found = List<Cluster>(), covered = Set<Place>()
  damaged = state.tubes.all_with_key(it => it.damaged, id).keys()
  prove every (_, place) in damaged {
    state.tubes.row((id, place)) is some(:worn(_) | :condemned(_, _))
  }

  for done, (_, place) in damaged {
    invariant every i in 0..done { covered.has(damaged[i].1) }
    invariant every seen: Place {
      if covered.has(seen) {
        any listed in found { listed.tubes.has(seen) }
      }
    }

    invariant every listed in found {
      listed.is_one_patch(state, id, pattern) and listed.is_whole(state, id, pattern)
    }

    invariant every listed in found {
      every seen in listed.tubes { covered.has(seen) }
    }

    invariant every care: Care {
      if state.is_searched(id, care) {
        every listed in found { listed.has_edge_in_hand(state, id, care) }
      }
    }

    invariant every i in 0..found.size {
      every j in 0..i { found[i].is_apart_from(found[j]) }
    }

    if covered.has(place) { continue }
    prove state.tubes.row((id, place)) is some(:worn(_) | :condemned(_, _))
    cluster = cluster_at(state, id, pattern, place)
    prove every care: Care {
      if state.is_searched(id, care) { cluster.has_edge_in_hand(state, id, care) }
    }

    prove cluster.is_one_patch(state, id, pattern)
    prove every listed in found { cluster.is_apart_from(listed) } by {
      patches_do_not_overlap(state, id, pattern, cluster, listed, place)
    }

    covered.extend(cluster.tubes)
    found.push(cluster)
  }

  found
}

fn cluster_at(state: State, id: Str, pattern: Pattern, start: Place) -> Cluster {
  claim if result.is_closed { result.is_ringed(state, id, pattern) }
  claim result.has_exact_edge(state, id, pattern)

  claim every care: Care {
    if state.is_searched(id, care)
        and state.inspections.row(id)?.pattern == pattern
        and state.tubes.row((id, start)) is some(:worn(_) | :condemned(_, _)) {
      result.has_edge_in_hand(state, id, care)
    }
  }

  claim result.is_whole(state, id, pattern)
  claim pattern.is_connected(result.tubes) and result.tubes.all_distinct(place => place)
  claim result.tubes.has(start)
  claim every place in result.tubes {
    place == start
      or state.tubes.row((id, place)) is some(:worn(_) | :condemned(_, _) | :plugged_earlier)
  }

  inside = pattern.spread(start, place => state.tubes.get((id, place))?.joins_cluster() == true)
  edge = pattern.border(inside)
    .filter(place => state.tubes.get((id, place)) is some(tube) and tube is not :sound(_))
  spec chain = inside
  tubes = inside.sorted()
  proof layout.chain_is_connected(pattern, chain, tubes)
  proof chain_has_ring_queued(state, id, pattern, chain, :in_hand)
  proof chain_has_ring_queued(state, id, pattern, chain, :urgent)
  proof permutation_distinct(chain, tubes, place => place)
  Cluster { is_closed: edge.is_empty(), tubes, untested_edge: edge.sorted() }
}

// A patch that has a tube outside a whole cluster has none inside it.
proof fn patches_do_not_overlap(
  state: State,
  id: Str,
  pattern: Pattern,
  patch: Cluster,
  whole: Cluster,
  outside: Place,
) {
  require patch.is_one_patch(state, id, pattern), whole.is_whole(state, id, pattern)
  require patch.tubes.has(outside), not whole.tubes.has(outside)
  claim patch.is_apart_from(whole)
}
