// The proof that the search forgets no tube, even one that only old plugs link to damage. A change
// can't check that from the rows that it edits, so it's proved of a new server and of every change
// instead. Nothing here runs.
part of state

// What the tubes around damage are owed. Each is proved of each inspection by itself, since one
// that an older build began may have only the first.
pub type Care =
  | in_hand  // None is untested.
  | urgent   // Nor is any left among the follow-ups or in the sample.

pub spec fn State.is_neglected(self, id: Str, place: Place, care: Care) -> Bool {
  tube = @tubes.row((id, place)) else return false
  tube is :untested or (care is :urgent and tube.reason() is some(:follow_up | :sample))
}

// The tube is damaged, or at most `steps` old plugs lead to it from one that is.
pub spec fn State.is_in_reach(self, id: Str, pattern: Pattern, place: Place, steps: Int) -> Bool {
  decreases steps

  if @tubes.row((id, place)) is some(:worn(_) | :condemned(_, _)) { return true }
  steps > 0 and @tubes.row((id, place)) is some(:plugged_earlier) and any via: Place {
    pattern.borders(via, place) and @is_in_reach(id, pattern, via, steps - 1)
  }
}

pub spec fn State.is_ring_queued(
  self,
  id: Str,
  pattern: Pattern,
  place: Place,
  care: Care,
) -> Bool {
  every near: Place {
    if pattern.borders(place, near) { not @is_neglected(id, near, care) }
  }
}

spec fn State.has_no_damage(self, id: Str) -> Bool {
  every place: Place {
    @tubes.row((id, place)) is not some(:worn(_) | :condemned(_, _))
  }
}

pub spec fn State.is_searched(self, id: Str, care: Care) -> Bool {
  opaque
  terms = @inspections.row(id) else return @has_no_damage(id)
  every place: Place {
    every steps: Size {
      if @is_in_reach(id, terms.pattern, place, steps) {
        @is_ring_queued(id, terms.pattern, place, care)
      }
    }
  }
}

pub proof fn new_state_is_searched(id: Str, care: Care) { claim State {}.is_searched(id, care) }

// So an inspection that's loaded beside older ones starts out with every care.
pub proof fn unused_id_is_searched(state: State, id: Str) {
  claim if not state.inspections.has(id) and state.is_searched(id, :in_hand) {
    state.is_searched(id, :urgent)
  }
}

// All new damage is in `core`, which takes in the old plugs that it borders and leaves no neighbor
// neglected. Nothing else has made more work for the search.
pub spec fn widens_around(
  before: State,
  after: State,
  id: Str,
  pattern: Pattern,
  core: [Place],
  care: Care,
) -> Bool {
  (every place: Place {
    (before.is_neglected(id, place, care) or not after.is_neglected(id, place, care))
      and match after.tubes.row((id, place)) {
        some(:plugged_earlier) => before.tubes.row((id, place)) is some(:plugged_earlier)
        some(:worn(_) | :condemned(_, _)) =>
          core.has(place) or before.tubes.row((id, place)) is some(:worn(_) | :condemned(_, _))
        else => true
      }
  })
    and every place in core {
      after.is_ring_queued(id, pattern, place, care) and every near: Place {
        if pattern.borders(place, near) and after.tubes.row((id, near)) is some(:plugged_earlier) {
          core.has(near)
        }
      }
    }
}

proof fn reach_grows_by_core(
  before: State,
  after: State,
  id: Str,
  pattern: Pattern,
  core: [Place],
  care: Care,
  steps: Size,
) {
  require widens_around(before, after, id, pattern, core, care)
  claim every place: Place {
    if after.is_in_reach(id, pattern, place, steps) {
      core.has(place) or before.is_in_reach(id, pattern, place, steps)
    }
  }

  if steps > 0 {
    reach_grows_by_core(before, after, id, pattern, core, care, steps - 1)
  }
}

pub proof fn widening_keeps_search(
  before: State,
  after: State,
  id: Str,
  core: [Place],
  care: Care,
) {
  claim if before.is_searched(id, care)
      and after.inspections.row(id) is some(terms)
      and before.inspections.row(id)?.pattern == terms.pattern
      and widens_around(before, after, id, terms.pattern, core, care) {
    after.is_searched(id, care)
  }

  if after.inspections.row(id) is some(terms)
      and widens_around(before, after, id, terms.pattern, core, care) {
    prove every steps: Size {
      every place: Place {
        if after.is_in_reach(id, terms.pattern, place, steps) {
          core.has(place) or before.is_in_reach(id, terms.pattern, place, steps)
        }
      }
    } by {
      reach_grows_by_core(before, after, id, terms.pattern, core, care, steps)
    }
  }
}

proof fn nothing_in_reach(state: State, id: Str, pattern: Pattern, steps: Size) {
  require state.has_no_damage(id)
  claim every place: Place { not state.is_in_reach(id, pattern, place, steps) }

  if steps > 0 { nothing_in_reach(state, id, pattern, steps - 1) }
}

proof fn undamaged_is_searched(state: State, id: Str, care: Care) {
  claim if state.has_no_damage(id) { state.is_searched(id, care) }

  if state.has_no_damage(id) and state.inspections.row(id) is some(terms) {
    prove every steps: Size {
      every place: Place { not state.is_in_reach(id, terms.pattern, place, steps) }
    } by {
      nothing_in_reach(state, id, terms.pattern, steps)
    }
  }
}

// The change brings an inspection no new damage. Unless it's the one that loads it, it also leaves
// its pattern alone, and adds no neglected tube or old plug.
pub spec fn is_quiet(before: State, after: State, id: Str, care: Care) -> Bool {
  if not before.inspections.has(id) {
    return every place: Place {
      after.tubes.row((id, place)) is not some(:worn(_) | :condemned(_, _))
        or before.tubes.row((id, place)) is some(:worn(_) | :condemned(_, _))
    }
  }

  after.inspections.row(id) is some(terms)
    and before.inspections.row(id)?.pattern == terms.pattern
    and widens_around(before, after, id, terms.pattern, [], care)
}

pub proof fn quiet_change_keeps_search(before: State, after: State) {
  claim every id: Text {
    every care: Care {
      if before.is_searched(id, care) and is_quiet(before, after, id, care) {
        after.is_searched(id, care)
      }
    }
  } by {
    undamaged_is_searched(after, id, care)
    widening_keeps_search(before, after, id, [], care)
  }
}

// A chain of damaged tubes and old plugs that begins with damage.
pub spec fn State.is_damage_chain(self, id: Str, pattern: Pattern, chain: [Place]) -> Bool {
  chain.size > 0
    and pattern.is_chain(chain)
    and @tubes.row((id, chain[0])) is some(:worn(_) | :condemned(_, _))
    and every place in chain {
      @tubes.row((id, place)) is some(:worn(_) | :condemned(_, _) | :plugged_earlier)
    }
}

proof fn chain_is_in_reach(state: State, id: Str, pattern: Pattern, chain: [Place], count: Int) {
  require state.is_damage_chain(id, pattern, chain), 0 <= count <= chain.size
  claim every i in 0..count { state.is_in_reach(id, pattern, chain[i], count) }

  if count > 0 { chain_is_in_reach(state, id, pattern, chain, count - 1) }
}

pub proof fn chain_has_ring_queued(
  state: State,
  id: Str,
  pattern: Pattern,
  chain: [Place],
  care: Care,
) {
  require chain.size <= 1 << 56
  claim if state.is_searched(id, care)
      and state.inspections.row(id)?.pattern == pattern
      and state.is_damage_chain(id, pattern, chain) {
    every place in chain { state.is_ring_queued(id, pattern, place, care) }
  }

  if state.is_damage_chain(id, pattern, chain) {
    chain_is_in_reach(state, id, pattern, chain, chain.size)
  }
}
