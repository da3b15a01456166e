// Widening the search around new damage. The claims here serve the proof of the rules in
// safeguards.stet, and search.stet defines their terms.
import ./layout { Pattern, Place }
import ./queue
import ./state { Care, plug_count, State, TubeKey, widening_keeps_search, widens_around }
import ./tubes { Hold, Plugging, Tube }

// Stores a tube that has just been read. If it's damaged, this also queues the tubes around it, and
// returns those that were untested.
pub fn put_and_widen(
  edit state: State,
  id: Str,
  pattern: Pattern,
  place: Place,
  tube: Tube,
) -> List<Place> {
  proved require state.inspections.row(id)?.pattern == pattern
  proved require state.tubes.row((id, place)) is some(:claimed(_))
  proved require tube is :sound(_)
    | :worn(_)
    | :condemned(_, Plugging { inlet: none, outlet: none, .. })

  claim state.tubes.row((id, place)) == tube
  claim every key: TubeKey {
    (key.0 == id and key.1 == place) or is_same_or_moved_up(old state, state, key)
  }

  claim state.tubes.sum_change((old state).tubes, plug_count) == 0
  claim 0 <= state.count_cleared(id) - (old state).count_cleared(id) <= Int(tube.is_cleared())

  claim if tube.is_damaged() { state.is_ring_queued(id, pattern, place, :urgent) }
  claim every care: Care {
    if (old state).is_searched(id, care) { state.is_searched(id, care) }
  }

  state.tubes.put((id, place), tube)
  if not tube.is_damaged() {
    proof widening_keeps_search(old state, state, id, [], :in_hand)
    proof widening_keeps_search(old state, state, id, [], :urgent)
    return []
  }

  // Old plugs can't be tested, so the search goes through them to the tubes beyond.
  core = pattern.spread(place, near => state.tubes.get((id, near)) is some(:plugged_earlier))
  queued = queue.enqueue(edit state, id, pattern.border(core), :widening)

  prove core.has(place)
  prove every near: Place {
    (state.tubes.row((id, near)) is some(:plugged_earlier))
      == ((old state).tubes.row((id, near)) is some(:plugged_earlier))
  }

  prove every inside in core { state.is_ring_queued(id, pattern, inside, :urgent) }
  prove every care: Care { widens_around(old state, state, id, pattern, core, care) }
  proof widening_keeps_search(old state, state, id, core, :in_hand)
  proof widening_keeps_search(old state, state, id, core, :urgent)
  queued
}

spec fn is_same_or_moved_up(before: State, after: State, key: TubeKey) -> Bool {
  after.tubes.row(key) == before.tubes.row(key)
    or (before.tubes.row(key) is some(:untested | :queued(:follow_up | :sample))
      and after.tubes.row(key) is some(:queued(:widening)))
    or (before.tubes.row(key) is some(:claimed(was))
      and was.reason is :follow_up | :sample
      and after.tubes.row(key) == Tube.claimed(Hold { ..was, reason: :widening }))
}
