// The line of condemned tubes: who waits, who's cleared for plugging and who goes back.
// Tubes stand in it as their readings were accepted. Room under the plugging limit goes to the
// first that wait, and a lower limit takes it back from the last. An approval clears a tube
// wherever it stands, and is in approvals.stet.
import error
import ./layout { Place }
import ./state { plug_count, State, TubeCount, TubeKey }
import ./tubes { Clearance, Plugging, Status, Tube }

// The line is in the order of this key. The time only orders the readings that an older build
// saved.
fn rank(state: State, id: Str, place: Place) -> (Size, Moment) {
  reading = state.tubes.get((id, place))?.reading() else panic("a condemned tube has a reading")
  (reading.turn, reading.signed.at)
}

// A newly condemned tube is cleared at once if the limit has room, and otherwise waits.
pub fn clearance_on_joining(state: State, id: Str, plug_limit: TubeCount) -> Clearance {
  if state.count_cleared(id) < plug_limit { :within_limit } else { :awaited }
}

// Clears the tubes that have waited longest, as many as there's room for.
pub fn fill_room(edit state: State, id: Str, room: Size) {
  claim succeeds
  claim every key: TubeKey {
    state.tubes.row(key) == (old state).tubes.row(key)
      or (key.0 == id and is_moved(old state, state, key, :awaited, :within_limit))
  }

  claim clears_in_turn(old state, state, id)
  claim cleared_rows(state, id) <= cleared_rows(old state, id) + room
  claim cleared_rows(state, id) == cleared_rows(old state, id) + room
    or state.count(id, :awaiting_approval) == 0
  claim state.tubes.sum_change((old state).tubes, plug_count) == 0

  first = longest_waiting(state, id, room)
  set_clearance(edit state, id, first, from: :awaited, to: :within_limit)
  prove if first.size < room {
    every place: Place {
      state.tubes.row((id, place))?.status() != Status.awaiting_approval
    }
  }

  prove if first.size < room { state.tally(id, [:awaiting_approval]) == 0 }
}

// Returns the first `count` of the tubes that wait, or all of them if there are fewer.
fn longest_waiting(state: State, id: Str, count: Size) -> List<Place> {
  claim result.size <= count and result.all_distinct(place => place)
  claim every place in result {
    state.tubes.row((id, place))?.status() == Status.awaiting_approval
  }

  claim every other: Place {
    if state.tubes.row((id, other))?.status() == Status.awaiting_approval
        and not result.has(other) {
      result.size == count and every place in result { not is_ahead(state, id, other, place) }
    }
  }

  waiting = state.places_with(id, :awaiting_approval)

  // Each retest may ask for one, and shouldn't have to sort the whole line for it.
  if count == 1 and waiting.min_by(place => rank(state, id, place)) is some(first) {
    return [first]
  }

  copy waiting.sorted_by(place => rank(state, id, place)).first_items(count)
}

// Sends up to `excess` unapproved tubes back to wait, the last condemned first, and returns them.
// One that's half plugged can't go back, and its other end mustn't be plugged beyond the limit.
pub fn withdraw_jobs(edit state: State, id: Str, excess: Size, in_force: TubeCount) -> List<Place> {
  claim if succeeds {
    every place: Place {
      result.has(place) == loses_jobs(old state, state, (id, place))
    }
  }

  claim if fails {
    any place: Place { is_unapproved(old state, id, place, :half_plugged) }
  }

  claim every key: TubeKey {
    state.tubes.row(key) == (old state).tubes.row(key)
      or (key.0 == id and is_moved(old state, state, key, :within_limit, :awaited))
  }

  claim withdraws_in_turn(old state, state, id)
  claim if succeeds {
    result.size <= excess and cleared_rows(state, id) == cleared_rows(old state, id) - result.size
  } else {
    cleared_rows(state, id) == cleared_rows(old state, id)
  }

  claim if succeeds and result.size < excess {
    every place: Place {
      not is_unapproved(state, id, place, :to_plug)
        and not is_unapproved(state, id, place, :half_plugged)
    }
  }

  claim state.tubes.sum_change((old state).tubes, plug_count) == 0

  movable = unapproved(state, id, :to_plug).sorted_by(place => rank(state, id, place))
  if movable.size < excess and not unapproved(state, id, :half_plugged).is_empty() {
    // Approvals may have taken the count beyond the limit in force, which is accepted all the same.
    lowest = min(in_force, state.count_cleared(id) - movable.size)
    fail error.conflict(
      "A half-plugged tube would be beyond a limit under {lowest}. Confirm its other end first.",
      code: "half_plugged",
    )
  }

  last = movable.last_items(excess)
  set_clearance(edit state, id, last, from: :within_limit, to: :awaited)
  copy last
}

fn unapproved(state: State, id: Str, status: Status) -> List<Place> {
  claim every place: Place { result.has(place) == is_unapproved(state, id, place, status) }
  claim result.all_distinct(place => place)

  state.places_with(id, status).filter(place => {
    state.tubes.get((id, place)) is some(:condemned(_, plugging))
      and plugging.clearance is :within_limit
  })
}

fn set_clearance(edit state: State, id: Str, places: [Place], from: Clearance, to: Clearance) {
  proved require (from is :awaited) != (to is :awaited)
  proved require places.all_distinct(place => place)
  proved require every place in places {
    state.tubes.row((id, place)) is some(:condemned(_, plugging))
      and plugging == Plugging { clearance: from }
  }

  claim succeeds
  claim every key: TubeKey {
    if key.0 == id and places.has(key.1) {
      is_moved(old state, state, key, from, to)
    } else {
      state.tubes.row(key) == (old state).tubes.row(key)
    }
  }

  claim cleared_rows(state, id)
    == cleared_rows(old state, id) + if to is :awaited { -places.size } else { places.size }
  claim state.tubes.sum_change((old state).tubes, plug_count) == 0

  for done, place in places {
    invariant cleared_rows(state, id)
      == cleared_rows(old state, id) + if to is :awaited { -done } else { done }
    invariant every key: TubeKey {
      if key.0 == id and places[..done].has(key.1) {
        is_moved(old state, state, key, from, to)
      } else {
        state.tubes.row(key) == (old state).tubes.row(key)
      }
    }

    :condemned(reading, _) = state.tube(id, place) else panic("only condemned tubes are in line")
    state.tubes.put((id, place), :condemned(reading, Plugging { clearance: to }))
  }
}

// The rest are the terms that claims about the line use.

pub spec fn is_unapproved(state: State, id: Str, place: Place, status: Status) -> Bool {
  state.tubes.row((id, place)) is some(tube)
    and tube.status() == status
    and tube is :condemned(_, plugging)
    and plugging.clearance is :within_limit
}

pub spec fn loses_jobs(before: State, after: State, key: TubeKey) -> Bool {
  before.tubes.row(key)?.status() is some(:to_plug | :half_plugged)
    and after.tubes.row(key)?.status() != before.tubes.row(key)?.status()
}

// Only the clearance of a tube with no plug has changed.
pub spec fn is_moved(
  before: State,
  after: State,
  key: TubeKey,
  from: Clearance,
  to: Clearance,
) -> Bool {
  before.tubes.row(key) is some(:condemned(reading, plugging))
    and plugging == Plugging { clearance: from }
    and after.tubes.row(key) == Tube.condemned(reading, Plugging { clearance: to })
}

// The first tube's reading was accepted before the second's. This doesn't call `rank`, so
// that a mistake there can't pass here too.
spec fn is_ahead(state: State, id: Str, first: Place, second: Place) -> Bool {
  state.tubes.row((id, first))?.reading() is some(a)
    and state.tubes.row((id, second))?.reading() is some(b)
    and (a.turn < b.turn or (a.turn == b.turn and a.signed.at < b.signed.at))
}

// No tube is given room while one that's ahead of it goes on waiting.
pub spec fn clears_in_turn(before: State, after: State, id: Str) -> Bool {
  every given: Place {
    every waiting: Place {
      if is_unapproved(after, id, given, :to_plug)
          and not is_unapproved(before, id, given, :to_plug)
          and after.tubes.row((id, waiting))?.status() == Status.awaiting_approval {
        not is_ahead(before, id, waiting, given)
      }
    }
  }
}

// No tube loses its jobs while one that's behind it, and could go back, keeps its own.
pub spec fn withdraws_in_turn(before: State, after: State, id: Str) -> Bool {
  every lost: Place {
    every kept: Place {
      if loses_jobs(before, after, (id, lost)) and is_unapproved(after, id, kept, :to_plug) {
        not is_ahead(before, id, lost, kept)
      }
    }
  }
}

spec fn cleared_rows(state: State, id: Str) -> Int {
  state.tally(id, [:to_plug, :half_plugged, :plugged, :plugged_earlier])
}
