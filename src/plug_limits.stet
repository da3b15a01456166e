// Changing an inspection's plugging limit, and which condemned tubes it has room for.
import error
import format { Flat }
import json { Json }
import server/http { Request, Response }
import server/verbs { Verbs }
import ./access { Engineer }
import ./inspections { InspectionView }
import ./layout { Place }
import ./state { database, Inspection, plug_count, State, TubeCount, TubeKey }
import ./tubes { Clearance, Plugging, Signature, Status, Tube }

pub fn add_routes(edit router: http.Router<Text>) {
  router.with(
    inspections.bulk,
    group => group.write("POST /inspections/:id/plug-limit", post_limit),
  )
}

// Returns the tubes whose jobs it withdraws.
pub fn change_limit(
  edit state: State,
  id: Str,
  plug_limit: TubeCount,
  signed: Signature,
) -> List<Place> {
  claim if succeeds {
    (old state).inspections.row(id) is some(was)
      and state.inspections.row(id) == Inspection { ..was, plug_limit, limit_changed: signed }
  }

  // It's accepted before sign-off, unless it's lower and an unapproved tube is half plugged.
  claim if succeeds { (old state).is_under_way(id) }
  claim if fails and (old state).is_under_way(id) and (old state).inspections.row(id) is some(was) {
    plug_limit < min(was.plug_limit, (old state).count_cleared(id))
      and any place: Place { is_unapproved(old state, id, place, :half_plugged) }
  }

  // No approval, plug or reading is lost, and no job is withdrawn unless the limit is lower.
  claim every key: TubeKey {
    state.tubes.row(key) == (old state).tubes.row(key)
      or (key.0 == id and is_moved(old state, state, key, :awaited, :within_limit))
      or (key.0 == id
        and is_moved(old state, state, key, :within_limit, :awaited)
        and (old state).inspections.row(id) is some(was)
        and plug_limit < min(was.plug_limit, (old state).count_cleared(id)))
  }

  // Nobody is sent to plug a tube beyond a lower limit that no engineer approved.
  claim if succeeds
      and (old state).inspections.row(id) is some(was)
      and plug_limit < min(was.plug_limit, state.count_cleared(id)) {
    every place: Place {
      not is_unapproved(state, id, place, :to_plug)
        and not is_unapproved(state, id, place, :half_plugged)
    }
  }

  // The engineer is told of every tube that loses its jobs, and of no other.
  claim if succeeds {
    every place: Place {
      result.has(place) == loses_jobs(old state, state, (id, place))
    }
  }

  claim clears_in_turn(old state, state, id)
  claim withdraws_in_turn(old state, state, id)

  state.check_not_signed_off(id)
  inspection = state.inspection(id)
  cleared = state.count_cleared(id)
  var withdrawn = List<Place>()
  if cleared <= plug_limit {
    fill_room(edit state, id, plug_limit - cleared)
  } else if plug_limit < inspection.plug_limit {
    withdrawn = withdraw_jobs(edit state, id, cleared - plug_limit, in_force: inspection.plug_limit)
  }

  state.inspections.put(id, Inspection { ..inspection, plug_limit, limit_changed: signed })
  withdrawn
}

spec fn loses_jobs(before: State, after: State, key: TubeKey) -> Bool {
  before.tubes.row(key)?.status() is some(:to_plug | :half_plugged)
    and after.tubes.row(key)?.status() != before.tubes.row(key)?.status()
}

// Only the clearance of a tube with no plug has changed.
pub spec fn is_moved(
  before: State,
  after: State,
  key: TubeKey,
  from: Clearance,
  to: Clearance,
) -> Bool {
  before.tubes.row(key) is some(:condemned(reading, plugging))
    and plugging == Plugging { clearance: from }
    and after.tubes.row(key) == Tube.condemned(reading, Plugging { clearance: to })
}

// The first tube's reading was accepted before the second's. This doesn't call `rank_in_line`, so
// that a mistake there can't pass here too.
spec fn is_ahead(state: State, id: Str, first: Place, second: Place) -> Bool {
  state.tubes.row((id, first))?.reading() is some(a)
    and state.tubes.row((id, second))?.reading() is some(b)
    and (a.turn < b.turn or (a.turn == b.turn and a.signed.at < b.signed.at))
}

// No tube is given room while one that's ahead of it goes on waiting.
pub spec fn clears_in_turn(before: State, after: State, id: Str) -> Bool {
  every given: Place {
    every waiting: Place {
      if is_unapproved(after, id, given, :to_plug)
          and not is_unapproved(before, id, given, :to_plug)
          and after.tubes.row((id, waiting))?.status() == Status.awaiting_approval {
        not is_ahead(before, id, waiting, given)
      }
    }
  }
}

// No tube loses its jobs while one that's behind it, and could go back, keeps its own.
spec fn withdraws_in_turn(before: State, after: State, id: Str) -> Bool {
  every lost: Place {
    every kept: Place {
      if loses_jobs(before, after, (id, lost)) and is_unapproved(after, id, kept, :to_plug) {
        not is_ahead(before, id, lost, kept)
      }
    }
  }
}

spec fn cleared_rows(state: State, id: Str) -> Int {
  state.tally(id, [:to_plug, :half_plugged, :plugged, :plugged_earlier])
}

// Clears the tubes that have waited longest, as many as there's room for.
pub fn fill_room(edit state: State, id: Str, room: Size) {
  claim succeeds
  claim every key: TubeKey {
    state.tubes.row(key) == (old state).tubes.row(key)
      or (key.0 == id and is_moved(old state, state, key, :awaited, :within_limit))
  }

  claim clears_in_turn(old state, state, id)
  claim cleared_rows(state, id) <= cleared_rows(old state, id) + room
  claim cleared_rows(state, id) == cleared_rows(old state, id) + room
    or state.count(id, :awaiting_approval) == 0
  claim state.tubes.sum_change((old state).tubes, plug_count) == 0

  line = state.places_with(id, :awaiting_approval).sorted_by(place => state.rank_in_line(id, place))
  set_clearance(edit state, id, line.first_items(room), from: :awaited, to: :within_limit)
  prove if line.size < room {
    every place: Place {
      state.tubes.row((id, place))?.status() != Status.awaiting_approval
    }
  }

  prove if line.size < room { state.tally(id, [:awaiting_approval]) == 0 }
}

// Sends up to `excess` unapproved tubes back to wait, the last condemned first, and returns them.
// One that's half plugged can't go back, and its other end mustn't be plugged beyond the limit.
fn withdraw_jobs(edit state: State, id: Str, excess: Size, in_force: TubeCount) -> List<Place> {
  claim if succeeds {
    every place: Place {
      result.has(place) == loses_jobs(old state, state, (id, place))
    }
  }

  claim if fails {
    any place: Place { is_unapproved(old state, id, place, :half_plugged) }
  }

  claim every key: TubeKey {
    state.tubes.row(key) == (old state).tubes.row(key)
      or (key.0 == id and is_moved(old state, state, key, :within_limit, :awaited))
  }

  claim withdraws_in_turn(old state, state, id)
  claim cleared_rows(state, id) >= cleared_rows(old state, id) - min(excess, 1 << 48)
  claim if succeeds and cleared_rows(state, id) != cleared_rows(old state, id) - excess {
    every place: Place {
      not is_unapproved(state, id, place, :to_plug)
        and not is_unapproved(state, id, place, :half_plugged)
    }
  }

  claim state.tubes.sum_change((old state).tubes, plug_count) == 0

  line = unapproved(state, id, :to_plug).sorted_by(place => state.rank_in_line(id, place))
  if line.size < excess and not unapproved(state, id, :half_plugged).is_empty() {
    // Approvals may have taken the count beyond the limit in force, which is accepted all the same.
    lowest = min(in_force, state.count_cleared(id) - line.size)
    fail error.conflict(
      "A half-plugged tube would be beyond a limit under {lowest}. Confirm its other end first.",
      code: "half_plugged",
    )
  }

  last = line.last_items(excess)
  set_clearance(edit state, id, last, from: :within_limit, to: :awaited)
  copy last
}

spec fn is_unapproved(state: State, id: Str, place: Place, status: Status) -> Bool {
  state.tubes.row((id, place)) is some(tube)
    and tube.status() == status
    and tube is :condemned(_, plugging)
    and plugging.clearance is :within_limit
}

fn unapproved(state: State, id: Str, status: Status) -> List<Place> {
  claim every place: Place { result.has(place) == is_unapproved(state, id, place, status) }
  claim result.all_distinct(place => place)

  state.places_with(id, status).filter(place => {
    state.tubes.get((id, place)) is some(:condemned(_, plugging))
      and plugging.clearance is :within_limit
  })
}

fn set_clearance(edit state: State, id: Str, places: [Place], from: Clearance, to: Clearance) {
  proved require (from is :awaited) != (to is :awaited)
  proved require places.all_distinct(place => place)
  proved require every place in places {
    state.tubes.row((id, place)) is some(:condemned(_, plugging))
      and plugging == Plugging { clearance: from }
  }

  claim succeeds
  claim every key: TubeKey {
    if key.0 == id and places.has(key.1) {
      is_moved(old state, state, key, from, to)
    } else {
      state.tubes.row(key) == (old state).tubes.row(key)
    }
  }

  claim cleared_rows(state, id)
    == cleared_rows(old state, id) + if to is :awaited { -places.size } else { places.size }
  claim state.tubes.sum_change((old state).tubes, plug_count) == 0

  for done, place in places {
    invariant cleared_rows(state, id)
      == cleared_rows(old state, id) + if to is :awaited { -done } else { done }
    invariant every key: TubeKey {
      if key.0 == id and places[..done].has(key.1) {
        is_moved(old state, state, key, from, to)
      } else {
        state.tubes.row(key) == (old state).tubes.row(key)
      }
    }

    :condemned(reading, _) = state.tube(id, place) else panic("only condemned tubes are in line")
    state.tubes.put((id, place), :condemned(reading, Plugging { clearance: to }))
  }
}

data NewLimit is Json { plug_limit: TubeCount }
data LimitView is Json { inspection: Flat<InspectionView>, withdrawn: List<Place> }

fn post_limit(engineer: Engineer, request: Request, id: Str, new: NewLimit) -> Response {
  claim before change_limit(_, inspection, plug_limit, _) {
    inspection == id and plug_limit == new.plug_limit
  }

  database.write(request, engineer.caller, (state, tx) => {
    access.check_engineer(tx)
    withdrawn = change_limit(edit state, id, new.plug_limit, access.signature(tx)).sorted()
    http.json_of(200, LimitView { inspection: Flat(inspections.view(state, id)), withdrawn })
  })
}
