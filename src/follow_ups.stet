// Beginning the next shutdown's inspection from what the last one found.
import error
import json { Json }
import server/http { Created, Reply, Request, Response }
import server/verbs { Verbs }
import ./access { Engineer }
import ./clusters
import ./inspections
import ./layout { Place }
import ./sign_offs
import ./state {
  carries_on, database, Earlier, Inspection, Months, Name, Previous, State, TubeCount, TubeKey,
  plug_count,
}
import ./tubes { Percent, Thresholds }
import ./wear

pub fn add_routes(edit router: http.Router<Text>) {
  // allow(mass-assignment): the engineer chooses the next inspection's terms.
  router.with(inspections.bulk, group => group.write("POST /inspections/:id/next", post_next))
}

pub data NextInspection is Json {
  name: Name,
  thresholds: Thresholds,
  plug_limit: TubeCount,
  months: Months,
}

pub fn begin_next(edit state: State, previous: Str, id: Str, next: NextInspection) {
  claim succeeds
    == ((old state).inspections.row(previous)?.signed_off is not none
      and every other: Text { (old state).inspections.row(other)?.previous?.id != previous })

  // Every rule reads these terms, so a slip here would pass them all.
  claim if succeeds {
    state.inspections.row(id) is some(terms)
      and terms.thresholds == next.thresholds
      and terms.plug_limit == next.plug_limit
      and terms.previous is some(link)
      and link.id == previous
      and link.months == next.months
  }

  claim if succeeds {
    every place: Place { recalls_latest(state, previous, id, next.months, place) }
  }

  claim if succeeds and clusters.find_all(old state, previous) returns found {
    every place: Place {
      is_carried(
        state,
        previous,
        id,
        place,
        sign_offs.is_left_over(old state, previous, found, place)
          or wear.is_at_risk(old state, previous, next.months, place),
        next.thresholds.worn_at,
      )
    }
  }

  // The rest are for the proof of the rules in safeguards.stet.
  claim every key: TubeKey { is_kept_or_new(old state, state, previous, id, key) }
  claim every key: TubeKey {
    if succeeds and key.0 == previous and (old state).tubes.row(key) is some(was) {
      state.tubes.row((id, key.1)) is some(now) and carries_on(was, now)
    }
  }

  pattern = state.inspection(previous).pattern
  if not state.is_signed_off(previous) {
    fail error.conflict("That inspection hasn't been signed off.", code: "not_signed_off")
  }

  if state.inspections.count_by(it => it.previous, previous) > 0 {
    fail error.conflict("That inspection already has a next.", code: "already_followed")
  }

  wanted =
    sign_offs.left_over(state, previous).union(wear.places_at_risk(state, previous, next.months))
  state.inspections.insert(id, Inspection {
    name: next.name,
    pattern,
    thresholds: next.thresholds,
    plug_limit: next.plug_limit,
    previous: Previous { id: previous, months: next.months },
  })

  carry_readings(edit state, previous, id, next.months)
  carry_tubes(edit state, previous, id, wanted, next.thresholds.worn_at)
}

fn carry_readings(edit state: State, previous: Str, id: Str, months: Months) {
  require previous != id
  claim every key: TubeKey {
    state.earlier.row(key) == (old state).earlier.row(key)
      or (key.0 == id and was_ever_read(old state, previous, key.1))
  }

  claim every place: Place { recalls_latest(state, previous, id, months, place) }

  keys = state.tubes.keys_in(:under(previous))
  for done, (_, place) in keys {
    invariant every key: TubeKey {
      state.earlier.row(key) == (old state).earlier.row(key)
        or (key.0 == id and was_ever_read(old state, previous, key.1))
    }

    invariant every i in 0..done { recalls_latest(state, previous, id, months, keys[i].1) }

    if state.tubes.get((previous, place))?.reading() is some(reading) {
      state.earlier.insert((id, place), Earlier { reading, inspection: previous, months })
    } else if state.earlier.get((previous, place)) is some(earlier) {
      state.earlier.insert((id, place), Earlier { ..earlier, months: earlier.months + months })
    }
  }
}

spec fn was_ever_read(state: State, id: Str, place: Place) -> Bool {
  state.tubes.row((id, place))?.reading() is not none or state.earlier.row((id, place)) is not none
}

// A tube's earlier reading is its reading in the previous inspection, or else its earlier one
// there.
spec fn recalls_latest(state: State, previous: Str, id: Str, months: Int, place: Place) -> Bool {
  tube = state.tubes.row((previous, place)) else return true
  if tube.reading() is some(reading) {
    return state.earlier.row((id, place)) is some(now)
      and now.reading == reading
      and now.inspection == previous
      and now.months == months
  }

  was = state.earlier.row((previous, place)) else return true
  state.earlier.row((id, place)) is some(now)
    and now.reading == was.reading
    and now.inspection == was.inspection
    and now.months == was.months + months
}

// This comes second, since it looks at the earlier readings that were carried.
fn carry_tubes(edit state: State, previous: Str, id: Str, wanted: Set<Place>, worn_at: Percent) {
  require previous != id
  claim every key: TubeKey { is_kept_or_new(old state, state, previous, id, key) }
  claim every place: Place {
    is_carried(state, previous, id, place, wanted.has(place), worn_at)
  }

  claim state.tubes.sum_change((old state).tubes, plug_count) == 0

  keys = state.tubes.keys_in(:under(previous))
  for done, (_, place) in keys {
    invariant every key: TubeKey { is_kept_or_new(old state, state, previous, id, key) }
    invariant every i in 0..done {
      is_carried(state, previous, id, keys[i].1, wanted.has(keys[i].1), worn_at)
    }

    tube = state.tubes.get((previous, place)) else panic("its key was just listed")
    is_worn_now =
      state.earlier.get((id, place))?.reading.wall_loss() is some(loss) and loss >= worn_at
    state.tubes.insert((id, place), tube.carried_over(wanted.has(place) or is_worn_now))
  }
}

spec fn is_kept_or_new(before: State, after: State, previous: Str, id: Str, key: TubeKey) -> Bool {
  after.tubes.row(key) == before.tubes.row(key)
    or (key.0 == id
      and before.tubes.row(key) is none
      and before.tubes.row((previous, key.1)) is not none
      and after.tubes.row(key) is some(:untested | :queued(:follow_up) | :plugged_earlier))
}

// What a tube of the previous inspection starts the next one as.
spec fn is_carried(
  state: State,
  previous: Str,
  id: Str,
  place: Place,
  is_wanted: Bool,
  worn_at: Int,
) -> Bool {
  was = state.tubes.row((previous, place)) else return true
  now = state.tubes.row((id, place)) else return false
  if was.status() is :plugged | :plugged_earlier { return now is :plugged_earlier }

  is_followed_up = was is :worn(_) | :condemned(_, _)
    or is_wanted
    or (state.earlier.row((id, place))?.reading.finding is some(:wall_loss(loss))
      and loss >= worn_at)
  if is_followed_up { now is :queued(:follow_up) } else { now is :untested }
}

fn post_next(engineer: Engineer, request: Request, id: Str, next: NextInspection) -> Response {
  database.write(request, engineer.caller, (state, tx) => {
    access.check_engineer(tx)
    next_id = tx.new_id()
    begin_next(edit state, id, next_id, next)
    Created(inspections.view(state, next_id)).respond()
  })
}
