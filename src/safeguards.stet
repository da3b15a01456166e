// The rules that every change to the stored data has to pass, whichever route makes it. Routes give
// their own refusals, and are proved never to break one of these. Each is checked at every change
// too. They're grouped by subject, with each group's helpers below it, and the numbers in the
// comments are those of NOTES.md.
part of state

pub State is saved_state.Stored {
  keeps_members = true

  fn rules(before: State, after: State, edit tx: Tx) {
    // A new table won't compile until it's listed here.
    State { inspections: _, tubes: _, retests: _, earlier: _, last_turn: _ } = after

    check_terms(before, after, edit tx)
    check_search(before, after, edit tx)
    check_readings(before, after, edit tx)
    check_plugs(before, after, edit tx)
    check_line(before, after, edit tx)
    check_new_limits(before, after, edit tx)
    check_shutdowns(before, after, edit tx)

    // Rule 4 in full, as search.stet explains. Only tests that break a rule on purpose skip it.
    if not tx.skips_proof {
      proof quiet_change_keeps_search(before, after)
      proved require every id: Text {
        every care: Care {
          if before.is_searched(id, care) { after.is_searched(id, care) }
        }
      }
    }
  }
}

// Tests each tube that was there before the change and is still there, if it's different now.
inline fn all_edits(
  before: State,
  after: State,
  rule: readonly fn(TubeKey, Tube, Tube) -> Bool,
) -> Bool {
  after.tubes.all_changes(before.tubes, (key, old_row, new_row) => match (old_row, new_row) {
    (some(was), some(now)) => was == now or rule(key, was, now)
    else => true
  })
}

// Tests each inspection whose limit was changed or signed again, given its id and both limits.
inline fn all_new_limits(before: State, after: State, rule: fn(Str, Int, Int) -> Bool) -> Bool {
  after.inspections.all_changes(before.inspections, (id, old_row, new_row) => {
    (some(was), some(now)) = (old_row, new_row) else return true
    (was.plug_limit == now.plug_limit and was.limit_changed == now.limit_changed)
      or rule(id, was.plug_limit, now.plug_limit)
  })
}

fn is_signed_now(tx: Tx, signed: Signature) -> Bool {
  signed.by == tx.user_id and signed.at == tx.now
}

// An inspection's terms and layout.
inline fn check_terms(before: State, after: State, edit tx: Tx) {
  is_engineer = access.is_engineer(tx.role)

  // Rules 1, 2 and 11.
  terms = after.inspections.all_changes(before.inspections, (_, was, now) => {
    is_engineer and keeps_terms(tx, was, now)
  })

  kept_terms = tx.keeps_rule("an engineer sets the terms, changes the limit and signs off", terms)
  proved require kept_terms

  // Rule 1.
  places = after.tubes.all_changes(before.tubes, ((id, _), was, now) => {
    if was is not none { return now is not none }
    now is some(:untested | :queued(:follow_up) | :plugged_earlier)
      and not before.inspections.has(id)
  })

  kept_places = tx.keeps_rule("a layout never changes once it's loaded", places)
  proved require kept_places

  // Rule 2.
  alone = all_new_limits(before, after, (id, _, _) => changes_only_limit(before, after, id))
  kept_alone = tx.keeps_rule("a new limit alters no reading and no other inspection", alone)
  proved require kept_alone
}

// The only edits that an inspection takes are a new limit and its sign-off, and none after that.
fn keeps_terms(tx: Tx, old_row: Inspection?, new_row: Inspection?) -> Bool {
  now = new_row else return false
  was = old_row else return now.signed_off is none and now.limit_changed is none
  signed = Signature { by: tx.user_id, at: tx.now }
  was.signed_off is none
    and (now == Inspection { ..was, signed_off: signed }
      or now == Inspection { ..was, plug_limit: now.plug_limit, limit_changed: signed })
}

// Other rules tie retests and earlier readings to changes in these two tables.
fn changes_only_limit(before: State, after: State, id: Str) -> Bool {
  after.inspections.all_changes(before.inspections, (other, _, _) => other == id)
    and after.tubes.all_changes(before.tubes, (key, was, now) => {
      key.0 == id and was?.reading() == now?.reading()
    })
}

// Who holds a tube, and which tubes are queued.
inline fn check_search(before: State, after: State, edit tx: Tx) {
  // Rule 3.
  holds = all_edits(before, after, (_, was, now) => respects_hold(tx, was, now))
  kept_holds = tx.keeps_rule("a tube has one holder, who alone reports on it", holds)
  proved require kept_holds

  // Rule 4, for the tubes right beside new damage.
  search = all_edits(before, after, (key, was, now) => widens_search(after, key, was, now))
  kept_search = tx.keeps_rule("no tube next to damage is forgotten or left to wait", search)
  proved require kept_search

  // Rule 4, since a tube beside damage mustn't drop back into the sample.
  reasons = all_edits(before, after, (_, was, now) => keeps_reason(was, now))
  kept_reasons = tx.keeps_rule("a tube's reason only moves up to widening", reasons)
  proved require kept_reasons
}

fn respects_hold(tx: Tx, was: Tube, now: Tube) -> Bool {
  if now is :claimed(hold) {
    if was is :claimed(old_hold) {
      return hold.run == old_hold.run and hold.signed == old_hold.signed
    }

    return was is :queued(_) and hold.signed.by == tx.user_id
  }

  if now.reading() is some(reading) and was.reading() != reading {
    return was is :claimed(hold)
      and hold.signed.by == tx.user_id
      and reading.signed.by == tx.user_id
  }

  if was is :claimed(hold) { return access.may_release(tx, hold) }
  true
}

// New damage has no neighbor that's untested, a follow-up or in the sample, and no tube ever goes
// back to being untested or is passed off as an old plug.
fn widens_search(after: State, key: TubeKey, was: Tube, now: Tube) -> Bool {
  if now is :untested | :plugged_earlier { return false }
  if now is not :worn(_) | :condemned(_, _) or was is :worn(_) | :condemned(_, _) { return true }

  (id, place) = key
  terms = after.inspections.get(id) else return false
  terms.pattern.around(place).all(near => {
    tube = after.tubes.get((id, near)) else return true
    tube is not :untested and tube.reason() is not some(:follow_up | :sample)
  })
}

fn keeps_reason(was: Tube, now: Tube) -> Bool {
  (some(old_reason), some(new_reason)) = (was.reason(), now.reason()) else return true
  new_reason == old_reason or (old_reason is :follow_up | :sample and new_reason is :widening)
}

// What a reading makes of its tube, and how one is struck out.
inline fn check_readings(before: State, after: State, edit tx: Tx) {
  is_engineer = access.is_engineer(tx.role)

  // Rule 6.
  verdicts = all_edits(before, after, ((id, _), was, now) => fits_reading(after, id, was, now))
  kept_verdicts = tx.keeps_rule("a tube is sound, worn or condemned as its reading says", verdicts)
  proved require kept_verdicts

  // Rule 7, as are the rest.
  work = all_edits(before, after, (_, was, now) => keeps_work(is_engineer, was, now))
  kept_work = tx.keeps_rule("a plug is final, and only an engineer strikes out a reading", work)
  proved require kept_work

  struck = all_edits(before, after, (key, was, now) => keeps_struck(before, after, key, was, now))
  kept_struck = tx.keeps_rule("a reading that's struck out goes on record", struck)
  proved require kept_struck

  records = after.retests.all_changes(before.retests, ((id, _), _, now) => {
    now is some(retest) and is_true_record(before, after, tx, id, retest)
  })

  kept_records = tx.keeps_rule("a retest records what was struck out, and by whom", records)
  proved require kept_records

  retests = after.retests.all_changes(before.retests, (_, was, _) => was is none and is_engineer)
  kept_retests = tx.keeps_rule("an engineer orders a retest, and it stays on record", retests)
  proved require kept_retests
}

// This doesn't call `Thresholds.judge`, so that a mistake there can't pass here too.
fn fits_reading(after: State, id: Str, was: Tube, now: Tube) -> Bool {
  reading = now.reading() else return true
  if was.reading() == reading { return was is :condemned(_, _) and now is :condemned(_, _) }

  terms = after.inspections.get(id) else return false
  :wall_loss(loss) = reading.finding else return now is :condemned(_, _)
  (now is :sound(_)) == (loss < terms.thresholds.worn_at)
    and (now is :condemned(_, _)) == (loss >= terms.thresholds.plug_at)
}

fn keeps_work(is_engineer: Bool, was: Tube, now: Tube) -> Bool {
  was is not :plugged_earlier
    and (was.confirmation(:inlet) is none or now.confirmation(:inlet) == was.confirmation(:inlet))
    and (was.confirmation(:outlet) is none
      or now.confirmation(:outlet) == was.confirmation(:outlet))
    and (was.reading() is none
      or now.reading() == was.reading()
      or (is_engineer and now is :queued(:retest)))
}

// The retest has to be added by this same change.
fn keeps_struck(before: State, after: State, key: TubeKey, was: Tube, now: Tube) -> Bool {
  reading = was.reading() else return true
  if now.reading() == reading { return true }

  is_missing = after.retests.all_changes(before.retests, ((id, _), _, added) => {
    not (added is some(retest) and (id, retest.place) == key and retest.struck == reading)
  })

  not is_missing
}

fn is_true_record(before: State, after: State, tx: Tx, id: Str, retest: Retest) -> Bool {
  is_signed_now(tx, retest.signed)
    and before.tubes.get((id, retest.place))?.reading() == retest.struck
    and after.tubes.get((id, retest.place)) is some(:queued(:retest))
}

// Confirming a plug.
inline fn check_plugs(before: State, after: State, edit tx: Tx) {
  // Rules 6 and 8.
  plugs = all_edits(before, after, (_, was, now) => End.all.all(end => fits_job(tx, was, now, end)))
  kept_plugs = tx.keeps_rule("a plug answers an open job, in its sender's name", plugs)
  proved require kept_plugs

  // Rule 8.
  one_end = after.tubes.total_change(before.tubes, plug_count) <= 1
  kept_one_end = tx.keeps_rule("a request confirms one end of one tube", one_end)
  proved require kept_one_end
}

// The tube was cleared before this change, so a plug can't come with its own reading or approval.
fn fits_job(tx: Tx, was: Tube, now: Tube, end: End) -> Bool {
  signed = now.confirmation(end) else return true
  was.confirmation(end) == signed
    or (was.status() is :to_plug | :half_plugged and is_signed_now(tx, signed))
}

pub fn plug_count(tube: Tube) -> Int {
  Int(tube.confirmation(:inlet) is not none) + Int(tube.confirmation(:outlet) is not none)
}

// Which condemned tubes are cleared, and which wait.
inline fn check_line(before: State, after: State, edit tx: Tx) {
  // Rule 10. The claims in line.stet go by these numbers.
  order = before.last_turn <= after.last_turn
    and all_edits(before, after, (_, was, now) => joins_line(before, after, was, now))
  kept_order = tx.keeps_rule("a new reading is numbered after all the others", order)
  proved require kept_order

  // Rule 9, as are the rest.
  limit =
    all_edits(before, after, ((id, _), was, now) => respects_limit(before, after, tx, id, was, now))
  kept_limit = tx.keeps_rule("plugging beyond the limit waits for approval", limit)
  proved require kept_limit

  waits = all_edits(
    before,
    after,
    ((id, _), was, now) => waits_for_cause(before, after, tx, id, was, now),
  )
  kept_waits = tx.keeps_rule("a condemned tube's jobs are held back only by the limit", waits)
  proved require kept_waits

  room =
    all_edits(before, after, ((id, _), was, now) => passes_room_on(before, after, id, was, now))
  kept_room = tx.keeps_rule("no tube is left waiting beside room that's freed", room)
  proved require kept_room
}

fn joins_line(before: State, after: State, was: Tube, now: Tube) -> Bool {
  reading = now.reading() else return true
  was.reading() == reading or before.last_turn < reading.turn <= after.last_turn
}

fn respects_limit(before: State, after: State, tx: Tx, id: Str, was: Tube, now: Tube) -> Bool {
  :condemned(_, plugging) = now else return true
  if was is :condemned(_, old_plugging) and old_plugging.clearance == plugging.clearance {
    return true
  }

  match plugging.clearance {
    :awaited => true
    :within_limit => has_new_limit(before, after, id)
      or (after.inspections.get(id) is some(terms) and after.count_cleared(id) <= terms.plug_limit)
    :approved(signed) => access.is_engineer(tx.role) and signed.by == tx.user_id
  }
}

// A tube starts to wait only if there's no room for it. Short of a retest, it loses an approval
// only to an engineer, and its room only to a lower limit.
fn waits_for_cause(before: State, after: State, tx: Tx, id: Str, was: Tube, now: Tube) -> Bool {
  match (clearance_of(was), clearance_of(now)) {
    (none, some(:awaited)) => is_limit_reached(after, id)
    (none | some(:awaited), _) | (_, none) => true
    (some(:within_limit), some(:within_limit)) => true
    (some(:within_limit), some(:awaited)) => has_lower_limit(before, after, id)
    (some(:within_limit), some(:approved(_))) => false
    (some(:approved(first)), some(:approved(second))) => first == second
    (some(:approved(_)), some(:within_limit)) => may_take_back(before, after, tx, id, now)
    (some(:approved(_)), some(:awaited)) =>
      may_take_back(before, after, tx, id, now) and is_limit_reached(after, id)
  }
}

fn clearance_of(tube: Tube) -> read Clearance? {
  if tube is :condemned(_, plugging) { plugging.clearance } else { none }
}

fn is_limit_reached(state: State, id: Str) -> Bool {
  state.inspections.get(id) is some(terms) and state.count_cleared(id) >= terms.plug_limit
}

fn has_lower_limit(before: State, after: State, id: Str) -> Bool {
  before.inspections.get(id) is some(was)
    and after.inspections.get(id) is some(now)
    and now.plug_limit < was.plug_limit
}

// It's an engineer's own change, and not part of a new limit, and the tube has no plug.
fn may_take_back(before: State, after: State, tx: Tx, id: Str, tube: Tube) -> Bool {
  access.is_engineer(tx.role)
    and plug_count(tube) == 0
    and after.inspections.get(id) is some(terms)
    and before.inspections.get(id) == terms
}

// With `waits_for_cause`, this leaves no way for a tube to wait while there's room for it.
fn passes_room_on(before: State, after: State, id: Str, was: Tube, now: Tube) -> Bool {
  if now.is_cleared() or not was.is_cleared() or has_new_limit(before, after, id) { return true }

  terms = after.inspections.get(id) else return false
  after.count(id, :awaiting_approval) == 0
    or after.count_cleared(id) >= min(terms.plug_limit, before.count_cleared(id))
}

fn has_new_limit(before: State, after: State, id: Str) -> Bool {
  before.inspections.get(id) is some(was)
    and after.inspections.get(id) is some(now)
    and was.plug_limit != now.plug_limit
}

// Rule 9, for a new limit. That may move every tube, and counting them again for each would take
// seconds. So these count once, and `check_line` leaves the counting to them.
inline fn check_new_limits(before: State, after: State, edit tx: Tx) {
  filled = all_new_limits(before, after, (id, _, now) => {
    after.count(id, :awaiting_approval) == 0 or after.count_cleared(id) >= now
  })

  kept_filled = tx.keeps_rule("no tube is left waiting while a new limit has room", filled)
  proved require kept_filled

  capped = all_new_limits(before, after, (id, was, now) => {
    after.count_cleared(id) <= now
      or (gives_no_room(before, after) and (now >= was or has_only_approved_jobs(after, id)))
  })

  kept_capped = tx.keeps_rule("a new limit puts no unapproved job beyond it", capped)
  proved require kept_capped
}

fn gives_no_room(before: State, after: State) -> Bool {
  all_edits(before, after, (_, _, now) => {
    not (now is :condemned(_, plugging) and plugging.clearance is :within_limit)
  })
}

fn has_only_approved_jobs(state: State, id: Str) -> Bool {
  claim result == every place: Place {
    if state.tubes.row((id, place)) is some(tube) and tube.status() is :to_plug | :half_plugged {
      tube is :condemned(_, plugging) and plugging.clearance is :approved(_)
    }
  }

  (state.places_with(id, :to_plug) + state.places_with(id, :half_plugged)).all(place => {
    state.tubes.get((id, place)) is some(:condemned(_, plugging))
      and plugging.clearance is :approved(_)
  })
}

// Signing off, and beginning the next inspection.
inline fn check_shutdowns(before: State, after: State, edit tx: Tx) {
  // Rule 11.
  finished = after.inspections.all_changes(before.inspections, (id, _, now) => {
    now?.signed_off is none or not after.has_unfinished_work(id)
  })

  kept_finished = tx.keeps_rule("no tube is held or being plugged at sign-off", finished)
  proved require kept_finished

  // Rule 11.
  frozen = after.tubes.all_changes(before.tubes, ((id, _), _, _) => not after.is_signed_off(id))
  kept_frozen = tx.keeps_rule("a signed-off inspection's tubes never change", frozen)
  proved require kept_frozen

  // Rule 12.
  sheets = all_next(before, after, (previous, id) => is_same_sheet(before, after, previous, id))
  kept_sheets = tx.keeps_rule("the next inspection has a signed-off one's layout", sheets)
  proved require kept_sheets

  // Rules 12 and 13.
  carried = all_next(before, after, (previous, id) => carries_all(before, after, previous, id))
  kept_carried = tx.keeps_rule("the next inspection loses no plug and no work", carried)
  proved require kept_carried

  // Rule 13, since the tubes at risk are found from these readings.
  history = after.earlier.all_changes(before.earlier, ((id, _), _, _) => {
    not before.inspections.has(id) and after.inspections.get(id)?.previous is not none
  })

  kept_history = tx.keeps_rule("earlier readings are fixed as a next inspection begins", history)
  proved require kept_history
}

// Tests each new inspection that follows another, given the previous one's id and then its own.
inline fn all_next(before: State, after: State, rule: fn(Str, Str) -> Bool) -> Bool {
  after.inspections.all_changes(before.inspections, (id, was, now) => {
    previous = now?.previous else return true
    was is not none or rule(previous.id, id)
  })
}

// It has no tube that the previous one lacks. `carries_all` sees that none is missing.
fn is_same_sheet(before: State, after: State, previous: Str, id: Str) -> Bool {
  before.is_signed_off(previous)
    and before.inspections.get(previous)?.pattern == after.inspections.get(id)?.pattern
    and after.tubes.all_changes(before.tubes, (key, _, _) => {
      key.0 != id or before.tubes.has((previous, key.1))
    })
}

fn carries_all(before: State, after: State, previous: Str, id: Str) -> Bool {
  before.tubes.keys_in(:under(previous)).all(key => {
    before.tubes.get(key) is some(was)
      and after.tubes.get((id, key.1)) is some(now)
      and carries_on(was, now)
  })
}

// This doesn't call `Tube.carried_over`, so that a mistake there can't pass here too.
pub fn carries_on(was: Tube, now: Tube) -> Bool {
  if was is :plugged_earlier or plug_count(was) == 2 { return now is :plugged_earlier }

  is_owed_reading = was is :worn(_) | :condemned(_, _) | :queued(:retest | :widening | :follow_up)
  now is :queued(:follow_up) or (now is :untested and not is_owed_reading)
}
