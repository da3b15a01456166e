// These break each rule on purpose. The routes never do, so nothing else would notice if a rule
// were weakened.
import ./access { Role }
import ./layout { Ordinal }
import ./tubes { Hold, Percent, Plugging, Reason }

const by_tom = Signature { by: "tom", at: Moment.epoch() }
const by_una = Signature { by: "una", at: Moment.epoch() }

fn key_at(position: Ordinal) -> TubeKey { ("unit", Place { row: 1, position }) }

fn loss_of(percent: Percent) -> Reading {
  Reading { finding: :wall_loss(percent), signed: by_tom, turn: 1 }
}

fn held(signed: Signature, reason: Reason = :sample) -> Tube {
  :claimed(Hold { run: "run", reason, signed })
}

fn ruined(clearance: Clearance) -> Tube { :condemned(loss_of(80), Plugging { clearance }) }

// One row of tubes, of which one may be plugged without approval.
fn unit_of(row: [Tube], signed_off: Signature? = none) -> State {
  var state = State {}
  thresholds = Thresholds { worn_at: 20, plug_at: 60 }
  state.inspections.insert("unit", Inspection {
    name: "Unit",
    pattern: :square,
    thresholds,
    plug_limit: 1,
    signed_off,
  })

  state.retests.insert(("unit", "on record"), Retest { ..true_record(), struck: loss_of(5) })
  for i, tube in row { state.tubes.insert(key_at(i + 1), tube) }

  state
}

// Whether Tom may make this edit.
fn may_change(before: State, role: Role, make_edit: fn(edit State)) -> Bool {
  var after = copy before, tx = saved_state.fake_tx("tom", Moment.epoch(), role.rank)
  after.last_turn += 1  // So that only the edit decides whether a reading may be saved.
  make_edit(edit after)
  saved_state.run_rules(before, after, edit tx)
  tx.broken_rule is none
}

fn may_edit(row: [Tube], role: Role, make_edit: fn(edit State)) -> Bool {
  may_change(unit_of(row), role, make_edit)
}

// Whether Tom may turn the row's first tube into this one.
fn may_set(row: [Tube], first: Tube, role: Role = :technician) -> Bool {
  may_edit(row, role, it => it.tubes.put(key_at(1), first))
}

fn true_record() -> Retest {
  Retest { place: key_at(1).1, struck: loss_of(80), signed: by_tom }
}

// Whether Tom may send the row's first tube for a retest, and leave this record of it.
fn may_strike(
  row: [Tube],
  role: Role,
  record: Retest = true_record(),
  filed_under: Str = "unit",
) -> Bool {
  may_edit(row, role, it => {
    it.tubes.put(key_at(1), :queued(:retest))
    it.retests.insert((filed_under, "1"), record)
  })
}

test "an inspection's terms and layout are fixed" {
  expect not may_edit([], :admin, it => it.inspections.remove("unit"))
  expect not may_edit([:untested], :admin, it => it.tubes.remove(key_at(1)))
  expect not may_set([], :untested, :admin)
  expect not may_edit([], :admin, it => it.inspections.put("unit", Inspection {
    ..it.inspection("unit"),
    plug_limit: 9,
  }))

  role = each(Role.all)
  expect may_edit([], role, it => it.inspections.insert("next", it.inspection("unit")))
    == (role is not :technician)
}

test "a tube has one holder, who alone reports on it" {
  expect may_set([:queued(:sample)], held(by_tom))
  expect not may_set([held(by_una)], held(by_tom), :engineer)
  expect not may_set([:queued(:sample)], held(by_una), :engineer)
  expect may_set([held(by_tom)], :sound(loss_of(0)))
  expect not may_set([held(by_tom)], :sound(Reading { ..loss_of(0), signed: by_una }))
  expect not may_set([:queued(:sample)], :sound(loss_of(0)))
  expect not may_set([held(by_una)], :sound(loss_of(0)), :engineer)
  expect may_set([held(by_una)], :queued(:sample), :engineer)
  expect not may_set([held(by_una)], :queued(:sample))

  // A tube that moves up keeps its holder and its run.
  expect not may_set([held(by_una)], held(by_tom, :widening), :engineer)
  expect not may_set([held(by_tom)], :claimed(Hold {
    run: "other",
    reason: :widening,
    signed: by_tom,
  }))
}

test "no tube next to damage is forgotten" {
  expect may_set([held(by_tom), :queued(:widening)], :worn(loss_of(30)))
  expect not may_set([held(by_tom), :untested], :worn(loss_of(30)))
  expect not may_set([held(by_tom), :untested], ruined(:within_limit))
  expect not may_set([:queued(:widening)], :untested)
}

test "no tube next to new damage is left in the sample, or as a follow-up" {
  reason = each(Reason.all)
  row = [held(by_tom), each(Tube.queued(reason), held(by_una, reason))]
  expect may_set(row, each(Tube.worn(loss_of(30)), ruined(:within_limit)))
    == (reason is :retest | :widening)
  expect may_set(row, :sound(loss_of(0)))
}

test "a tube's reason changes only from sample or follow_up to widening" {
  (was, now) = (each(Reason.all), each(Reason.all))
  is_allowed = was == now or (was is :sample | :follow_up and now is :widening)
  expect may_set([:queued(was)], each(Tube.queued(now), held(by_tom, now))) == is_allowed
  expect may_set([held(by_tom, was)], :queued(now)) == is_allowed
  expect may_set([held(by_una, was)], held(by_una, now)) == is_allowed
}

test "a tube is what its reading says" {
  expect not may_set([held(by_tom)], :sound(loss_of(20)))
  expect not may_set([held(by_tom)], :worn(loss_of(60)))
  expect not may_set([held(by_tom)], :condemned(loss_of(59), Plugging { clearance: :within_limit }))
  expect not may_set([held(by_tom)], :worn(Reading { ..loss_of(0), finding: :blocked }))
  expect not may_set([:worn(loss_of(30))], :sound(loss_of(30)), :engineer)
}

test "a new reading is numbered after all the others" {
  var before = unit_of([held(by_tom)])
  before.last_turn = 5
  turn = each(0, 5, 6, 7)
  reading = Reading { ..loss_of(0), turn }
  expect may_change(before, :technician, it => it.tubes.put(key_at(1), :sound(reading)))
    == (turn == 6)
  expect not may_change(before, :admin, it => { it.last_turn = 4 })
}

test "plugging beyond the limit waits for approval" {
  expect may_set([held(by_tom)], ruined(:within_limit))
  for other in [ruined(:within_limit), ruined(:approved(by_una)), :plugged_earlier] {
    expect not may_set([held(by_tom), other], ruined(:within_limit))
  }

  expect may_set([ruined(:awaited)], ruined(:approved(by_tom)), :engineer)
  expect not may_set([ruined(:awaited)], ruined(:approved(by_tom)))
  expect not may_set([ruined(:awaited)], ruined(:approved(by_una)), :engineer)
}

test "a condemned tube's jobs are held back only by the limit" {
  expect may_set([held(by_tom), :plugged_earlier], ruined(:awaited))
  expect not may_set([held(by_tom)], ruined(:awaited))
  row: List<Tube> = [ruined(:approved(by_una)), :plugged_earlier]
  expect not may_set(row, ruined(:approved(by_tom)), :admin)
}

test "only an engineer takes back an approval, and the tube then waits just if there's no room" {
  (role, has_room, waits) = (each(Role.all), each(false, true), each(false, true))
  row: List<Tube> = [ruined(:approved(by_una)), if has_room { :untested } else { :plugged_earlier }]
  expect may_set(row, ruined(if waits { :awaited } else { :within_limit }), role)
    == (role is not :technician and waits != has_room)
}

test "taking back an approval loses no reading, and comes before any plug" {
  unapproved = Plugging { clearance: :within_limit }
  expect not may_set([with_plugs([])], :condemned(loss_of(90), unapproved), :admin)

  end = each(End.all)
  for later in [unapproved, unapproved.confirmed(end, by_tom)] {
    expect not may_set([with_plugs([end])], :condemned(loss_of(80), later), :admin)
  }
}

test "no tube is left waiting beside room that's freed" {
  row: List<Tube> = [ruined(each(Clearance.within_limit, :approved(by_una))), ruined(:awaited)]
  expect not may_strike(row, :engineer)
  expect may_strike(row + [:plugged_earlier], :engineer)
  expect may_edit(row, :engineer, it => {
    it.tubes.put(key_at(1), :queued(:retest))
    it.retests.insert(("unit", "1"), true_record())
    it.tubes.put(key_at(2), ruined(:within_limit))
  })
}

test "a plug is final, and only an engineer strikes out a reading" {
  cleared = Plugging { clearance: :within_limit }
  half_plugged = Tube.condemned(loss_of(80), cleared.confirmed(each(:inlet, :outlet), by_tom))
  expect may_set([ruined(:within_limit)], half_plugged)
  expect not may_set([half_plugged], ruined(:within_limit), :admin)
  expect not may_strike([half_plugged], :engineer)
  expect may_strike([ruined(:within_limit)], :engineer)
  expect not may_strike([ruined(:within_limit)], :technician)
  expect not may_edit([], :technician, it => it.retests.insert(("unit", "1"), true_record()))
}

test "an old plug is final too" {
  expect not may_set([:plugged_earlier], :queued(each(Reason.all)), :admin)
}

test "a reading that's struck out goes on record, as it was" {
  row = [ruined(:within_limit), ruined(:approved(by_una))]
  expect may_strike(row, :engineer)
  expect not may_set(row, :queued(:retest), :admin)
  expect not may_strike(row, :admin, Retest { ..true_record(), struck: loss_of(8) })
  expect not may_strike(row, :admin, Retest { ..true_record(), place: key_at(2).1 })
  expect not may_strike(row, :admin, Retest { ..true_record(), signed: by_una })
  expect not may_strike(row, :admin, filed_under: "another unit")

  // A record of a reading that still stands, and one record for two readings.
  expect not may_edit(row, :admin, it => it.retests.insert(("unit", "1"), true_record()))
  expect not may_edit(row, :admin, it => {
    it.retests.insert(("unit", "1"), true_record())
    for position in [1, 2] { it.tubes.put(key_at(position), :queued(:retest)) }
  })
}

test "a retest stays on record" {
  expect not may_edit([], :admin, it => it.retests.remove(("unit", "on record")))
  expect not may_edit([ruined(:within_limit)], :admin, it => {
    it.tubes.put(key_at(1), :queued(:retest))
    it.retests.put(("unit", "on record"), true_record())
  })
}

fn with_plugs(ends: [End], signed: Signature = by_tom) -> Tube {
  var plugging = Plugging { clearance: :approved(by_tom) }
  for end in ends { plugging = plugging.confirmed(end, signed) }

  :condemned(loss_of(80), plugging)
}

test "a plug answers an open job, in its sender's name" {
  end = each(End.all)
  cleared = with_plugs([])
  expect may_set([cleared], with_plugs([end]))
  expect not may_set([cleared], with_plugs([end], by_una), :admin)
  expect not may_set([cleared], with_plugs([end], Signature { ..by_tom, at: by_tom.at + 1s }))
  expect not may_set([each(ruined(:awaited), held(by_tom))], with_plugs([end]), :engineer)
}

test "a request confirms one end of one tube" {
  cleared = with_plugs([])
  expect may_set([with_plugs([each(End.all)])], with_plugs(End.all))
  expect not may_set([cleared], with_plugs(End.all), :admin)
  expect not may_edit([cleared, cleared], :admin, it => {
    it.tubes.put(key_at(1), with_plugs([:inlet]))
    it.tubes.put(key_at(2), with_plugs([:outlet]))
  })
}

fn State.set_limit(edit self, plug_limit: TubeCount, limit_changed: Signature? = by_tom) {
  @inspections.put("unit", Inspection { ..@inspection("unit"), plug_limit, limit_changed })
}

test "an engineer changes the limit before sign-off, in their own name" {
  (role, plug_limit) = (each(Role.all), each(0, 1, 2))
  expect may_edit([], role, it => it.set_limit(plug_limit)) == (role is not :technician)
  expect not may_edit([], role, it => it.set_limit(plug_limit, by_una))
  expect not may_change(unit_of([], by_tom), role, it => it.set_limit(plug_limit))

  var changed = unit_of([])
  changed.set_limit(5, by_una)
  expect not may_change(changed, role, it => it.set_limit(plug_limit, each(none, some(by_una))))
  expect not may_change(changed, role, it => it.inspections.insert("next", it.inspection("unit")))
}

// Whether an engineer may make this edit along with a new limit.
fn may_limit(row: [Tube], plug_limit: TubeCount, make_edit: fn(edit State)) -> Bool {
  var before = unit_of(row)
  before.inspections.insert("other", before.inspection("unit"))
  before.tubes.insert(("other", key_at(1).1), :untested)
  may_change(before, :engineer, it => {
    it.set_limit(plug_limit)
    make_edit(edit it)
  })
}

test "a new limit alters no other term, no reading and no other inspection" {
  row = [held(by_tom)]
  expect may_limit(row, 2, _ => {})
  expect not may_limit(row, 2, it => it.tubes.put(key_at(1), :sound(loss_of(0))))
  expect not may_limit(row, 2, it => it.tubes.put(("other", key_at(1).1), :queued(:sample)))
  expect not may_limit(row, 2, it => it.inspections.put("other", it.inspection("unit")))
  expect not may_limit(row, 2, it => {
    it.inspections.put("unit", Inspection { ..it.inspection("unit"), name: "Renamed" })
  })
}

test "no tube is left waiting while a new limit has room" {
  row: List<Tube> = [ruined(:awaited), ruined(:awaited), :plugged_earlier]
  (plug_limit, released) = (each(1, 2, 3), each(0, 1, 2))
  is_allowed = may_limit(row, plug_limit, it => {
    for position in 1..=released { it.tubes.put(key_at(position), ruined(:within_limit)) }
  })

  expect is_allowed == (released == plug_limit - 1)
}

test "a lower limit leaves no unapproved job beyond it" {
  cleared = Plugging { clearance: :within_limit }
  half = cleared.confirmed(each(End.all), by_tom)
  for plugging in [cleared, half] {
    row: List<Tube> = [:condemned(loss_of(80), plugging), with_plugs([])]
    expect not may_limit(row, 0, _ => {})
    expect may_limit(row, 1, _ => {})  // That's the same limit.
  }

  plugged = Tube.condemned(loss_of(80), Plugging { ..cleared, inlet: by_tom, outlet: by_tom })
  expect may_limit([plugged, with_plugs([]), with_plugs([:inlet])], 0, _ => {})
}

test "a lower limit sends back no more tubes than it has to" {
  var before = unit_of([ruined(:within_limit), ruined(:within_limit)])
  before.set_limit(2)
  sent_back = each(0, 1, 2)
  is_allowed = may_change(before, :engineer, it => {
    it.set_limit(1)
    for position in 1..=sent_back { it.tubes.put(key_at(position), ruined(:awaited)) }
  })

  expect is_allowed == (sent_back == 1)
}

test "only a lower limit sends an unapproved tube back to wait, and no limit an approved one" {
  (plug_limit, clearance) = (each(0, 1, 2), each(Clearance.within_limit, :approved(by_una)))
  row: List<Tube> = [ruined(clearance), :plugged_earlier, :plugged_earlier]
  expect may_limit(row, plug_limit, it => it.tubes.put(key_at(1), ruined(:awaited)))
    == (plug_limit == 0 and clearance is :within_limit)
  expect may_set(row, ruined(:awaited), :admin) == (clearance is :approved(_))
  expect not may_limit([ruined(:within_limit)], 0, it => it.tubes.put(key_at(1), with_plugs([])))
}

fn State.set_sign_off(edit self, signed_off: Signature?) {
  @inspections.put("unit", Inspection { ..@inspection("unit"), signed_off })
}

test "an engineer signs off once, in their own name, and changes no term" {
  role = each(Role.all)
  expect may_edit([], role, it => it.set_sign_off(by_tom)) == (role is not :technician)
  expect not may_edit([], role, it => it.set_sign_off(by_una))
  expect not may_change(unit_of([], by_una), role, it => it.set_sign_off(by_tom))
  expect not may_change(unit_of([], by_tom), role, it => it.set_sign_off(none))
  expect not may_edit([], role, it => it.inspections.put("unit", Inspection {
    ..it.inspection("unit"),
    plug_limit: 9,
    signed_off: by_tom,
  }))
}

test "no tube is held or being plugged at sign-off" {
  for tube in [held(by_una), with_plugs([]), with_plugs([:inlet]), with_plugs([:outlet])] {
    expect not may_edit([tube], :admin, it => it.set_sign_off(by_tom))
  }

  row = [with_plugs(End.all), ruined(:awaited), :queued(:retest)]
  expect may_edit(row, :admin, it => it.set_sign_off(by_tom))
}

test "a signed-off inspection's tubes never change" {
  expect not may_change(unit_of([:untested], by_tom), :admin, it => {
    it.tubes.put(key_at(1), :queued(:sample))
  })

  expect not may_edit([held(by_tom)], :admin, it => {
    it.tubes.put(key_at(1), :queued(:sample))
    it.set_sign_off(by_tom)
  })
}

// Whether an inspection of one tube may be followed by one with these tubes.
fn may_follow(
  was: Tube,
  row: [Tube],
  pattern: Pattern = :square,
  signed_off: Signature? = by_tom,
) -> Bool {
  may_change(unit_of([was], signed_off), :engineer, it => {
    it.inspections.insert("next", Inspection {
      ..it.inspection("unit"),
      pattern,
      previous: Previous { id: "unit", months: 12 },
      signed_off: none,
    })

    for i, tube in row { it.tubes.insert(("next", key_at(i + 1).1), tube) }
  })
}

test "the next inspection loses no plug and no work" {
  now = each(Tube.untested, :queued(:follow_up), :queued(:sample), :plugged_earlier)
  for was in [with_plugs(End.all), :plugged_earlier] {
    expect may_follow(was, [now]) == (now is :plugged_earlier)
  }

  waiting = [Reason.retest, :widening, :follow_up].map(reason => Tube.queued(reason))
  for was in waiting + [ruined(:awaited), :worn(loss_of(30))] {
    expect may_follow(was, [now]) == (now is :queued(:follow_up))
  }

  for was in [Tube.untested, :queued(:sample), :sound(loss_of(5))] {
    expect may_follow(was, [now]) == (now is :untested | :queued(:follow_up))
  }
}

test "the next inspection has the pattern and tubes of one that's signed off" {
  expect not may_follow(:untested, [])
  expect not may_follow(:untested, [:untested], pattern: :odd_rows_shifted)
  expect not may_follow(:untested, [:untested], signed_off: none)
}

test "earlier readings are fixed as a next inspection begins" {
  earlier = Earlier { reading: loss_of(5), inspection: "first", months: 12 }
  var before = unit_of([], by_tom)
  before.earlier.insert(key_at(1), earlier)
  expect not may_change(before, :admin, it => it.earlier.remove(key_at(1)))
  expect not may_change(before, :admin, it => {
    it.earlier.put(key_at(each(1, 2)), Earlier { ..earlier, months: 13 })
  })

  previous = each(none, some(Previous { id: "unit", months: 0 }))
  is_allowed = may_change(before, :admin, it => {
    it.inspections.insert("next", Inspection {
      ..it.inspection("unit"),
      previous,
      signed_off: none,
    })

    it.earlier.insert(("next", key_at(1).1), earlier)
  })

  expect is_allowed == (previous is not none)
}
