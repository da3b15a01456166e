// Shifts of work, both chosen and drawn, compared with the model in shift_model.tests.
import server/scenarios
import ./shift_model { Jump, Limit, Position, Step, work_shift }
import ./tubes { End }

test "a shift with every kind of step agrees with the model" with scenarios {
  work_shift([
    :sample(4),
    :probe(:tom, 1, :holed),
    :retest(1),  // The queue now has a tube for each reason, and the limit has room again.
    :claim_tube(:una, 3),
    :release(:tom, 3),
    :report(:tom, 3, :light),
    :release(:eve, 3),
    :probe(:una, 3, :severe),
    :probe(:tom, 4, :severe),
    :plug(:tom, 4, :inlet),
    :approve(4),
    :plug(:tom, 4, :outlet),  // Its inlet now comes before the jobs at position 3.
    :cut_power,
    :probe(:tom, 1, :holed),
    :retest(3),  // The approved tube still fills the limit, so position 1 goes on waiting.
    :plug(:una, 4, :inlet),
    :retest(4),
    :take_back(:eve, 4),
    :take_back(:eve, 2),  // That's the old plug.
    :approve(1),
    :take_back(:tom, 1),
    :take_back(:eve, 1),
    :approve(1),
    :retest(1),  // The approval goes with the reading.
    :probe(:una, 1, :holed),
    :cut_power,
  ])
}

test "a shift whose retests pass room from tube to tube agrees with the model" with scenarios {
  work_shift([
    :probe(:tom, 3, :holed),
    :probe(:tom, 4, :holed),
    :probe(:tom, 1, :holed),
    :cut_power,
    :retest(3),
    :probe(:tom, 3, :holed),
    :retest(4),
    :retest(1),
  ])
}

test "a shift that finds damage beside the sample and a retest agrees with the model"
    with scenarios {
  work_shift([
    :probe(:tom, 4, :light),
    :retest(4),
    :sample(1),
    :claim_tube(:eve, 1),
    :probe(:eve, 3, :heavy),  // Eve's other tube moves up, and the retest keeps its reason.
    :cut_power,
    :claim_tube(:una, 4),
    :retest(3),
    :probe(:eve, 3, :holed),  // So does a retest that's held.
    :release(:eve, 1),
    :sample(1),
    :release(:una, 4),
  ])
}

test "a shift whose limit goes up and down agrees with the model" with scenarios {
  work_shift([
    :probe(:tom, 4, :holed),
    :probe(:tom, 1, :holed),
    :probe(:tom, 3, :holed),
    :set_limit(:tom, 4),
    :set_limit(:eve, 3),
    :approve(3),
    :set_limit(:eve, 3),  // The approval is beyond the limit, and no job is withdrawn for it.
    :set_limit(:eve, 0),
    :cut_power,
    :retest(3),  // The old plug is still beyond the limit, so there's no room to pass on.
    :set_limit(:eve, 4),
    :probe(:una, 3, :severe),
    :plug(:tom, 1, :outlet),
    :set_limit(:eve, 1),
    :set_limit(:eve, 3),
    :retest(4),
    :plug(:tom, 1, :inlet),
    :set_limit(:eve, 1),
  ])
}

test "any limits, among any work on three condemned tubes, agree with the model" (
  rounds: [(Limit, Position, End, Step); 6],
) with scenarios {
  set_time_limit(120s)
  var steps = [4, 1, 3].map(position => Step.probe(:tom, position, :holed))
  for (plug_limit, position, end, step) in rounds {
    steps += [:set_limit(:eve, plug_limit), :plug(:tom, position, end), step]
  }

  work_shift(steps)
}

test "taking back any approval, under any limit and after any step, agrees with the model" (
  rounds: [(Position, Limit, Step, Position); 4],
) with scenarios {
  set_time_limit(120s)
  var steps = [4, 1, 3].map(position => Step.probe(:tom, position, :holed))
  for (approved, plug_limit, step, other) in rounds {
    steps += [
      :set_limit(:eve, 0),
      :approve(approved),
      :approve(other),
      :set_limit(:eve, plug_limit),
    ]
    steps += [step, :take_back(:eve, approved)]
  }

  work_shift(steps)
}

test "tubes that are condemned in any order, on any clock, take their turns as in the model" (
  rounds: [(Jump, Position, Bool); 5],
) with scenarios {
  set_time_limit(120s)
  var steps = [4, 3, 1].map(position => Step.probe(:tom, position, :holed))
  for (jump, position, restarts) in rounds {
    steps += [:move_clock(jump), :retest(position)]
    if restarts { steps.push(:cut_power) }
    steps.push(:probe(:tom, position, :holed))
  }

  // Each of these moves one tube: by a limit in each direction, and then by taking back an
  // approval.
  steps += [3, 4, 3, 2, 1].map(plug_limit => Step.set_limit(:eve, plug_limit))
  work_shift(steps + [:approve(3), :set_limit(:eve, 2), :take_back(:eve, 3)])
}

test "each limit beside a half-plugged tube, with or without approvals, agrees with the model"
    with scenarios {
  set_time_limit(120s)
  var steps = [4, 1, 3].map(position => Step.probe(:tom, position, :holed))
  steps.push(:plug(:tom, 4, :inlet))
  steps += [1, 3].first_items(each(0, 1, 2)).map(position => Step.approve(position))
  for in_force in 2..=4 {
    steps.push(:set_limit(:eve, in_force))
    for plug_limit in 0..in_force { steps.push(:set_limit(:eve, plug_limit)) }
  }

  work_shift(steps)
}

test "any shift agrees with the model" (steps: [Step; 24]) with scenarios {
  set_time_limit(120s)
  work_shift(steps)
}
