// Series of shutdowns, both chosen and drawn, compared with the model in shutdown_model.tests.
import server/scenarios
import ./shift_model { Terms }
import ./shutdown_model { Shutdown, work_shutdowns }

test "a series with wear across a shutdown that read nothing agrees with the model" with scenarios {
  first = Shutdown {
    probes: [(1, :light), (3, :heavy)],
    steps: [:sample(4), :claim_tube(:una, 4), :cut_power],
    ahead: 7,
    late: :probe(:tom, 4, :holed),
    next_terms: :lax,
    months: 3,
  }

  // That's the old plug.
  idle = Shutdown { ..first, probes: [(2, :light), (2, :light)], months: 4 }
  work_shutdowns([
    first,
    idle,
    Shutdown { ..first, probes: [(1, :severe), (3, :severe)], ahead: each(6, 7) },
  ])
}

test "any series of shutdowns agrees with the model" (shutdowns: [Shutdown; 4]) with scenarios {
  set_time_limit(120s)
  work_shutdowns(shutdowns)
}

// Drawn series seldom read a tube as sound twice, with wear between.
test "a series that finds sound tubes wearing agrees with the model, after any gap" with scenarios {
  set_time_limit(120s)
  first = Shutdown {
    probes: [(1, :perfect), (4, :perfect)],
    steps: [:probe(:tom, 3, :light), :sample(3), :sample(4)],
    ahead: 1,
    late: :sample(1),
    next_terms: each(Terms.usual, :lax),
    months: 1,
  }

  second = Shutdown {
    ..first,
    probes: [(1, :light), (4, :heavy)],
    next_terms: :lax,
    months: each(0..8),
  }

  work_shutdowns([first, second, Shutdown { ..first, probes: [(2, :light), (4, :light)] }])
}
