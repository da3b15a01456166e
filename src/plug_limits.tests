import tasks
import server/scenarios { TestClient, move_clock, power_loss, start }
import ./scenes {
  approve_tubes, conflict, follow, hire, load_row, load_row_with_old_plug, load_sheet, log_in,
  next_terms, order_retest, plug_end, positions_with, probe, read_row, set_limit, sign_off,
  square_sheet, with_server,
}
import ./tubes { End }

fn expect_limit(client: TestClient, path: Str, plug_limit: Int, sender: Str) {
  shown = client.get(path)
  expect shown.int_at("plug_limit") == plug_limit
  expect shown.text_at("limit_changed.by") == log_in(sender).text_at("id")
}

test "an engineer changes the limit until sign-off, and then the next inspection's" with scenarios {
  with_server(() => {
    (eve, fay, tom) = (hire("eve", :engineer), hire("fay", :engineer), hire("tom", :technician))
    path = load_sheet(eve, square_sheet(1, 9, plug_limit: 0).finish(), [(1, 2), (1, 5), (1, 8)])
    expect not tom.get(path).contains("limit_changed")
    changed = set_limit(eve, path, 2)
    expect changed.status() == 200 and changed.text_at("limit_changed.at").starts_with("2027-03-01")
    shown = changed.body.replace(`,"withdrawn":[]`, "")
    for _ in 0..2 {
      expect_limit(tom, path, 2, "eve")
      expect tom.get(path).body == shown
      expect tom.get("/inspections").json_at("items.0") == shown
      power_loss()
      start([])
    }

    expect probe(tom, path, 1, 2, wall_loss: 70).text_at("tube.status") == "to_plug"
    expect set_limit(fay, path, 1).status() == 200
    expect_limit(tom, path, 1, "fay")
    expect probe(tom, path, 1, 5, wall_loss: 80).text_at("tube.status") == "awaiting_approval"
    expect approve_tubes(eve, path, [(1, 5)]).status() == 204

    expect set_limit(eve, path, 3).status() == 200
    expect probe(tom, path, 1, 8, wall_loss: 90).text_at("tube.status") == "to_plug"
    expect tom.get("{path}/plug-jobs").int_at("items.size") == 6
    expect set_limit(fay, path, 3).status() == 200
    expect_limit(tom, path, 3, "fay")

    for position in [2, 5, 8] {
      for end in End.all { expect plug_end(tom, path, 1, position, end).status() == 201 }
    }

    next = follow(eve, path, next_terms(18, plug_limit: 3))
    expect conflict(set_limit(eve, path, 5)) == "signed_off"
    expect tom.get("{next}/report").int_at("by_status.plugged_earlier") == 3
    begun = tom.get(next)
    expect not begun.contains("limit_changed")
    corrected = set_limit(eve, next, 4)
    for term in ["name", "pattern", "thresholds", "previous", "months"] {
      expect corrected.json_at(term) == begun.json_at(term)
    }

    expect_limit(tom, next, 4, "eve")
    expect_limit(tom, path, 3, "fay")
    expect probe(tom, next, 1, 1, wall_loss: 65).text_at("tube.status") == "to_plug"
    expect probe(tom, next, 1, 9, wall_loss: 65).text_at("tube.status") == "awaiting_approval"
  })
}

test "a change that's refused leaves the limit and its signature" with scenarios {
  malformed = [
    `{"plug_limit":-1}`,
    `{"plug_limit":100001}`,
    `{"plug_limit":1.5}`,
    `{"plug_limit":"5"}`,
    `{"plug_limit":null}`,
    `{}`,
    `{"plug_limit":5,"months":6}`,
  ]

  with_server(() => {
    (eve, fay, tom) = (hire("eve", :engineer), hire("fay", :engineer), hire("tom", :technician))
    path = load_row_with_old_plug(eve)
    expect set_limit(fay, path, 3).status() == 200
    if each(false, true) { expect sign_off(eve, path).status() == 200 }

    expect set_limit(tom, path, 5).status() == 403
    for body in malformed { expect eve.post("{path}/plug-limit", body).status() == 400 }

    expect set_limit(eve, "/inspections/nothing", 5).status() == 404
    expect_limit(tom, path, 3, "fay")
  })
}

test "a change that's repeated with its key doesn't undo a later one" with scenarios {
  with_server(() => {
    (eve, fay) = (hire("eve", :engineer), hire("fay", :engineer))
    path = load_row_with_old_plug(eve)
    keyed = eve.with_header("idempotency-key", "five")
    first = set_limit(keyed, path, 5)
    expect set_limit(fay, path, 100_000).status() == 200
    again = set_limit(keyed, path, 5)
    expect again.status() == 200 and again.body == first.body
    expect_limit(eve, path, 100_000, "fay")
  })
}

test "a key serves one request of one sender" with scenarios {
  with_server(() => {
    (eve, fay) = (hire("eve", :engineer), hire("fay", :engineer))
    path = load_row(eve, plug_limit: 0)
    keyed = eve.with_header("idempotency-key", "limit")
    expect set_limit(keyed, path, 5).status() == 200
    expect conflict(set_limit(keyed, path, 6)) == "key_reused"
    expect_limit(eve, path, 5, "eve")
    expect set_limit(fay.with_header("idempotency-key", "limit"), path, 6).status() == 200
    expect_limit(eve, path, 6, "fay")
  })
}

test "a higher limit clears the tubes that have waited longest, as far as it has room"
    with scenarios {
  with_server(() => {
    eve = hire("eve", :engineer)
    path = load_row(eve, plug_limit: 0)
    read_row(eve, eve, path, [(7, 80), (3, 80), (9, 80), (1, 80), (5, 80)])
    other = load_row(eve, plug_limit: 0)
    read_row(eve, eve, other, [(3, 80)])
    expect approve_tubes(eve, path, [(1, 5)]).status() == 204

    steps: List<(Int, List<Int>)> = [(1, [5]), (3, [3, 5, 7]), (9, [1, 3, 5, 7, 9])]
    for (plug_limit, cleared) in steps {
      expect set_limit(eve, path, plug_limit).status() == 200
      expect positions_with(eve, path, "to_plug") == cleared
    }

    expect not plug_end(eve, path, 1, 7, :inlet).contains("approved")
    expect positions_with(eve, other, "awaiting_approval") == [3]
  })
}

test "a lower limit sends the last condemned tubes back to wait, where they keep their turn"
    with scenarios {
  with_server(() => {
    eve = hire("eve", :engineer)
    path = load_row(eve, plug_limit: 3)
    read_row(eve, eve, path, [(7, 80), (3, 80), (9, 80), (1, 80)])
    expect set_limit(eve, path, 1).status() == 200
    expect positions_with(eve, path, "awaiting_approval") == [1, 3, 9]
    expect eve.get("{path}/plug-jobs").int_at("items.size") == 2
    expect conflict(plug_end(eve, path, 1, 3, :inlet)) == "needs_approval"

    expect set_limit(eve, path, 2).status() == 200
    expect positions_with(eve, path, "to_plug") == [3, 7]
  })
}

// Sets a limit that has to be accepted, and returns the positions whose jobs it withdrew.
fn withdrawn_by(engineer: TestClient, path: Str, plug_limit: Int) -> List<Int> {
  reply = set_limit(engineer, path, plug_limit)
  expect reply.status() == 200
  json.decode<List<Place>>(reply.json_at("withdrawn")).map(place => place.position)
}

test "only a new limit's reply names the tubes whose jobs it withdrew" with scenarios {
  with_server(() => {
    (eve, tom) = (hire("eve", :engineer), hire("tom", :technician))
    path = load_row(eve, plug_limit: 3)
    read_row(eve, tom, path, [(5, 80), (8, 80), (2, 80)])

    keyed = eve.with_header("idempotency-key", "one")
    for _ in 0..2 {
      expect set_limit(keyed, path, 1).json_at("withdrawn")
        == `[{"row":1,"position":2},{"row":1,"position":8}]`
    }

    for plug_limit in [1, 3] { expect withdrawn_by(eve, path, plug_limit).is_empty() }

    for shown in [path, "/inspections"] { expect not tom.get(shown).contains("withdrawn") }
  })
}

test "tubes take their turns as their readings were accepted, whatever the clock says"
    with scenarios {
  with_server(() => {
    (eve, tom) = (hire("eve", :engineer), hire("tom", :technician))
    path = load_row(eve, plug_limit: 2)
    read_row(eve, tom, path, [(8, 80)])
    restarts = each(false, true)
    if restarts {
      power_loss()
      move_clock(-5m)
      start([])
    } else {
      move_clock(-30s)  // The store's time stands still through so small a step back.
    }

    read_row(eve, tom, path, [(2, 80)])
    times = [8, 2].map(position => tom.get("{path}/tubes/1/{position}").text_at("reading.at"))
    expect if restarts { times[1] < times[0] } else { times[1] == times[0] }

    expect withdrawn_by(eve, path, 1) == [2]
    expect withdrawn_by(eve, path, 0) == [8]
    expect withdrawn_by(eve, path, 1).is_empty()
    expect positions_with(tom, path, "to_plug") == [8]
    expect order_retest(eve, path, 1, 8).status() == 201
    expect positions_with(tom, path, "to_plug") == [2]
  })
}

test "approvals and plugs stand under any limit, and use up its room" with scenarios {
  with_server(() => {
    eve = hire("eve", :engineer)
    path = load_row(eve, plug_limit: 3)
    read_row(eve, eve, path, [(1, 80), (3, 80), (5, 80), (7, 80)])
    expect approve_tubes(eve, path, [(1, 7)]).status() == 204
    for end in End.all { expect plug_end(eve, path, 1, 5, end).status() == 201 }

    expect plug_end(eve, path, 1, 7, :inlet).status() == 201
    steps: List<(Int, List<Int>)> = [(3, [1, 3]), (2, []), (3, [1]), (0, [])]
    for (plug_limit, cleared) in steps {
      expect set_limit(eve, path, plug_limit).status() == 200
      expect positions_with(eve, path, "to_plug") == cleared
    }

    expect positions_with(eve, path, "plugged") == [5]
    expect plug_end(eve, path, 1, 7, :outlet).text_at("status") == "plugged"
  })
}

test "a limit is refused while it would leave an unapproved tube half plugged beyond it"
    with scenarios {
  with_server(() => {
    (eve, fay) = (hire("eve", :engineer), hire("fay", :engineer))
    path = load_row(eve, plug_limit: 3)
    read_row(eve, eve, path, [(1, 80), (3, 80), (5, 80)])
    expect plug_end(eve, path, 1, 5, :inlet).status() == 201
    refused = set_limit(eve, path, 0)
    expect conflict(refused) == "half_plugged" and refused.contains("a limit under 1.")
    expect not eve.get(path).contains("limit_changed")
    expect positions_with(eve, path, "to_plug") == [1, 3]

    // The tube that was begun keeps its room, though it was condemned last.
    expect set_limit(fay, path, 1).status() == 200
    expect positions_with(eve, path, "awaiting_approval") == [1, 3]
    expect plug_end(eve, path, 1, 5, :outlet).status() == 201
    expect set_limit(eve, path, 0).status() == 200
  })
}

test "a refusal names the lowest limit that would be accepted, even beside approvals"
    with scenarios {
  with_server(() => {
    (eve, tom) = (hire("eve", :engineer), hire("tom", :technician))
    path = load_row(eve, plug_limit: 1)
    read_row(eve, tom, path, [(2, 80), (5, 80), (8, 80)])
    expect approve_tubes(eve, path, [(1, 5), (1, 8)]).status() == 204
    expect plug_end(tom, path, 1, 2, :inlet).status() == 201

    for (in_force, wanted, lowest) in [(1, 0, 1), (2, 1, 2), (5, 2, 3)] {
      if in_force > 1 { expect set_limit(eve, path, in_force).status() == 200 }
      refused = set_limit(eve, path, wanted)
      expect conflict(refused) == "half_plugged" and refused.contains("under {lowest}.")
      expect set_limit(eve, path, lowest).status() == 200
    }
  })
}

test "of a plug and a limit with no room for it at the same moment, one is refused" with scenarios {
  with_server(() => {
    (eve, tom) = (hire("eve", :engineer), hire("tom", :technician))
    path = load_row(eve, plug_limit: 1)
    read_row(eve, eve, path, [(1, 80)])

    // With slow bodies, both requests are let in before either is carried out.
    (his, hers) = each((0s, 0s), (1s, 2s), (2s, 1s))
    replies = simulate(only: [], () => tasks.map_index(2, i => {
      if i == 0 {
        plug_end(tom.with_slow_body(his), path, 1, 1, :inlet)
      } else {
        set_limit(eve.with_slow_body(hers), path, 0)
      }
    }))

    if replies[0].status() == 201 {
      expect conflict(replies[1]) == "half_plugged"
    } else {
      expect conflict(replies[0]) == "needs_approval" and replies[1].status() == 200
    }
  })
}

test "of two changes at the same moment, one stands, with its own sender" with scenarios {
  with_server(() => {
    names = ["eve", "fay"]
    engineers = names.map(name => hire(name, :engineer))
    path = load_row(engineers[0], plug_limit: 0)
    read_row(engineers[0], engineers[0], path, [(1, 80), (3, 80), (5, 80)])
    replies =
      simulate(only: [], () => tasks.map_index(2, i => set_limit(engineers[i], path, i + 1)))
    expect replies.map(reply => reply.int_at("plug_limit")) == [1, 2]

    plug_limit = engineers[0].get(path).int_at("plug_limit")
    expect_limit(engineers[0], path, plug_limit, names[plug_limit - 1])
    expect positions_with(engineers[0], path, "to_plug") == [1, 3][..plug_limit]
  })
}
