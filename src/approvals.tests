import tasks
import server/scenarios { power_loss, start }
import ./scenes {
  approve_tubes, conflict, follow, hire, load_row, next_terms, order_retest, plug_end,
  positions_with, probe, queue_of, read_row, set_limit, sign_off, start_inspection, take_back,
  with_server,
}

test "plugging beyond the limit waits for an engineer to approve that tube" with scenarios {
  with_server(() => {
    (eve, tom) = (hire("eve", :engineer), hire("tom", :technician))
    path = start_inspection(eve, [(1, 1)])
    statuses =
      [1, 2, 3, 4].map(position => probe(tom, path, 1, position, 80).text_at("tube.status"))
    expect statuses == ["to_plug", "to_plug", "awaiting_approval", "awaiting_approval"]
    expect tom.get("{path}/plug-jobs").int_at("items.size") == 4

    expect approve_tubes(tom, path, [(1, 3)]).status() == 403
    expect conflict(approve_tubes(eve, path, [(1, 3), (1, 1)])) == "not_awaiting"
    expect conflict(plug_end(tom, path, 1, 3, :inlet)) == "needs_approval"

    expect approve_tubes(eve, path, [(1, 3)]).status() == 204
    expect tom.get("{path}/plug-jobs").int_at("items.size") == 6
    expect plug_end(tom, path, 1, 3, :inlet).contains(`"approved":`)
    expect conflict(plug_end(tom, path, 1, 4, :inlet)) == "needs_approval"
  })
}

test "an approval may name a tube twice, as a sample may" with scenarios {
  with_server(() => {
    eve = hire("eve", :engineer)
    path = start_inspection(eve, [(1, 1)])
    for position in 1..=4 { _ = probe(eve, path, 1, position, wall_loss: 80) }

    expect approve_tubes(eve, path, [(1, 3), (1, 4), (1, 3)]).status() == 204
    expect eve.get("{path}/plug-jobs").int_at("items.size") == 8
  })
}

test "an approval that names a missing tube is refused whole, and one of no tubes is accepted"
    with scenarios {
  with_server(() => {
    (eve, tom) = (hire("eve", :engineer), hire("tom", :technician))
    path = load_row(eve, plug_limit: 0)
    read_row(eve, tom, path, [(5, 80)])
    refused = approve_tubes(eve, path, [(1, 5), (1, 10)])
    expect refused.status() == 404 and refused.text_at("error") == "no_such_tube"
    expect positions_with(tom, path, "awaiting_approval") == [5]
    expect approve_tubes(eve, path, []).status() == 204

    expect sign_off(eve, path, defers: true).status() == 200
    expect conflict(take_back(eve, path, 1, 10)) == "signed_off"
  })
}

test "readings that arrive together don't overshoot the limit" with scenarios {
  with_server(() => {
    eve = hire("eve", :engineer)
    path = start_inspection(eve, [(1, 1), (1, 2), (1, 3)])
    expect eve.post("{path}/runs", `{}`).int_at("tubes.size") == 3
    blockages = [1, 2, 3].map(at => scenes.place_json(1, at).put("blocked", true).finish())
    replies = simulate(only: [], () => tasks.map(blockages, it => eve.post("{path}/readings", it)))
    expect replies.map(reply => reply.text_at("tube.status")).sorted()
      == ["awaiting_approval", "to_plug", "to_plug"]
  })
}

test "taking back an approval lets its tube be deferred with its true reading" with scenarios {
  with_server(() => {
    (eve, fay, tom) = (hire("eve", :engineer), hire("fay", :engineer), hire("tom", :technician))
    first = load_row(eve, plug_limit: 0)
    read_row(eve, tom, first, [(5, 10)])
    terms = next_terms(18, plug_limit: 0)
    path = follow(eve, first, terms)
    read_row(eve, tom, path, [(5, 95)])
    waiting = tom.get("{path}/tubes/1/5")
    expect waiting.text_at("status") == "awaiting_approval" and not waiting.contains("approved")
    expect waiting.int_at("reading.wall_loss") == 95
    expect approve_tubes(eve, path, [(1, 5)]).status() == 204
    expect conflict(sign_off(eve, path, defers: true)) == "unfinished"

    expect take_back(tom, path, 1, 5).status() == 403
    taken = take_back(fay, path, 1, 5)
    expect taken.status() == 200 and taken.body == waiting.body
    power_loss()
    start([])
    expect tom.get("{path}/tubes/1/5").body == waiting.body
    expect tom.get("{path}/plug-jobs").int_at("items.size") == 0
    expect tom.get("{path}/retests").int_at("items.size") == 0
    expect conflict(take_back(fay, path, 1, 5)) == "not_approved"
    expect take_back(fay, path, 1, 10).status() == 404
    expect take_back(fay, "/inspections/nothing", 1, 5).status() == 404

    next = follow(eve, path, terms)
    expect conflict(take_back(fay, path, 1, 5)) == "signed_off"
    expect queue_of(tom, next).has("1,5 follow_up")
    expect tom.get("{next}/tubes/1/5").int_at("earlier.wall_loss") == 95
  })
}

test "the room that an approval took goes to the longest waiting, which may be its own tube"
    with scenarios {
  with_server(() => {
    (eve, tom) = (hire("eve", :engineer), hire("tom", :technician))
    path = load_row(eve, plug_limit: 1)
    read_row(eve, tom, path, [(8, 80), (5, 80), (2, 80)])

    expect conflict(take_back(eve, path, 1, 8)) == "not_approved"
    expect approve_tubes(eve, path, [(1, 2)]).status() == 204
    expect order_retest(eve, path, 1, 8).status() == 201
    expect positions_with(tom, path, "awaiting_approval") == [5]
    expect take_back(eve, path, 1, 2).text_at("status") == "awaiting_approval"
    expect positions_with(tom, path, "to_plug") == [5]

    expect approve_tubes(eve, path, [(1, 2)]).status() == 204
    expect set_limit(eve, path, 2).status() == 200
    taken = take_back(eve, path, 1, 2)
    expect taken.text_at("status") == "to_plug" and not taken.contains("approved")
    expect plug_end(tom, path, 1, 2, :inlet).status() == 201
    expect conflict(take_back(eve, path, 1, 2)) == "has_plug"
  })
}

test "of a plug and the taking back of its approval at the same moment, one is refused"
    with scenarios {
  with_server(() => {
    (eve, tom) = (hire("eve", :engineer), hire("tom", :technician))
    path = load_row(eve, plug_limit: 0)
    read_row(eve, tom, path, [(5, 80)])
    expect approve_tubes(eve, path, [(1, 5)]).status() == 204

    // With a slow body, the plug is let in first and carried out second.
    delay = each(0s, 1s)
    replies = simulate(only: [], () => tasks.map_index(2, i => {
      if i == 0 {
        plug_end(tom.with_slow_body(delay), path, 1, 5, :outlet)
      } else {
        take_back(eve, path, 1, 5)
      }
    }))

    status = tom.get("{path}/tubes/1/5").text_at("status")
    if replies[0].status() == 201 {
      expect conflict(replies[1]) == "has_plug" and status == "half_plugged"
    } else {
      expect conflict(replies[0]) == "needs_approval" and status == "awaiting_approval"
    }
  })
}
