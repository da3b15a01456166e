import tasks
import server/scenarios
import ./scenes { hire, plug_end, probe, start_inspection, tube_list, with_server }

test "a tube is plugged only when both ends are confirmed at the same place" with scenarios {
  with_server(() => {
    path = start_inspection(hire("eve", :engineer), [(2, 2)])
    tom = hire("tom", :technician)
    for (position, loss) in [(2, 80), (3, 80), (4, 30)] { _ = probe(tom, path, 2, position, loss) }
    expect tom.get("{path}/plug-jobs").int_at("items.size") == 4

    // The outlet crew is one tube off, and then two.
    expect plug_end(tom, path, 2, 2, :inlet).text_at("status") == "half_plugged"
    expect plug_end(tom, path, 2, 3, :outlet).text_at("status") == "half_plugged"
    expect plug_end(tom, path, 2, 4, :outlet).text_at("error") == "wrong_tube"
    expect plug_end(tom, path, 2, 2, :inlet).text_at("error") == "already_confirmed"
    expect tom.get("{path}/tubes?status=plugged").int_at("items.size") == 0
    expect tom.get("{path}/plug-jobs?end=outlet").json_at("items")
      == `[{"row":2,"position":2,"end":"outlet"}]`

    expect plug_end(tom, path, 2, 2, :outlet).text_at("status") == "plugged"
    expect tom.get("{path}/plug-jobs").json_at("items") == `[{"row":2,"position":3,"end":"inlet"}]`
  })
}

test "two crews can confirm a tube's ends at the same time" with scenarios {
  with_server(() => {
    path = start_inspection(hire("eve", :engineer), [(2, 2)])
    crews = [hire("tom", :technician), hire("una", :technician)]
    _ = probe(crews[0], path, 2, 2, wall_loss: 80)
    replies =
      simulate(only: [], () => tasks.map_index(2, i => plug_end(crews[i], path, 2, 2, End.all[i])))
    expect replies.map(reply => reply.text_at("status")).sorted() == ["half_plugged", "plugged"]
  })
}

test "plugging beyond the limit waits for an engineer to approve that tube" with scenarios {
  with_server(() => {
    (eve, tom) = (hire("eve", :engineer), hire("tom", :technician))
    path = start_inspection(eve, [(1, 1)])
    statuses =
      [1, 2, 3, 4].map(position => probe(tom, path, 1, position, 80).text_at("tube.status"))
    expect statuses == ["to_plug", "to_plug", "awaiting_approval", "awaiting_approval"]
    expect tom.get("{path}/plug-jobs").int_at("items.size") == 4

    approvals = "{path}/approvals"
    expect tom.post(approvals, tube_list([(1, 3)])).status() == 403
    expect eve.post(approvals, tube_list([(1, 3), (1, 1)])).text_at("error") == "not_awaiting"
    expect plug_end(tom, path, 1, 3, :inlet).text_at("error") == "needs_approval"

    expect eve.post(approvals, tube_list([(1, 3)])).status() == 204
    expect tom.get("{path}/plug-jobs").int_at("items.size") == 6
    expect plug_end(tom, path, 1, 3, :inlet).contains(`"approved":`)
    expect plug_end(tom, path, 1, 4, :inlet).text_at("error") == "needs_approval"
  })
}

test "an approval may name a tube twice, as a sample may" with scenarios {
  with_server(() => {
    eve = hire("eve", :engineer)
    path = start_inspection(eve, [(1, 1)])
    for position in 1..=4 { _ = probe(eve, path, 1, position, wall_loss: 80) }

    expect eve.post("{path}/approvals", tube_list([(1, 3), (1, 4), (1, 3)])).status() == 204
    expect eve.get("{path}/plug-jobs").int_at("items.size") == 8
  })
}

test "readings that arrive together don't overshoot the limit" with scenarios {
  with_server(() => {
    eve = hire("eve", :engineer)
    path = start_inspection(eve, [(1, 1), (1, 2), (1, 3)])
    expect eve.post("{path}/runs", `{}`).int_at("tubes.size") == 3
    blockages = [1, 2, 3].map(at => scenes.place_json(1, at).put("blocked", true).finish())
    replies = simulate(only: [], () => tasks.map(blockages, it => eve.post("{path}/readings", it)))
    expect replies.map(reply => reply.text_at("tube.status")).sorted()
      == ["awaiting_approval", "to_plug", "to_plug"]
  })
}
