import tasks
import server/scenarios
import ./scenes { conflict, hire, plug_end, probe, start_inspection, with_server }

test "a tube is plugged only when both ends are confirmed at the same place" with scenarios {
  with_server(() => {
    path = start_inspection(hire("eve", :engineer), [(2, 2)])
    tom = hire("tom", :technician)
    for (position, loss) in [(2, 80), (3, 80), (4, 30)] { _ = probe(tom, path, 2, position, loss) }
    expect tom.get("{path}/plug-jobs").int_at("items.size") == 4

    // The outlet crew is one tube off, and then two.
    expect plug_end(tom, path, 2, 2, :inlet).text_at("status") == "half_plugged"
    expect plug_end(tom, path, 2, 3, :outlet).text_at("status") == "half_plugged"
    expect conflict(plug_end(tom, path, 2, 4, :outlet)) == "wrong_tube"
    expect conflict(plug_end(tom, path, 2, 2, :inlet)) == "already_confirmed"
    expect tom.get("{path}/tubes?status=plugged").int_at("items.size") == 0
    expect tom.get("{path}/plug-jobs?end=outlet").json_at("items")
      == `[{"row":2,"position":2,"end":"outlet"}]`

    expect plug_end(tom, path, 2, 2, :outlet).text_at("status") == "plugged"
    expect tom.get("{path}/plug-jobs").json_at("items") == `[{"row":2,"position":3,"end":"inlet"}]`
  })
}

test "two crews can confirm a tube's ends at the same time" with scenarios {
  with_server(() => {
    path = start_inspection(hire("eve", :engineer), [(2, 2)])
    crews = [hire("tom", :technician), hire("una", :technician)]
    _ = probe(crews[0], path, 2, 2, wall_loss: 80)
    replies =
      simulate(only: [], () => tasks.map_index(2, i => plug_end(crews[i], path, 2, 2, End.all[i])))
    expect replies.map(reply => reply.text_at("status")).sorted() == ["half_plugged", "plugged"]
  })
}
