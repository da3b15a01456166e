import server/scenarios
import ./scenes { hire, plug_end, probe, start_inspection, with_server }

expect Loss.of(0, 3).percent == 0
expect Loss.of(1, 3).percent == 33.334
expect Loss.of(1, 100_000).percent == 0.001

test "a cluster closes when its last bordering tube tests sound" with scenarios {
  with_server(() => {
    eve = hire("eve", :engineer)
    path = start_inspection(eve, [(1, 1)])
    for (row, position, loss) in [(1, 1, 30), (1, 2, 0), (2, 1, 0)] {
      _ = probe(eve, path, row, position, loss)
    }

    expect eve.get("{path}/clusters").json_at("items")
      == `[{"is_closed":false,"tubes":[{"row":1,"position":1}],"untested_edge":[{"row":2,"position":2}]}]`
    _ = probe(eve, path, 2, 2, wall_loss: 19)
    expect eve.get("{path}/clusters").json_at("items")
      == `[{"is_closed":true,"tubes":[{"row":1,"position":1}],"untested_edge":[]}]`
  })
}

test "two clusters share an edge, and merge when the tube between them is worn" with scenarios {
  with_server(() => {
    eve = hire("eve", :engineer)
    path = start_inspection(eve, [(1, 1), (1, 3)])
    for position in [1, 3] { _ = probe(eve, path, 1, position, wall_loss: 30) }
    apart = eve.get("{path}/report")
    expect apart.int_at("open_clusters") == 2 and apart.int_at("untested_edge") == 6

    _ = probe(eve, path, 1, 2, wall_loss: 30)
    merged = eve.get("{path}/report")
    expect merged.int_at("open_clusters") == 1 and merged.int_at("untested_edge") == 5
  })
}

test "capacity is lost once both ends are plugged, and is forecast before that" with scenarios {
  with_server(() => {
    eve = hire("eve", :engineer)
    path = start_inspection(eve, [(1, 1)])
    for position in [1, 2, 3] { _ = probe(eve, path, 1, position, wall_loss: 80) }

    _ = plug_end(eve, path, 1, 1, :inlet)
    expect eve.get("{path}/report").int_at("capacity_lost.tubes") == 0
    _ = plug_end(eve, path, 1, 1, :outlet)
    shown = eve.get("{path}/report")
    expect shown.json_at("capacity_lost") == `{"tubes":1,"percent":4.000}`
    expect shown.json_at("capacity_lost_when_all_plugged") == `{"tubes":3,"percent":12.000}`
  })
}
