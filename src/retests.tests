import server/scenarios
import ./scenes {
  conflict, hire, load_row, order_retest, plug_end, probe, read_row, start_inspection, with_server,
}

test "a retest withdraws a tube's plugging jobs, and keeps the old reading" with scenarios {
  with_server(() => {
    (eve, tom) = (hire("eve", :engineer), hire("tom", :technician))
    path = start_inspection(eve, [(1, 1)])
    expect conflict(order_retest(eve, path, 1, 1)) == "no_reading"
    _ = probe(tom, path, 1, 1, wall_loss: 80)

    expect order_retest(tom, path, 1, 1).status() == 403
    expect order_retest(eve, path, 1, 1).text_at("reason") == "retest"
    expect tom.get("{path}/plug-jobs").int_at("items.size") == 0
    expect probe(tom, path, 1, 1, wall_loss: 8).text_at("tube.status") == "sound"
    expect tom.get("{path}/retests").int_at("items.0.struck.wall_loss") == 80
  })
}

test "room that a retest frees goes to the tube that has waited longest" with scenarios {
  with_server(() => {
    eve = hire("eve", :engineer)
    path = start_inspection(eve, [(1, 1)])
    for (row, position) in [(1, 1), (1, 2), (2, 2), (2, 1)] {
      _ = probe(eve, path, row, position, wall_loss: 80)
    }

    expect order_retest(eve, path, 1, 1).status() == 201
    expect eve.get("{path}/plug-jobs?end=inlet").json_at("items")
      == `[{"row":1,"position":2,"end":"inlet"},{"row":2,"position":2,"end":"inlet"}]`
    expect probe(eve, path, 1, 3, wall_loss: 80).text_at("tube.status") == "awaiting_approval"
  })
}

test "retesting a bordering tube reopens its cluster" with scenarios {
  with_server(() => {
    eve = hire("eve", :engineer)
    path = start_inspection(eve, [(1, 1)])
    _ = probe(eve, path, 1, 1, wall_loss: 30)
    for (row, position) in [(1, 2), (2, 1), (2, 2)] { _ = probe(eve, path, row, position, 0) }

    expect eve.get("{path}/report").int_at("closed_clusters") == 1
    expect order_retest(eve, path, 2, 2).status() == 201
    expect eve.get("{path}/report").int_at("closed_clusters") == 0
  })
}

test "a tube with a plug in either end can't be retested" with scenarios {
  with_server(() => {
    eve = hire("eve", :engineer)
    for end in tubes.End.all {
      path = start_inspection(eve, [(1, 1)])
      _ = probe(eve, path, 1, 1, wall_loss: 80)
      _ = plug_end(eve, path, 1, 1, end)
      expect conflict(order_retest(eve, path, 1, 1)) == "has_plug"
    }
  })
}

data Measured is Json { wall_loss: Int }
data Listed is Json { position: Int, struck: Measured }

// The position and the wall loss of each reading on a page of retests.
fn struck_in(page: scenarios.Reply) -> List<(Int, Int)> {
  json.decode<List<Listed>>(page.json_at("items")).map(it => (it.position, it.struck.wall_loss))
}

test "retests are listed oldest first, in pages" with scenarios {
  with_server(() => {
    (eve, tom) = (hire("eve", :engineer), hire("tom", :technician))
    path = load_row(eve, plug_limit: 0)
    for (position, loss) in [(8, 5), (2, 7), (8, 9)] {
      read_row(eve, tom, path, [(position, loss)])
      expect order_retest(eve, path, 1, position).status() == 201
    }

    first = tom.get("{path}/retests?limit=2")
    expect struck_in(first) == [(8, 5), (2, 7)]
    rest = tom.get("{path}/retests?limit=2&from={first.text_at("next")}")
    expect struck_in(rest) == [(8, 9)] and rest.json_at("next") == "null"
  })
}
