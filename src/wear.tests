import server/scenarios { TestClient }
import ./scenes {
  follow, hire, inspect_again, inspect_row_with_old_plug, leave_work, load_sheet, next_terms, probe,
  sample_tubes, square_sheet, with_server,
}

fn advice(client: TestClient, path: Str, months: Int) -> Text {
  AtRisk { items, unrated } = json.decode<AtRisk>(client.get("{path}/at-risk?months={months}").body)
  risks = items.map(it => "{it.row},{it.position} to {it.projected_loss}; ")
  "{risks.join("")}{unrated} unrated"
}

test "a tube is at risk once its projection, rounded up, reaches plug_at" with scenarios {
  with_server(() => {
    (eve, tom) = (hire("eve", :engineer), hire("tom", :technician))
    first = inspect_row_with_old_plug(eve, tom)
    path = inspect_again(eve, tom, first)
    expect advice(tom, path, 18) == "1 unrated"
    expect advice(tom, path, 19) == "1 unrated"
    expect tom.get("{path}/at-risk?months=20").body
      == `{"items":[{"row":1,"position":3,"wall_loss":44,"projected_loss":60}],"unrated":1}`
    expect advice(tom, path, 36) == "1,4 to 75; 1,3 to 72; 1 unrated"
    expect advice(tom, path, 600) == "1,3 to 100; 1,4 to 100; 1 unrated"
    expect advice(tom, first, 600) == "1 unrated"
    expect tom.get("{path}/plug-jobs").int_at("items.size") == 0

    for query in ["", "?months=", "?months=0", "?months=601", "?months=1.5"] {
      expect tom.get("{path}/at-risk{query}").status() == 400
    }

    expect tom.get("/inspections/nothing/at-risk?months=1").status() == 404
  })
}

test "a rate spans all the months since the earlier reading" with scenarios {
  with_server(() => {
    (eve, tom) = (hire("eve", :engineer), hire("tom", :technician))
    second = inspect_again(eve, tom, inspect_row_with_old_plug(eve, tom))
    leave_work(eve, tom, second)
    path = follow(eve, follow(eve, second, next_terms(12, plug_limit: 5)), next_terms(0))
    _ = probe(tom, path, 1, 3, wall_loss: 50)
    expect advice(tom, path, 13) == "0 unrated"
    expect advice(tom, path, 14) == "1,3 to 60; 0 unrated"

    _ = probe(tom, path, 1, 4, wall_loss: 47)  // It has lost 12, in only the last 12 months.
    _ = probe(tom, path, 1, 5, wall_loss: 60)  // It's condemned already.
    _ = probe(tom, path, 1, 6, wall_loss: 59)  // It was blocked.
    _ = probe(tom, path, 1, 7, wall_loss: 19)  // It has no rate either, but it's sound.
    expect advice(tom, path, 14) == "1,4 to 61; 1,3 to 60; 1 unrated"
  })
}

test "sound tubes are at risk too, unless they aren't wearing or no months have passed"
    with scenarios {
  with_server(() => {
    eve = hire("eve", :engineer)
    all: List<(Ordinal, Ordinal)> = [(1, 1), (1, 2), (1, 3), (2, 1), (2, 2), (2, 3)]
    losses = [(59, 49), (49, 49), (0, 10), (20, 30), (1, 19), (59, 0)]
    first = load_sheet(eve, square_sheet(2, 3).finish(), all)
    for i, (row, position) in all { _ = probe(eve, first, row, position, losses[i].0) }

    months = each(0, 1)
    path = follow(eve, first, next_terms(months, plug_at: 50))
    expect sample_tubes(eve, path, all).status() == 200
    for i, (row, position) in all { _ = probe(eve, path, row, position, losses[i].1) }

    if months == 0 {
      expect advice(eve, path, 600) == "3 unrated"
    } else {
      expect advice(eve, path, 4) == "2,2 to 91; 2,1 to 70; 1,3 to 50; 0 unrated"
      expect advice(eve, path, 600) == "1,3 to 100; 2,1 to 100; 2,2 to 100; 0 unrated"
    }
  })
}
