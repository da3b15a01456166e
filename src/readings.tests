import json
import server/scenarios { TestClient }
import ./layout { Pattern, Span }
import ./scenes {
  claim_alone, conflict, hire, load_sheet, order_retest, places, probe, queue_of, sample_tubes,
  square_sheet, start_inspection, with_server,
}

test "a reading on a threshold counts as the worse side" with scenarios {
  with_server(() => {
    eve = hire("eve", :engineer)
    for (loss, status, queued) in [
      (19, "sound", 0),
      (20, "worn", 8),
      (59, "worn", 8),
      (60, "to_plug", 8),
    ] {
      reply = probe(eve, start_inspection(eve, [(3, 3)]), 3, 3, loss)
      expect reply.text_at("tube.status") == status and reply.int_at("queued.size") == queued
    }
  })
}

test "the search widens to the untested neighbors, ahead of the sample" with scenarios {
  with_server(() => {
    path = start_inspection(hire("eve", :engineer), [(1, 1), (5, 4), (5, 5)])
    tom = hire("tom", :technician)
    _ = probe(tom, path, 5, 4, wall_loss: 0)
    expect probe(tom, path, 5, 5, wall_loss: 30).json_at("queued")
      == `[{"row":4,"position":4},{"row":4,"position":5}]`
    expect tom.post("{path}/runs", `{}`).int_at("tubes.0.row") == 4
  })
}

test "a triangular search goes by which rows are shifted, and doesn't cross a gap" with scenarios {
  cases: List<(Pattern, List<(Ordinal, Ordinal)>)> = [
    (:odd_rows_shifted, [(1, 2), (1, 3), (2, 2), (3, 2), (3, 3)]),
    (:even_rows_shifted, [(1, 3), (1, 4), (2, 2), (3, 3), (3, 4)]),
  ]

  (pattern, ring) = each(cases)
  sheet = json.object()
    .put("name", "Unit 2")
    .put("pattern", pattern)
    .object("thresholds", json.object().put("worn_at", 20).put("plug_at", 60))
    .put("plug_limit", 0)
    .put("layout", [
      Span { row: 1, first: 1, last: 5 },
      Span { row: 2, first: 1, last: 3 },
      Span { row: 2, first: 5, last: 5 },
      Span { row: 3, first: 1, last: 5 },
    ])
    .finish()

  with_server(() => {
    path = load_sheet(hire("eve", :engineer), sheet, [(2, 3)])
    tom = hire("tom", :technician)
    expect probe(tom, path, 2, 3, wall_loss: 30).json_at("queued") == json.encode(places(ring))
    for (row, position) in ring { _ = probe(tom, path, row, position, wall_loss: 0) }

    expect tom.get("{path}/clusters").json_at("items")
      == `[{"is_closed":true,"tubes":[{"row":2,"position":3}],"untested_edge":[]}]`
    expect tom.get("{path}/tubes/2/5").text_at("status") == "untested"
  })
}

test "only the holder reports on a tube, once, and with one finding" with scenarios {
  with_server(() => {
    (eve, tom) = (hire("eve", :engineer), hire("tom", :technician))
    path = start_inspection(eve, [(1, 1)])
    blocked = `{"row":1,"position":1,"blocked":true}`
    expect conflict(tom.post("{path}/readings", blocked)) == "not_held"
    expect tom.post("{path}/runs", `{}`).status() == 201
    expect conflict(eve.post("{path}/readings", blocked)) == "not_held"

    for unclear in [
      `false`,
      `true,"wall_loss":5`,
      `false,"wall_loss":101`,
      `false,"wall_loss":-1`,
    ] {
      expect tom.post("{path}/readings", blocked.replace("true", unclear)).status() == 400
    }

    reply = tom.post("{path}/readings", blocked)
    expect reply.text_at("tube.status") == "to_plug" and reply.int_at("queued.size") == 3
    expect conflict(tom.post("{path}/readings", blocked)) == "not_held"
  })
}

test "old plugs count against the limit, and the search goes through them" with scenarios {
  with_server(() => {
    eve = hire("eve", :engineer)
    old_plugs = `"plugged_earlier":[{"row":1,"position":2},{"row":1,"position":3}],"layout"`
    created = eve.post("/inspections", scenes.five_by_five().replace(`"layout"`, old_plugs))
    path = "/inspections/{created.text_at("id")}"
    expect sample_tubes(eve, path, [(1, 1), (1, 2)]).int_at("added") == 1
    expect eve.get("{path}/clusters").int_at("items.size") == 0
    expect eve.get("{path}/report").int_at("capacity_lost.tubes") == 2

    reply = probe(eve, path, 1, 1, wall_loss: 80)
    expect reply.text_at("tube.status") == "awaiting_approval"
    expect reply.int_at("queued.size") == 5
      and reply.json_at("queued.0") == `{"row":1,"position":4}`

    found = eve.get("{path}/clusters")
    expect found.int_at("items.0.tubes.size") == 3
    expect found.json_at("items.0.untested_edge") == reply.json_at("queued")
  })
}

test "a sample tube that borders damage moves up with the rest of the edge" with scenarios {
  with_server(() => {
    (eve, tom) = (hire("eve", :engineer), hire("tom", :technician))
    path = load_sheet(eve, square_sheet(3, 9).finish(), [(1, 1), (3, 8), (3, 9)])
    reply = probe(tom, path, 3, 9, wall_loss: 40)
    expect reply.json_at("queued") == json.encode(places([(2, 8), (2, 9)]))
    expect queue_of(tom, path) == ["2,8 widening", "2,9 widening", "3,8 widening", "1,1 sample"]
  })
}

test "a sample tube that borders a sound one stays in the sample" with scenarios {
  with_server(() => {
    (eve, tom) = (hire("eve", :engineer), hire("tom", :technician))
    path = load_sheet(eve, square_sheet(3, 9).finish(), [(1, 1), (3, 8), (3, 9)])
    _ = probe(tom, path, 3, 9, wall_loss: 19)
    expect queue_of(tom, path) == ["1,1 sample", "3,8 sample"]
  })
}

// One row of six tubes, with an old plug between two of the sample.
fn load_sample_around_old_plug(engineer: TestClient) -> Text {
  sheet = square_sheet(1, 6).put("plugged_earlier", places([(1, 4)]))
  load_sheet(engineer, sheet.finish(), [(1, 1), (1, 3), (1, 5)])
}

const blockage = `{"row":1,"position":3,"blocked":true}`

test "a held sample tube moves up too, even beyond an old plug, and stays held" with scenarios {
  with_server(() => {
    (eve, tom, una) = (hire("eve", :engineer), hire("tom", :technician), hire("una", :technician))
    path = load_sample_around_old_plug(eve)
    run = claim_alone(una, path, 1, 5)
    held = una.get("{path}/tubes/1/5")

    _ = claim_alone(tom, path, 1, 3)
    expect tom.post("{path}/readings", blockage).json_at("queued") == json.encode(places([(1, 2)]))
    expect una.get("{path}/tubes/1/5").body == held.body.replace(`"sample"`, `"widening"`)

    expect una.delete("{path}/runs/{run}").status() == 204
    expect queue_of(tom, path) == ["1,2 widening", "1,5 widening", "1,1 sample"]

    // Striking out the reading moves nothing back.
    expect order_retest(eve, path, 1, 3).status() == 201
    expect queue_of(tom, path) == ["1,3 retest", "1,2 widening", "1,5 widening", "1,1 sample"]
  })
}

test "a blockage is shown as one, with no wall loss, even once it's struck out" with scenarios {
  with_server(() => {
    (eve, tom) = (hire("eve", :engineer), hire("tom", :technician))
    path = load_sample_around_old_plug(eve)
    _ = claim_alone(tom, path, 1, 3)
    shown = tom.post("{path}/readings", blockage).json_at("tube.reading")
    expect shown.contains(`"blocked":true`) and not shown.contains("wall_loss")
    expect tom.get("{path}/tubes/1/3").json_at("reading") == shown

    expect order_retest(eve, path, 1, 3).status() == 201
    expect tom.get("{path}/retests").json_at("items.0.struck") == shown

    measured = probe(tom, path, 1, 3, wall_loss: 70).json_at("tube.reading")
    expect measured.contains(`"wall_loss":70,"blocked":false`)
  })
}
