import tasks
import server/scenarios { TestClient, power_loss, start }
import ./scenes {
  claim_alone, conflict, follow, hire, inspect_again, inspect_row_with_old_plug, leave_work,
  load_row, load_row_with_old_plug, next_terms, order_retest, probe, queue_of, read_row,
  sample_tubes, sign_off, with_server,
}

data Measured is Json { wall_loss: Int?, blocked: Bool, inspection: Text }
data Listed is Json { position: Int, status: Text, earlier: Measured? }

fn listed(client: TestClient, path: Str) -> List<Listed> {
  json.decode<List<Listed>>(client.get("{path}/tubes").json_at("items"))
}

fn statuses(client: TestClient, path: Str) -> List<Text> {
  listed(client, path).map(it => it.status)
}

fn earlier_readings(client: TestClient, path: Str) -> List<Text> {
  listed(client, path).filter_map(tube => {
    earlier = try tube.earlier
    expect earlier.blocked == (earlier.wall_loss is none)
    finding = if earlier.wall_loss is some(loss) { "{loss}" } else { "blocked" }
    "{tube.position}: {finding} in /inspections/{earlier.inspection}"
  })
}

test "a signed-off inspection is followed once, with its plugs and its worn tubes" with scenarios {
  with_server(() => {
    (eve, tom) = (hire("eve", :engineer), hire("tom", :technician))
    first = inspect_row_with_old_plug(eve, tom)
    terms = next_terms(18, worn_at: 40, plug_at: 50, plug_limit: 3)
    expect conflict(eve.post("{first}/next", terms)) == "not_signed_off"
    signed = sign_off(eve, first)
    expect tom.post("{first}/next", terms).status() == 403

    created = eve.post("{first}/next", terms)
    expect created.status() == 201
    expect created.body
      == json.object()
        .put("id", created.text_at("id"))
        .put("name", "Unit 2, again")
        .put("pattern", "square")
        .put("thresholds", Thresholds { worn_at: 40, plug_at: 50 })
        .put("plug_limit", 3)
        .put("tubes", 9)
        .put("months", 18)
        .put("previous", signed.text_at("id"))
        .finish()

    power_loss()
    start([])
    path = "/inspections/{created.text_at("id")}"
    expect tom.get(path).body == created.body and tom.get(first).body == signed.body
    expect statuses(tom, path).join(" ")
      == "untested plugged_earlier queued {"untested ".repeat(5)}plugged_earlier"
    expect queue_of(tom, path) == ["1,3 follow_up"]
    expect tom.get("{path}/clusters").int_at("items.size") == 0
    expect tom.get("{path}/report").json_at("capacity_lost.percent") == "22.223"
    expect conflict(eve.post("{first}/next", terms)) == "already_followed"
  })
}

test "the next inspection needs each of its terms, and 0 to 600 months" with scenarios {
  with_server(() => {
    eve = hire("eve", :engineer)
    path = load_row_with_old_plug(eve)
    expect sign_off(eve, path).status() == 200
    for terms in [next_terms(601), next_terms(-1), next_terms(1, worn_at: 61)] {
      expect eve.post("{path}/next", terms).status() == 400
    }

    for field in [
      `"name":"Unit 2, again",`,
      `"thresholds":{"worn_at":20,"plug_at":60},`,
      `"plug_limit":2,`,
      `,"months":1`,
    ] {
      expect eve.post("{path}/next", next_terms(1).replace(field, "")).status() == 400
    }

    expect eve.post("/inspections/nothing/next", next_terms(1)).status() == 404
    months = each(0, 600)
    expect eve.post("{path}/next", next_terms(months)).int_at("months") == months
  })
}

test "a follow-up comes before the sample, until a bad reading moves it up" with scenarios {
  with_server(() => {
    (eve, tom) = (hire("eve", :engineer), hire("tom", :technician))
    path = follow(eve, inspect_row_with_old_plug(eve, tom), next_terms(18))
    expect sample_tubes(eve, path, [(1, 1), (1, 3), (1, 4)]).int_at("added") == 2
    expect queue_of(tom, path) == ["1,3 follow_up", "1,1 sample", "1,4 sample"]

    expect probe(tom, path, 1, 4, wall_loss: 35).json_at("queued") == `[{"row":1,"position":5}]`
    expect queue_of(tom, path) == ["1,3 widening", "1,5 widening", "1,1 sample"]
  })
}

test "a held follow-up keeps its reason through a sample, and its holder as it moves up"
    with scenarios {
  with_server(() => {
    (eve, tom) = (hire("eve", :engineer), hire("tom", :technician))
    path = follow(eve, inspect_row_with_old_plug(eve, tom), next_terms(18))
    run = claim_alone(eve, path, 1, 3)
    expect sample_tubes(eve, path, [(1, 3), (1, 4)]).int_at("added") == 1
    expect eve.delete("{path}/runs/{run}").status() == 204
    expect queue_of(tom, path) == ["1,3 follow_up", "1,4 sample"]

    _ = claim_alone(eve, path, 1, 3)
    held = tom.get("{path}/tubes/1/3").body
    _ = probe(tom, path, 1, 4, wall_loss: 35)
    expect tom.get("{path}/tubes/1/3").body == held.replace("follow_up", "widening")
  })
}

test "of two engineers who send next at the same moment, one is refused" with scenarios {
  with_server(() => {
    engineers = [hire("eve", :engineer), hire("ada", :engineer)]
    path = load_row_with_old_plug(engineers[0])
    expect sign_off(engineers[0], path).status() == 200

    delay = each(0s, 1s)
    replies = simulate(only: [], () => tasks.map_index(2, i => {
      engineers[i].with_slow_body(delay).post("{path}/next", next_terms(18))
    })).sorted_by(reply => reply.status())

    expect replies[0].status() == 201 and conflict(replies[1]) == "already_followed"
    expect engineers[0].get("/inspections").int_at("items.size") == 2
  })
}

test "left-over work and the latest readings are carried on until a tube is read" with scenarios {
  with_server(() => {
    (eve, tom) = (hire("eve", :engineer), hire("tom", :technician))
    a = inspect_row_with_old_plug(eve, tom)
    b = inspect_again(eve, tom, a)
    expect earlier_readings(tom, a).is_empty()
    expect earlier_readings(tom, b)
      == ["1: 10 in {a}", "2: 70 in {a}", "3: 30 in {a}", "4: 15 in {a}"]

    leave_work(eve, tom, b)
    expect conflict(sign_off(eve, b)) == "work_left"
    c = follow(eve, b, next_terms(12, plug_limit: 5))
    expect tom.get("{b}/report").int_at("open_clusters") == 1
    expect conflict(sign_off(eve, c)) == "work_left"
    d = follow(eve, c, next_terms(0))

    power_loss()
    start([])
    for path in [c, d] {
      expect queue_of(tom, path) == [3, 4, 5, 6, 7].map(position => "1,{position} follow_up")
      expect tom.get("{path}/plug-jobs").int_at("items.size") == 0
      expect earlier_readings(tom, path) == [
        "1: 8 in {b}",
        "2: 70 in {a}",
        "3: 30 in {a}",
        "4: 35 in {b}",
        "5: 25 in {b}",
        "6: blocked in {b}",
      ]
    }

    expect probe(tom, d, 1, 3, wall_loss: 50).json_at("queued") == `[{"row":1,"position":1}]`
  })
}

test "a lower worn_at follows up a tube that was sound, however long ago" with scenarios {
  with_server(() => {
    eve = hire("eve", :engineer)
    var path = inspect_row_with_old_plug(eve, eve)
    for _ in 0..each(0, 2) { path = follow(eve, path, next_terms(6, worn_at: 16)) }

    expect not queue_of(eve, path).has("1,4 follow_up")
    path = follow(eve, path, next_terms(18, worn_at: 15))
    expect queue_of(eve, path) == ["1,3 follow_up", "1,4 follow_up"]
  })
}

test "a tube shows its earlier reading wherever it shows its status" with scenarios {
  with_server(() => {
    (eve, tom) = (hire("eve", :engineer), hire("tom", :technician))
    first = inspect_row_with_old_plug(eve, tom)
    expected = json.object()
      .put("wall_loss", 30)
      .put("blocked", false)
      .put("by", scenes.log_in("tom").text_at("id"))
      .put("at", tom.get("{first}/tubes/1/3").text_at("reading.at"))
      .put("inspection", tom.get(first).text_at("id"))
      .finish()

    path = follow(eve, first, next_terms(18, plug_limit: 5))
    expect eve.get("{path}/tubes/1/3").json_at("earlier") == expected
    expect eve.get("{path}/tubes").json_at("items.2.earlier") == expected
    expect eve.get("{path}/tubes?status=queued").json_at("items.0.earlier") == expected
    expect eve.get("{path}/queue").json_at("items.0.earlier") == expected
    expect probe(eve, path, 1, 3, wall_loss: 40).json_at("tube.earlier") == expected
    expect order_retest(eve, path, 1, 3).json_at("earlier") == expected
    _ = probe(eve, path, 1, 3, wall_loss: 80)
    expect scenes.plug_end(eve, path, 1, 3, :inlet).json_at("earlier") == expected
    expect eve.get("{path}/tubes/1/7").body == `{"row":1,"position":7,"status":"untested"}`
  })
}

// Returns a signed-off inspection whose three sound tubes have lost 19, 10 and 9 in six months.
fn find_fast_wear(engineer: TestClient, technician: TestClient) -> Text {
  first = load_row(engineer, plug_limit: 0)
  read_row(engineer, technician, first, [(2, 0), (5, 0), (8, 10)])
  path = follow(engineer, first, next_terms(6, plug_limit: 0))
  read_row(engineer, technician, path, [(2, 19), (5, 10), (8, 19)])
  expect sign_off(engineer, path).status() == 200
  path
}

test "a sound tube that's at risk is followed up until it's read" with scenarios {
  with_server(() => {
    (eve, tom) = (hire("eve", :engineer), hire("tom", :technician))
    begun = eve.post("{find_fast_wear(eve, tom)}/next", next_terms(18))
    path = "/inspections/{begun.text_at("id")}"
    expect queue_of(tom, path) == ["1,2 follow_up"]
    expect conflict(sign_off(eve, path)) == "work_left"

    later = follow(eve, path, next_terms(18))
    expect queue_of(tom, later) == ["1,2 follow_up"]
    _ = probe(tom, later, 1, 2, wall_loss: 19)
    expect queue_of(tom, follow(eve, later, next_terms(18))).is_empty()
  })
}

test "the tubes at risk go by the next's months, and by the signed-off inspection's plug_at"
    with scenarios {
  cases: List<(Int, Int, List<Int>)> = [
    (0, 60, []),
    (12, 60, []),
    (12, 20, []),
    (13, 60, [2]),
    (13, 100, [2]),
    (29, 60, [2, 8]),
    (30, 60, [2, 5, 8]),
  ]

  (months, plug_at, queued) = each(cases)
  with_server(() => {
    (eve, tom) = (hire("eve", :engineer), hire("tom", :technician))
    begun = eve.post("{find_fast_wear(eve, tom)}/next", next_terms(months, plug_at: plug_at))
    expect queue_of(tom, "/inspections/{begun.text_at("id")}")
      == queued.map(position => "1,{position} follow_up")
  })
}
