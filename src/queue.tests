import tasks
import server/scenarios
import ./layout { Ordinal }
import ./scenes {
  conflict, hire, load_row, load_sheet, log_in, logged_in, queue_of, sample_tubes, square_sheet,
  start_inspection, with_server,
}

test "a sample queues each tube once, and only in its own inspection" with scenarios {
  with_server(() => {
    eve = hire("eve", :engineer)
    (path, other) = (start_inspection(eve, [(3, 3)]), start_inspection(eve, []))
    expect sample_tubes(eve, path, [(3, 3), (1, 2), (1, 2)]).int_at("added") == 1

    queued = eve.get("{path}/queue")
    expect queued.int_at("items.size") == 2
    expect queued.json_at("items.0") == `{"row":1,"position":2,"status":"queued","reason":"sample"}`
    expect eve.get("{path}/tubes?status=untested").int_at("items.size") == 23
    expect eve.get("{other}/queue").int_at("items.size") == 0
  })
}

test "a sample that names a missing tube is refused whole" with scenarios {
  with_server(() => {
    eve = hire("eve", :engineer)
    path = start_inspection(eve, [])
    refused = sample_tubes(eve, path, [(1, 1), (2, 6)])
    expect refused.text_at("message") == "Row 2 has no tube at position 6."
    expect eve.get("{path}/queue").int_at("items.size") == 0
  })
}

test "a run has only neighboring tubes, up to the number that was asked for" with scenarios {
  with_server(() => {
    path = start_inspection(hire("eve", :engineer), [(1, 1), (1, 2), (1, 3), (1, 5), (4, 4)])
    tom = hire("tom", :technician)
    expect tom.post("{path}/runs", `{"max_tubes":2}`).json_at("tubes")
      == `[{"row":1,"position":1},{"row":1,"position":2}]`
    expect tom.post("{path}/runs", `{}`).json_at("tubes") == `[{"row":1,"position":3}]`

    chosen = `{"start":{"row":4,"position":4}}`
    expect tom.post("{path}/runs", chosen).json_at("tubes") == `[{"row":4,"position":4}]`
    expect conflict(tom.post("{path}/runs", chosen)) == "not_queued"
    expect tom.post("{path}/runs", `{}`).json_at("tubes") == `[{"row":1,"position":5}]`
    expect conflict(tom.post("{path}/runs", `{}`)) == "queue_empty"
  })
}

test "a run has up to 20 tubes unless another number is asked for" with scenarios {
  with_server(() => {
    row = List.filled_by(30, i => (Ordinal(1), Ordinal(i + 1)))
    path = load_sheet(hire("eve", :engineer), square_sheet(1, 30).finish(), row)
    tom = hire("tom", :technician)
    for run in [row[..20], row[20..]] {
      expect tom.post("{path}/runs", `{}`).json_at("tubes") == json.encode(scenes.places(run))
    }
  })
}

test "a run is released by its holder or an engineer, and nobody else" with scenarios {
  with_server(() => {
    (eve, tom, una) = (hire("eve", :engineer), hire("tom", :technician), hire("una", :technician))
    path = start_inspection(eve, [(1, 1), (1, 2)])
    for releaser in [tom, eve] {
      run = "{path}/runs/{tom.post("{path}/runs", `{}`).text_at("id")}"
      expect una.delete(run).status() == 403
      expect una.get("{path}/queue").int_at("items.size") == 0
      expect releaser.delete(run).status() == 204
      expect releaser.delete(run).status() == 404
      expect una.get("{path}/queue").int_at("items.size") == 2
    }
  })
}

test "a disabled technician's run stays held until an engineer releases it" with scenarios {
  with_server(() => {
    (eve, tom, una) = (hire("eve", :engineer), hire("tom", :technician), hire("una", :technician))
    path = load_row(eve, plug_limit: 0)
    expect sample_tubes(eve, path, [(1, 1), (1, 2), (1, 3)]).status() == 200
    run = "{path}/runs/{tom.post("{path}/runs", `{}`).text_at("id")}"
    expect tom.post("{path}/readings", `{"row":1,"position":1,"wall_loss":5}`).status() == 201
    toms_id = log_in("tom").text_at("id")
    expect logged_in("root").delete("/people/{toms_id}").status() == 204

    expect conflict(una.post("{path}/runs", `{}`)) == "queue_empty"
    expect una.delete(run).status() == 403
    expect eve.delete(run).status() == 204
    reported = una.get("{path}/tubes/1/1")
    expect reported.text_at("status") == "sound" and reported.text_at("reading.by") == toms_id
    expect queue_of(una, path) == ["1,2 sample", "1,3 sample"]
  })
}

test "technicians who claim at the same time get different tubes" with scenarios {
  with_server(() => {
    path = start_inspection(hire("eve", :engineer), [(1, 1), (1, 2), (1, 3), (1, 4)])
    crew = ["tom", "una", "vic"].map(name => hire(name, :technician))
    replies = simulate(
      only: [],
      () => tasks.map_index(3, i => crew[i].post("{path}/runs", `{"max_tubes":2}`)),
    )
    expect replies.map(reply => reply.status()).sorted() == [201, 201, 409]

    claimed = replies
      .filter(reply => reply.status() == 201)
      .flat_map(reply => json.decode<RunView>(reply.body).tubes)
    expect claimed.map(place => place.position).sorted() == [1, 2, 3, 4]
  })
}
