import server/scenarios
import ./scenes { hire, start_inspection, tube_list, with_server }

test "a sample queues each tube once, and only in its own inspection" with scenarios {
  with_server(() => {
    eve = hire("eve", :engineer)
    (path, other) = (start_inspection(eve, [(3, 3)]), start_inspection(eve, []))
    expect eve.post("{path}/sample", tube_list([(3, 3), (1, 2), (1, 2)])).int_at("added") == 1

    queued = eve.get("{path}/queue")
    expect queued.int_at("items.size") == 2
    expect queued.json_at("items.0") == `{"row":1,"position":2,"status":"queued","reason":"sample"}`
    expect eve.get("{path}/tubes?status=untested").int_at("items.size") == 23
    expect eve.get("{other}/queue").int_at("items.size") == 0
  })
}

test "a sample that names a missing tube is refused whole" with scenarios {
  with_server(() => {
    eve = hire("eve", :engineer)
    path = start_inspection(eve, [])
    refused = eve.post("{path}/sample", tube_list([(1, 1), (2, 6)]))
    expect refused.text_at("message") == "Row 2 has no tube at position 6."
    expect eve.get("{path}/queue").int_at("items.size") == 0
  })
}
