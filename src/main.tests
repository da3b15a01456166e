// Tests that cover every route: who may call it, and what survives a failure.
import tasks
import server/access_test { Customer }
import server/request_search
import server/scenarios { Reply, TestClient }
import ./scenes {
  approve_tubes, follow, hire, logged_in, next_terms, order_retest, plug_end, probe, sample_tubes,
  set_limit, sign_off, start_inspection, take_back, with_server,
}

// A reading and a plug, sent at the same time. Their keys make them safe to send again.
fn send_work(technician: TestClient, path: Str) -> List<Reply> {
  tasks.map_index(2, i => {
    client = technician.with_header("idempotency-key", "key-{i}")
    if i == 0 {
      client.post("{path}/readings", `{"row":5,"position":5,"wall_loss":30}`)
    } else {
      plug_end(client, path, 1, 1, :inlet)
    }
  })
}

test "whatever fails, accepted work is kept, and a reading is saved with its new jobs"
    with scenarios {
  set_time_limit(120s)
  with_server(() => {
    eve = hire("eve", :engineer)
    path = start_inspection(eve, [(1, 1), (5, 5)])
    _ = probe(eve, path, 1, 1, wall_loss: 80)
    expect eve.post("{path}/runs", `{"start":{"row":5,"position":5}}`).status() == 201

    replies = simulate(() => send_work(eve, path))
    saved = eve.get("{path}/report")
    if replies[0].end is :status(201) { expect saved.int_at("by_status.worn") == 1 }
    if replies[1].end is :status(201) { expect saved.int_at("by_status.half_plugged") == 1 }
    expect saved.int_at("by_status.queued") == 3 + 3 * saved.int_at("by_status.worn")

    expect send_work(eve, path).all(reply => reply.status() == 201)
    retried = eve.get("{path}/report")
    expect retried.int_at("by_status.queued") == 6 and retried.int_at("by_status.half_plugged") == 1
  })
}

test "each route under an unknown inspection gets not_found, whatever tubes it names"
    with scenarios {
  with_server(() => {
    eve = hire("eve", :engineer)
    path = "/inspections/nothing"
    reads = [
      "", "/tubes", "/tubes?status=worn", "/tubes/1/1", "/queue", "/retests", "/plug-jobs",
      "/clusters", "/report", "/at-risk?months=1",
    ]

    writes = [
      sample_tubes(eve, path, [(1, 1)]),
      sample_tubes(eve, path, []),
      eve.post("{path}/runs", `{}`),
      eve.post("{path}/runs", `{"start":{"row":1,"position":1}}`),
      eve.delete("{path}/runs/nothing"),
      eve.post("{path}/readings", `{"row":1,"position":1,"wall_loss":5}`),
      order_retest(eve, path, 1, 1),
      plug_end(eve, path, 1, 1, :inlet),
      approve_tubes(eve, path, [(1, 1)]),
      approve_tubes(eve, path, []),
      take_back(eve, path, 1, 1),
      set_limit(eve, path, 5),
      sign_off(eve, path),
      eve.post("{path}/next", next_terms(12)),
    ]

    for reply in reads.map(route => eve.get("{path}{route}")) + writes {
      expect reply.status() == 404 and reply.text_at("error") == "not_found"
    }
  })
}

// Takes an inspection through every stage, so that the tests below find work for each route.
fn set_up_crew(name: Str) -> Customer {
  (engineer, technician) = (hire(name, :engineer), hire("{name}-tech", :technician))
  previous = start_inspection(engineer, [(5, 5)])
  _ = probe(technician, previous, 5, 5, wall_loss: 30)
  path = follow(engineer, previous, next_terms(12))
  expect sign_off(engineer, start_inspection(engineer, [(1, 1)])).status() == 200

  expect sample_tubes(engineer, path, [(1, 1)]).status() == 200
  for position in 1..=5 { _ = probe(technician, path, 1, position, wall_loss: 80) }

  expect plug_end(technician, path, 1, 1, :inlet).status() == 201
  expect approve_tubes(engineer, path, [(1, 3)]).status() == 204
  expect order_retest(engineer, path, 1, 5).status() == 201
  expect technician.post("{path}/runs", `{"max_tubes":2}`).status() == 201
  Customer {
    people: [engineer, technician],
    staff: [logged_in("root")],
    staff_only: ["POST /people", "DELETE /people/:id"],
    refused: [
      (technician, "POST /inspections"),
      (technician, "POST /inspections/:id/sample"),
      (technician, "POST /inspections/:id/approvals"),
      (technician, "DELETE /inspections/:id/approvals/:row/:position"),
      (technician, "POST /inspections/:id/plug-limit"),
      (technician, "POST /inspections/:id/retests"),
      (technician, "POST /inspections/:id/sign-off"),
      (technician, "POST /inspections/:id/next"),
    ],
  }
}

// The whole station shares its inspections, so this is about roles and strangers.
test "each route admits only its roles" with scenarios {
  set_time_limit(5m)
  access_test.run(with_server, set_up_crew, [:shared("/*")])
}

test "no sequence of requests breaks a rule" (seed: request_search.Seed) with scenarios {
  set_time_limit(480s)
  request_search.run(with_server, seed, set_up_crew)
}
