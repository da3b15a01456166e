import tasks
import server/scenarios { power_loss, start }
import ./scenes {
  approve_tubes, claim_alone, conflict, hire, load_row_with_old_plug, order_retest, place_json,
  plug_end, probe, sample_tubes, with_server,
}

test "an engineer signs off once no tube is held or being plugged, and nothing changes after"
    with scenarios {
  with_server(() => {
    (eve, tom) = (hire("eve", :engineer), hire("tom", :technician))
    path = load_row_with_old_plug(eve)
    run = claim_alone(tom, path, 1, 2)
    expect conflict(scenes.sign_off(eve, path, defers: true)) == "unfinished"

    expect tom.post("{path}/readings", `{"row":1,"position":2,"wall_loss":70}`).status() == 201
    expect conflict(scenes.sign_off(eve, path)) == "unfinished"  // Though there's work left too.
    for (position, loss) in [(1, 10), (3, 30), (4, 15)] { _ = probe(tom, path, 1, position, loss) }

    for end in tubes.End.all {
      for defers in [false, true] {
        expect conflict(scenes.sign_off(eve, path, defers)) == "unfinished"
      }

      expect plug_end(tom, path, 1, 2, end).status() == 201
    }

    reads = ["report", "clusters", "tubes", "queue", "retests", "plug-jobs"]
    before = reads.map(route => tom.get("{path}/{route}").body)
    expect scenes.sign_off(tom, path).status() == 403
    signed = scenes.sign_off(eve, path)
    expect signed.status() == 200
    expect signed.text_at("signed_off.by") == scenes.log_in("eve").text_at("id")
    expect signed.text_at("signed_off.at").starts_with("2027-03-01T09:")

    for _ in 0..2 {
      refused = [
        sample_tubes(eve, path, [(1, 7)]),
        tom.post("{path}/runs", `{}`),
        tom.delete("{path}/runs/{run}"),
        tom.post("{path}/readings", `{"row":1,"position":6,"wall_loss":5}`),
        order_retest(eve, path, 1, 3),
        plug_end(tom, path, 1, 2, :inlet),
        approve_tubes(eve, path, [(1, 2)]),
        scenes.sign_off(eve, path),
      ]

      for reply in refused { expect conflict(reply) == "signed_off" }

      expect reads.map(route => tom.get("{path}/{route}").body) == before
      expect tom.get(path).body == signed.body
      expect tom.get("/inspections").json_at("items.0") == signed.body
      power_loss()
      start([])
    }
  })
}

test "only a malformed request or the wrong sender is refused ahead of signed_off" with scenarios {
  with_server(() => {
    (eve, tom) = (hire("eve", :engineer), hire("tom", :technician))
    (path, other) = (load_row_with_old_plug(eve), load_row_with_old_plug(eve))
    expect scenes.sign_off(eve, path).status() == 200

    refused = [
      sample_tubes(eve, path, []),
      sample_tubes(eve, path, [(7, 7)]),
      approve_tubes(eve, path, []),
      order_retest(eve, path, 7, 7),
      tom.post("{path}/runs", `{"start":{"row":7,"position":7}}`),
      tom.delete("{path}/runs/nothing"),
      tom.post("{path}/readings", `{"row":7,"position":7,"blocked":true}`),
      plug_end(tom, path, 7, 7, :inlet),
    ]

    for reply in refused { expect conflict(reply) == "signed_off" }

    expect tom.post("{path}/readings", place_json(1, 2).finish()).status() == 400
    expect eve.post("{path}/sign-off", `{"defer":"yes"}`).status() == 400
    expect sample_tubes(tom, path, [(1, 7)]).status() == 403
    expect scenes.sign_off(eve, "/inspections/nothing").status() == 404
    expect tom.post("{other}/runs", `{}`).status() == 201
  })
}

type Leftover = edge | retest | approval

test "each kind of left-over work has to be deferred" with scenarios {
  with_server(() => {
    eve = hire("eve", :engineer)
    path = scenes.load_sheet(eve, scenes.square_sheet(1, 2, plug_limit: 0).finish(), [(1, 1)])
    kind = each(Leftover.all)
    match kind {
      :edge => _ = probe(eve, path, 1, 1, wall_loss: 30)
      :retest => {
        _ = probe(eve, path, 1, 1, wall_loss: 0)
        expect order_retest(eve, path, 1, 1).status() == 201
      }
      :approval => {
        _ = probe(eve, path, 1, 1, wall_loss: 80)
        _ = probe(eve, path, 1, 2, wall_loss: 0)
      }
    }

    expect conflict(scenes.sign_off(eve, path)) == "work_left"
    expect conflict(eve.post("{path}/sign-off", `{"defer":false}`)) == "work_left"
    expect scenes.sign_off(eve, path, defers: true).status() == 200
  })
}

test "of a claim and a sign-off at the same moment, one is refused" with scenarios {
  with_server(() => {
    (eve, tom) = (hire("eve", :engineer), hire("tom", :technician))
    path = load_row_with_old_plug(eve)

    // With slow bodies, both requests are let in before either is carried out.
    (his, hers) = each((0s, 0s), (1s, 1s), (1s, 2s), (2s, 1s))
    replies = simulate(only: [], () => tasks.map_index(2, i => {
      if i == 0 {
        tom.with_slow_body(his).post("{path}/runs", `{}`)
      } else {
        scenes.sign_off(eve.with_slow_body(hers), path)
      }
    }))

    if replies[0].status() == 201 {
      expect conflict(replies[1]) == "unfinished"
    } else {
      expect conflict(replies[0]) == "signed_off" and replies[1].status() == 200
    }
  })
}
