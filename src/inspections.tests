import server/scenarios { anonymous }
import ./scenes { five_by_five, hire, load_sheet, square_sheet, start_inspection, with_server }

test "an engineer loads a layout, and a technician can read it" with scenarios {
  with_server(() => {
    (eve, tom) = (hire("eve", :engineer), hire("tom", :technician))
    expect anonymous().post("/inspections", five_by_five()).status() == 401
    expect tom.post("/inspections", five_by_five()).status() == 403

    path = start_inspection(eve, [])
    expect tom.get("/inspections").text_at("items.0.name") == "Unit 2"
    expect tom.get(path).int_at("tubes") == 25
    expect tom.get("{path}/tubes/5/5").body == `{"row":5,"position":5,"status":"untested"}`
    missing = tom.get("{path}/tubes/5/6")
    expect missing.status() == 404 and missing.text_at("error") == "no_such_tube"
    expect tom.get("/inspections/nothing/tubes").status() == 404

    next = tom.get("{path}/tubes?limit=20").text_at("next")
    rest = tom.get("{path}/tubes?from={next}")
    expect rest.int_at("items.size") == 5 and rest.int_at("items.0.row") == 5
  })
}

test "an inspection that makes no sense is refused" with scenarios {
  mistakes = [
    (`"first":1`, `"first":6`),
    (`"row":2`, `"row":1`),
    (`"row":1`, `"row":0`),
    (`"square"`, `"round"`),
    (`"worn_at":20`, `"worn_at":61`),
    (`"worn_at":20`, `"worn_at":0`),
    (`"plug_limit":2`, `"plug_limit":-1`),
    (`"layout"`, `"plugged_earlier":[{"row":6,"position":1}],"layout"`),
  ]

  with_server(() => {
    eve = hire("eve", :engineer)
    for (right, wrong) in mistakes {
      expect eve.post("/inspections", five_by_five().replace(right, wrong)).status() == 400
    }

    expect eve.get("/inspections").int_at("items.size") == 0
  })
}

test "an inspection shows the terms that were sent, wherever it's shown" with scenarios {
  with_server(() => {
    eve = hire("eve", :engineer)
    created = eve.post("/inspections", square_sheet(3, 9).finish())
    id = created.text_at("id")
    expected = json.object()
      .put("id", id)
      .put("name", "Unit 2")
      .put("pattern", "square")
      .object("thresholds", json.object().put("worn_at", 20).put("plug_at", 60))
      .put("plug_limit", 5)
      .put("tubes", 27)
      .finish()

    expect created.body == expected
    expect eve.get("/inspections/{id}").body == expected
    expect eve.get("/inspections").json_at("items") == "[{expected}]"
  })
}

test "inspections are listed newest first, in pages of 1 to 1,000" with scenarios {
  with_server(() => {
    eve = hire("eve", :engineer)
    sheet = square_sheet(1, 9, plug_limit: 0).finish()
    for name in ["A", "B", "C"] { _ = load_sheet(eve, sheet.replace("Unit 2", name), []) }

    first = eve.get("/inspections?limit=2")
    expect names_in(first) == ["C", "B"]
    rest = eve.get("/inspections?limit=2&from={first.text_at("next")}")
    expect names_in(rest) == ["A"] and rest.json_at("next") == "null"

    for (limit, status) in [(0, 400), (1_000, 200), (1_001, 400)] {
      expect eve.get("/inspections?limit={limit}").status() == status
    }
  })
}

fn names_in(page: scenarios.Reply) -> List<Text> {
  json.decode<List<InspectionView>>(page.json_at("items")).map(it => it.name)
}

test "a page has 200 items unless another number is asked for" with scenarios {
  with_server(() => {
    eve = hire("eve", :engineer)
    path = load_sheet(eve, square_sheet(1, 201, plug_limit: 0).finish(), [])
    first = eve.get("{path}/tubes")
    expect first.int_at("items.size") == 200
    expect eve.get("{path}/tubes?from={first.text_at("next")}").int_at("items.0.position") == 201
  })
}
