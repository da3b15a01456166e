// Helpers for the tests that run the real server on a simulated network, disk and clock.
import json { Json }
import server/scenarios { Reply, TestClient, anonymous, as_user }
import ./access { Role }
import ./layout { Ordinal, Place, Span }
import ./main
import ./tubes { End, Thresholds }

pub fn with_server(scene: fn()) {
  scenarios.run(main.main, settings: ["ADMIN_NAME=root", "ADMIN_PASSWORD=root password"], scene)
}

pub fn log_in(name: Str) -> Reply {
  anonymous().post("/login", "name={name}&password={name}+password", :form)
}

pub fn logged_in(name: Str) -> TestClient { as_user(name).with_login(log_in(name)) }

// Has the admin add an account, and logs in to it.
pub fn hire(name: Str, role: Role) -> TestClient {
  person = json.object().put("name", name).put("password", "{name} password").put("role", role.name)
  expect logged_in("root").post("/people", person.finish()).status() == 201
  logged_in(name)
}

pub fn square_sheet(rows: Ordinal, positions: Ordinal, plug_limit: Int = 5) -> json.Writer {
  spans = List.filled_by(rows, i => Span { row: i + 1, first: 1, last: positions })
  json.object()
    .put("name", "Unit 2")
    .put("pattern", "square")
    .put("thresholds", Thresholds { worn_at: 20, plug_at: 60 })
    .put("plug_limit", plug_limit)
    .put("layout", spans)
}

pub fn five_by_five() -> Text { square_sheet(5, 5, plug_limit: 2).finish() }

pub fn places(pairs: [(Ordinal, Ordinal)]) -> List<Place> {
  pairs.map(((row, position)) => Place { row, position })
}

fn tube_list(pairs: [(Ordinal, Ordinal)]) -> Text {
  json.object().put("tubes", places(pairs)).finish()
}

pub fn sample_tubes(engineer: TestClient, path: Str, tubes: [(Ordinal, Ordinal)]) -> Reply {
  engineer.post("{path}/sample", tube_list(tubes))
}

// Loads a sheet with this sample, and returns the inspection's path.
pub fn load_sheet(engineer: TestClient, sheet: Str, sample: [(Ordinal, Ordinal)]) -> Text {
  path = "/inspections/{engineer.post("/inspections", sheet).text_at("id")}"
  expect sample_tubes(engineer, path, sample).status() == 200
  path
}

pub fn start_inspection(engineer: TestClient, sample: [(Ordinal, Ordinal)]) -> Text {
  load_sheet(engineer, five_by_five(), sample)
}

pub fn place_json(row: Int, position: Int) -> json.Writer {
  json.object().put("row", row).put("position", position)
}

// Claims one queued tube, and returns the run's id.
pub fn claim_alone(technician: TestClient, path: Str, row: Int, position: Int) -> Text {
  wanted = json.object().put("max_tubes", 1).object("start", place_json(row, position))
  run = technician.post("{path}/runs", wanted.finish())
  expect run.status() == 201
  run.text_at("id")
}

// Claims one queued tube, and reports its wall loss.
pub fn probe(technician: TestClient, path: Str, row: Int, position: Int, wall_loss: Int) -> Reply {
  _ = claim_alone(technician, path, row, position)
  reply = technician.post(
    "{path}/readings",
    place_json(row, position).put("wall_loss", wall_loss).finish(),
  )
  expect reply.status() == 201
  reply
}

pub fn plug_end(technician: TestClient, path: Str, row: Int, position: Int, end: End) -> Reply {
  technician.post("{path}/plugs", place_json(row, position).put("end", end.name).finish())
}

pub fn order_retest(engineer: TestClient, path: Str, row: Int, position: Int) -> Reply {
  engineer.post("{path}/retests", place_json(row, position).finish())
}

pub fn approve_tubes(engineer: TestClient, path: Str, tubes: [(Ordinal, Ordinal)]) -> Reply {
  engineer.post("{path}/approvals", tube_list(tubes))
}

pub fn take_back(engineer: TestClient, path: Str, row: Int, position: Int) -> Reply {
  engineer.delete("{path}/approvals/{row}/{position}")
}

pub fn set_limit(engineer: TestClient, path: Str, plug_limit: Int) -> Reply {
  engineer.post("{path}/plug-limit", json.object().put("plug_limit", plug_limit).finish())
}

pub fn sign_off(engineer: TestClient, path: Str, defers: Bool = false) -> Reply {
  engineer.post("{path}/sign-off", if defers { `{"defer":true}` } else { `{}` })
}

// The code of a reply that has to be a 409.
pub fn conflict(reply: Reply) -> Text {
  expect reply.status() == 409
  reply.text_at("error")
}

// One row of nine tubes, with an old plug at position 9, a sample of 2 and 6, and a limit of 2.
pub fn load_row_with_old_plug(engineer: TestClient) -> Text {
  sheet = square_sheet(1, 9, plug_limit: 2).put("plugged_earlier", places([(1, 9)]))
  load_sheet(engineer, sheet.finish(), [(1, 2), (1, 6)])
}

// One row of nine tubes, with no old plug and no sample.
pub fn load_row(engineer: TestClient, plug_limit: Int) -> Text {
  load_sheet(engineer, square_sheet(1, 9, plug_limit).finish(), [])
}

// Samples and probes tubes of the first row in this order, given their positions and wall losses.
pub fn read_row(engineer: TestClient, technician: TestClient, path: Str, losses: [(Ordinal, Int)]) {
  for (position, loss) in losses {
    expect sample_tubes(engineer, path, [(1, position)]).status() == 200
    _ = probe(technician, path, 1, position, loss)
  }
}

data Listed is Json { position: Int }

pub fn positions_with(client: TestClient, path: Str, status: Str) -> List<Int> {
  listed = client.get("{path}/tubes?status={status}").json_at("items")
  json.decode<List<Listed>>(listed).map(tube => tube.position)
}

data Waiting is Json { row: Int, position: Int, reason: Text }

pub fn queue_of(client: TestClient, path: Str) -> List<Text> {
  json.decode<List<Waiting>>(client.get("{path}/queue").json_at("items"))
    .map(it => "{it.row},{it.position} {it.reason}")
}

pub fn next_terms(months: Int, worn_at: Int = 20, plug_at: Int = 60, plug_limit: Int = 2) -> Text {
  json.object()
    .put("name", "Unit 2, again")
    .object("thresholds", json.object().put("worn_at", worn_at).put("plug_at", plug_at))
    .put("plug_limit", plug_limit)
    .put("months", months)
    .finish()
}

// Signs an inspection off with its work deferred, and returns the path of its next.
pub fn follow(engineer: TestClient, path: Str, terms: Str) -> Text {
  expect sign_off(engineer, path, defers: true).status() == 200
  next = engineer.post("{path}/next", terms)
  expect next.status() == 201
  "/inspections/{next.text_at("id")}"
}

// Plugs position 2 of `load_row_with_old_plug`, and reads wall losses of 10, 30 and 15 around it.
pub fn inspect_row_with_old_plug(engineer: TestClient, technician: TestClient) -> Text {
  path = load_row_with_old_plug(engineer)
  for (position, loss) in [(2, 70), (1, 10), (3, 30), (4, 15)] {
    _ = probe(technician, path, 1, position, loss)
  }

  for end in End.all { expect plug_end(technician, path, 1, 2, end).status() == 201 }

  path
}

// Follows `inspect_row_with_old_plug` after 18 months, and finds positions 3 to 5 worn.
pub fn inspect_again(engineer: TestClient, technician: TestClient, first: Str) -> Text {
  path = follow(engineer, first, next_terms(18))
  expect sample_tubes(engineer, path, [(1, 1), (1, 3), (1, 4)]).status() == 200
  for (position, loss) in [(4, 35), (3, 44), (5, 25), (1, 8)] {
    _ = probe(technician, path, 1, position, loss)
  }

  path
}

// Goes on from `inspect_again`, leaving position 6 awaiting approval and position 3 a retest.
pub fn leave_work(engineer: TestClient, technician: TestClient, path: Str) {
  _ = claim_alone(technician, path, 1, 6)
  blocked = technician.post("{path}/readings", `{"row":1,"position":6,"blocked":true}`)
  expect blocked.text_at("tube.status") == "awaiting_approval"
  expect order_retest(engineer, path, 1, 3).status() == 201
}
