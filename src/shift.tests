// A shift's work on one row of tubes, done through the routes and compared after each request with
// a plain model of NOTES.md. It covers what proofs can't see: the replies, and power failures.
import json { Json }
import server/scenarios { TestClient, power_loss, start, wait }
import ./scenes { hire, place_json, tube_list, with_server }

const row_json = """
  \{"name":"Unit","pattern":"square","thresholds":\{"worn_at":20,"plug_at":60},"plug_limit":2,
   "layout":[\{"row":2,"first":1,"last":4}],"plugged_earlier":[\{"row":2,"position":2}]}
  """

type Position = Int where 1 <= it <= 4
type Person = eve | tom | una  // Eve is the engineer.
type Side = inlet | outlet

table Wear | loss: Int {
  light    | 19
  heavy    | 20
  severe   | 60
  holed    | 100
}

type Step =
  | sample(Position)
  | claim_tube(Person, Position)
  | release(Person, Position)
  | report(Person, Position, Wear)
  | probe(Person, Position, Wear)  // Sample, claim and report, so that a short shift gets far.
  | retest(Position)
  | approve(Position)
  | plug(Person, Position, Side)
  | cut_power

// What a reply says about a tube. The model keeps the same.
data Signed is Json { by: Text }
data Measured is Json { wall_loss: Int, by: Text }

data Shown is Json {
  position: Int,
  status: Text,
  reason: Text? = none,
  run: Text? = none,
  claimed: Signed? = none,
  reading: Measured? = none,
  approved: Signed? = none,
  inlet: Signed? = none,
  outlet: Signed? = none,
}

data Struck is Json { position: Int, struck: Measured, ordered: Signed }
data Job is Json { position: Int, end: Text }
data Account is Json { id: Text, name: Text }

type Shift {
  path: Text,
  clients: List<TestClient>,
  ids: List<Text>,
  tubes: List<Shown>,
  struck: List<Struck> = [],
  // The tubes that await approval, in the order that they were condemned.
  waiting: List<Position> = [],
}

fn items<T: Json + Owned>(client: TestClient, path: Str) -> List<T> {
  json.decode<List<T>>(client.get(path).json_at("items"))
}

fn Shift.begin() -> Shift {
  clients: List<TestClient> = [
    hire("eve", :engineer),
    hire("tom", :technician),
    hire("una", :technician),
  ]
  accounts = items<Account>(clients[0], "/people")
  Shift {
    path: "/inspections/{clients[0].post("/inspections", row_json).text_at("id")}",
    clients,
    ids: Person.all.flat_map(
      person => accounts.filter(it => it.name == person.name).map(it => it.id)
    ),
    tubes: List.filled_by(4, i => Shown {
      position: i + 1,
      status: if i == 1 { "plugged_earlier" } else { "untested" },
    }),
  }
}

fn Shift.signed(self, person: Person) -> Signed { Signed { by: @ids[Int(person)] } }

fn Shift.count(self, statuses: [Str]) -> Int { @tubes.count(tube => statuses.has(tube.status)) }

// Sends a request, and returns whether the model allows it, which the server has to agree with.
fn Shift.sends(
  self,
  person: Person,
  route: Str,
  body: Str,
  is_allowed: Bool,
  success: Int = 201,
) -> Bool {
  expect @clients[Int(person)].post("{@path}/{route}", body).status()
    == if is_allowed { success } else { 409 }
  is_allowed
}

fn Shift.enqueue(edit self, position: Int, reason: Str) {
  if @tubes[position - 1].status == "untested" {
    @tubes[position - 1] = Shown { position, status: "queued", reason }
  }
}

fn Shift.claim_tube(edit self, person: Person, position: Position) {
  wanted = json.object().put("max_tubes", 1).object("start", place_json(2, position)).finish()
  reply = @clients[Int(person)].post("{@path}/runs", wanted)
  tube = @tubes[position - 1]
  expect reply.status() == if tube.status == "queued" { 201 } else { 409 }
  if tube.status == "queued" {
    @tubes[position - 1] = Shown {
      ..tube,
      status: "claimed",
      run: reply.text_at("id"),
      claimed: @signed(person),
    }
  }
}

fn Shift.release(edit self, person: Person, position: Position) {
  tube = @tubes[position - 1]
  run = tube.run else return
  may_release = person is :eve or tube.claimed == @signed(person)
  expect @clients[Int(person)].delete("{@path}/runs/{run}").status()
    == if may_release { 204 } else { 403 }
  if may_release {
    @tubes[position - 1] = Shown { position, status: "queued", reason: tube.reason }
  }
}

fn Shift.report(edit self, person: Person, position: Position, wear: Wear) {
  body = place_json(2, position).put("wall_loss", wear.loss).finish()
  if not @sends(person, "readings", body, @tubes[position - 1].claimed == @signed(person)) {
    return
  }

  status = match wear {
    :light => "sound"
    :heavy => "worn"
    :severe | :holed => "awaiting_approval"
  }

  reading = Measured { wall_loss: wear.loss, by: @signed(person).by }
  @tubes[position - 1] = Shown { position, status, reading }
  if status == "awaiting_approval" { @waiting.push(position) }
  if wear is :light { return }

  // Positions 1 and 3 are neighbors through the old plug.
  for (a, b) in [(1, 3), (3, 1), (3, 4), (4, 3)] {
    if a != position { continue }
    @enqueue(b, "widening")
    if @tubes[b - 1].reason == "sample" { @tubes[b - 1].reason = "widening" }
  }
}

fn Shift.retest(edit self, position: Position) {
  tube = @tubes[position - 1]
  may_strike = tube.reading is not none and tube.inlet is none and tube.outlet is none
  if @sends(:eve, "retests", place_json(2, position).finish(), may_strike)
      and tube.reading is some(struck) {
    @struck.push(Struck { position, struck, ordered: @signed(:eve) })
    @tubes[position - 1] = Shown { position, status: "queued", reason: "retest" }
  }
}

fn Shift.approve(edit self, position: Position) {
  tube = @tubes[position - 1]
  if @sends(
    :eve,
    "approvals",
    tube_list([(2, position)]),
    tube.status == "awaiting_approval",
    204,
  ) {
    @tubes[position - 1] = Shown { ..tube, status: "to_plug", approved: @signed(:eve) }
  }
}

fn Shift.jobs(self) -> List<Job> {
  var jobs = List<Job>()
  for status in ["half_plugged", "to_plug"] {
    for tube in @tubes.filter(it => it.status == status) {
      if tube.inlet is none { jobs.push(Job { position: tube.position, end: "inlet" }) }
      if tube.outlet is none { jobs.push(Job { position: tube.position, end: "outlet" }) }
    }
  }

  jobs
}

fn Shift.plug(edit self, person: Person, position: Position, side: Side) {
  body = place_json(2, position).put("end", side.name).finish()
  if not @sends(person, "plugs", body, @jobs().has(Job { position, end: side.name })) { return }

  signed = @signed(person)
  edit tube = @tubes[position - 1]
  tube.status = if tube.status == "to_plug" { "half_plugged" } else { "plugged" }
  if side is :inlet { tube.inlet = signed } else { tube.outlet = signed }
}

// After any step, tubes are cleared in their turn for as long as the limit has room.
fn Shift.fill_room(edit self) {
  @waiting = @waiting.filter(position => @tubes[position - 1].status == "awaiting_approval")
  while not @waiting.is_empty()
      and @count(["to_plug", "half_plugged", "plugged", "plugged_earlier"]) < 2 {
    position = @waiting.remove(0)
    @tubes[position - 1].status = "to_plug"
  }
}

fn Shift.apply(edit self, step: Step) {
  match step {
    :sample(position) => {
      _ = @sends(:eve, "sample", tube_list([(2, position)]), true, 200)
      @enqueue(position, "sample")
    }
    :claim_tube(person, position) => @claim_tube(person, position)
    :release(person, position) => @release(person, position)
    :report(person, position, wear) => @report(person, position, wear)
    :probe(person, position, wear) => {
      @apply(:sample(position))
      @claim_tube(person, position)
      @report(person, position, wear)
    }
    :retest(position) => @retest(position)
    :approve(position) => @approve(position)
    :plug(person, position, side) => @plug(person, position, side)
    :cut_power => {
      power_loss()
      start([])
    }
  }
}

fn Shift.compare(self) {
  tom = @clients[Int(Person.tom)]
  expect items<Shown>(tom, "{@path}/tubes") == @tubes
  expect items<Shown>(tom, "{@path}/queue") == ["retest", "widening", "sample"].flat_map(reason => {
    @tubes.filter(tube => tube.status == "queued" and tube.reason == reason)
  })

  expect items<Job>(tom, "{@path}/plug-jobs") == @jobs()

  struck = items<Struck>(tom, "{@path}/retests")
  expect struck.size == @struck.size and @struck.all(it => struck.has(it))

  report = tom.get("{@path}/report")
  for tube in @tubes {
    expect report.int_at("by_status.{tube.status}") == @count([tube.status])
  }

  expect report.int_at("capacity_lost.tubes") == @count(["plugged", "plugged_earlier"])
}

// A second inspection of the same tubes has to be left as it was.
fn work_shift(steps: [Step]) {
  with_server(() => {
    var shift = Shift.begin()
    (eve, untouched) = (shift.clients[0], copy shift.tubes)
    other = "/inspections/{eve.post("/inspections", row_json).text_at("id")}"
    for step in steps {
      wait(1s)
      shift.apply(step)
      shift.fill_room()
      shift.compare()
    }

    expect items<Shown>(eve, "{other}/tubes") == untouched
    expect items<Struck>(eve, "{other}/retests").is_empty()
  })
}

test "a shift with every kind of step agrees with the model" with scenarios {
  work_shift([
    :sample(4),
    :probe(:tom, 1, :holed),
    :retest(1),  // The queue now has a tube for each reason, and the limit has room again.
    :claim_tube(:una, 3),
    :release(:tom, 3),
    :report(:tom, 3, :light),
    :release(:eve, 3),
    :probe(:una, 3, :severe),
    :probe(:tom, 4, :severe),
    :plug(:tom, 4, :inlet),
    :approve(4),
    :plug(:tom, 4, :outlet),  // Its inlet now comes before the jobs at position 3.
    :cut_power,
    :probe(:tom, 1, :holed),
    :retest(3),  // The approved tube still fills the limit, so position 1 goes on waiting.
    :plug(:una, 4, :inlet),
    :retest(4),
    :approve(1),
    :retest(1),  // The approval goes with the reading.
    :probe(:una, 1, :holed),
    :cut_power,
  ])
}

test "a shift whose retests pass room from tube to tube agrees with the model" with scenarios {
  work_shift([
    :probe(:tom, 3, :holed),
    :probe(:tom, 4, :holed),
    :probe(:tom, 1, :holed),
    :cut_power,
    :retest(3),
    :probe(:tom, 3, :holed),
    :retest(4),
    :retest(1),
  ])
}

test "a shift that finds damage beside the sample and a retest agrees with the model"
    with scenarios {
  work_shift([
    :probe(:tom, 4, :light),
    :retest(4),
    :sample(1),
    :claim_tube(:eve, 1),
    :probe(:eve, 3, :heavy),  // Eve's other tube moves up, and the retest keeps its reason.
    :cut_power,
    :claim_tube(:una, 4),
    :retest(3),
    :probe(:eve, 3, :holed),  // So does a retest that's held.
    :release(:eve, 1),
    :sample(1),
    :release(:una, 4),
  ])
}

test "any shift agrees with the model" (steps: [Step; 24]) with scenarios {
  set_time_limit(120s)
  work_shift(steps)
}
