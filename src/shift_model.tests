// A plain model of the rules for a shift of work on one row of tubes. Each step goes through the
// routes, and the server is then compared with the model. That covers what proofs can't see: the
// replies, and power failures. Its tests are in shifts.tests.
import json { Json }
import server/scenarios { Reply, TestClient, move_clock, power_loss, start, wait }
import ./scenes {
  approve_tubes, conflict, hire, order_retest, place_json, places, plug_end, sample_tubes,
  with_server,
}
import ./tubes { End }

const row_json = """
  \{"name":"Unit","pattern":"square","thresholds":\{"worn_at":20,"plug_at":60},"plug_limit":2,
   "layout":[\{"row":2,"first":1,"last":4}],"plugged_earlier":[\{"row":2,"position":2}]}
  """

pub type Position = Int where 1 <= it <= 4
pub type Person = eve | tom | una  // Eve is the engineer.
pub type Limit = Int where 0 <= it <= 4

pub table Wear | loss: Int {
  perfect      | 0
  light        | 19
  heavy        | 20
  severe       | 60
  holed        | 100
}

// The store's time stands still through a step back of up to a minute.
pub table Jump | by: Duration {
  forward      | 5m
  stall        | -30s
  back         | -5m
}

pub type Step =
  | sample(Position)
  | claim_tube(Person, Position)
  | release(Person, Position)
  | report(Person, Position, Wear)
  | probe(Person, Position, Wear)  // Sample, claim and report, so that a short shift gets far.
  | retest(Position)
  | approve(Position)
  | take_back(Person, Position)
  | set_limit(Person, Limit)
  | plug(Person, Position, End)
  | cut_power
  | move_clock(Jump)

// What a reply says about a tube. The model keeps the same.
pub data Signed is Json { by: Text }
pub data Measured is Json { wall_loss: Int, by: Text }
pub data Recalled is Json { wall_loss: Int, by: Text, inspection: Text }

pub data Shown is Json {
  position: Int,
  status: Text,
  reason: Text? = none,
  run: Text? = none,
  claimed: Signed? = none,
  reading: Measured? = none,
  approved: Signed? = none,
  inlet: Signed? = none,
  outlet: Signed? = none,
  earlier: Recalled? = none,
}

pub data Limited is Json { plug_limit: Int, limit_changed: Signed? = none }
pub data Struck is Json { position: Int, struck: Measured, ordered: Signed }
pub data Job is Json { position: Int, end: Text }
data Account is Json { id: Text, name: Text }

// An inspection that has been followed, after this many months.
pub data Past { id: Text, tubes: List<Shown>, limit: Limited, report: Text, months: Int }

pub table Terms | worn_at: Int | plug_at: Int | plug_limit: Int {
  usual         | 20           | 60           | 2
  strict        | 19           | 20           | 0
  lax           | 21           | 100          | 3
}

// What the model expects of the inspection at `path`. Only shutdown_model.tests changes `terms`,
// `is_signed_off` and `past`.
pub data Shift {
  path: Text,
  clients: List<TestClient>,
  ids: List<Text>,
  tubes: List<Shown>,
  struck: List<Struck> = [],
  // The tubes that have been condemned, in the order of the last time that each was.
  line: List<Position> = [],
  terms: Terms = :usual,
  limit: Limited = Limited { plug_limit: 2 },
  is_signed_off: Bool = false,
  past: List<Past> = [],
}

pub fn items<T: Json + Owned>(client: TestClient, path: Str) -> List<T> {
  json.decode<List<T>>(client.get(path).json_at("items"))
}

pub fn Shift.begin() -> Shift {
  clients: List<TestClient> = [
    hire("eve", :engineer),
    hire("tom", :technician),
    hire("una", :technician),
  ]
  accounts = items<Account>(clients[0], "/people")
  Shift {
    path: "/inspections/{clients[0].post("/inspections", row_json).text_at("id")}",
    clients,
    ids: Person.all.flat_map(
      person => accounts.filter(it => it.name == person.name).map(it => it.id)
    ),
    tubes: List.filled_by(4, i => Shown {
      position: i + 1,
      status: if i == 1 { "plugged_earlier" } else { "untested" },
    }),
  }
}

fn Shift.signed(self, person: Person) -> Signed { Signed { by: @ids[Int(person)] } }

pub fn Shift.count(self, statuses: [Str]) -> Int { @tubes.count(tube => statuses.has(tube.status)) }

pub fn Shift.comes_too_late(self, reply: Reply) -> Bool {
  if @is_signed_off { expect conflict(reply) == "signed_off" }
  @is_signed_off
}

pub fn Shift.client(self, person: Person) -> TestClient { @clients[Int(person)] }

// Returns whether the model accepts a request. The server's reply has to agree.
fn Shift.accepts(self, reply: Reply, is_allowed: Bool, success: Int = 201) -> Bool {
  if @comes_too_late(reply) { return false }
  expect reply.status() == if is_allowed { success } else { 409 }
  is_allowed
}

fn Shift.enqueue(edit self, position: Int, reason: Str) {
  if @tubes[position - 1].status == "untested" {
    @tubes[position - 1] = Shown { position, status: "queued", reason }
  }
}

fn Shift.claim_tube(edit self, person: Person, position: Position) {
  wanted = json.object().put("max_tubes", 1).object("start", place_json(2, position)).finish()
  reply = @client(person).post("{@path}/runs", wanted)
  if @comes_too_late(reply) { return }
  tube = @tubes[position - 1]
  expect reply.status() == if tube.status == "queued" { 201 } else { 409 }
  if tube.status == "queued" {
    @tubes[position - 1] = Shown {
      ..tube,
      status: "claimed",
      run: reply.text_at("id"),
      claimed: @signed(person),
    }
  }
}

pub fn Shift.release(edit self, person: Person, position: Position) {
  tube = @tubes[position - 1]
  run = tube.run else return
  may_release = person is :eve or tube.claimed == @signed(person)
  expect @client(person).delete("{@path}/runs/{run}").status()
    == if may_release { 204 } else { 403 }
  if may_release {
    @tubes[position - 1] = Shown { position, status: "queued", reason: tube.reason }
  }
}

fn Shift.report(edit self, person: Person, position: Position, wear: Wear) {
  body = place_json(2, position).put("wall_loss", wear.loss).finish()
  reply = @client(person).post("{@path}/readings", body)
  if not @accepts(reply, @tubes[position - 1].claimed == @signed(person)) { return }

  status = if wear.loss < @terms.worn_at {
    "sound"
  } else if wear.loss < @terms.plug_at {
    "worn"
  } else {
    "awaiting_approval"
  }

  reading = Measured { wall_loss: wear.loss, by: @signed(person).by }
  @tubes[position - 1] = Shown { position, status, reading }
  if status == "awaiting_approval" { @line = @line.filter(it => it != position) + [position] }
  if status == "sound" { return }

  for near in 1..=4 {
    if not @are_neighbors(position, near) { continue }
    @enqueue(near, "widening")
    edit tube = @tubes[near - 1]
    if tube.reason == "sample" or tube.reason == "follow_up" { tube.reason = "widening" }
  }
}

// Only old plugs lie between them.
pub fn Shift.are_neighbors(self, a: Int, b: Int) -> Bool {
  a != b and @tubes[min(a, b)..max(a, b) - 1].all(tube => tube.status == "plugged_earlier")
}

fn Shift.retest(edit self, position: Position) {
  tube = @tubes[position - 1]
  may_strike = tube.reading is not none and tube.inlet is none and tube.outlet is none
  reply = order_retest(@client(:eve), @path, 2, position)
  if @accepts(reply, may_strike) and tube.reading is some(struck) {
    @struck.push(Struck { position, struck, ordered: @signed(:eve) })
    @tubes[position - 1] = Shown { position, status: "queued", reason: "retest" }
  }
}

fn Shift.approve(edit self, position: Position) {
  tube = @tubes[position - 1]
  reply = approve_tubes(@client(:eve), @path, [(2, position)])
  if @accepts(reply, tube.status == "awaiting_approval", 204) {
    @tubes[position - 1] = Shown { ..tube, status: "to_plug", approved: @signed(:eve) }
  }
}

fn Shift.take_back(edit self, person: Person, position: Position) {
  reply = scenes.take_back(@client(person), @path, 2, position)
  if person is not :eve {
    expect reply.status() == 403
    return
  }

  if @comes_too_late(reply) { return }
  tube = @tubes[position - 1]
  if tube.inlet is not none or tube.outlet is not none {
    expect conflict(reply) == "has_plug"
  } else if tube.approved is none {
    expect conflict(reply) == "not_approved"
  } else {
    @tubes[position - 1] = Shown { ..tube, status: "awaiting_approval", approved: none }
    @fill_room()
    expect reply.status() == 200 and json.decode<Shown>(reply.body) == @shown()[position - 1]
  }
}

pub fn Shift.jobs(self) -> List<Job> {
  var jobs = List<Job>()
  for status in ["half_plugged", "to_plug"] {
    for tube in @tubes.filter(it => it.status == status) {
      if tube.inlet is none { jobs.push(Job { position: tube.position, end: "inlet" }) }
      if tube.outlet is none { jobs.push(Job { position: tube.position, end: "outlet" }) }
    }
  }

  jobs
}

pub fn Shift.plug(edit self, person: Person, position: Position, end: End) {
  reply = plug_end(@client(person), @path, 2, position, end)
  if not @accepts(reply, @jobs().has(Job { position, end: end.name })) { return }

  signed = @signed(person)
  edit tube = @tubes[position - 1]
  tube.status = if tube.status == "to_plug" { "half_plugged" } else { "plugged" }
  if end is :inlet { tube.inlet = signed } else { tube.outlet = signed }
}

fn Shift.room(self) -> Int {
  @limit.plug_limit - @count(["to_plug", "half_plugged", "plugged", "plugged_earlier"])
}

// It tries the change on a copy, and returns that unless it leaves an unapproved job beyond the
// limit.
fn Shift.with_limit(self, plug_limit: Int) -> Shift? {
  var tried = Shift { ..self, limit: Limited { plug_limit, limit_changed: @signed(:eve) } }
  if plug_limit < @limit.plug_limit {
    for position in reverse @line {
      tube = @tubes[position - 1]
      if tried.room() < 0 and tube.status == "to_plug" and tube.approved is none {
        tried.tubes[position - 1].status = "awaiting_approval"
      }
    }

    if tried.room() < 0 and tried.jobs().any(job => @tubes[job.position - 1].approved is none) {
      return none
    }
  }

  tried
}

fn Shift.set_limit(edit self, person: Person, plug_limit: Limit) {
  reply = scenes.set_limit(@client(person), @path, plug_limit)
  if person is not :eve {
    expect reply.status() == 403
    return
  }

  if @comes_too_late(reply) { return }
  tried = @with_limit(plug_limit) else {
    var lowest = 0
    while @with_limit(lowest) is none { lowest += 1 }

    expect conflict(reply) == "half_plugged" and reply.contains("under {lowest}.")
    return
  }

  expect reply.status() == 200 and json.decode<Limited>(reply.body) == tried.limit

  // Every crew that loses a job is named, and no other.
  lost = @jobs().filter(job => not tried.jobs().has(job))
  withdrawn = [1, 2, 3, 4].filter(position => lost.any(job => job.position == position))
  expect reply.json_at("withdrawn") == json.encode(places(withdrawn.map(position => (2, position))))
  self = tried
}

// After any step, tubes are cleared in their turn for as long as the limit has room.
fn Shift.fill_room(edit self) {
  for position in copy @line {
    if @room() > 0 and @tubes[position - 1].status == "awaiting_approval" {
      @tubes[position - 1].status = "to_plug"
    }
  }
}

fn Shift.apply(edit self, step: Step) {
  match step {
    :sample(position) => {
      reply = sample_tubes(@client(:eve), @path, [(2, position)])
      if @accepts(reply, true, 200) { @enqueue(position, "sample") }
    }
    :claim_tube(person, position) => @claim_tube(person, position)
    :release(person, position) => @release(person, position)
    :report(person, position, wear) => @report(person, position, wear)
    :probe(person, position, wear) => {
      @apply(:sample(position))
      @claim_tube(person, position)
      @report(person, position, wear)
    }
    :retest(position) => @retest(position)
    :approve(position) => @approve(position)
    :take_back(person, position) => @take_back(person, position)
    :set_limit(person, plug_limit) => @set_limit(person, plug_limit)
    :plug(person, position, end) => @plug(person, position, end)
    :cut_power => {
      power_loss()
      start([])
    }
    :move_clock(jump) => move_clock(jump.by)
  }
}

// Looks back for a tube's latest reading, and adds up the months on the way.
pub fn Shift.earlier(self, position: Int) -> (Recalled, Int)? {
  var months = 0
  for past in reverse @past {
    months += past.months
    Measured { wall_loss, by } = past.tubes[position - 1].reading else continue
    return (Recalled { wall_loss, by, inspection: past.id }, months)
  }

  none
}

pub fn Shift.shown(self) -> List<Shown> {
  @tubes.map(tube => Shown { ..tube, earlier: @earlier(tube.position).map(found => found.0) })
}

pub fn Shift.compare(self) {
  tom = @client(:tom)
  expect json.decode<Limited>(tom.get(@path).body) == @limit

  tubes = @shown()
  expect items<Shown>(tom, "{@path}/tubes") == tubes
  reasons = ["retest", "widening", "follow_up", "sample"]
  expect items<Shown>(tom, "{@path}/queue") == reasons.flat_map(reason => {
    tubes.filter(tube => tube.status == "queued" and tube.reason == reason)
  })

  expect items<Job>(tom, "{@path}/plug-jobs") == @jobs()

  struck = items<Struck>(tom, "{@path}/retests")
  expect struck.size == @struck.size and @struck.all(it => struck.has(it))

  report = tom.get("{@path}/report")
  for tube in @tubes {
    expect report.int_at("by_status.{tube.status}") == @count([tube.status])
  }

  expect report.int_at("capacity_lost.tubes") == @count(["plugged", "plugged_earlier"])
}

pub fn Shift.work(edit self, steps: [Step]) {
  for step in steps {
    wait(1s)
    @apply(step)
    @fill_room()
    @compare()
  }
}

// A second inspection of the same tubes has to be left as it was.
pub fn work_shift(steps: [Step]) {
  with_server(() => {
    var shift = Shift.begin()
    (eve, untouched) = (shift.client(:eve), copy shift.tubes)
    created = eve.post("/inspections", row_json)
    other = "/inspections/{created.text_at("id")}"
    shift.work(steps)
    expect eve.get(other).body == created.body
    expect items<Shown>(eve, "{other}/tubes") == untouched
    expect items<Struck>(eve, "{other}/retests").is_empty()
  })
}
