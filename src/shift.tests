// Shifts of work on one row of tubes, done through the routes and compared after each request with
// a plain model of the rules. It covers what proofs can't see: the replies, and power failures.
import json { Json }
import server/scenarios { Reply, TestClient, move_clock, power_loss, start, wait }
import ./scenes {
  approve_tubes, conflict, hire, next_terms, order_retest, place_json, places, plug_end, probe,
  sample_tubes, sign_off, with_server,
}
import ./tubes { End }

const row_json = """
  \{"name":"Unit","pattern":"square","thresholds":\{"worn_at":20,"plug_at":60},"plug_limit":2,
   "layout":[\{"row":2,"first":1,"last":4}],"plugged_earlier":[\{"row":2,"position":2}]}
  """

type Position = Int where 1 <= it <= 4
type Person = eve | tom | una  // Eve is the engineer.
type Limit = Int where 0 <= it <= 4

table Wear | loss: Int {
  perfect  | 0
  light    | 19
  heavy    | 20
  severe   | 60
  holed    | 100
}

// The store's time stands still through a step back of up to a minute.
table Jump | by: Duration {
  forward  | 5m
  stall    | -30s
  back     | -5m
}

type Step =
  | sample(Position)
  | claim_tube(Person, Position)
  | release(Person, Position)
  | report(Person, Position, Wear)
  | probe(Person, Position, Wear)  // Sample, claim and report, so that a short shift gets far.
  | retest(Position)
  | approve(Position)
  | take_back(Person, Position)
  | set_limit(Person, Limit)
  | plug(Person, Position, End)
  | cut_power
  | move_clock(Jump)

// What a reply says about a tube. The model keeps the same.
data Signed is Json { by: Text }
data Measured is Json { wall_loss: Int, by: Text }
data Recalled is Json { wall_loss: Int, by: Text, inspection: Text }

data Shown is Json {
  position: Int,
  status: Text,
  reason: Text? = none,
  run: Text? = none,
  claimed: Signed? = none,
  reading: Measured? = none,
  approved: Signed? = none,
  inlet: Signed? = none,
  outlet: Signed? = none,
  earlier: Recalled? = none,
}

data Limited is Json { plug_limit: Int, limit_changed: Signed? = none }
data Struck is Json { position: Int, struck: Measured, ordered: Signed }
data Job is Json { position: Int, end: Text }
data Account is Json { id: Text, name: Text }
data Risk is Json { position: Int, wall_loss: Int, projected_loss: Int }
data Advice is Json { items: List<Risk>, unrated: Int }

// An inspection that has been followed, after this many months.
data Past { id: Text, tubes: List<Shown>, limit: Limited, report: Text, months: Int }

table Terms | worn_at: Int | plug_at: Int | plug_limit: Int {
  usual     | 20           | 60           | 2
  strict    | 19           | 20           | 0
  lax       | 21           | 100          | 3
}

type Shift {
  path: Text,
  clients: List<TestClient>,
  ids: List<Text>,
  tubes: List<Shown>,
  struck: List<Struck> = [],
  // The tubes that have been condemned, in the order of the last time that each was.
  line: List<Position> = [],
  terms: Terms = :usual,
  limit: Limited = Limited { plug_limit: 2 },
  is_signed_off: Bool = false,
  past: List<Past> = [],
}

fn items<T: Json + Owned>(client: TestClient, path: Str) -> List<T> {
  json.decode<List<T>>(client.get(path).json_at("items"))
}

fn Shift.begin() -> Shift {
  clients: List<TestClient> = [
    hire("eve", :engineer),
    hire("tom", :technician),
    hire("una", :technician),
  ]
  accounts = items<Account>(clients[0], "/people")
  Shift {
    path: "/inspections/{clients[0].post("/inspections", row_json).text_at("id")}",
    clients,
    ids: Person.all.flat_map(
      person => accounts.filter(it => it.name == person.name).map(it => it.id)
    ),
    tubes: List.filled_by(4, i => Shown {
      position: i + 1,
      status: if i == 1 { "plugged_earlier" } else { "untested" },
    }),
  }
}

fn Shift.signed(self, person: Person) -> Signed { Signed { by: @ids[Int(person)] } }

fn Shift.count(self, statuses: [Str]) -> Int { @tubes.count(tube => statuses.has(tube.status)) }

fn Shift.comes_too_late(self, reply: Reply) -> Bool {
  if @is_signed_off { expect conflict(reply) == "signed_off" }
  @is_signed_off
}

fn Shift.client(self, person: Person) -> TestClient { @clients[Int(person)] }

// Returns whether the model accepts a request. The server's reply has to agree.
fn Shift.accepts(self, reply: Reply, is_allowed: Bool, success: Int = 201) -> Bool {
  if @comes_too_late(reply) { return false }
  expect reply.status() == if is_allowed { success } else { 409 }
  is_allowed
}

fn Shift.enqueue(edit self, position: Int, reason: Str) {
  if @tubes[position - 1].status == "untested" {
    @tubes[position - 1] = Shown { position, status: "queued", reason }
  }
}

fn Shift.claim_tube(edit self, person: Person, position: Position) {
  wanted = json.object().put("max_tubes", 1).object("start", place_json(2, position)).finish()
  reply = @client(person).post("{@path}/runs", wanted)
  if @comes_too_late(reply) { return }
  tube = @tubes[position - 1]
  expect reply.status() == if tube.status == "queued" { 201 } else { 409 }
  if tube.status == "queued" {
    @tubes[position - 1] = Shown {
      ..tube,
      status: "claimed",
      run: reply.text_at("id"),
      claimed: @signed(person),
    }
  }
}

fn Shift.release(edit self, person: Person, position: Position) {
  tube = @tubes[position - 1]
  run = tube.run else return
  may_release = person is :eve or tube.claimed == @signed(person)
  expect @client(person).delete("{@path}/runs/{run}").status()
    == if may_release { 204 } else { 403 }
  if may_release {
    @tubes[position - 1] = Shown { position, status: "queued", reason: tube.reason }
  }
}

fn Shift.report(edit self, person: Person, position: Position, wear: Wear) {
  body = place_json(2, position).put("wall_loss", wear.loss).finish()
  reply = @client(person).post("{@path}/readings", body)
  if not @accepts(reply, @tubes[position - 1].claimed == @signed(person)) { return }

  status = if wear.loss < @terms.worn_at {
    "sound"
  } else if wear.loss < @terms.plug_at {
    "worn"
  } else {
    "awaiting_approval"
  }

  reading = Measured { wall_loss: wear.loss, by: @signed(person).by }
  @tubes[position - 1] = Shown { position, status, reading }
  if status == "awaiting_approval" { @line = @line.filter(it => it != position) + [position] }
  if status == "sound" { return }

  for near in 1..=4 {
    if not @are_neighbors(position, near) { continue }
    @enqueue(near, "widening")
    edit tube = @tubes[near - 1]
    if tube.reason == "sample" or tube.reason == "follow_up" { tube.reason = "widening" }
  }
}

// Only old plugs lie between them.
fn Shift.are_neighbors(self, a: Int, b: Int) -> Bool {
  a != b and @tubes[min(a, b)..max(a, b) - 1].all(tube => tube.status == "plugged_earlier")
}

fn Shift.retest(edit self, position: Position) {
  tube = @tubes[position - 1]
  may_strike = tube.reading is not none and tube.inlet is none and tube.outlet is none
  reply = order_retest(@client(:eve), @path, 2, position)
  if @accepts(reply, may_strike) and tube.reading is some(struck) {
    @struck.push(Struck { position, struck, ordered: @signed(:eve) })
    @tubes[position - 1] = Shown { position, status: "queued", reason: "retest" }
  }
}

fn Shift.approve(edit self, position: Position) {
  tube = @tubes[position - 1]
  reply = approve_tubes(@client(:eve), @path, [(2, position)])
  if @accepts(reply, tube.status == "awaiting_approval", 204) {
    @tubes[position - 1] = Shown { ..tube, status: "to_plug", approved: @signed(:eve) }
  }
}

fn Shift.take_back(edit self, person: Person, position: Position) {
  reply = scenes.take_back(@client(person), @path, 2, position)
  if person is not :eve {
    expect reply.status() == 403
    return
  }

  if @comes_too_late(reply) { return }
  tube = @tubes[position - 1]
  if tube.inlet is not none or tube.outlet is not none {
    expect conflict(reply) == "has_plug"
  } else if tube.approved is none {
    expect conflict(reply) == "not_approved"
  } else {
    @tubes[position - 1] = Shown { ..tube, status: "awaiting_approval", approved: none }
    @fill_room()
    expect reply.status() == 200 and json.decode<Shown>(reply.body) == @shown()[position - 1]
  }
}

fn Shift.jobs(self) -> List<Job> {
  var jobs = List<Job>()
  for status in ["half_plugged", "to_plug"] {
    for tube in @tubes.filter(it => it.status == status) {
      if tube.inlet is none { jobs.push(Job { position: tube.position, end: "inlet" }) }
      if tube.outlet is none { jobs.push(Job { position: tube.position, end: "outlet" }) }
    }
  }

  jobs
}

fn Shift.plug(edit self, person: Person, position: Position, end: End) {
  reply = plug_end(@client(person), @path, 2, position, end)
  if not @accepts(reply, @jobs().has(Job { position, end: end.name })) { return }

  signed = @signed(person)
  edit tube = @tubes[position - 1]
  tube.status = if tube.status == "to_plug" { "half_plugged" } else { "plugged" }
  if end is :inlet { tube.inlet = signed } else { tube.outlet = signed }
}

fn Shift.room(self) -> Int {
  @limit.plug_limit - @count(["to_plug", "half_plugged", "plugged", "plugged_earlier"])
}

// It tries the change on a copy, and returns that unless it leaves an unapproved job beyond the
// limit.
fn Shift.with_limit(self, plug_limit: Int) -> Shift? {
  var tried = Shift { ..self, limit: Limited { plug_limit, limit_changed: @signed(:eve) } }
  if plug_limit < @limit.plug_limit {
    for position in reverse @line {
      tube = @tubes[position - 1]
      if tried.room() < 0 and tube.status == "to_plug" and tube.approved is none {
        tried.tubes[position - 1].status = "awaiting_approval"
      }
    }

    if tried.room() < 0 and tried.jobs().any(job => @tubes[job.position - 1].approved is none) {
      return none
    }
  }

  tried
}

fn Shift.set_limit(edit self, person: Person, plug_limit: Limit) {
  reply = scenes.set_limit(@client(person), @path, plug_limit)
  if person is not :eve {
    expect reply.status() == 403
    return
  }

  if @comes_too_late(reply) { return }
  tried = @with_limit(plug_limit) else {
    var lowest = 0
    while @with_limit(lowest) is none { lowest += 1 }

    expect conflict(reply) == "half_plugged" and reply.contains("under {lowest}.")
    return
  }

  expect reply.status() == 200 and json.decode<Limited>(reply.body) == tried.limit

  // Every crew that loses a job is named, and no other.
  lost = @jobs().filter(job => not tried.jobs().has(job))
  withdrawn = [1, 2, 3, 4].filter(position => lost.any(job => job.position == position))
  expect reply.json_at("withdrawn") == json.encode(places(withdrawn.map(position => (2, position))))
  self = tried
}

// After any step, tubes are cleared in their turn for as long as the limit has room.
fn Shift.fill_room(edit self) {
  for position in copy @line {
    if @room() > 0 and @tubes[position - 1].status == "awaiting_approval" {
      @tubes[position - 1].status = "to_plug"
    }
  }
}

fn Shift.apply(edit self, step: Step) {
  match step {
    :sample(position) => {
      reply = sample_tubes(@client(:eve), @path, [(2, position)])
      if @accepts(reply, true, 200) { @enqueue(position, "sample") }
    }
    :claim_tube(person, position) => @claim_tube(person, position)
    :release(person, position) => @release(person, position)
    :report(person, position, wear) => @report(person, position, wear)
    :probe(person, position, wear) => {
      @apply(:sample(position))
      @claim_tube(person, position)
      @report(person, position, wear)
    }
    :retest(position) => @retest(position)
    :approve(position) => @approve(position)
    :take_back(person, position) => @take_back(person, position)
    :set_limit(person, plug_limit) => @set_limit(person, plug_limit)
    :plug(person, position, end) => @plug(person, position, end)
    :cut_power => {
      power_loss()
      start([])
    }
    :move_clock(jump) => move_clock(jump.by)
  }
}

// Looks back for a tube's latest reading, and adds up the months on the way.
fn Shift.earlier(self, position: Int) -> (Recalled, Int)? {
  var months = 0
  for past in reverse @past {
    months += past.months
    Measured { wall_loss, by } = past.tubes[position - 1].reading else continue
    return (Recalled { wall_loss, by, inspection: past.id }, months)
  }

  none
}

fn Shift.shown(self) -> List<Shown> {
  @tubes.map(tube => Shown { ..tube, earlier: @earlier(tube.position).map(found => found.0) })
}

fn Shift.compare(self) {
  tom = @client(:tom)
  expect json.decode<Limited>(tom.get(@path).body) == @limit

  tubes = @shown()
  expect items<Shown>(tom, "{@path}/tubes") == tubes
  reasons = ["retest", "widening", "follow_up", "sample"]
  expect items<Shown>(tom, "{@path}/queue") == reasons.flat_map(reason => {
    tubes.filter(tube => tube.status == "queued" and tube.reason == reason)
  })

  expect items<Job>(tom, "{@path}/plug-jobs") == @jobs()

  struck = items<Struck>(tom, "{@path}/retests")
  expect struck.size == @struck.size and @struck.all(it => struck.has(it))

  report = tom.get("{@path}/report")
  for tube in @tubes {
    expect report.int_at("by_status.{tube.status}") == @count([tube.status])
  }

  expect report.int_at("capacity_lost.tubes") == @count(["plugged", "plugged_earlier"])
}

fn Shift.work(edit self, steps: [Step]) {
  for step in steps {
    wait(1s)
    @apply(step)
    @fill_room()
    @compare()
  }
}

// A second inspection of the same tubes has to be left as it was.
fn work_shift(steps: [Step]) {
  with_server(() => {
    var shift = Shift.begin()
    (eve, untouched) = (shift.clients[0], copy shift.tubes)
    created = eve.post("/inspections", row_json)
    other = "/inspections/{created.text_at("id")}"
    shift.work(steps)
    expect eve.get(other).body == created.body
    expect items<Shown>(eve, "{other}/tubes") == untouched
    expect items<Struck>(eve, "{other}/retests").is_empty()
  })
}

test "a shift with every kind of step agrees with the model" with scenarios {
  work_shift([
    :sample(4),
    :probe(:tom, 1, :holed),
    :retest(1),  // The queue now has a tube for each reason, and the limit has room again.
    :claim_tube(:una, 3),
    :release(:tom, 3),
    :report(:tom, 3, :light),
    :release(:eve, 3),
    :probe(:una, 3, :severe),
    :probe(:tom, 4, :severe),
    :plug(:tom, 4, :inlet),
    :approve(4),
    :plug(:tom, 4, :outlet),  // Its inlet now comes before the jobs at position 3.
    :cut_power,
    :probe(:tom, 1, :holed),
    :retest(3),  // The approved tube still fills the limit, so position 1 goes on waiting.
    :plug(:una, 4, :inlet),
    :retest(4),
    :take_back(:eve, 4),
    :take_back(:eve, 2),  // That's the old plug.
    :approve(1),
    :take_back(:tom, 1),
    :take_back(:eve, 1),
    :approve(1),
    :retest(1),  // The approval goes with the reading.
    :probe(:una, 1, :holed),
    :cut_power,
  ])
}

test "a shift whose retests pass room from tube to tube agrees with the model" with scenarios {
  work_shift([
    :probe(:tom, 3, :holed),
    :probe(:tom, 4, :holed),
    :probe(:tom, 1, :holed),
    :cut_power,
    :retest(3),
    :probe(:tom, 3, :holed),
    :retest(4),
    :retest(1),
  ])
}

test "a shift that finds damage beside the sample and a retest agrees with the model"
    with scenarios {
  work_shift([
    :probe(:tom, 4, :light),
    :retest(4),
    :sample(1),
    :claim_tube(:eve, 1),
    :probe(:eve, 3, :heavy),  // Eve's other tube moves up, and the retest keeps its reason.
    :cut_power,
    :claim_tube(:una, 4),
    :retest(3),
    :probe(:eve, 3, :holed),  // So does a retest that's held.
    :release(:eve, 1),
    :sample(1),
    :release(:una, 4),
  ])
}

test "a shift whose limit goes up and down agrees with the model" with scenarios {
  work_shift([
    :probe(:tom, 4, :holed),
    :probe(:tom, 1, :holed),
    :probe(:tom, 3, :holed),
    :set_limit(:tom, 4),
    :set_limit(:eve, 3),
    :approve(3),
    :set_limit(:eve, 3),  // The approval is beyond the limit, and no job is withdrawn for it.
    :set_limit(:eve, 0),
    :cut_power,
    :retest(3),  // The old plug is still beyond the limit, so there's no room to pass on.
    :set_limit(:eve, 4),
    :probe(:una, 3, :severe),
    :plug(:tom, 1, :outlet),
    :set_limit(:eve, 1),
    :set_limit(:eve, 3),
    :retest(4),
    :plug(:tom, 1, :inlet),
    :set_limit(:eve, 1),
  ])
}

test "any limits, among any work on three condemned tubes, agree with the model" (
  rounds: [(Limit, Position, End, Step); 6],
) with scenarios {
  set_time_limit(120s)
  var steps = [4, 1, 3].map(position => Step.probe(:tom, position, :holed))
  for (plug_limit, position, end, step) in rounds {
    steps += [:set_limit(:eve, plug_limit), :plug(:tom, position, end), step]
  }

  work_shift(steps)
}

test "taking back any approval, under any limit and after any step, agrees with the model" (
  rounds: [(Position, Limit, Step, Position); 4],
) with scenarios {
  set_time_limit(120s)
  var steps = [4, 1, 3].map(position => Step.probe(:tom, position, :holed))
  for (approved, plug_limit, step, other) in rounds {
    steps += [
      :set_limit(:eve, 0),
      :approve(approved),
      :approve(other),
      :set_limit(:eve, plug_limit),
    ]
    steps += [step, :take_back(:eve, approved)]
  }

  work_shift(steps)
}

test "tubes that are condemned in any order, on any clock, take their turns as in the model" (
  rounds: [(Jump, Position, Bool); 5],
) with scenarios {
  set_time_limit(120s)
  var steps = [4, 3, 1].map(position => Step.probe(:tom, position, :holed))
  for (jump, position, restarts) in rounds {
    steps += [:move_clock(jump), :retest(position)]
    if restarts { steps.push(:cut_power) }
    steps.push(:probe(:tom, position, :holed))
  }

  // Each of these moves one tube: by a limit in each direction, and then by taking back an
  // approval.
  steps += [3, 4, 3, 2, 1].map(plug_limit => Step.set_limit(:eve, plug_limit))
  work_shift(steps + [:approve(3), :set_limit(:eve, 2), :take_back(:eve, 3)])
}

test "each limit beside a half-plugged tube, with or without approvals, agrees with the model"
    with scenarios {
  set_time_limit(120s)
  var steps = [4, 1, 3].map(position => Step.probe(:tom, position, :holed))
  steps.push(:plug(:tom, 4, :inlet))
  steps += [1, 3].first_items(each(0, 1, 2)).map(position => Step.approve(position))
  for in_force in 2..=4 {
    steps.push(:set_limit(:eve, in_force))
    for plug_limit in 0..in_force { steps.push(:set_limit(:eve, plug_limit)) }
  }

  work_shift(steps)
}

test "any shift agrees with the model" (steps: [Step; 24]) with scenarios {
  set_time_limit(120s)
  work_shift(steps)
}

fn Shift.is_left_over(self, tube: Shown) -> Bool {
  is_on_edge = tube.reading is none and tube.status != "plugged_earlier" and @tubes.any(other => {
    other.reading is not none
      and other.status != "sound"
      and @are_neighbors(tube.position, other.position)
  })

  tube.status == "awaiting_approval"
    or is_on_edge
    or (tube.status == "queued" and tube.reason != "sample")
}

fn Shift.try_signing_off(edit self) {
  for defers in [false, true] {
    reply = sign_off(@client(:eve), @path, defers)
    if @comes_too_late(reply) { continue }
    if @count(["claimed", "to_plug", "half_plugged"]) > 0 {
      expect conflict(reply) == "unfinished"
    } else if not defers and @tubes.any(tube => @is_left_over(tube)) {
      expect conflict(reply) == "work_left"
    } else {
      expect reply.status() == 200
      @is_signed_off = true
    }
  }
}

// Releases every run, and confirms every plugging job.
fn Shift.finish(edit self) {
  for position in 1..=4 { @release(:eve, position) }

  for job in @jobs() {
    @plug(:tom, job.position, if job.end == "inlet" { :inlet } else { :outlet })
  }
}

fn Shift.begin_next(edit self, terms: Terms, months: Int) {
  eve = @client(:eve)
  report = eve.get("{@path}/report").body
  reply =
    eve.post("{@path}/next", next_terms(months, terms.worn_at, terms.plug_at, terms.plug_limit))
  at_risk = if months == 0 { List<Int>() } else { @advice(months).items.map(risk => risk.position) }
  @past.push(Past {
    id: @path.trim_prefix("/inspections/"),
    tubes: @shown(),
    limit: @limit,
    report,
    months,
  })

  tubes = @tubes.map(tube => {
    position = tube.position
    was_thin = @earlier(position) is some((earlier, _)) and earlier.wall_loss >= terms.worn_at
    if tube.status == "plugged" or tube.status == "plugged_earlier" {
      Shown { position, status: "plugged_earlier" }
    } else if tube.status == "worn" or @is_left_over(tube) or was_thin or at_risk.has(position) {
      Shown { position, status: "queued", reason: "follow_up" }
    } else {
      Shown { position, status: "untested" }
    }
  })

  path = "/inspections/{reply.text_at("id")}"
  limit = Limited { plug_limit: terms.plug_limit }
  self = Shift { path, clients: @clients, ids: @ids, tubes, terms, limit, past: @past }
}

// It counts down through the projections, so it neither divides nor sorts.
fn Shift.advice(self, ahead: Int) -> Advice {
  var risks = List<Risk>()
  for projected_loss in reverse @terms.plug_at..101 {
    for tube in @tubes.filter(it => it.status == "sound" or it.status == "worn") {
      (earlier, months) = @earlier(tube.position) else continue
      wall_loss = tube.reading?.wall_loss else panic("it has been read")
      gets_there =
        (wall_loss - earlier.wall_loss) * ahead > (projected_loss - 1 - wall_loss) * months
      if months > 0 and gets_there and risks.all(it => it.position != tube.position) {
        risks.push(Risk { position: tube.position, wall_loss, projected_loss })
      }
    }
  }

  unrated =
    @tubes.count(tube => tube.status == "worn" and @earlier(tube.position) is none | some((_, 0)))
  Advice { items: risks, unrated }
}

type Gap = Int where 0 <= it <= 7
type Ahead = Int where 1 <= it <= 600

// Its probes come first, so that there's something to carry on. `late` is sent after sign-off.
data Shutdown {
  probes: [(Position, Wear); 2],
  steps: [Step; 3],
  ahead: Ahead,
  late: Step,
  next_terms: Terms,
  months: Gap,
}

fn work_shutdowns(shutdowns: [Shutdown]) {
  with_server(() => {
    var shift = Shift.begin()
    tom = shift.client(:tom)
    for shutdown in shutdowns {
      shift.work(shutdown.probes.map(((position, wear)) => Step.probe(:tom, position, wear)))
      shift.work(shutdown.steps)
      advice = tom.get("{shift.path}/at-risk?months={shutdown.ahead}")
      expect json.decode<Advice>(advice.body) == shift.advice(shutdown.ahead)

      shift.try_signing_off()
      shift.finish()
      shift.try_signing_off()
      shift.work([shutdown.late])
      shift.begin_next(shutdown.next_terms, shutdown.months)
      shift.compare()
    }

    for past in shift.past {
      expect items<Shown>(tom, "/inspections/{past.id}/tubes") == past.tubes
      expect json.decode<Limited>(tom.get("/inspections/{past.id}").body) == past.limit
      expect tom.get("/inspections/{past.id}/report").body == past.report
    }
  })
}

test "a series with wear across a shutdown that read nothing agrees with the model" with scenarios {
  first = Shutdown {
    probes: [(1, :light), (3, :heavy)],
    steps: [:sample(4), :claim_tube(:una, 4), :cut_power],
    ahead: 7,
    late: :probe(:tom, 4, :holed),
    next_terms: :lax,
    months: 3,
  }

  // That's the old plug.
  idle = Shutdown { ..first, probes: [(2, :light), (2, :light)], months: 4 }
  work_shutdowns([
    first,
    idle,
    Shutdown { ..first, probes: [(1, :severe), (3, :severe)], ahead: each(6, 7) },
  ])
}

test "any series of shutdowns agrees with the model" (shutdowns: [Shutdown; 4]) with scenarios {
  set_time_limit(120s)
  work_shutdowns(shutdowns)
}

// Drawn series seldom read a tube as sound twice, with wear between.
test "a series that finds sound tubes wearing agrees with the model, after any gap" with scenarios {
  set_time_limit(120s)
  first = Shutdown {
    probes: [(1, :perfect), (4, :perfect)],
    steps: [:probe(:tom, 3, :light), :sample(3), :sample(4)],
    ahead: 1,
    late: :sample(1),
    next_terms: each(Terms.usual, :lax),
    months: 1,
  }

  second = Shutdown {
    ..first,
    probes: [(1, :light), (4, :heavy)],
    next_terms: :lax,
    months: each(0..8),
  }

  work_shutdowns([first, second, Shutdown { ..first, probes: [(2, :light), (4, :light)] }])
}
