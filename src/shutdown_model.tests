// A plain model of what lies between shutdowns: sign-off, the next inspection and the tubes at
// risk. It builds on the model of a shift, and its tests are in shutdowns.tests.
import json { Json }
import ./scenes { conflict, next_terms, sign_off, with_server }
import ./shift_model { items, Limited, Past, Position, Shift, Shown, Step, Terms, Wear }

data Risk is Json { position: Int, wall_loss: Int, projected_loss: Int }
data Advice is Json { items: List<Risk>, unrated: Int }

fn Shift.is_left_over(self, tube: Shown) -> Bool {
  is_on_edge = tube.reading is none and tube.status != "plugged_earlier" and @tubes.any(other => {
    other.reading is not none
      and other.status != "sound"
      and @are_neighbors(tube.position, other.position)
  })

  tube.status == "awaiting_approval"
    or is_on_edge
    or (tube.status == "queued" and tube.reason != "sample")
}

fn Shift.try_signing_off(edit self) {
  for defers in [false, true] {
    reply = sign_off(@client(:eve), @path, defers)
    if @comes_too_late(reply) { continue }
    if @count(["claimed", "to_plug", "half_plugged"]) > 0 {
      expect conflict(reply) == "unfinished"
    } else if not defers and @tubes.any(tube => @is_left_over(tube)) {
      expect conflict(reply) == "work_left"
    } else {
      expect reply.status() == 200
      @is_signed_off = true
    }
  }
}

// Releases every run, and confirms every plugging job.
fn Shift.finish(edit self) {
  for position in 1..=4 { @release(:eve, position) }

  for job in @jobs() {
    @plug(:tom, job.position, if job.end == "inlet" { :inlet } else { :outlet })
  }
}

fn Shift.begin_next(edit self, terms: Terms, months: Int) {
  eve = @client(:eve)
  report = eve.get("{@path}/report").body
  reply =
    eve.post("{@path}/next", next_terms(months, terms.worn_at, terms.plug_at, terms.plug_limit))
  at_risk = if months == 0 { List<Int>() } else { @advice(months).items.map(risk => risk.position) }
  @past.push(Past {
    id: @path.trim_prefix("/inspections/"),
    tubes: @shown(),
    limit: @limit,
    report,
    months,
  })

  tubes = @tubes.map(tube => {
    position = tube.position
    was_thin = @earlier(position) is some((earlier, _)) and earlier.wall_loss >= terms.worn_at
    if tube.status == "plugged" or tube.status == "plugged_earlier" {
      Shown { position, status: "plugged_earlier" }
    } else if tube.status == "worn" or @is_left_over(tube) or was_thin or at_risk.has(position) {
      Shown { position, status: "queued", reason: "follow_up" }
    } else {
      Shown { position, status: "untested" }
    }
  })

  path = "/inspections/{reply.text_at("id")}"
  limit = Limited { plug_limit: terms.plug_limit }
  self = Shift { path, clients: @clients, ids: @ids, tubes, terms, limit, past: @past }
}

// It counts down through the projections, so it neither divides nor sorts.
fn Shift.advice(self, ahead: Int) -> Advice {
  var risks = List<Risk>()
  for projected_loss in reverse @terms.plug_at..101 {
    for tube in @tubes.filter(it => it.status == "sound" or it.status == "worn") {
      (earlier, months) = @earlier(tube.position) else continue
      wall_loss = tube.reading?.wall_loss else panic("it has been read")
      gets_there =
        (wall_loss - earlier.wall_loss) * ahead > (projected_loss - 1 - wall_loss) * months
      if months > 0 and gets_there and risks.all(it => it.position != tube.position) {
        risks.push(Risk { position: tube.position, wall_loss, projected_loss })
      }
    }
  }

  unrated =
    @tubes.count(tube => tube.status == "worn" and @earlier(tube.position) is none | some((_, 0)))
  Advice { items: risks, unrated }
}

pub type Gap = Int where 0 <= it <= 7
pub type Ahead = Int where 1 <= it <= 600

// Its probes come first, so that there's something to carry on. `late` is sent after sign-off.
pub data Shutdown {
  probes: [(Position, Wear); 2],
  steps: [Step; 3],
  ahead: Ahead,
  late: Step,
  next_terms: Terms,
  months: Gap,
}

pub fn work_shutdowns(shutdowns: [Shutdown]) {
  with_server(() => {
    var shift = Shift.begin()
    tom = shift.client(:tom)
    for shutdown in shutdowns {
      shift.work(shutdown.probes.map(((position, wear)) => Step.probe(:tom, position, wear)))
      shift.work(shutdown.steps)
      advice = tom.get("{shift.path}/at-risk?months={shutdown.ahead}")
      expect json.decode<Advice>(advice.body) == shift.advice(shutdown.ahead)

      shift.try_signing_off()
      shift.finish()
      shift.try_signing_off()
      shift.work([shutdown.late])
      shift.begin_next(shutdown.next_terms, shutdown.months)
      shift.compare()
    }

    for past in shift.past {
      expect items<Shown>(tom, "/inspections/{past.id}/tubes") == past.tubes
      expect json.decode<Limited>(tom.get("/inspections/{past.id}").body) == past.limit
      expect tom.get("/inspections/{past.id}/report").body == past.report
    }
  })
}
