// How fast tubes are wearing, and which of them won't last. It condemns no tube.
import json { Json }
import server/http { Request }
import server/verbs { Verbs }
import ./access { Technician }
import ./layout { Ordinal, Place }
import ./state { database, Earlier, Months, State }
import ./tubes { Percent }

pub fn add_routes(edit router: http.Router<Text>) {
  router.read("GET /inspections/:id/at-risk", show_at_risk)
}

type MonthsAhead = Int where 1 <= it <= 600

// The wall loss after that many more months at the same rate, or none if the tube has no rate.
fn project(loss: Percent, earlier: Earlier?, ahead: MonthsAhead) -> Int? {
  claim if earlier is some(then) and then.months > 0 and then.reading.finding is :wall_loss(was) {
    result is some(projected)
      and projected <= 100
      and (projected - 1 - loss) * then.months < ahead * (loss - was)
      and (projected == 100 or (projected - loss) * then.months >= ahead * (loss - was))
  } else {
    result is none
  }

  // However slowly a tube is wearing, rounding never hides it.
  claim if result is some(projected) and earlier?.reading.finding is some(:wall_loss(was)) {
    (projected > loss) == (was < loss < 100)
  }

  Earlier { reading, months, .. } = try earlier
  earlier_loss = try reading.wall_loss()
  if months == 0 { return none }
  min(loss + (ahead * (loss - earlier_loss)).ceil_div(months), 100)
}

data Risk is Json { row: Ordinal, position: Ordinal, wall_loss: Percent, projected_loss: Int }

fn Risk.place(self) -> Place { Place { row: @row, position: @position } }

// `unrated` counts the worn tubes that have no rate.
data AtRisk is Json { items: List<Risk>, unrated: Int }

spec fn is_projection(state: State, id: Str, ahead: MonthsAhead, risk: Risk) -> Bool {
  place = risk.place()
  state.tubes.row((id, place)) is some(:sound(reading) | :worn(reading))
    and reading.finding == :wall_loss(risk.wall_loss)
    and project(risk.wall_loss, state.earlier.row((id, place)), ahead) == risk.projected_loss
}

// The tube won't last that many more months, by its own inspection's `plug_at`.
pub spec fn is_at_risk(state: State, id: Str, months: Months, place: Place) -> Bool {
  months > 0
    and state.inspections.row(id) is some(terms)
    and state.tubes.row((id, place)) is some(:sound(reading) | :worn(reading))
    and reading.finding is :wall_loss(loss)
    and project(loss, state.earlier.row((id, place)), months) is some(projected)
    and projected >= terms.thresholds.plug_at
}

fn at_risk(state: State, id: Str, ahead: MonthsAhead) -> AtRisk {
  claim succeeds == state.inspections.has(id)
  claim if succeeds and state.inspections.row(id) is some(terms) {
    every risk: Risk {
      result.items.has(risk)
        == (is_projection(state, id, ahead, risk)
          and risk.projected_loss >= terms.thresholds.plug_at)
    }
  }

  plug_at = state.inspection(id).thresholds.plug_at
  worn = state.places_with(id, :worn)
  places = worn + state.places_with(id, :sound)
  rated = places.filter_map(place => risk_at(state, id, place, ahead))
  prove every risk: Risk {
    if is_projection(state, id, ahead, risk) { rated.has(risk) }
  } by {
    prove places.has(risk.place()) and risk_at(state, id, risk.place(), ahead) == risk
  }

  items = rated
    .filter(risk => risk.projected_loss >= plug_at)
    .sorted_by(risk => (-risk.projected_loss, risk.row, risk.position))
  AtRisk { items, unrated: worn.count(place => risk_at(state, id, place, ahead) is none) }
}

pub fn places_at_risk(state: State, id: Str, months: Months) -> Set<Place> {
  claim if state.inspections.has(id) { succeeds }
  claim if succeeds {
    every place: Place { result.has(place) == is_at_risk(state, id, months, place) }
  }

  if months == 0 { return Set() }
  listed = at_risk(state, id, months).items
  prove every place: Place {
    if is_at_risk(state, id, months, place) {
      risk_at(state, id, place, months) is some(risk) and listed.has(risk) and risk.place() == place
    }
  }

  Set.of(listed.map(risk => risk.place()))
}

fn risk_at(state: State, id: Str, place: Place, ahead: MonthsAhead) -> Risk? {
  wall_loss = try state.tubes.get((id, place))?.reading()?.wall_loss()
  projected_loss = try project(wall_loss, state.earlier.get((id, place)), ahead)
  Risk { row: place.row, position: place.position, wall_loss, projected_loss }
}

data Horizon is http.Query { months: MonthsAhead }

fn show_at_risk(_: Technician, request: Request, id: Str, horizon: Horizon) -> AtRisk {
  database.read(request, state => at_risk(state, id, horizon.months))
}
