// How fast tubes are wearing, and which of them won't last. It's advice, and condemns no tube.
import json { Json }
import server/http { Request }
import server/verbs { Verbs }
import ./access { Technician }
import ./layout { Ordinal, Place }
import ./state { database, Earlier, State }
import ./tubes { Percent }

pub fn add_routes(edit router: http.Router<Text>) {
  router.read("GET /inspections/:id/at-risk", show_at_risk)
}

type MonthsAhead = Int where 1 <= it <= 600

// The wall loss after that many more months at the same rate, or none if the tube has no rate.
fn project(loss: Percent, earlier: Earlier?, ahead: MonthsAhead) -> Int? {
  Earlier { reading, months, .. } = try earlier
  earlier_loss = try reading.wall_loss()
  if months == 0 { return none }
  min(loss + (ahead * (loss - earlier_loss)).ceil_div(months), 100)
}

data Risk is Json { row: Ordinal, position: Ordinal, wall_loss: Percent, projected_loss: Int }

// `unrated` counts the worn tubes that have no rate.
data AtRisk is Json { items: List<Risk>, unrated: Int }

fn at_risk(state: State, id: Str, ahead: MonthsAhead) -> AtRisk {
  plug_at = state.inspection(id).thresholds.plug_at
  worn = state.places_with(id, :worn)
  items = (worn + state.places_with(id, :sound))
    .filter_map(place => risk_at(state, id, place, ahead))
    .filter(risk => risk.projected_loss >= plug_at)
    .sorted_by(risk => (-risk.projected_loss, risk.row, risk.position))
  AtRisk { items, unrated: worn.count(place => risk_at(state, id, place, ahead) is none) }
}

fn risk_at(state: State, id: Str, place: Place, ahead: MonthsAhead) -> Risk? {
  wall_loss = try state.tubes.get((id, place))?.reading()?.wall_loss()
  projected_loss = try project(wall_loss, state.earlier.get((id, place)), ahead)
  Risk { row: place.row, position: place.position, wall_loss, projected_loss }
}

data Horizon is http.Query { months: MonthsAhead }

fn show_at_risk(_: Technician, request: Request, id: Str, horizon: Horizon) -> AtRisk {
  database.read(request, state => at_risk(state, id, horizon.months))
}
