// Beginning the next shutdown's inspection from what the last one found.
import error
import json { Json }
import server/http { Created, Reply, Request, Response }
import server/verbs { Verbs }
import ./access { Engineer }
import ./inspections
import ./layout { Place }
import ./sign_offs
import ./state { database, Earlier, Inspection, Months, Name, Previous, State, TubeCount }
import ./tubes { Thresholds }

pub fn add_routes(edit router: http.Router<Text>) {
  // allow(mass-assignment): the engineer chooses the next inspection's terms.
  router.with(inspections.bulk, group => group.write("POST /inspections/:id/next", post_next))
}

pub data NextInspection is Json {
  name: Name,
  thresholds: Thresholds,
  plug_limit: TubeCount,
  months: Months,
}

pub fn begin_next(edit state: State, previous: Str, id: Str, next: NextInspection) {
  pattern = state.inspection(previous).pattern
  if not state.is_signed_off(previous) {
    fail error.conflict("That inspection hasn't been signed off.", code: "not_signed_off")
  }

  if state.inspections.count_by(it => it.previous, previous) > 0 {
    fail error.conflict("That inspection already has a next.", code: "already_followed")
  }

  left_over = sign_offs.left_over(state, previous)
  state.inspections.insert(id, Inspection {
    name: next.name,
    pattern,
    thresholds: next.thresholds,
    plug_limit: next.plug_limit,
    previous: Previous { id: previous, months: next.months },
  })

  for (_, place) in state.tubes.keys_in(:under(previous)) {
    latest = latest_reading(state, previous, place)
    is_worn_now = latest?.reading.wall_loss() is some(loss) and loss >= next.thresholds.worn_at
    tube = state.tube(previous, place).carried_over(left_over.has(place) or is_worn_now)
    state.tubes.insert((id, place), tube)
    if latest is some(earlier) {
      state.earlier.insert((id, place), Earlier { ..earlier, months: earlier.months + next.months })
    }
  }
}

// A tube's reading in this inspection, or else its latest before that.
fn latest_reading(state: State, id: Str, place: Place) -> Earlier? {
  reading = state.tubes.get((id, place))?.reading() else return state.earlier.get((id, place))
  Earlier { reading, inspection: id, months: 0 }
}

fn post_next(engineer: Engineer, request: Request, id: Str, next: NextInspection) -> Response {
  database.write(request, engineer.caller, (state, tx) => {
    access.check_engineer(tx)
    next_id = tx.new_id()
    begin_next(edit state, id, next_id, next)
    Created(inspections.view(state, next_id)).respond()
  })
}
