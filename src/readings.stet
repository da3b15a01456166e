// Taking a technician's reading.
import error
import json { Json }
import server/http { Created, Reply, Request, Response }
import server/verbs { Verbs }
import ./access { Technician }
import ./layout { Ordinal, Place }
import ./line
import ./state { Care, database, quiet_change_keeps_search, State, TubeKey }
import ./tubes { Finding, Percent, Reading, Signature, Tube }
import ./views { TubeView }
import ./widening

pub fn add_routes(edit router: http.Router<Text>) {
  // One reading can queue the whole border of a large block of old plugs.
  router.with(http.Options { time_limit: 60s }, group => {
    group.write("POST /inspections/:id/readings", post_reading)
  })
}

// Returns the tubes that this reading adds to the queue, and not those that it only moves up.
pub fn record(
  edit state: State,
  id: Str,
  place: Place,
  finding: Finding,
  signed: Signature,
) -> List<Place> {
  claim succeeds
    == (state.is_under_way(id)
      and (old state).tubes.row((id, place)) is some(:claimed(hold))
      and hold.signed.by == signed.by)
  claim if succeeds {
    state.tubes.row((id, place))?.reading() == Reading { finding, signed, turn: state.last_turn }
  }

  claim if succeeds { state.last_turn == old state.last_turn + 1 }

  // It takes no other tube from its holder.
  claim every key: TubeKey {
    if not (key.0 == id and key.1 == place) and (old state).tubes.row(key) is some(:claimed(was)) {
      state.tubes.row(key) is some(:claimed(now))
        and now.run == was.run
        and now.signed == was.signed
    }
  }

  // No tube beside damage is forgotten.
  claim every care: Care {
    if succeeds and (old state).is_searched(id, care) { state.is_searched(id, care) }
  }

  state.check_not_signed_off(id)
  inspection = state.inspection(id)
  check_holds(state.tube(id, place), signed)

  state.last_turn += 1
  proof quiet_change_keeps_search(old state, state)
  reading = Reading { finding, signed, turn: state.last_turn }
  clearance = line.clearance_on_joining(state, id, inspection.plug_limit)
  tube = inspection.thresholds.judge(reading, clearance)
  widening.put_and_widen(edit state, id, inspection.pattern, place, tube)
}

fn check_holds(tube: Tube, signed: Signature) {
  if not (tube is :claimed(hold) and hold.signed.by == signed.by) {
    fail error.conflict("That tube isn't in a run of yours.", code: "not_held")
  }
}

data NewReading is Json {
  row: Ordinal,
  position: Ordinal,
  wall_loss: Percent?,
  blocked: Bool = false,
}

fn NewReading.finding(self) -> Finding {
  match (@wall_loss, @blocked) {
    (some(loss), false) => :wall_loss(loss)
    (none, true) => :blocked
    else => fail error.bad_request("Report either a wall loss or a blockage.")
  }
}

data RecordedView is Json { tube: TubeView, queued: List<Place> }

fn post_reading(caller: Technician, request: Request, id: Str, new: NewReading) -> Response {
  claim before record(_, inspection, at, found, _) {
    inspection == id and at.row == new.row and at.position == new.position and match found {
      :wall_loss(loss) => new.wall_loss == loss and not new.blocked
      :blocked => new.wall_loss is none and new.blocked
    }
  }

  place = Place { row: new.row, position: new.position }
  finding = new.finding()
  database.write(request, caller, (state, tx) => {
    queued = record(edit state, id, place, finding, access.signature(tx))
    Created(RecordedView { tube: TubeView.at(state, id, place), queued: queued.sorted() }).respond()
  })
}
