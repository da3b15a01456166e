// Taking a technician's reading, and widening the search around a bad one.
import error
import json { Json }
import server/http { Created, Reply, Request, Response }
import server/verbs { Verbs }
import ./access { Technician }
import ./layout { Ordinal, Place }
import ./line
import ./queue
import ./state { Care, database, plug_count, State, TubeKey, widening_keeps_search, widens_around }
import ./tubes { Finding, Hold, Percent, Reading, Signature, Tube }
import ./views { TubeView }

pub fn add_routes(edit router: http.Router<Text>) {
  // One reading can queue the whole border of a large block of old plugs.
  router.with(http.Options { time_limit: 60s }, group => {
    group.write("POST /inspections/:id/readings", post_reading)
  })
}

// Returns the tubes that this reading adds to the queue, and not those that it only moves up.
pub fn record(
  edit state: State,
  id: Str,
  place: Place,
  finding: Finding,
  signed: Signature,
) -> List<Place> {
  claim succeeds
    == (state.is_under_way(id)
      and (old state).tubes.row((id, place)) is some(:claimed(hold))
      and hold.signed.by == signed.by)
  claim if succeeds {
    state.tubes.row((id, place))?.reading() == Reading { finding, signed, turn: state.last_turn }
  }

  claim if succeeds { state.last_turn == old state.last_turn + 1 }

  // It takes no other tube from its holder.
  claim every key: TubeKey {
    if not (key.0 == id and key.1 == place) and (old state).tubes.row(key) is some(:claimed(was)) {
      state.tubes.row(key) is some(:claimed(now))
        and now.run == was.run
        and now.signed == was.signed
    }
  }

  // The rest are for the proof of the rules in safeguards.stet.
  claim state.tubes.sum_change((old state).tubes, plug_count) == 0
  claim if succeeds
      and state.tubes.row((id, place)) is some(:condemned(_, plugging))
      and state.inspections.row(id) is some(terms) {
    if plugging.clearance is :awaited {
      state.count_cleared(id) >= terms.plug_limit
    } else {
      state.count_cleared(id) <= terms.plug_limit
    }
  }

  claim if succeeds
      and state.tubes.row((id, place)) is some(:worn(_) | :condemned(_, _))
      and state.inspections.row(id) is some(terms) {
    state.is_ring_queued(id, terms.pattern, place, :urgent)
  }

  claim every key: TubeKey {
    (key.0 == id and key.1 == place)
      or state.tubes.row(key) == (old state).tubes.row(key)
      or ((old state).tubes.row(key) is some(:untested | :queued(:follow_up | :sample))
        and state.tubes.row(key) is some(:queued(:widening)))
      or ((old state).tubes.row(key) is some(:claimed(was))
        and was.reason is :follow_up | :sample
        and state.tubes.row(key) == Tube.claimed(Hold { ..was, reason: :widening }))
  }

  claim every care: Care {
    if succeeds and (old state).is_searched(id, care) { state.is_searched(id, care) }
  }

  state.check_not_signed_off(id)
  inspection = state.inspection(id)
  if not (state.tube(id, place) is :claimed(hold) and hold.signed.by == signed.by) {
    fail error.conflict("That tube isn't in a run of yours.", code: "not_held")
  }

  state.last_turn += 1
  reading = Reading { finding, signed, turn: state.last_turn }
  clearance = line.clearance_on_joining(state, id, inspection.plug_limit)
  tube = inspection.thresholds.judge(reading, clearance)
  state.tubes.put((id, place), tube)
  if not tube.is_damaged() {
    proof widening_keeps_search(old state, state, id, [], :in_hand)
    proof widening_keeps_search(old state, state, id, [], :urgent)
    return []
  }

  // Old plugs can't be tested, so the search goes through them to the tubes beyond.
  core =
    inspection.pattern.spread(place, near => state.tubes.get((id, near)) is some(:plugged_earlier))
  queued = queue.enqueue(edit state, id, inspection.pattern.border(core), :widening)
  prove core.has(place)
  prove every near: Place {
    (state.tubes.row((id, near)) is some(:plugged_earlier))
      == ((old state).tubes.row((id, near)) is some(:plugged_earlier))
  }

  prove every inside in core {
    state.is_ring_queued(id, inspection.pattern, inside, :urgent)
  }

  prove every care: Care {
    widens_around(old state, state, id, inspection.pattern, core, care)
  }

  proof widening_keeps_search(old state, state, id, core, :in_hand)
  proof widening_keeps_search(old state, state, id, core, :urgent)
  queued
}

data NewReading is Json {
  row: Ordinal,
  position: Ordinal,
  wall_loss: Percent?,
  blocked: Bool = false,
}

fn NewReading.finding(self) -> Finding {
  match (@wall_loss, @blocked) {
    (some(loss), false) => :wall_loss(loss)
    (none, true) => :blocked
    else => fail error.bad_request("Report either a wall loss or a blockage.")
  }
}

data RecordedView is Json { tube: TubeView, queued: List<Place> }

fn post_reading(caller: Technician, request: Request, id: Str, new: NewReading) -> Response {
  claim before record(_, inspection, at, found, _) {
    inspection == id and at.row == new.row and at.position == new.position and match found {
      :wall_loss(loss) => new.wall_loss == loss and not new.blocked
      :blocked => new.wall_loss is none and new.blocked
    }
  }

  place = Place { row: new.row, position: new.position }
  finding = new.finding()
  database.write(request, caller, (state, tx) => {
    queued = record(edit state, id, place, finding, access.signature(tx))
    Created(RecordedView { tube: TubeView.at(state, id, place), queued: queued.sorted() }).respond()
  })
}
