// How a tube is shown to clients.
import format { Flat }
import json { Json }
import ./layout { Place }
import ./state { Earlier, State, TubeKey }
import ./tubes { Reading, Reason, Signature, Status, Tube }

pub data ReadingView is Json { wall_loss: Int?, blocked: Bool, by: Text, at: Moment }

pub fn ReadingView.of(reading: Reading) -> ReadingView {
  Signature { by, at } = reading.signed
  match reading.finding {
    :wall_loss(loss) => ReadingView { wall_loss: loss, blocked: false, by, at }
    :blocked => ReadingView { wall_loss: none, blocked: true, by, at }
  }
}

pub data EarlierView is Json { reading: Flat<ReadingView>, inspection: Text }

fn EarlierView.of(earlier: Earlier) -> EarlierView {
  EarlierView { reading: Flat(ReadingView.of(earlier.reading)), inspection: earlier.inspection }
}

// A field that doesn't apply to the tube's status is left out.
pub data TubeView is Json {
  row: Int,
  position: Int,
  status: Status,
  reason: Reason? = none,
  run: Text? = none,
  claimed: Signature? = none,
  reading: ReadingView? = none,
  approved: Signature? = none,
  inlet: Signature? = none,
  outlet: Signature? = none,
  earlier: EarlierView?,
}

pub fn TubeView.of(state: State, key: TubeKey, tube: Tube) -> TubeView {
  Place { row, position } = key.1
  earlier = state.earlier.get(key).map(EarlierView.of)
  view = TubeView { row, position, status: tube.status(), earlier }
  match tube {
    :untested | :plugged_earlier => view
    :queued(reason) => TubeView { ..view, reason }
    :claimed(hold) => TubeView { ..view, reason: hold.reason, run: hold.run, claimed: hold.signed }
    :sound(reading) | :worn(reading) => TubeView { ..view, reading: ReadingView.of(reading) }
    :condemned(reading, plugging) => TubeView {
      ..view,
      reading: ReadingView.of(reading),
      approved: if plugging.clearance is :approved(signed) { signed } else { none },
      inlet: plugging.inlet,
      outlet: plugging.outlet,
    }
  }
}

pub fn TubeView.at(state: State, id: Str, place: Place) -> TubeView {
  TubeView.of(state, (id, place), state.tube(id, place))
}
