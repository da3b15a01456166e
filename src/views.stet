// How a tube is shown to clients.
import json { Json }
import ./layout { Place }
import ./tubes { Reason, Signature, Status, Tube }

// A field that doesn't apply to the tube's status is left out.
pub data TubeView is Json {
  row: Int,
  position: Int,
  status: Status,
  reason: Reason? = none,
  run: Text? = none,
  claimed: Signature? = none,
}

pub fn TubeView.of(place: Place, tube: Tube) -> TubeView {
  view = TubeView { row: place.row, position: place.position, status: tube.status() }
  match tube {
    :untested => view
    :queued(reason) => TubeView { ..view, reason }
    :claimed(hold) => TubeView { ..view, reason: hold.reason, run: hold.run, claimed: hold.signed }
  }
}
