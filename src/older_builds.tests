// Data that today's routes can't make, but an older build may have saved. These tests write its
// rows by hand, and then call the functions behind the routes.
import json
import ./inspections { NewInspection }
import ./layout { Ordinal, Place }
import ./plug_limits
import ./readings
import ./retests
import ./scenes { square_sheet }
import ./sign_offs
import ./state { State }
import ./tubes { Hold, Plugging, Reading, Signature, Status, Tube }

const signed = Signature { by: "tom", at: Moment.epoch() }

fn at(position: Ordinal) -> Place { Place { row: 1, position } }

// An inspection of one row. These tubes are saved in this order, and the rest are untested.
fn saved_row(positions: Ordinal, plug_limit: Int, tubes: [(Ordinal, Tube)]) -> State {
  var state = State {}
  sheet = square_sheet(1, positions, plug_limit).finish()
  inspections.load(edit state, "unit", json.decode<NewInspection>(sheet))
  for (position, tube) in tubes { state.tubes.put(("unit", at(position)), tube) }

  state
}

// A waiting tube whose reading has no number, and was taken this long after `signed`.
fn waiting(since: Duration) -> Tube {
  reading = Reading { finding: :blocked, signed: Signature { ..signed, at: signed.at + since } }
  :condemned(reading, Plugging { clearance: :awaited })
}

fn positions_with(state: State, status: Status) -> List<Ordinal> {
  state.places_with("unit", status).map(place => place.position)
}

test "an older build's readings keep the order of their times, ahead of any new one" {
  held = Tube.claimed(Hold { run: "run", reason: :sample, signed })
  var state = saved_row(9, plug_limit: 0, tubes: [(8, waiting(1s)), (5, waiting(2s)), (2, held)])

  // The new reading has the earliest time, and the lowest position.
  _ = readings.record(edit state, "unit", at(2), :wall_loss(80), signed)
  line: List<Ordinal> = [8, 5, 2]
  for plug_limit in [1, 2, 3, 2, 1] {
    _ = plug_limits.change_limit(edit state, "unit", plug_limit, signed)
    expect positions_with(state, :to_plug) == line[..plug_limit].sorted()
  }
}

test "an older build's readings of the same moment are in line by position" {
  row = List.filled_by(40, i => Ordinal(i + 1))
  var state = saved_row(40, plug_limit: 0, tubes: row.reversed().map(it => (it, waiting(0s))))
  for plug_limit in [1, 30, 5, 6] {
    _ = plug_limits.change_limit(edit state, "unit", plug_limit, signed)
    expect positions_with(state, :to_plug) == row[..plug_limit]
  }
}

test "a retest passes room to one tube at most, even if an older build left more unused" {
  sound = Tube.sound(Reading { finding: :wall_loss(5), signed })
  tubes: List<(Ordinal, Tube)> = [(1, sound), (3, waiting(2s)), (5, waiting(1s)), (7, waiting(1s))]
  var state = saved_row(9, plug_limit: 3, tubes: tubes)
  retests.order(edit state, "unit", at(1), "retest", signed)
  expect positions_with(state, :to_plug) == [5]
}

test "an edge that an older build left in the sample is left over, even beyond an old plug" {
  sampled = Tube.queued(:sample)
  worn = Tube.worn(Reading { finding: :wall_loss(30), signed })
  tubes: List<(Ordinal, Tube)> = [
    (1, sampled),
    (2, worn),
    (3, :plugged_earlier),
    (4, sampled),
    (5, sampled),
  ]
  expect sign_offs.left_over(saved_row(5, plug_limit: 5, tubes: tubes), "unit")
    == Set.of([at(1), at(4)])
}
