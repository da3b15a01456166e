// What's known about one tube, and the steps by which that changes.
import json { Json }

// Why a tube is to be tested. The queue is served in this order.
pub type Reason = widening | sample
pub Reason is Json

// Who did something, by their account's id, and when.
pub data Signature is Json { by: Text, at: Moment }

// A technician's hold on a tube. A run is the tubes that were claimed together.
pub data Hold { run: Text, reason: Reason, signed: Signature }

pub type Percent = Int where 0 <= it <= 100

pub type Finding = wall_loss(Percent) | blocked

pub data Reading { finding: Finding, signed: Signature }

// The wall loss from which a tube is worn, and from which it's condemned to be plugged.
pub data Thresholds is Json { worn_at: Percent, plug_at: Percent }
  where 0 < worn_at <= plug_at, "needs 0 < `worn_at` <= `plug_at`"

pub type Tube =
  | untested
  | queued(Reason)
  | claimed(Hold)
  | sound(Reading)
  | worn(Reading)
  | condemned(Reading)

pub fn Tube.is_damaged(self) -> Bool { self is :worn(_) | :condemned(_) }

pub fn Tube.reading(self) -> Reading? {
  match self {
    :untested | :queued(_) | :claimed(_) => none
    :sound(reading) | :worn(reading) | :condemned(reading) => reading
  }
}

// Returns what a tube is, given its reading.
pub fn Thresholds.judge(self, reading: Reading) -> Tube {
  claim (result is :sound(_)) == (reading.finding is :wall_loss(loss) and loss < @worn_at)
  claim (result is :condemned(_)) == not (reading.finding is :wall_loss(loss) and loss < @plug_at)
  claim result.reading() == reading

  // Whatever the thresholds, a perfect tube is never plugged, and a holed one always is.
  claim if reading.finding is :wall_loss(0) { result is :sound(_) }
  claim if reading.finding is :wall_loss(100) { result is :condemned(_) }

  match reading.finding {
    :wall_loss(loss) if loss < @worn_at => :sound(reading)
    :wall_loss(loss) if loss < @plug_at => :worn(reading)
    :wall_loss(_) | :blocked => :condemned(reading)
  }
}

// What a client is told that a tube is.
pub type Status = untested | queued | claimed | sound | worn | to_plug
pub Status is Json

pub fn Tube.status(self) -> Status {
  match self {
    :untested => :untested
    :queued(_) => :queued
    :claimed(_) => :claimed
    :sound(_) => :sound
    :worn(_) => :worn
    :condemned(_) => :to_plug
  }
}
