// What's known about one tube, and the steps by which that changes.
import json { Json }

// Why a tube is to be tested. The queue is served in this order.
pub type Reason = sample
pub Reason is Json

// Who did something, by their account's id, and when.
pub data Signature is Json { by: Text, at: Moment }

// A technician's hold on a tube. A run is the tubes that were claimed together.
pub data Hold { run: Text, reason: Reason, signed: Signature }

pub type Tube = untested | queued(Reason) | claimed(Hold)

// What a client is told that a tube is.
pub type Status = untested | queued | claimed
pub Status is Json

pub fn Tube.status(self) -> Status {
  match self {
    :untested => :untested
    :queued(_) => :queued
    :claimed(_) => :claimed
  }
}
