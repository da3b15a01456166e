// What's known about one tube, and the steps by which that changes.
import json { Json }

// Why a tube is to be tested. The queue is served in this order.
pub type Reason = sample
pub Reason is Json

pub type Tube = untested | queued(Reason)

// What a client is told that a tube is.
pub type Status = untested | queued
pub Status is Json

pub fn Tube.status(self) -> Status {
  match self {
    :untested => :untested
    :queued(_) => :queued
  }
}
