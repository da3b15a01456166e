// What's known about one tube, and the steps by which that changes.
import json { Json }

// Why a tube is to be tested. The queue is served in this order.
pub type Reason = retest | widening | follow_up | sample
pub Reason is Json

// Who did something, by their account's id, and when.
pub data Signature is Json { by: Text, at: Moment }

// A technician's hold on a tube. A run is the tubes that were claimed together.
pub data Hold { run: Text, reason: Reason, signed: Signature }

pub type Percent = Int where 0 <= it <= 100

pub type Finding = wall_loss(Percent) | blocked

// `turn` numbers readings as they're accepted, from 1, and orders the line of condemned tubes. It's
// 0 in those that an older build saved.
pub data Reading { finding: Finding, signed: Signature, turn: Size = 0 }

pub fn Reading.wall_loss(self) -> Percent? {
  if @finding is :wall_loss(loss) { loss } else { none }
}

// The wall loss from which a tube is worn, and from which it's condemned to be plugged.
pub data Thresholds is Json { worn_at: Percent, plug_at: Percent }
  where 0 < worn_at <= plug_at, "needs 0 < `worn_at` <= `plug_at`"

pub type End = inlet | outlet
pub End is Json

// Whether a condemned tube may be plugged yet.
pub type Clearance = awaited | within_limit | approved(Signature)

// A condemned tube's two plugging jobs. Each end has a signature once its plug is confirmed.
// They're kept with the tube, so ends that were confirmed at different places can't be taken for a
// pair.
pub data Plugging { clearance: Clearance, inlet: Signature? = none, outlet: Signature? = none }
  where clearance is not :awaited or (inlet is none and outlet is none)

pub fn Plugging.confirmation(self, end: End) -> Signature? {
  match end {
    :inlet => @inlet
    :outlet => @outlet
  }
}

pub type PlugRefusal = needs_approval | already_confirmed

pub fn Plugging.confirmed(self, end: End, signed: Signature) -> Plugging {
  claim fails == (@clearance is :awaited or @confirmation(end) is not none)
  claim if succeeds {
    every other: End {
      result.confirmation(other) == if other == end { some(signed) } else { @confirmation(other) }
    }
  }

  if @clearance is :awaited { fail PlugRefusal.needs_approval }
  if @confirmation(end) is not none { fail PlugRefusal.already_confirmed }
  match end {
    :inlet => Plugging { ..self, inlet: signed }
    :outlet => Plugging { ..self, outlet: signed }
  }
}

pub type Tube =
  | untested
  | queued(Reason)
  | claimed(Hold)
  | sound(Reading)
  | worn(Reading)
  | condemned(Reading, Plugging)
  | plugged_earlier  // In an earlier shutdown.

pub fn Tube.is_damaged(self) -> Bool { self is :worn(_) | :condemned(_, _) }

// An old plug can't be tested, so it can't be part of a sound ring. A cluster takes it in instead.
pub fn Tube.joins_cluster(self) -> Bool { @is_damaged() or self is :plugged_earlier }

// Whether it counts against the plugging limit. That starts as soon as its jobs are offered, so
// that work under way can't overshoot the limit.
pub fn Tube.is_cleared(self) -> Bool {
  claim result == (@status() is :to_plug | :half_plugged | :plugged | :plugged_earlier)

  self is :plugged_earlier
    or (self is :condemned(_, plugging) and plugging.clearance is not :awaited)
}

pub fn Tube.confirmation(self, end: End) -> Signature? {
  claim if self is :condemned(_, ends) {
    result == if end is :inlet { ends.inlet } else { ends.outlet }
  } else {
    result is none
  }

  if self is :condemned(_, plugging) { plugging.confirmation(end) } else { none }
}

pub fn Tube.reason(self) -> Reason? {
  match self {
    :queued(reason) => reason
    :claimed(hold) => hold.reason
    :untested | :sound(_) | :worn(_) | :condemned(_, _) | :plugged_earlier => none
  }
}

// Returns what a tube becomes once it's wanted for this reason. Widening moves up one that's in the
// sample or is being followed up, which stays with whoever holds it.
pub fn Tube.wanted_for(self, reason: Reason) -> Tube {
  moves_up = reason is :widening and @reason() is some(:follow_up | :sample)
  match self {
    :untested => :queued(reason)
    :queued(_) if moves_up => :queued(reason)
    :claimed(hold) if moves_up => :claimed(Hold { ..hold, reason })
    else => self
  }
}

// Returns what a tube is at the start of the next shutdown. Unplugged damage is always followed up.
pub fn Tube.carried_over(self, is_wanted: Bool) -> Tube {
  if @status() is :plugged | :plugged_earlier { return :plugged_earlier }
  if @is_damaged() or is_wanted { :queued(:follow_up) } else { :untested }
}

pub fn Tube.reading(self) -> Reading? {
  match self {
    :untested | :queued(_) | :claimed(_) | :plugged_earlier => none
    :sound(reading) | :worn(reading) | :condemned(reading, _) => reading
  }
}

// Returns what a tube is, given its reading. `clearance` applies if it's condemned.
pub fn Thresholds.judge(self, reading: Reading, clearance: Clearance) -> Tube {
  claim (result is :sound(_)) == (reading.finding is :wall_loss(loss) and loss < @worn_at)
  claim (result is :condemned(_, _))
    == not (reading.finding is :wall_loss(loss) and loss < @plug_at)
  claim result.reading() == reading

  // Whatever the thresholds, a perfect tube is never plugged, and a holed one always is.
  claim if reading.finding is :wall_loss(0) { result is :sound(_) }
  claim if reading.finding is :wall_loss(100) { result is :condemned(_, _) }

  match reading.finding {
    :wall_loss(loss) if loss < @worn_at => :sound(reading)
    :wall_loss(loss) if loss < @plug_at => :worn(reading)
    :wall_loss(_) | :blocked => :condemned(reading, Plugging { clearance })
  }
}

// What a client is told that a tube is.
pub type Status =
  | untested
  | queued
  | claimed
  | sound
  | worn
  | awaiting_approval
  | to_plug
  | half_plugged
  | plugged
  | plugged_earlier

pub Status is Json

pub fn Tube.status(self) -> Status {
  claim (result is :plugged)
    == (self is :condemned(_, plugging)
      and plugging.inlet is not none
      and plugging.outlet is not none)

  // The report's claims count tubes by status, and rely on these.
  claim (result is :awaiting_approval | :to_plug | :half_plugged | :plugged)
    == (self is :condemned(_, _))
  claim (result is :plugged_earlier) == (self is :plugged_earlier)

  match self {
    :untested => :untested
    :queued(_) => :queued
    :claimed(_) => :claimed
    :sound(_) => :sound
    :worn(_) => :worn
    :condemned(_, plugging) => match (plugging.inlet, plugging.outlet) {
      (none, none) => if plugging.clearance is :awaited { :awaiting_approval } else { :to_plug }
      (some(_), none) | (none, some(_)) => :half_plugged
      (some(_), some(_)) => :plugged
    }
    :plugged_earlier => :plugged_earlier
  }
}
