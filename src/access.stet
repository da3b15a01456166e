// Who may do what. One server serves one station, so everyone who's signed in sees every
// inspection.
import error
import json { Json }
import server/http
import server/saved_state { Tx }
import server/verbs
import ./tubes { Hold, Signature }

// Each role may do all that a lower rank may. Accounts store the rank.
pub table Role | rank: Int {
  technician   | 0
  engineer     | 1
  admin        | 2
}

pub Role is Json

pub fn Role.of_rank(rank: Int) -> Role {
  Role.all.first_where(role => role.rank == rank) else panic("every account is given a Role's rank")
}

// A handler takes one of these to admit that role and those above it.
pub type Technician = http.SignedIn<Text>
pub type Engineer = verbs.HasRole<Text, 1>
pub type Admin = http.Staff<Text>

pub fn is_engineer(rank: Int) -> Bool { rank >= Role.engineer.rank }

// The route has already admitted only engineers. Testing it in the change lets proofs rely on it.
pub fn check_engineer(tx: Tx) {
  if not is_engineer(tx.role) { fail error.forbidden("Only an engineer can do that.") }
}

// Any admin may disable anyone else.
pub fn check_may_disable(tx: Tx, id: Str) {
  claim succeeds == (tx.role >= Role.admin.rank and id != tx.user_id)

  if tx.role < Role.admin.rank { fail error.forbidden("Only an admin can do that.") }
  if id == tx.user_id {
    fail error.new(403, "You can't disable yourself.", code: "outranked")
  }
}

pub fn signature(tx: Tx) -> Signature { Signature { by: tx.user_id, at: tx.now } }

// An engineer can take back the run of someone who has gone off shift.
pub fn may_release(tx: Tx, hold: Hold) -> Bool {
  hold.signed.by == tx.user_id or is_engineer(tx.role)
}
