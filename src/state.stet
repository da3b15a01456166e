// The stored data, and the rules that every change to it has to pass.
import error
import server/saved_state { Tx }
import server/store
import ./access
import ./layout { Pattern, Place }
import ./tubes { Reading, Signature, Status, Thresholds, Tube }

pub type Name = Text where 1 <= it.size <= 200

pub type TubeCount = Int where 0 <= it <= layout.max_tubes

// One condenser during one shutdown. Up to `plug_limit` tubes may be plugged without approval.
pub data Inspection { name: Name, pattern: Pattern, thresholds: Thresholds, plug_limit: TubeCount }

// A reading that an engineer struck out, to have its tube tested again.
pub data Retest { place: Place, struck: Reading, signed: Signature }

// An inspection's id, and a place in its layout.
pub type TubeKey = (Text, Place)

// Each key begins with the inspection's id.
pub data TubeIndexes {
  status: store.Index<(Text, Text)>,
  queue: store.Index<(Text, Int)>,
  run: store.Index<(Text, Text)>,
  damaged: store.Index<Text>,
  cleared: store.Index<Text>,
}

pub TubeIndexes is store.Indexes<TubeKey, Tube> {
  fn add_keys(edit self, key: TubeKey, tube: Tube) {
    (id, _) = key
    @status.add((id, tube.status().name))
    if tube is :queued(reason) { @queue.add((id, Int(reason))) }
    if tube is :claimed(hold) { @run.add((id, hold.run)) }
    if tube.is_damaged() { @damaged.add(id) }
    if tube.is_cleared() { @cleared.add(id) }
  }
}

pub type State {
  pub inspections: store.Table<Text, Inspection> = store.Table(),
  pub tubes: store.Table<TubeKey, Tube, store.InMemory, TubeIndexes> = store.Table(),
  pub retests: store.Table<(Text, Text), Retest> = store.Table(),  // By inspection and its own id.
}

pub State is store.Tables

pub const database = saved_state.Database<State>.new()

pub fn State.inspection(self, id: Str) -> Inspection {
  @inspections.get(id) else fail error.not_found("There's no such inspection.")
}

pub fn State.tube(self, id: Str, place: Place) -> Tube {
  @tubes.get((id, place)) else fail error.new(
    404,
    "Row {place.row} has no tube at position {place.position}.",
    code: "no_such_tube",
  )
}

pub fn State.places_with(self, id: Str, status: Status) -> List<Place> {
  @tubes.all_with_key(it => it.status, (id, status.name)).keys().map(((_, place)) => place)
}

pub fn State.count(self, id: Str, status: Status) -> Int {
  @tubes.count_by(it => it.status, (id, status.name))
}

pub fn State.count_cleared(self, id: Str) -> Int { @tubes.count_by(it => it.cleared, id) }

pub State is saved_state.Stored {
  keeps_members = true

  fn rules(before: State, after: State, edit tx: Tx) {
    // A new table won't compile until it's listed here.
    State { inspections: _, tubes: _, retests: _ } = after

    set_once = after.inspections.all_changes(before.inspections, (_, was, _) => {
      was is none and access.is_engineer(tx.role)
    })

    tx.guard_rule("an engineer sets an inspection's terms, once", set_once)

    layout_is_fixed = after.tubes.all_changes(before.tubes, ((id, _), was, now) => {
      now is not none and (was is not none or not before.inspections.has(id))
    })

    tx.guard_rule("a layout never changes once it's loaded", layout_is_fixed)

    holds_are_kept =
      after.tubes.all_changes(before.tubes, (_, was, now) => respects_hold(was, now, tx))
    tx.guard_rule("a tube has one holder, who alone reports on it", holds_are_kept)

    search_widens = after.tubes.all_changes(before.tubes, ((id, place), was, now) => {
      if now is some(:untested) { return was is none }
      now?.is_damaged() != true or was?.is_damaged() == true or is_surrounded(after, id, place)
    })

    tx.guard_rule("no tube next to damage is forgotten", search_widens)

    limit_is_kept = after.tubes.all_changes(before.tubes, ((id, _), was, now) => {
      some(:condemned(_, plugging)) = now else return true
      if was is some(:condemned(_, earlier)) and earlier.clearance == plugging.clearance {
        return true
      }

      match plugging.clearance {
        :awaited => true
        :within_limit =>
          after.inspections.get(id) is some(terms) and after.count_cleared(id) <= terms.plug_limit
        :approved(signed) => access.is_engineer(tx.role) and signed.by == tx.user_id
      }
    })

    tx.guard_rule("plugging beyond the limit waits for an engineer's approval", limit_is_kept)

    retests_are_kept = after.retests.all_changes(before.retests, (_, was, _) => {
      was is none and access.is_engineer(tx.role)
    })

    tx.guard_rule("only an engineer strikes out a reading, which stays on record", retests_are_kept)
  }
}

fn respects_hold(was: Tube?, now: Tube?, tx: Tx) -> Bool {
  if was == now { return true }
  if now is some(:claimed(hold)) {
    return was is some(:queued(_)) and hold.signed.by == tx.user_id
  }

  if now?.reading() is some(reading) and was?.reading() != reading {
    return was is some(:claimed(hold))
      and hold.signed.by == tx.user_id
      and reading.signed.by == tx.user_id
  }

  if was is some(:claimed(hold)) { return access.may_release(tx, hold) }
  true
}

// Whether every tube around a place is queued, claimed or tested.
fn is_surrounded(state: State, id: Str, place: Place) -> Bool {
  inspection = state.inspections.get(id) else return false
  inspection.pattern.around(place).all(near => state.tubes.get((id, near)) is not some(:untested))
}
