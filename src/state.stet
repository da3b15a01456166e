// The stored data. safeguards.stet has the rules that every change to it has to pass.
part safeguards, search

import error
import server/saved_state { Tx }
import server/store
import ./access
import ./layout { Pattern, Place }
import ./tubes { Clearance, End, Reading, Signature, Status, Thresholds, Tube }

pub type Name = Text where 1 <= it.size <= 200

pub type TubeCount = Int where 0 <= it <= layout.max_tubes

pub type Months = Int where 0 <= it <= 600

// The inspection that another follows, and the months in service between the two.
pub data Previous { id: Text, months: Months }

// One condenser during one shutdown. Up to `plug_limit` tubes may be plugged without approval.
pub data Inspection {
  name: Name,
  pattern: Pattern,
  thresholds: Thresholds,
  plug_limit: TubeCount,
  previous: Previous? = none,
  signed_off: Signature? = none,
  limit_changed: Signature? = none,  // The latest change.
}

pub data InspectionIndexes { previous: store.Index<Text> }

pub InspectionIndexes is store.Indexes<Text, Inspection> {
  fn add_keys(edit self, _id: Text, inspection: Inspection) {
    if inspection.previous is some(previous) { @previous.add_unique(previous.id) }
  }
}

// A reading that an engineer struck out, to have its tube tested again.
pub data Retest { place: Place, struck: Reading, signed: Signature }

// A tube's latest reading in the inspections that led to this one, with the id of the one that took
// it and all the months in service since. Those are signed off, so this copy can't go stale.
pub data Earlier { reading: Reading, inspection: Text, months: Size }

// An inspection's id, and a place in its layout.
pub type TubeKey = (Text, Place)

// Each key begins with the inspection's id.
pub data TubeIndexes {
  status: store.Index<(Text, Text)>,
  queue: store.Index<(Text, Int)>,
  run: store.Index<(Text, Text)>,
  damaged: store.Index<Text>,
  cleared: store.Index<Text>,
}

pub TubeIndexes is store.Indexes<TubeKey, Tube> {
  fn add_keys(edit self, key: TubeKey, tube: Tube) {
    (id, _) = key
    @status.add((id, tube.status().name))
    if tube is :queued(reason) { @queue.add((id, Int(reason))) }
    if tube is :claimed(hold) { @run.add((id, hold.run)) }
    if tube.is_damaged() { @damaged.add(id) }
    if tube.is_cleared() { @cleared.add(id) }
  }
}

pub type State {
  pub inspections: store.Table<Text, Inspection, store.InMemory, InspectionIndexes> = store.Table(),
  pub tubes: store.Table<TubeKey, Tube, store.InMemory, TubeIndexes> = store.Table(),
  pub retests: store.Table<(Text, Text), Retest> = store.Table(),  // By inspection and its own id.
  pub earlier: store.Table<TubeKey, Earlier> = store.Table(),
  pub last_turn: Size = 0,  // That of the latest reading, in any inspection.
}

pub State is store.Tables

pub const database = saved_state.Database<State>.new()

pub fn State.inspection(self, id: Str) -> Inspection {
  @inspections.get(id) else fail error.not_found("There's no such inspection.")
}

// Fails with 404 `not_found` if the inspection is unknown, where it would otherwise seem empty.
pub fn State.check_has_inspection(self, id: Str) { _ = @inspection(id) }

pub fn State.is_signed_off(self, id: Str) -> Bool { @inspections.get(id)?.signed_off is not none }

pub spec fn State.is_under_way(self, id: Str) -> Bool {
  @inspections.row(id) is some(inspection) and inspection.signed_off is none
}

// Every write to an inspection begins with this, since it comes before any other refusal.
pub fn State.check_not_signed_off(self, id: Str) {
  if @is_signed_off(id) {
    fail error.conflict("That inspection has been signed off.", code: "signed_off")
  }
}

pub fn State.tube(self, id: Str, place: Place) -> Tube {
  @tubes.get((id, place)) else fail error.new(
    404,
    "Row {place.row} has no tube at position {place.position}.",
    code: "no_such_tube",
  )
}

// Fails with 404 `no_such_tube` if the layout has no tube there.
pub fn State.check_has_tube(self, id: Str, place: Place) { _ = @tube(id, place) }

pub fn State.places_with(self, id: Str, status: Status) -> List<Place> {
  claim every place: Place {
    result.has(place) == (@tubes.row((id, place))?.status() == status)
  }

  claim result.all_distinct(place => place)

  @tubes.all_with_key(it => it.status, (id, status.name)).keys().map(((_, place)) => place)
}

// How many of an inspection's tubes have one of these statuses. It reads the rows, and no index.
pub spec fn State.tally(self, id: Str, statuses: [Status]) -> Int {
  @tubes.entries().count(((key, tube)) => key.0 == id and statuses.has(tube.status()))
}

pub fn State.count(self, id: Str, status: Status) -> Int {
  claim result == min(@tally(id, [status]), 1 << 50)  // The store counts no higher.

  count = @tubes.count_by(it => it.status, (id, status.name))
  proof size_is_tally(self, id, [status], @tubes.rows_with(it => it.status, (id, status.name)))
  count
}

pub fn State.count_cleared(self, id: Str) -> Int {
  // The routes and the rule on the plugging limit share this count, so a slip in it would pass
  // both.
  spec cleared = [Status.to_plug, :half_plugged, :plugged, :plugged_earlier]
  claim result == min(@tally(id, cleared), 1 << 50)

  count = @tubes.count_by(it => it.cleared, id)
  proof size_is_tally(self, id, cleared, @tubes.rows_with(it => it.cleared, id))
  count
}

pub fn State.has_unfinished_work(self, id: Str) -> Bool {
  // The route and the rule on sign-off share this test too.
  claim result == any place: Place {
    @tubes.row((id, place))?.status() is some(:claimed | :to_plug | :half_plugged)
  }

  @count(id, :claimed) > 0 or @count(id, :to_plug) > 0 or @count(id, :half_plugged) > 0
}

proof fn size_is_tally(state: State, id: Str, statuses: [Status], rows: SpecMap<TubeKey, Tube>) {
  require every key: TubeKey {
    rows.has(key)
      == (key.0 == id and state.tubes.row(key) is some(tube) and statuses.has(tube.status()))
  }

  claim rows.size() == state.tally(id, statuses)

  spec counted =
    state.tubes.entries().filter(((key, tube)) => key.0 == id and statuses.has(tube.status()))
  prove state.tubes.entries().all_distinct(entry => entry.0)
  pigeonhole(counted, entry => entry.0, rows.keys())

  pigeonhole(rows.keys(), key => key, counted.map(entry => entry.0))
}
