// Whole searches of small generated condensers, compared with a slow model. The model works from
// the distances between tubes, and calls nothing of the code's.
import error
import ./inspections { NewInspection }
import ./layout { Span }
import ./plugs
import ./queue { WantedRun }
import ./readings
import ./reports
import ./tubes { Finding, Reading, Signature, Thresholds }

// What's really at a place.
type Truth = good | thin | holed | choked | old_plug | gap

const width = 5
const places = 25

type Cell = Int where 0 <= it < places
type Few = Int where 1 <= it <= 6

data Condenser { pattern: Pattern, truths: [Truth; places] }

fn place_of(cell: Int) -> Place { Place { row: cell / width + 1, position: cell % width + 1 } }
fn cell_of(place: Place) -> Int { (place.row - 1) * width + place.position - 1 }
fn all_cells() -> List<Int> { List.filled_by(places, cell => Int(cell)) }

fn Condenser.center(self, cell: Int) -> (F64, F64) {
  Place { row, position } = place_of(cell)
  if @pattern is :square { return (F64(position), F64(row)) }
  is_shifted = (row % 2 == 0) == (@pattern is :even_rows_shifted)
  (F64(position) + if is_shifted { 0.5 } else { 0.0 }, F64(row) * 0.866)
}

// The tubes outside a group that are less than one and a half tubes from one inside it.
fn Condenser.ring(self, group: [Int]) -> List<Int> {
  all_cells().filter(
    cell => @truths[cell] is not :gap and not group.has(cell) and group.any(other => {
      (a, b) = (@center(cell), @center(other))
      (a.0 - b.0).powi(2) + (a.1 - b.1).powi(2) < 2.25
    })
  )
}

fn Condenser.clusters(self, tested: [Int]) -> List<Cluster> {
  bad = tested.filter(cell => @truths[cell] is not :good).sorted()
  var found = List<Cluster>()
  for first in bad {
    var group: List<Int> = [first]
    loop {
      more = @ring(group).filter(cell => bad.has(cell) or @truths[cell] is :old_plug)
      if more.is_empty() { break }
      group += more
    }

    edge = @ring(group).filter(cell => not tested.has(cell))
    found.push_unique(Cluster {
      is_closed: edge.is_empty(),
      tubes: group.sorted().map(place_of),
      untested_edge: edge.map(place_of),
    })
  }

  found
}

fn Condenser.loaded(self, plug_limit: Few) -> State {
  present = all_cells().filter(cell => @truths[cell] is not :gap).map(place_of)
  var loaded = State {}
  inspections.load(edit loaded, "unit", NewInspection {
    name: "Unit",
    pattern: @pattern,
    thresholds: Thresholds { worn_at: 20, plug_at: 60 },
    plug_limit,
    layout: present.map(it => Span { row: it.row, first: it.position, last: it.position }),
    plugged_earlier: all_cells().filter(cell => @truths[cell] is :old_plug).map(place_of),
  })

  loaded
}

fn Truth.finding(self) -> Finding {
  match self {
    :good => :wall_loss(19)
    :thin => :wall_loss(20)
    :holed => :wall_loss(60)
    :choked => :blocked
    :old_plug | :gap => panic("a technician was sent to a tube that can't be probed")
  }
}

test "a search tests just what the model does, and ends with every cluster closed" (
  condenser: Condenser,
  picks: [Cell; 3],
  run_size: Few,
  plug_limit: Few,
) {
  if condenser.truths.all(truth => truth is :gap) {
    expect condenser.loaded(plug_limit) fails error.Error { status: 400, .. }
    return
  }

  signed = Signature { by: "tom", at: Moment.epoch() }
  sample = picks.filter(cell => condenser.truths[cell] is not :gap).map(cell => Int(cell))
  var actual = condenser.loaded(plug_limit), tested = List<Int>()
  _ = queue.add_sample(edit actual, "unit", sample.map(place_of))

  loop {
    expected = condenser.clusters(tested)
    expect find_all(actual, "unit") == expected

    unread = sample.filter(cell => not tested.has(cell) and condenser.truths[cell] is not :old_plug)
    edge = expected.flat_map(cluster => cluster.untested_edge)
    waiting = Set.of(unread.map(place_of) + edge)
    expect Set.of(actual.places_with("unit", :queued)) == waiting
    for place in waiting {
      expect actual.tube("unit", place)
        == :queued(if edge.has(place) { :widening } else { :sample })
    }

    if waiting.is_empty() { break }

    run = queue.claim_run(edit actual, "unit", WantedRun { max_tubes: run_size }, "run", signed)
      .map(cell_of)
    expect run.size == run_size
      or (run.size < run_size and condenser.ring(run).all(cell => not waiting.has(place_of(cell))))
    expect find_all(actual, "unit") == expected
    for i, cell in run {
      expect i == 0 or condenser.ring(run[..i]).has(cell)
      finding = condenser.truths[cell].finding()
      _ = readings.record(edit actual, "unit", place_of(cell), finding, signed)
      tested.push(cell)
    }
  }

  for job in plugs.open_jobs(actual, "unit") {
    plugs.confirm(
      edit actual,
      "unit",
      Place { row: job.row, position: job.position },
      job.end,
      signed,
    )
  }

  old_plugs = condenser.truths.count(truth => truth is :old_plug)
  all = old_plugs + tested.count(cell => condenser.truths[cell] is :holed | :choked)
  report = reports.report(actual, "unit")
  expect report.open_clusters == 0
  expect report.capacity_lost.tubes == max(old_plugs, min(all, plug_limit))
  expect report.capacity_lost_when_all_plugged.tubes == all
}
