// What an inspection has found so far: its clusters, its progress and the cooling capacity lost.
import json { Json }
import server/http { Request }
import server/verbs { Verbs }
import ./access { Technician }
import ./clusters { Cluster }
import ./state { database, State, TubeCount }
import ./tubes { Status }

pub fn add_routes(edit router: http.Router<Text>) {
  router.read("GET /inspections/:id/clusters", list_clusters)
  router.read("GET /inspections/:id/report", show_report)
}

data ClustersView is Json { items: List<Cluster> }

fn list_clusters(_: Technician, request: Request, id: Str) -> ClustersView {
  database.read(request, state => ClustersView { items: clusters.find_all(state, id) })
}

// Three places show the loss of one tube from the largest layout.
pub type Percentage = Decimal(3)

// Every tube is taken to cool as much as any other.
pub data Loss is Json { tubes: Int, percent: Percentage }

// The loss is never understated, and is overstated by less than 0.001%.
spec fn Loss.is_share(self, lost: Int, total: Int) -> Bool {
  @tubes == lost and 0 <= @percent.units * total - lost * 100_000 < total
}

fn Loss.of(lost: TubeCount, total: TubeCount) -> Loss {
  require 0 < total and lost <= total
  claim result.is_share(lost, total)

  percent = Percentage.from_ratio(100 * lost, total, :ceiling) else panic("it's at most 100")
  Loss { tubes: lost, percent }
}

pub data Report is Json {
  tubes: Int,
  by_status: Map<Text, Int>,
  open_clusters: Int,
  closed_clusters: Int,
  untested_edge: Int,
  capacity_lost: Loss,
  capacity_lost_when_all_plugged: Loss,
}

pub fn report(state: State, id: Str) -> Report {
  claim succeeds == state.inspections.has(id)
  claim if succeeds {
    result.capacity_lost.is_share(state.tally(id, [:plugged, :plugged_earlier]), result.tubes)
  }

  claim if succeeds {
    result.capacity_lost_when_all_plugged.is_share(
      state.tally(id, [:awaiting_approval, :to_plug, :half_plugged, :plugged, :plugged_earlier]),
      result.tubes,
    )
  }

  claim if succeeds { result.tubes == state.tubes.count_in(:under(id)) }
  claim if succeeds and clusters.find_all(state, id) returns all {
    result.closed_clusters == all.count(cluster => cluster.is_closed)
      and result.open_clusters + result.closed_clusters == all.size
  }

  // Nobody is told that the search is over while a tube beside damage has no reading.
  claim if succeeds and result.open_clusters == 0 { clusters.is_all_ringed(state, id) }

  found = clusters.find_all(state, id)
  total = state.tubes.count_under(id)
  plugged = state.count(id, :plugged) + state.count(id, :plugged_earlier)
  unplugged =
    state.count(id, :awaiting_approval) + state.count(id, :to_plug) + state.count(id, :half_plugged)
  prove state.tally(id, [:plugged, :plugged_earlier])
    == state.tally(id, [:plugged]) + state.tally(id, [:plugged_earlier])
  prove state.tally(id, [:awaiting_approval, :to_plug, :half_plugged, :plugged, :plugged_earlier])
    == state.tally(id, [:plugged, :plugged_earlier])
      + state.tally(id, [:awaiting_approval])
      + state.tally(id, [:to_plug])
      + state.tally(id, [:half_plugged])
  Report {
    tubes: total,
    by_status: Map.of(Status.all, status => ("{status}", state.count(id, status))),
    open_clusters: found.count(cluster => not cluster.is_closed),
    closed_clusters: found.count(cluster => cluster.is_closed),
    untested_edge: Set.of(found.flat_map(cluster => cluster.untested_edge)).size,
    capacity_lost: Loss.of(plugged, total),
    capacity_lost_when_all_plugged: Loss.of(plugged + unplugged, total),
  }
}

fn show_report(_: Technician, request: Request, id: Str) -> Report {
  database.read(request, state => report(state, id))
}
