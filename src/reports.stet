// What an inspection has found so far: its clusters, its progress and the cooling capacity lost.
import json { Json }
import server/http { Request }
import server/verbs { Verbs }
import ./access { Technician }
import ./clusters { Cluster }
import ./state { database, State, TubeCount }
import ./tubes { Status }

pub fn add_routes(edit router: http.Router<Text>) {
  router.read("GET /inspections/:id/clusters", list_clusters)
  router.read("GET /inspections/:id/report", show_report)
}

data ClustersView is Json { items: List<Cluster> }

fn list_clusters(_: Technician, request: Request, id: Str) -> ClustersView {
  database.read(request, state => ClustersView { items: clusters.find_all(state, id) })
}

// Three places show the loss of one tube from the largest layout.
pub type Percentage = Decimal(3)

// Every tube is taken to cool as much as any other.
pub data Loss is Json { tubes: Int, percent: Percentage }

fn Loss.of(lost: TubeCount, total: TubeCount) -> Loss {
  require 0 < total and lost <= total

  // The loss is never understated, and is overstated by less than 0.001%.
  claim 0 <= result.percent.units * total - lost * 100_000 < total
  claim result.tubes == lost

  percent = Percentage.from_ratio(100 * lost, total, :ceiling) else panic("it's at most 100")
  Loss { tubes: lost, percent }
}

pub data Report is Json {
  tubes: Int,
  by_status: Map<Text, Int>,
  open_clusters: Int,
  closed_clusters: Int,
  untested_edge: Int,
  capacity_lost: Loss,
  capacity_lost_when_all_plugged: Loss,
}

pub fn report(state: State, id: Str) -> Report {
  found = clusters.find_all(state, id)
  total = state.tubes.count_under(id)
  plugged = state.count(id, :plugged) + state.count(id, :plugged_earlier)
  unplugged = [Status.awaiting_approval, :to_plug, :half_plugged].sum(it => state.count(id, it))
  Report {
    tubes: total,
    by_status: Map.of(Status.all, status => ("{status}", state.count(id, status))),
    open_clusters: found.count(cluster => not cluster.is_closed),
    closed_clusters: found.count(cluster => cluster.is_closed),
    untested_edge: Set.of(found.flat_map(cluster => cluster.untested_edge)).size,
    capacity_lost: Loss.of(plugged, total),
    capacity_lost_when_all_plugged: Loss.of(plugged + unplugged, total),
  }
}

fn show_report(_: Technician, request: Request, id: Str) -> Report {
  database.read(request, state => report(state, id))
}
