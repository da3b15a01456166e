// The routes that load a condenser's layout and show it.
import error
import json { Json }
import server/http { Created, Reply, Request, Response }
import server/verbs { Verbs }
import ./access { Engineer, Technician }
import ./layout { BadLayout, Ordinal, Pattern, Place, Places, Span }
import ./paging { Page, PageSize, Paging, usual_page_size }
import ./state { database, Inspection, Name, State, TubeCount, TubeKey }
import ./tubes { Signature, Status, Thresholds, Tube }
import ./views { TubeView }

// For a request that may list or change every tube of the largest layout.
pub const bulk = http.Options { max_body: 8 << 20, time_limit: 60s }

pub fn add_routes(edit router: http.Router<Text>) {
  // allow(mass-assignment): the engineer chooses all of an inspection's terms.
  router.with(bulk, group => group.write("POST /inspections", create))
  router.read("GET /inspections", list)
  router.read("GET /inspections/:id", show)
  router.read("GET /inspections/:id/tubes", list_tubes)
  router.read("GET /inspections/:id/tubes/:row/:position", show_tube)
}

pub data NewInspection is Json {
  name: Name,
  pattern: Pattern,
  thresholds: Thresholds,
  plug_limit: TubeCount,
  layout: List<Span>,
  plugged_earlier: Places = [],
}

pub fn load(edit state: State, id: Str, new: NewInspection) {
  // Every rule reads these terms, so a slip here would pass them all.
  claim if succeeds {
    state.inspections.row(id) is some(terms)
      and terms.pattern == new.pattern
      and terms.thresholds == new.thresholds
      and terms.plug_limit == new.plug_limit
  }

  // A tube that was left out would be taken for a gap, and a cluster would close beside it.
  claim if succeeds {
    every place: Place {
      state.tubes.row((id, place))
        == if not layout.covers(new.layout, place) {
          (old state).tubes.row((id, place))
        } else if new.plugged_earlier.has(place) {
          some(Tube.plugged_earlier)
        } else {
          some(Tube.untested)
        }
    }
  }

  places = layout.places_in(new.layout) catch problem {
    fail error.with_field(refusal(problem), "layout")
  }

  plugged = Set.of(new.plugged_earlier)
  error.check(places.has_all(plugged), "A tube in plugged_earlier isn't in the layout.")

  state.inspections.insert(id, Inspection {
    name: new.name,
    pattern: new.pattern,
    thresholds: new.thresholds,
    plug_limit: new.plug_limit,
  })

  for place in places {
    invariant every key: TubeKey {
      state.tubes.row(key) == (old state).tubes.row(key)
        or (key.0 == id
          and (old state).tubes.row(key) is none
          and state.tubes.row(key) is some(:untested | :plugged_earlier))
    }

    state.tubes.insert((id, place), if plugged.has(place) { :plugged_earlier } else { :untested })
  }
}

fn refusal(problem: BadLayout) -> error.Error {
  match problem {
    :no_tubes => error.bad_request("A layout needs at least one tube.")
    :too_many_tubes => error.bad_request("A layout has at most {layout.max_tubes} tubes.")
    :overlapping_spans => error.bad_request("Two spans have the same tube.")
  }
}

pub data InspectionView is Json {
  id: Text,
  name: Text,
  pattern: Pattern,
  thresholds: Thresholds,
  plug_limit: Int,
  limit_changed: Signature?,
  tubes: Int,
  months: Int?,
  previous: Text?,
  signed_off: Signature?,
}

pub fn view(state: State, id: Str) -> InspectionView {
  Inspection { name, pattern, thresholds, plug_limit, limit_changed, previous, signed_off } =
    state.inspection(id)
  InspectionView {
    id,
    name,
    pattern,
    thresholds,
    plug_limit,
    limit_changed,
    tubes: state.tubes.count_under(id),
    months: previous?.months,
    previous: previous?.id,
    signed_off,
  }
}

fn create(engineer: Engineer, request: Request, new: NewInspection) -> Response {
  database.write(request, engineer.caller, (state, tx) => {
    access.check_engineer(tx)
    id = tx.new_id()
    load(edit state, id, new)
    Created(view(state, id)).respond()
  })
}

fn list(_: Technician, request: Request, wanted: Paging) -> Page<InspectionView> {
  database.read(request, state => {
    newest_first = state.inspections.all().reversed()
    page = newest_first.page(wanted.from, wanted.limit, (id, _) => view(state, id))
    Page { items: page.items, next: page.next }
  })
}

fn show(_: Technician, request: Request, id: Str) -> InspectionView {
  database.read(request, state => view(state, id))
}

data TubeSearch is http.Query {
  status: Status?,
  from: Text = "",
  limit: PageSize = usual_page_size,
}

fn list_tubes(_: Technician, request: Request, id: Str, wanted: TubeSearch) -> Page<TubeView> {
  database.read(request, state => {
    state.check_has_inspection(id)
    page = if wanted.status is some(status) {
      state.tubes
        .all_with_key(it => it.status, (id, status.name))
        .page(wanted.from, wanted.limit, (key, tube) => TubeView.of(state, key, tube))
    } else {
      state.tubes.all()
        .under(id)
        .page(wanted.from, wanted.limit, (key, tube) => TubeView.of(state, key, tube))
    }

    Page { items: page.items, next: page.next }
  })
}

fn show_tube(
  _: Technician,
  request: Request,
  id: Str,
  row: Ordinal,
  position: Ordinal,
) -> TubeView {
  place = Place { row, position }
  database.read(request, state => {
    state.check_has_inspection(id)
    TubeView.at(state, id, place)
  })
}
