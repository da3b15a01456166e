// Testing a tube again, as after a mistyped reading or once a blockage has been cleared.
import error
import json { Json }
import server/http { Created, Reply, Request, Response }
import server/verbs { Verbs }
import ./access { Engineer, Technician }
import ./layout { Place }
import ./line
import ./paging { Page, Paging }
import ./plugs
import ./state { database, Retest, State }
import ./tubes { Signature }
import ./views { ReadingView, TubeView }

pub fn add_routes(edit router: http.Router<Text>) {
  // allow(mass-assignment): a Place is only a row and a position, which the sender chooses.
  router.write("POST /inspections/:id/retests", post_retest)
  router.read("GET /inspections/:id/retests", list)
}

// Sets a tube's reading aside, along with any plugging jobs, and queues the tube again.
pub fn order(edit state: State, id: Str, place: Place, retest_id: Str, signed: Signature) {
  claim succeeds
    == (state.is_under_way(id)
      and (old state).tubes.row((id, place))?.status()
        is some(:sound | :worn | :awaiting_approval | :to_plug))
  claim if succeeds { state.tubes.row((id, place)) is some(:queued(:retest)) }

  claim line.clears_in_turn(old state, state, id)

  // This is for the proof of the rule on freed room, in safeguards.stet.
  claim if succeeds
      and state.inspections.row(id) is some(terms)
      and state.count(id, :awaiting_approval) > 0 {
    state.count_cleared(id) >= min(terms.plug_limit, (old state).count_cleared(id))
  }

  state.check_not_signed_off(id)
  plug_limit = state.inspection(id).plug_limit
  tube = state.tube(id, place)
  struck = tube.reading() else fail error.conflict("That tube has no reading.", code: "no_reading")
  plugs.check_has_no_plug(tube)

  state.retests.insert((id, retest_id), Retest { place, struck, signed })
  state.tubes.put((id, place), :queued(:retest))

  // A cleared tube gives up its room under the limit, which goes to one tube at most.
  if state.count_cleared(id) < plug_limit { line.fill_room(edit state, id, room: 1) }
}

fn post_retest(engineer: Engineer, request: Request, id: Str, place: Place) -> Response {
  database.write(request, engineer.caller, (state, tx) => {
    access.check_engineer(tx)
    order(edit state, id, place, tx.new_id(), access.signature(tx))
    Created(TubeView.at(state, id, place)).respond()
  })
}

data RetestView is Json { row: Int, position: Int, struck: ReadingView, ordered: Signature }

fn RetestView.of(retest: Retest) -> RetestView {
  Place { row, position } = retest.place
  RetestView { row, position, struck: ReadingView.of(retest.struck), ordered: retest.signed }
}

fn list(_: Technician, request: Request, id: Str, wanted: Paging) -> Page<RetestView> {
  database.read(request, state => {
    state.check_has_inspection(id)
    rows = state.retests.all().under(id)
    page = rows.page(wanted.from, wanted.limit, (_, retest) => RetestView.of(retest))
    Page { items: page.items, next: page.next }
  })
}
