// Approving the plugging of tubes beyond the limit, and taking an approval back.
import error
import json { Json }
import server/http { Request, Response }
import server/verbs { Verbs }
import ./access { Engineer }
import ./inspections
import ./layout { Ordinal, Place, Places }
import ./line
import ./plugs
import ./state { database, State, TubeKey }
import ./tubes { Plugging, Signature, Status, Tube }
import ./views { TubeView }

pub fn add_routes(edit router: http.Router<Text>) {
  router.with(inspections.bulk, group => {
    // allow(mass-assignment): a Place is only a row and a position, which the sender chooses.
    group.write("POST /inspections/:id/approvals", post_approval)
    group.write("DELETE /inspections/:id/approvals/:row/:position", delete_approval)
  })
}

pub fn approve(edit state: State, id: Str, places: [Place], signed: Signature) {
  claim succeeds
    == (state.is_under_way(id) and every place in places {
      (old state).tubes.row((id, place))?.status() == Status.awaiting_approval
    })

  // It clears the tubes that were named, and changes no other.
  claim if succeeds {
    every key: TubeKey {
      if key.0 == id and places.has(key.1) {
        (old state).tubes.row(key) is some(:condemned(reading, _))
          and state.tubes.row(key)
            == Tube.condemned(reading, Plugging { clearance: :approved(signed) })
      } else {
        state.tubes.row(key) == (old state).tubes.row(key)
      }
    }
  }

  state.check_not_signed_off(id)
  state.check_has_inspection(id)
  for place in places {
    if state.tube(id, place).status() is not :awaiting_approval {
      fail error.conflict(
        "Row {place.row}, position {place.position} isn't awaiting approval.",
        code: "not_awaiting",
      )
    }
  }

  approved = Plugging { clearance: :approved(signed) }
  for place in places {
    invariant every key: TubeKey {
      state.tubes.row(key) == (old state).tubes.row(key)
        or ((old state).tubes.row(key) is some(:condemned(was, plugging))
          and plugging.clearance is :awaited
          and state.tubes.row(key) == Tube.condemned(was, approved))
    }

    :condemned(reading, _) = state.tube(id, place) else panic("only condemned tubes wait")
    state.tubes.put((id, place), :condemned(reading, approved))
  }
}

data Approval is Json { tubes: Places }

fn post_approval(engineer: Engineer, request: Request, id: Str, approval: Approval) -> Response {
  database.write(request, engineer.caller, (state, tx) => {
    access.check_engineer(tx)
    approve(edit state, id, approval.tubes, access.signature(tx))
    http.empty(204)
  })
}

// Sends an approved tube back to its place in the line, where the limit may have room for it.
pub fn take_back_approval(edit state: State, id: Str, place: Place) {
  claim succeeds
    == (state.is_under_way(id)
      and (old state).tubes.row((id, place)) is some(:condemned(_, plugging))
      and plugging is Plugging { clearance: :approved(_), inlet: none, outlet: none })

  // The tube loses only its approval, and any other can only be given room.
  claim every key: TubeKey {
    if succeeds and key.0 == id and key.1 == place {
      state.tubes.row(key) is some(:condemned(reading, plugging))
        and (old state).tubes.row(key)?.reading() == reading
        and plugging is Plugging { clearance: :awaited | :within_limit, inlet: none, outlet: none }
    } else {
      state.tubes.row(key) == (old state).tubes.row(key)
        or (key.0 == id and line.is_moved(old state, state, key, :awaited, :within_limit))
    }
  }

  claim line.clears_in_turn(old state, state, id)
  claim if succeeds and state.inspections.row(id) is some(terms) {
    state.count(id, :awaiting_approval) == 0 or state.count_cleared(id) >= terms.plug_limit
  }

  state.check_not_signed_off(id)
  plug_limit = state.inspection(id).plug_limit
  tube = state.tube(id, place)
  plugs.check_has_no_plug(tube)
  :condemned(reading, Plugging { clearance: :approved(_), .. }) =
    tube else fail error.conflict("That tube has no approval.", code: "not_approved")

  state.tubes.put((id, place), :condemned(reading, Plugging { clearance: :awaited }))
  cleared = state.count_cleared(id)
  if cleared < plug_limit { line.fill_room(edit state, id, plug_limit - cleared) }
}

fn delete_approval(
  engineer: Engineer,
  request: Request,
  id: Str,
  row: Ordinal,
  position: Ordinal,
) -> Response {
  place = Place { row, position }
  database.write(request, engineer.caller, (state, tx) => {
    access.check_engineer(tx)
    take_back_approval(edit state, id, place)
    http.json_of(200, TubeView.at(state, id, place))
  })
}
