// Changing an inspection's plugging limit. line.stet says which tubes that moves.
import format { Flat }
import json { Json }
import server/http { Request, Response }
import server/verbs { Verbs }
import ./access { Engineer }
import ./inspections { InspectionView }
import ./layout { Place }
import ./line { clears_in_turn, is_moved, is_unapproved, loses_jobs, withdraws_in_turn }
import ./state { database, Inspection, State, TubeCount, TubeKey }
import ./tubes { Plugging, Signature }

pub fn add_routes(edit router: http.Router<Text>) {
  router.with(
    inspections.bulk,
    group => group.write("POST /inspections/:id/plug-limit", post_limit),
  )
}

// Returns the tubes whose jobs it withdraws.
pub fn change_limit(
  edit state: State,
  id: Str,
  plug_limit: TubeCount,
  signed: Signature,
) -> List<Place> {
  claim if succeeds {
    (old state).inspections.row(id) is some(was)
      and state.inspections.row(id) == Inspection { ..was, plug_limit, limit_changed: signed }
  }

  // It's accepted before sign-off, unless it's lower and an unapproved tube is half plugged.
  claim if succeeds { (old state).is_under_way(id) }
  claim if fails and (old state).is_under_way(id) and (old state).inspections.row(id) is some(was) {
    plug_limit < min(was.plug_limit, (old state).count_cleared(id))
      and any place: Place { is_unapproved(old state, id, place, :half_plugged) }
  }

  // No approval, plug or reading is lost, and no job is withdrawn unless the limit is lower.
  claim every key: TubeKey {
    state.tubes.row(key) == (old state).tubes.row(key)
      or (key.0 == id and is_moved(old state, state, key, :awaited, :within_limit))
      or (key.0 == id
        and is_moved(old state, state, key, :within_limit, :awaited)
        and (old state).inspections.row(id) is some(was)
        and plug_limit < min(was.plug_limit, (old state).count_cleared(id)))
  }

  // No tube is given room beyond the limit.
  claim if succeeds and state.count_cleared(id) > plug_limit {
    every key: TubeKey {
      state.tubes.row(key) == (old state).tubes.row(key)
        or state.tubes.row(key) is some(:condemned(_, Plugging { clearance: :awaited, .. }))
    }
  }

  // Nobody is sent to plug a tube beyond a lower limit that no engineer approved.
  claim if succeeds
      and (old state).inspections.row(id) is some(was)
      and plug_limit < min(was.plug_limit, state.count_cleared(id)) {
    every place: Place {
      not is_unapproved(state, id, place, :to_plug)
        and not is_unapproved(state, id, place, :half_plugged)
    }
  }

  // The engineer is told of every tube that loses its jobs, and of no other.
  claim if succeeds {
    every place: Place {
      result.has(place) == loses_jobs(old state, state, (id, place))
    }
  }

  claim clears_in_turn(old state, state, id)
  claim withdraws_in_turn(old state, state, id)

  state.check_not_signed_off(id)
  inspection = state.inspection(id)
  cleared = state.count_cleared(id)
  var withdrawn = List<Place>()
  if cleared <= plug_limit {
    line.fill_room(edit state, id, plug_limit - cleared)
  } else if plug_limit < inspection.plug_limit {
    withdrawn =
      line.withdraw_jobs(edit state, id, cleared - plug_limit, in_force: inspection.plug_limit)
  }

  state.inspections.put(id, Inspection { ..inspection, plug_limit, limit_changed: signed })
  withdrawn
}

data NewLimit is Json { plug_limit: TubeCount }
data LimitView is Json { inspection: Flat<InspectionView>, withdrawn: List<Place> }

fn post_limit(engineer: Engineer, request: Request, id: Str, new: NewLimit) -> Response {
  claim before change_limit(_, inspection, plug_limit, _) {
    inspection == id and plug_limit == new.plug_limit
  }

  database.write(request, engineer.caller, (state, tx) => {
    access.check_engineer(tx)
    withdrawn = change_limit(edit state, id, new.plug_limit, access.signature(tx)).sorted()
    http.json_of(200, LimitView { inspection: Flat(inspections.view(state, id)), withdrawn })
  })
}
