// The routes that load a condenser's layout and show it.
import json { Json }
import server/http { Created, Reply, Request, Response }
import server/verbs { Verbs }
import ./access { Engineer }
import ./state { database, Inspection, Name }

pub fn add_routes(edit router: http.Router<Text>) { router.write("POST /inspections", create) }

data NewInspection is Json { name: Name }
data InspectionView is Json { id: Text, name: Text }

fn create(engineer: Engineer, request: Request, new: NewInspection) -> Response {
  database.write(request, engineer.caller, (state, tx) => {
    id = tx.new_id()
    state.inspections.insert(id, Inspection { name: new.name })
    Created(InspectionView { id, name: new.name }).respond()
  })
}
