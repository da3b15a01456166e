// A testing queue for a power station's condenser. NOTES.md lists what must always hold, and
// safeguards.stet holds every change to that.
import cores
import settings
import system
import server/auth
import server/config
import server/http
import server/members
import server/saved_state
import ./access { Role }
import ./accounts
import ./approvals
import ./follow_ups
import ./inspections
import ./plug_limits
import ./plugs
import ./queue
import ./readings
import ./reports
import ./retests
import ./sign_offs
import ./state { database }
import ./wear

// Whichever route confirms a plug, it's at the inspection, row, position and end that were sent.
claim before plugs.confirm(_, id, place, end, _) inside http.run_route {
  http.has_read<Text>(_, "id", id) called and any http.has_read<plugs.Plug>(_, _, sent) returned _ {
    place.row == sent.row and place.position == sent.position and end == sent.end
  }
}

// Whichever route disables an account, it leaves an admin: the one who sent it. The store refuses
// the write of someone who was disabled after it began, so two admins can't disable each other.
claim before members.disable(_, id, _, _) inside http.run_route {
  access.check_may_disable(_, id) returned _
}

fn add_routes(edit router: http.Router<Text>) {
  accounts.add_routes(edit router)
  inspections.add_routes(edit router)
  queue.add_routes(edit router)
  readings.add_routes(edit router)
  retests.add_routes(edit router)
  plugs.add_routes(edit router)
  approvals.add_routes(edit router)
  plug_limits.add_routes(edit router)
  reports.add_routes(edit router)
  sign_offs.add_routes(edit router)
  follow_ups.add_routes(edit router)
  wear.add_routes(edit router)
  router.health("/healthz", () => true)
}

fn sign_in(request: http.SignInRequest) -> auth.SignIn<Text> {
  members.identify_caller(request, database.members())
}

pub fn main() {
  system.private_file_modes()
  host = settings.host("HOST") else "127.0.0.1"
  port = settings.port("PORT") else 8080
  http_config = http.Config { max_body: 65_536, logged_params: ["id"], staff_role: Role.admin.rank }

  // Check the settings first, since opening the data may upgrade it, and that can't be undone.
  http_config.validate(host)
  with saved_state.Store = database.open() {
    members.add_admin_from_env("ADMIN_NAME", "ADMIN_PASSWORD", database, role: Role.admin.rank)
    cores.each(config.core_count(port), _ => {
      http.serve(
        host,
        port,
        http_config,
        sign_in,
        http.coded_errors,
        add_routes,
        store: database.upkeep(),
      )
    })
  }
}
