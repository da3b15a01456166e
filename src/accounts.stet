// Accounts. Nobody signs up: the first admin comes from the settings, and adds the rest.
import json { Json }
import server/account
import server/http { Anyone, Created, NoLimit, Reply, Request, Response }
import server/members
import server/verbs { Verbs }
import ./access { Admin, Role, Technician }
import ./paging { Page, Paging }
import ./state { database }

pub fn add_routes(edit router: http.Router<Text>) {
  router.write("POST /logout", log_out)
  router.read("GET /people", list)
  router.write("DELETE /people/:id", disable)

  // Hashing a password needs a longer time limit.
  router.with(members.slow, group => {
    group.write("POST /login", log_in)
    group.write("POST /people", add_person)
    group.write("PUT /me/password", change_password)
  })
}

// The library adds the new session's `token`.
data LoginView is Json {
  id: Text,
  name: Text,
  role: Role,
  disabled: Bool,
  invited: Bool,
  guest: Bool,
  unconfirmed: Bool,
}

fn login_reply(member: members.Member) -> Response {
  members.Member { id, name, role, disabled, invited, guest, unconfirmed } = member
  view = LoginView { id, name, role: Role.of_rank(role), disabled, invited, guest, unconfirmed }
  http.json_of(200, view)
}

// server/members limits guessing itself.
fn log_in(_: Anyone<NoLimit>, request: Request) -> Response {
  members.log_in(
    request,
    members.login_in(request, "name"),
    database,
    (_, member) => login_reply(member),
  )
}

fn log_out(caller: Technician, request: Request) -> Response {
  members.log_out(request, caller, database)
}

data NewPerson is Json { name: Text, password: Text, role: Role }
data PersonView is Json { id: Text, name: Text, role: Role, is_disabled: Bool = false }

fn add_person(admin: Admin, request: Request, new: NewPerson) -> Response {
  hash = members.hash_password(new.password, database)
  database.write(request, admin, (_, tx) => {
    member = members.add_account(edit tx, new.name, hash, database)
    members.set_role(edit tx, member.id, new.role.rank, members.as_staff(admin), database)
    Created(PersonView { id: member.id, name: member.name, role: new.role }).respond()
  })
}

fn list(_: Technician, paging: Paging) -> Page<PersonView> {
  page = database.members().list(paging.from, paging.limit)
  items = page.items.map(member => PersonView {
    id: member.id,
    name: member.name,
    role: Role.of_rank(member.role),
    is_disabled: member.disabled,
  })

  Page { items, next: page.next }
}

// The account is kept, so that the readings and plugs that it signed still have a name.
fn disable(admin: Admin, request: Request, id: Str) -> Response {
  database.write(request, admin, (_, tx) => {
    // The library's permission for staff covers only lower roles, so this check takes its place.
    access.check_may_disable(tx, id)
    members.disable(edit tx, id, members.allowed_by_app(), database)
    http.empty(204)
  })
}

data PasswordChange is Json { old_password: account.Password, password: account.Password }

fn change_password(caller: Technician, request: Request, change: PasswordChange) -> Response {
  members.new_password(
    request,
    caller,
    change.old_password,
    change.password,
    database,
    (_, member) => login_reply(member),
  )
}
