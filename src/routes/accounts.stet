// Accounts and sessions. Nobody joins by themselves: the admin makes each account.
import error
import json { Json }
import server/account
import server/http { Anyone, Created, NoLimit, Reply, Request, Response, SignedIn, Staff }
import server/members
import server/verbs { Verbs }
import ../state { database, Role, State }

pub fn add_routes(edit router: http.Router<Text>) {
  router.write("POST /logout", log_out)
  router.read("GET /accounts", list)
  router.write("DELETE /accounts/:id", disable)

  // These hash a password, so they get a longer time limit.
  router.with(members.slow, group => {
    group.write("POST /login", log_in)
    group.write("POST /accounts", add)
    group.write("PUT /me/password", change_password)
  })
}

// server/members limits the rate of this itself.
fn log_in(_: Anyone<NoLimit>, request: Request) -> Response {
  members.log_in_by_name(request, database)
}

fn log_out(caller: SignedIn<Text>, request: Request) -> Response {
  members.log_out(request, caller, database)
}

data NewPassword is Json { old_password: account.Password, new_password: account.Password }

fn change_password(caller: SignedIn<Text>, request: Request, given: NewPassword) -> Response {
  members.new_password(
    request,
    caller,
    given.old_password,
    given.new_password,
    database,
    (_, member) => member.to_response(),
  )
}

// An admin has no `role` here.
data AccountView is Json { id: Text, name: Text, role: Role?, disabled: Bool }
data AccountList is Json { accounts: List<AccountView> }

fn view(state: State, member: members.Member) -> AccountView {
  AccountView {
    id: member.id,
    name: member.name,
    role: state.roles.get(member.id),
    disabled: member.disabled,
  }
}

fn list(_: Staff<Text>, request: Request) -> AccountList {
  everyone = database.members().list().items
  database.read(request, state => AccountList {
    accounts: everyone.map(member => view(state, member)),
  })
}

data NewAccount is Json { name: Text, password: Text, role: Role }

fn add(admin: Staff<Text>, request: Request, new: NewAccount) -> Response {
  password = members.hash_password(new.password, database)
  database.write(request, admin, (state, tx) => {
    if new.role is :publisher(id) and not state.publishers.has(id) {
      fail error.bad_request("there's no such publisher", code: "unknown_publisher")
    }

    member = members.add_account(edit tx, new.name, password, database).to_member()
    state.roles.insert(member.id, new.role)
    Created(view(state, member)).respond()
  })
}

fn disable(admin: Staff<Text>, request: Request, id: Str) -> Response {
  database.write(request, admin, (state, tx) => {
    if not state.roles.has(id) { fail error.not_found() }
    members.disable(edit tx, id, members.as_staff(admin), database)
    http.empty(204)
  })
}
