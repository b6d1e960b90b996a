// Logging in and out, and the admin's routes for accounts. Nobody can sign up by themselves.
import error
import json { Json }
import server/account
import server/http { Anyone, NoLimit, Request, Response, SignedIn }
import server/members
import server/verbs { Verbs }
import ./access { Admin, Role }
import ./paging { Page, Wanted }
import ./state { database }

pub fn add_routes(edit router: http.Router<Text>) {
  router.write("POST /logout", log_out)
  router.read("GET /staff", list)

  // These hash a password, so they get a longer time limit.
  router.with(members.slow, group => {
    group.write("POST /login", log_in)
    group.write("POST /password", change_password)
    group.write("POST /staff", add)
    group.write("PATCH /staff/:id", change)
  })
}

// Adds the founding admin whom ADMIN_NAME names, unless that name is already used.
pub fn add_founding_admin() {
  level = access.new_founding_level(database.members().list().items.map(member => member.role))
  members.add_admin_from_env("ADMIN_NAME", "ADMIN_PASSWORD", database, role: level)
}

// server/members limits guessing by itself.
fn log_in(_: Anyone<NoLimit>, request: Request) -> Response {
  login = members.login_in(request, "name")
  members.log_in(request, login, database, (_, member) => logged_in(member))
}

// This reply gives the role as its level, which is to be the same for both kinds of admin.
fn logged_in(member: members.Member) -> Response {
  members.Member { ..member, role: Role.of_level(member.role).level }.to_response()
}

fn log_out(caller: SignedIn<Text>, request: Request) -> Response {
  members.log_out(request, caller, database)
}

data Passwords is Json { password: account.Password, new_password: account.Password }

fn change_password(caller: SignedIn<Text>, request: Request, sent: Passwords) -> Response {
  members.new_password(request, caller, sent.password, sent.new_password, database, (_, member) => {
    logged_in(member)
  })
}

data AccountView is Json { id: Text, name: Text, role: Role, disabled: Bool }

fn view(member: members.Member) -> AccountView {
  role = Role.of_level(member.role)
  AccountView { id: member.id, name: member.name, role, disabled: member.disabled }
}

fn list(_: Admin, wanted: Wanted) -> Page<AccountView> {
  page = database.members().list(wanted.from, wanted.limit)
  Page { items: page.items.map(view), next: page.next }
}

data NewAccount is Json { name: Text, password: Text, role: Role }

fn add(admin: Admin, request: Request, new: NewAccount) -> Response {
  password = members.hash_password(new.password, database)
  database.write(request, admin, (_, tx) => {
    id = members.add_account(edit tx, new.name, password, database).id
    members.set_role(edit tx, id, new.role.level, members.as_staff(admin), database)
    http.json_of(201, view(error.found(tx.members.get(id))))
  })
}

data Changes is Json { role: Role?, disabled: Bool?, password: Text? }

fn change(admin: Admin, request: Request, id: Str, changes: Changes) -> Response {
  password = changes.password.map(text => members.hash_password(text, database))
  database.write(request, admin, (_, tx) => {
    _ = error.found(tx.members.get(id))
    permission = members.as_staff(admin)
    if password is some(hash) {
      members.set_password(edit tx, id, hash, permission, database)
    }

    if changes.disabled == true { members.disable(edit tx, id, permission, database) }
    if changes.disabled == false { members.enable(edit tx, id, permission, database) }

    // This comes last, since only a founding admin can edit an account that's become an admin.
    if changes.role is some(role) {
      members.set_role(edit tx, id, role.level, permission, database)
    }

    http.json_of(200, view(error.found(tx.members.get(id))))
  })
}
