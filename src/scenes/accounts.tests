// Logging in, roles, and who may change or shut out an account.
import json
import random
import tasks
import server/scenarios { TestClient, anonymous }
import /src/access { Role }
import /src/main { with_server }
import ./steps { add_account, disable, hire, log_in, path_of, put_village, restart_as, try_log_in }

with scenarios

test "an admin gives people their roles, and can take them away" {
  with_server(() => {
    admin = log_in("root")
    path = "/staff/{add_account(admin, "amina", "adviser").text_at("id")}"
    amina = log_in("amina")
    expect add_account(admin, "amina", "officer").status() == 409
    expect add_account(amina, "baraka", "admin").status() == 403
    expect put_village(amina, "kiptere", 0.0).status() == 403

    expect admin.patch(path, `{"role":"coordinator"}`).text_at("role") == "coordinator"
    expect put_village(amina, "kiptere", 0.0).status() == 201
    expect admin.get("/staff").text_at("items.1.role") == "coordinator"

    expect admin.patch(path, `{"disabled":true}`).status() == 200
    expect put_village(amina, "kiptere", 0.0).status() == 401
    expect admin.patch(path, `{"disabled":false}`).status() == 200
    expect put_village(log_in("amina"), "kiptere", 0.0).status() == 200
  })
}

test "an admin who isn't a founding one can't change an admin's account, and nobody their own" {
  (by, name) = each(("dalia", "esther"), ("dalia", "root"), ("dalia", "dalia"), ("root", "root"))
  change = each(`{"role":"adviser"}`, `{"disabled":true}`, `{"password":"a stolen account"}`)
  with_server(() => {
    for hired in ["dalia", "esther"] { _ = hire(log_in("root"), hired, "admin") }
    expect log_in(by).patch(path_of(name), change).status() == 403
    expect log_in(name).get("/staff").status() == 200
  })
}

test "people can change their password, and an admin can replace a forgotten one" {
  with_server(() => {
    admin = log_in("root")
    path = "/staff/{add_account(admin, "amina", "adviser").text_at("id")}"
    change = `{"password":"amina password","new_password":"a secret of hers"}`
    expect log_in("amina").post("/password", change).status() == 200
    expect anonymous().post("/login", "name=amina&password=amina+password", :form).status() == 401

    expect admin.patch(path, `{"password":"amina password"}`).status() == 200
    expect log_in("amina").post("/logout", "").status() == 204
  })
}

test "a founding admin shuts out another admin, and is shut out by a later one" {
  with_server(() => {
    root = log_in("root")
    (second, third) = (hire(root, "second", "admin"), hire(root, "third", "admin"))
    (root_path, second_path) = (path_of("root"), path_of("second"))
    expect second.patch(path_of("third"), disable).status() == 403
    expect second.patch(root_path, disable).status() == 403
    expect root.patch(root_path, disable).status() == 403
    expect root.patch(second_path, disable).status() == 200
    expect second.get("/calls").status() == 401 and try_log_in("second").status() == 403

    restart_as("chief")
    staff = json.parse(root.get("/staff").body).at("items").items()
    expect staff.map(it => it.at("role").text()) == ["admin", "admin", "admin", "admin"]
    expect root.patch(path_of("chief"), `{"password":"a stolen account"}`).status() == 403
    expect log_in("chief").patch(root_path, disable).status() == 200

    restart_as("root")
    expect root.get("/calls").status() == 401 and try_log_in("root").status() == 403
    restart_as("third")
    expect third.patch(second_path, `{"disabled":false}`).status() == 403
  })
}

test "both kinds of admin are told the same role as they log in" {
  with_server(() => {
    _ = hire(log_in("root"), "second", "admin")
    for name in ["root", "second"] {
      expect try_log_in(name).int_at("role") == 3
      change = json.object().put("password", "{name} password").put("new_password", "a new secret")
      expect log_in(name).post("/password", change.finish()).int_at("role") == 3
    }
  })
}

test "an admin's change is saved before they're shut out, or not at all" {
  change = each(disable, `{"role":"adviser"}`)
  with_server(() => {
    root = log_in("root")
    (leaver, path) = (hire(root, "leaver", "admin"), path_of("leaver"))
    replies = simulate(only: [], () => tasks.map_index(2, n => {
      if n == 1 { return add_account(leaver, "friend", "admin") }
      expect root.patch(path, change).status() == 200
      root.get("/staff")
    }))

    expect replies[0].contains("friend") == (replies[1].status() == 201)
    expect root.get("/staff").body == replies[0].body
  })
}

type AccountChange = role(Role) | disabled(Bool) | password

fn AccountChange.body(self, new_password: Str) -> Text {
  match self {
    :role(role) => json.object().put("role", role.name).finish()
    :disabled(disabled) => json.object().put("disabled", disabled).finish()
    :password => json.object().put("password", new_password).finish()
  }
}

// A plain model of an account. `founded` is the step that made it a founding admin.
data Account {
  name: Text,
  path: Text,
  client: TestClient,
  role: Role,
  founded: Int?,
  disabled: Bool = false,
}

fn new_account(name: Str, role: Role, founded: Int?) -> Account {
  Account { name, path: path_of(name), client: log_in(name), role, founded }
}

fn Account.may_change(self, other: Account) -> Bool {
  if @role is not :admin or @name == other.name { return false }
  founded = @founded else return other.role is not :admin
  not (other.founded is some(later) and later > founded)
}

// Has `by` try a change, and checks the answer and what the account can do afterward.
fn try_change(by: Account, edit account: Account, change: AccountChange) {
  status = by.client.patch(account.path, change.body("{account.name} password")).status()
  expect status == if by.disabled { 401 } else if by.may_change(account) { 200 } else { 403 }
  if status == 200 {
    match change {
      :role(role) => account = Account { ..account, role, founded: none }
      :disabled(disabled) => account.disabled = disabled
      :password => expect account.client.get("/calls").status() == 401
    }

    if not account.disabled { account.client = log_in(account.name) }
  }

  expect account.client.get("/staff").status()
    == if account.disabled { 401 } else if account.role is :admin { 200 } else { 403 }
}

test "whoever runs the server can shut out any account, whatever the staff have done" (seed: u32) {
  with_server(() => {
    var rng = random.new(seed), accounts: List<Account> = [new_account("root", :admin, founded: 0)]
    for step in 1..=20 {
      (by, at) = (accounts[rng.below(accounts.size)], rng.below(accounts.size))
      role: Role = if rng.chance(0.7) { :admin } else { Role.all[rng.below(Role.all.size)] }
      changes: List<AccountChange> = [:role(role), :disabled(rng.chance(0.5)), :password]
      match rng.below(8) {
        0 => restart_as(by.name)
        1 => {
          restart_as("founder{step}")
          accounts.push(new_account("founder{step}", :admin, founded: step))
        }
        2 | 3 => if add_account(by.client, "hired{step}", role.name).status() == 201 {
          accounts.push(new_account("hired{step}", role, founded: none))
        }
        else => try_change(by, edit accounts[at], changes[rng.below(changes.size)])
      }
    }

    restart_as("last")
    last = log_in("last")
    for account in accounts {
      expect last.patch(account.path, disable).status() == 200
      expect account.client.get("/calls").status() == 401
      expect try_log_in(account.name).status() == 403
    }
  })
}
