// These tests run the real server on a simulated network, disk and clock, which starts on
// 2027-03-01. This file has the ways to start it, and the tests that try every route. The other
// scenes are in src/scenes/, a file for each subject.
import server/access_test { Customer }
import server/request_search
import server/scenarios { run_command, start }
import ./scenes/countries { set_up_line }
import ./scenes/steps { about, add_account, call, confirm, hire, log_in, post_calls, scan }

with scenarios

const admin_settings = ["ADMIN_NAME=root", "ADMIN_PASSWORD=root password"]

pub fn with_server(scene: fn()) { scenarios.run(main, settings: admin_settings, scene) }

// Runs `save` as a command, and then starts the server on the data that it left.
pub fn with_server_after(save: concurrent fn(), scene: fn()) {
  scenarios.run(
    () => {
      if Env.args().is_empty() { return main() }
      save()
      0
    },
    autostart: false,
    settings: admin_settings,
    () => {
      expect run_command("save").exit_code == 0
      start([])
      scene()
    },
  )
}

// The server with the routes that a scan needs, and a scanner that runs into trouble.
fn troubled_server(trouble: scanner.Trouble, bad_tries: Int) {
  with saved_state.Store = database.open() {
    accounts.add_founding_admin()
    http.serve(
      "127.0.0.1",
      scenarios.port,
      http.Config { staff_role: Role.admin.level },
      sign_in,
      http.coded_errors,
      router => {
        accounts.add_routes(edit router)
        catalog.add_routes(edit router)
        calls.add_routes(edit router)
        scans.add_routes(edit router)
        clusters.add_routes(edit router)
        rises.add_routes(edit router)
        router.background(() => scanner.run_with_trouble(trouble, bad_tries))
      },
      store: database.upkeep(),
    )
  }
}

pub fn with_troubled_server(trouble: scanner.Trouble, bad_tries: Int, scene: fn()) {
  scenarios.run(() => {
    troubled_server(trouble, bad_tries) catch e { panic("{e}") }
    0
  }, settings: admin_settings, scene)
}

// All staff share the line's data, so these two tests look only at roles and at people who've left.
// They find each route by themselves.
fn set_up_staff(name: Str) -> Customer {
  admin = set_up_line()
  coordinator = hire(admin, "{name}-coordinator", "coordinator")
  officer = hire(admin, "{name}-officer", "officer")
  adviser = hire(admin, "{name}-adviser", "adviser")
  leaver_id = add_account(admin, "{name}-leaver", "coordinator").text_at("id")
  leaver = log_in("{name}-leaver")
  expect admin.patch("/staff/{leaver_id}", `{"disabled":true}`).status() == 200

  post_calls(adviser, ["v0"], about("blight", 20), "2026-12-20")
  post_calls(adviser, ["v0"], about("armyworm", 10), "2027-03-01")
  expect adviser.post("/calls", call(name, "v0", "blight", "2027-03-01")).status() == 201
  expect confirm(officer, "v0", "armyworm", "2027-03-01").status() == 201
  _ = scan(coordinator, "2027-03-01")

  Customer {
    people: [coordinator, officer, adviser],
    staff: [admin],
    staff_only: ["/staff/*"],
    refused: [
      (officer, "PUT /*"),
      (officer, "/scans/*"),
      (officer, "/clusters/*"),
      (officer, "/rises"),
      (adviser, "PUT /*"),
      (adviser, "/scans/*"),
      (adviser, "/clusters/*"),
      (adviser, "/rises"),
      (adviser, "/confirmations/*"),
      (leaver, "/* except /login /healthz"),
    ],
  }
}

test "each route refuses strangers and the roles that it isn't for" {
  set_time_limit(5m)
  access_test.run(with_server, set_up_staff, [:shared("/*")])
}

test "no sequence of requests breaks a rule or causes a panic" (seed: request_search.Seed) {
  set_time_limit(5m)
  request_search.run(with_server, seed, set_up_staff)
}
