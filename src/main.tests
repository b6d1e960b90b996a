// These tests run the real server on a simulated network, disk and clock, which starts on
// 2027-03-01.
import time { Date }
import server/access_test { Customer }
import server/request_search
import server/rules
import server/saved_state { Tx }
import server/scenarios { run_command, start }
import ./places { Place }
import ./scenes/countries { set_up_line, set_up_squares }
import ./scenes/steps {
  about, add_account, call, caterpillars, confirm, disable, hire, listed, log_in, numbered,
  of_each_cluster, outline, path_of, post_calls, put_problem, restart_as, scan, scan_for_rises,
  six_spellings,
}
import ./state {
  Call, Cluster, CropCount, Problem, Scan, Sighting, State, Summary, Track, Village, VillageCount,
}

with scenarios

const admin_settings = ["ADMIN_NAME=root", "ADMIN_PASSWORD=root password"]

pub fn with_server(scene: fn()) { scenarios.run(main, settings: admin_settings, scene) }

// Saves an admin, some calls and a scan, as a release from before there were founding admins did.
fn save_old_data() {
  with saved_state.Store = database.open() {
    members.add_admin_from_env_with("ADMIN_NAME", "ADMIN_PASSWORD", database, 3, (draft, _) => {
      add_old_calls(edit draft.state, edit draft.tx)
    })

    database.change(rules.no_caller(), (state, _) => finish_old_scan(edit state))
    database.close()
  }
}

fn with_old_data(scene: fn()) {
  scenarios.run(
    () => {
      if Env.args().is_empty() { return main() }
      save_old_data() catch e { panic("{e}") }
      0
    },
    autostart: false,
    settings: admin_settings,
    () => {
      expect run_command("old").exit_code == 0
      start([])
      scene()
    },
  )
}

test "an admin in older data is no founding admin, and can be shut out by one" {
  with_old_data(() => {
    root = log_in("root")
    _ = hire(root, "second", "admin")
    expect root.patch(path_of("second"), disable).status() == 403

    restart_as("chief")
    expect log_in("chief").patch(path_of("root"), `{"role":"adviser"}`).status() == 200
    expect root.get("/staff").status() == 403
  })
}

const old_place = Place { latitude: 0.0, longitude: 35.0 }
const old_scan = Scan { through: Date { year: 2026, month: 5, day: 1 }, seed: 1 }

// Adds the calls of the test above, as an older release stored them. It knew only the first
// spelling.
fn add_old_calls(edit state: State, edit tx: Tx) {
  state.villages.put("v0", Village { name: "Kiptere", place: old_place })
  for (problem, farms, day) in [
    ("blight", List.filled_by(20, n => "farm {n}"), Date { year: 2026, month: 3, day: 10 }),
    ("armyworm", ["+254712345678"] + six_spellings[1..], Date { year: 2026, month: 4, day: 29 }),
  ] {
    state.problems.put(problem, Problem { name: problem })
    for farm in farms {
      stored = Call { farm, village: "v0", crop: "maize", problem, day, posted_by: tx.user_id }
      state.calls.insert(tx.new_id(), stored)
    }
  }

  state.scans.insert(1, old_scan)
}

// Saves what that release found in them.
fn finish_old_scan(edit state: State) {
  cluster = Cluster {
    problem: "armyworm",
    center: old_place,
    radius_km: 0.0,
    weeks: 1,
    expected: 1.38,
    score: 14.05,
    matches: 0,
    villages: [VillageCount { id: "v0", cases: 6, calls: 6, earlier_cases: 0, earlier_calls: 20 }],
    crops: [CropCount { crop: "maize", cases: 6 }],
  }

  day = old_scan.through
  state.scans.put(1, Scan {
    ..old_scan,
    status: :done(Summary { calls: 26, episodes: 26, clusters: 1 }),
  })

  state.sightings.insert((1, 1), Sighting { number: 1, cluster })
  state.tracks.insert(1, Track { first_seen: day, last_seen: day, last_sighting: (1, 1) })
}

test "later scans match a farm's calls in older data, and a finished one stays as it was" {
  with_old_data(() => {
    admin = log_in("root")
    first = admin.get("/clusters?scan=1")
    expect first.int_at("scan.episodes") == 26 and first.int_at("items.0.cases") == 6
    expect first.int_at("items.0.other_crop_cases") == 0

    expect admin.post("/calls", call("712345678", "v0", "armyworm", "2026-04-30")).status() == 201
    expect scan(admin, "2026-05-01").json_at("scan")
      == `{"id":2,"through":"2026-05-01","seed":1,"status":"done","calls":27,"episodes":21,"clusters":0,"rises":0}`
    expect admin.get("/clusters?scan=1").body == first.body
  })
}

// The server with the routes that a scan needs, and a scanner that runs into trouble.
fn troubled_server(trouble: scanner.Trouble, bad_tries: Int) {
  with saved_state.Store = database.open() {
    accounts.add_founding_admin()
    http.serve(
      "127.0.0.1",
      scenarios.port,
      http.Config { staff_role: Role.admin.level },
      sign_in,
      http.coded_errors,
      router => {
        accounts.add_routes(edit router)
        catalog.add_routes(edit router)
        calls.add_routes(edit router)
        scans.add_routes(edit router)
        clusters.add_routes(edit router)
        rises.add_routes(edit router)
        router.background(() => scanner.run_with_trouble(trouble, bad_tries))
      },
      store: database.upkeep(),
    )
  }
}

pub fn with_troubled_server(trouble: scanner.Trouble, bad_tries: Int, scene: fn()) {
  scenarios.run(() => {
    troubled_server(trouble, bad_tries) catch e { panic("{e}") }
    0
  }, settings: admin_settings, scene)
}

test "a scan in older data never looked for rises, and says so" {
  with_old_data(() => {
    admin = log_in("root")
    for path in ["/scans", "/scans/1", "/clusters"] { expect not admin.get(path).contains("rises") }
    for path in ["/rises", "/rises?scan=1"] { expect admin.get(path).status() == 409 }
    expect admin.get("/clusters").json_at("items.0.in_season") == "false"
    expect admin.get("/problems").json_at("items.0.seasonal") == "false"
    expect scan_for_rises(admin).is_empty() and admin.get("/rises?scan=1").status() == 409
  })
}

test "a cluster in older data keeps its number as a season begins" {
  with_old_data(() => {
    admin = set_up_squares(numbered(1, 12))
    first = admin.get("/clusters?scan=1")
    put_problem(admin, "armyworm", seasonal: true)
    post_calls(admin, ["v0"], about("armyworm", 190))
    post_calls(admin, numbered(1, 12), about("armyworm", 20) + caterpillars(24, 80))

    second = scan(admin, "2026-05-01")
    expect second.int_at("scan.rises") == 1 and outline(second) == ["1 armyworm v0"]
    expect of_each_cluster(admin, "in_season") == ["true"]
    expect admin.get("/clusters?scan=1").body == first.body
    expect admin.get("/rises?scan=1").status() == 409
  })
}

test "a list of several days takes in a scan from older data" {
  with_old_data(() => {
    admin = log_in("root")
    first = admin.get("/clusters")
    expect admin.get("/clusters?days=7").body == first.body
    expect outline(scan(admin, "2026-05-07")).is_empty() and listed(admin, "days=6").is_empty()
    expect admin.get("/clusters?days=7").json_at("items") == first.json_at("items")
  })
}

// All staff share the line's data, so these two tests look only at roles and at people who've left.
// They find each route by themselves.
fn set_up_staff(name: Str) -> Customer {
  admin = set_up_line()
  coordinator = hire(admin, "{name}-coordinator", "coordinator")
  officer = hire(admin, "{name}-officer", "officer")
  adviser = hire(admin, "{name}-adviser", "adviser")
  leaver_id = add_account(admin, "{name}-leaver", "coordinator").text_at("id")
  leaver = log_in("{name}-leaver")
  expect admin.patch("/staff/{leaver_id}", `{"disabled":true}`).status() == 200

  post_calls(adviser, ["v0"], about("blight", 20), "2026-12-20")
  post_calls(adviser, ["v0"], about("armyworm", 10), "2027-03-01")
  expect adviser.post("/calls", call(name, "v0", "blight", "2027-03-01")).status() == 201
  expect confirm(officer, "v0", "armyworm", "2027-03-01").status() == 201
  _ = scan(coordinator, "2027-03-01")

  Customer {
    people: [coordinator, officer, adviser],
    staff: [admin],
    staff_only: ["/staff/*"],
    refused: [
      (officer, "PUT /*"),
      (officer, "/scans/*"),
      (officer, "/clusters/*"),
      (officer, "/rises"),
      (adviser, "PUT /*"),
      (adviser, "/scans/*"),
      (adviser, "/clusters/*"),
      (adviser, "/rises"),
      (adviser, "/confirmations/*"),
      (leaver, "/* except /login /healthz"),
    ],
  }
}

test "each route refuses strangers and the roles that it isn't for" {
  set_time_limit(5m)
  access_test.run(with_server, set_up_staff, [:shared("/*")])
}

test "no sequence of requests breaks a rule or causes a panic" (seed: request_search.Seed) {
  set_time_limit(5m)
  request_search.run(with_server, seed, set_up_staff)
}
