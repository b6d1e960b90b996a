// Data that an older release saved, before there were founding admins, rises or as many spellings
// of a phone number.
import time { Date }
import server/members
import server/rules
import server/saved_state { Tx }
import server/scenarios
import /src/samples
import /src/state {
  database, Call, Cluster, CropCount, Problem, Scan, Sighting, State, Summary, Track, Village,
}
import /src/main { with_server_after }
import ./countries { set_up_squares }
import ./steps {
  about, call, caterpillars, disable, hire, listed, log_in, numbered, of_each_cluster, outline,
  path_of, post_calls, put_problem, restart_as, scan, scan_for_rises, six_spellings,
}

with scenarios

const old_scan = Scan { through: Date { year: 2026, month: 5, day: 1 }, seed: 1 }

// Adds 20 farms' earlier calls, and six recent ones from one farm, as an older release stored them.
// It knew only the first spelling.
fn add_old_calls(edit state: State, edit tx: Tx) {
  state.villages.put("v0", Village { name: "Kiptere", place: samples.somewhere })
  for (problem, farms, day) in [
    ("blight", List.filled_by(20, n => "farm {n}"), Date { year: 2026, month: 3, day: 10 }),
    ("armyworm", ["+254712345678"] + six_spellings[1..], Date { year: 2026, month: 4, day: 29 }),
  ] {
    state.problems.put(problem, Problem { name: problem })
    for farm in farms {
      stored = Call { farm, village: "v0", crop: "maize", problem, day, posted_by: tx.user_id }
      state.calls.insert(tx.new_id(), stored)
    }
  }

  state.scans.insert(1, old_scan)
}

// Saves what that release found in them.
fn finish_old_scan(edit state: State) {
  cluster = Cluster {
    ..samples.cluster("armyworm", ["v0"], cases: 6),
    expected: 1.38,
    score: 14.05,
    crops: [CropCount { crop: "maize", cases: 6 }],
  }

  day = old_scan.through
  state.scans.put(1, Scan {
    ..old_scan,
    status: :done(Summary { calls: 26, episodes: 26, clusters: 1 }),
  })

  state.sightings.insert((1, 1), Sighting { number: 1, cluster })
  state.tracks.insert(1, Track { first_seen: day, last_seen: day, last_sighting: (1, 1) })
}

// Saves an admin, some calls and a scan, as a release from before there were founding admins did.
fn save_old_data() {
  with saved_state.Store = database.open() {
    members.add_admin_from_env_with("ADMIN_NAME", "ADMIN_PASSWORD", database, 3, (draft, _) => {
      add_old_calls(edit draft.state, edit draft.tx)
    })

    database.change(rules.no_caller(), (state, _) => finish_old_scan(edit state))
    database.close()
  }
}

fn with_old_data(scene: fn()) {
  with_server_after(() => save_old_data() catch e { panic("{e}") }, scene)
}

test "an admin in older data is no founding admin, and can be shut out by one" {
  with_old_data(() => {
    root = log_in("root")
    _ = hire(root, "second", "admin")
    expect root.patch(path_of("second"), disable).status() == 403

    restart_as("chief")
    expect log_in("chief").patch(path_of("root"), `{"role":"adviser"}`).status() == 200
    expect root.get("/staff").status() == 403
  })
}

test "later scans match a farm's calls in older data, and a finished one stays as it was" {
  with_old_data(() => {
    admin = log_in("root")
    first = admin.get("/clusters?scan=1")
    expect first.int_at("scan.episodes") == 26 and first.int_at("items.0.cases") == 6
    expect first.int_at("items.0.other_crop_cases") == 0

    expect admin.post("/calls", call("712345678", "v0", "armyworm", "2026-04-30")).status() == 201
    expect scan(admin, "2026-05-01").json_at("scan")
      == `{"id":2,"through":"2026-05-01","seed":1,"status":"done","calls":27,"episodes":21,"clusters":0,"rises":0}`
    expect admin.get("/clusters?scan=1").body == first.body
  })
}

test "a scan in older data never looked for rises, and says so" {
  with_old_data(() => {
    admin = log_in("root")
    for path in ["/scans", "/scans/1", "/clusters"] { expect not admin.get(path).contains("rises") }
    for path in ["/rises", "/rises?scan=1"] { expect admin.get(path).status() == 409 }
    expect admin.get("/clusters").json_at("items.0.in_season") == "false"
    expect admin.get("/problems").json_at("items.0.seasonal") == "false"
    expect scan_for_rises(admin).is_empty() and admin.get("/rises?scan=1").status() == 409
  })
}

test "a cluster in older data keeps its number as a season begins" {
  with_old_data(() => {
    admin = set_up_squares(numbered(1, 12))
    first = admin.get("/clusters?scan=1")
    put_problem(admin, "armyworm", seasonal: true)
    post_calls(admin, ["v0"], about("armyworm", 190))
    post_calls(admin, numbered(1, 12), about("armyworm", 20) + caterpillars(24, 80))

    second = scan(admin, "2026-05-01")
    expect second.int_at("scan.rises") == 1 and outline(second) == ["1 armyworm v0"]
    expect of_each_cluster(admin, "in_season") == ["true"]
    expect admin.get("/clusters?scan=1").body == first.body
    expect admin.get("/rises?scan=1").status() == 409
  })
}

test "a list of several days takes in a scan from older data" {
  with_old_data(() => {
    admin = log_in("root")
    first = admin.get("/clusters")
    expect admin.get("/clusters?days=7").body == first.body
    expect outline(scan(admin, "2026-05-07")).is_empty() and listed(admin, "days=6").is_empty()
    expect admin.get("/clusters?days=7").json_at("items") == first.json_at("items")
  })
}
