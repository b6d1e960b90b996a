// These tests run the real server on a simulated network, disk and clock, which starts on
// 2027-03-01.
import json
import tasks
import time { Date }
import server/access_test { Customer }
import server/request_search
import server/rules
import server/saved_state { Tx }
import server/scenarios { Reply, TestClient, kill, run_command, start, wait }
import ./places { Place }
import ./scenes/countries {
  set_up_kiptere, set_up_line, set_up_small_outbreak, set_up_squares, square_longitude,
}
import ./scenes/steps {
  about, add_account, call, caterpillars, confirm, disable, hire, log_in, numbered, of_each_cluster,
  outline, path_of, post_calls, put_problem, put_village, restart_as, scan, scan_for_rises,
  six_spellings,
}
import ./state {
  Call, Cluster, CropCount, Problem, Scan, Sighting, State, Summary, Track, Village, VillageCount,
}

with scenarios

const admin_settings = ["ADMIN_NAME=root", "ADMIN_PASSWORD=root password"]

pub fn with_server(scene: fn()) { scenarios.run(main, settings: admin_settings, scene) }

// Saves an admin, some calls and a scan, as a release from before there were founding admins did.
fn save_old_data() {
  with saved_state.Store = database.open() {
    members.add_admin_from_env_with("ADMIN_NAME", "ADMIN_PASSWORD", database, 3, (draft, _) => {
      add_old_calls(edit draft.state, edit draft.tx)
    })

    database.change(rules.no_caller(), (state, _) => finish_old_scan(edit state))
    database.close()
  }
}

fn with_old_data(scene: fn()) {
  scenarios.run(
    () => {
      if Env.args().is_empty() { return main() }
      save_old_data() catch e { panic("{e}") }
      0
    },
    autostart: false,
    settings: admin_settings,
    () => {
      expect run_command("old").exit_code == 0
      start([])
      scene()
    },
  )
}

test "an admin in older data is no founding admin, and can be shut out by one" {
  with_old_data(() => {
    root = log_in("root")
    _ = hire(root, "second", "admin")
    expect root.patch(path_of("second"), disable).status() == 403

    restart_as("chief")
    expect log_in("chief").patch(path_of("root"), `{"role":"adviser"}`).status() == 200
    expect root.get("/staff").status() == 403
  })
}

const old_place = Place { latitude: 0.0, longitude: 35.0 }
const old_scan = Scan { through: Date { year: 2026, month: 5, day: 1 }, seed: 1 }

// Adds the calls of the test above, as an older release stored them. It knew only the first
// spelling.
fn add_old_calls(edit state: State, edit tx: Tx) {
  state.villages.put("v0", Village { name: "Kiptere", place: old_place })
  for (problem, farms, day) in [
    ("blight", List.filled_by(20, n => "farm {n}"), Date { year: 2026, month: 3, day: 10 }),
    ("armyworm", ["+254712345678"] + six_spellings[1..], Date { year: 2026, month: 4, day: 29 }),
  ] {
    state.problems.put(problem, Problem { name: problem })
    for farm in farms {
      stored = Call { farm, village: "v0", crop: "maize", problem, day, posted_by: tx.user_id }
      state.calls.insert(tx.new_id(), stored)
    }
  }

  state.scans.insert(1, old_scan)
}

// Saves what that release found in them.
fn finish_old_scan(edit state: State) {
  cluster = Cluster {
    problem: "armyworm",
    center: old_place,
    radius_km: 0.0,
    weeks: 1,
    expected: 1.38,
    score: 14.05,
    matches: 0,
    villages: [VillageCount { id: "v0", cases: 6, calls: 6, earlier_cases: 0, earlier_calls: 20 }],
    crops: [CropCount { crop: "maize", cases: 6 }],
  }

  day = old_scan.through
  state.scans.put(1, Scan {
    ..old_scan,
    status: :done(Summary { calls: 26, episodes: 26, clusters: 1 }),
  })

  state.sightings.insert((1, 1), Sighting { number: 1, cluster })
  state.tracks.insert(1, Track { first_seen: day, last_seen: day, last_sighting: (1, 1) })
}

test "later scans match a farm's calls in older data, and a finished one stays as it was" {
  with_old_data(() => {
    admin = log_in("root")
    first = admin.get("/clusters?scan=1")
    expect first.int_at("scan.episodes") == 26 and first.int_at("items.0.cases") == 6
    expect first.int_at("items.0.other_crop_cases") == 0

    expect admin.post("/calls", call("712345678", "v0", "armyworm", "2026-04-30")).status() == 201
    expect scan(admin, "2026-05-01").json_at("scan")
      == `{"id":2,"through":"2026-05-01","seed":1,"status":"done","calls":27,"episodes":21,"clusters":0,"rises":0}`
    expect admin.get("/clusters?scan=1").body == first.body
  })
}

test "a quiet village's cluster shows its own calls, and what was expected with its neighbors'" {
  with_server(() => {
    admin = set_up_line(with_history: ["v1", "v2"])
    post_calls(admin, ["v0"], about("blight", 1), "2026-12-20")
    post_calls(admin, ["v0"], about("armyworm", 30), "2027-02-27")
    report = scan(admin, "2027-03-01")
    expect report.json_at("items.0.villages")
      == `[{"id":"v0","name":"v0","cases":30,"calls":30,"earlier_cases":0,"earlier_calls":1,"confirmed":0,"not_found":0}]`

    // It borrows 20 calls with 2 cases, and 9 with 1. So this is 30 × (30 + 3) / (30 + 30).
    expect report.json_at("items.0.expected") == "16.5"
  })
}

// The server with the routes that a scan needs, and a scanner that runs into trouble.
fn troubled_server(trouble: scanner.Trouble, bad_tries: Int) {
  with saved_state.Store = database.open() {
    accounts.add_founding_admin()
    http.serve(
      "127.0.0.1",
      scenarios.port,
      http.Config { staff_role: Role.admin.level },
      sign_in,
      http.coded_errors,
      router => {
        accounts.add_routes(edit router)
        catalog.add_routes(edit router)
        calls.add_routes(edit router)
        scans.add_routes(edit router)
        clusters.add_routes(edit router)
        rises.add_routes(edit router)
        router.background(() => scanner.run_with_trouble(trouble, bad_tries))
      },
      store: database.upkeep(),
    )
  }
}

pub fn with_troubled_server(trouble: scanner.Trouble, bad_tries: Int, scene: fn()) {
  scenarios.run(() => {
    troubled_server(trouble, bad_tries) catch e { panic("{e}") }
    0
  }, settings: admin_settings, scene)
}

test "a scan in older data never looked for rises, and says so" {
  with_old_data(() => {
    admin = log_in("root")
    for path in ["/scans", "/scans/1", "/clusters"] { expect not admin.get(path).contains("rises") }
    for path in ["/rises", "/rises?scan=1"] { expect admin.get(path).status() == 409 }
    expect admin.get("/clusters").json_at("items.0.in_season") == "false"
    expect admin.get("/problems").json_at("items.0.seasonal") == "false"
    expect scan_for_rises(admin).is_empty() and admin.get("/rises?scan=1").status() == 409
  })
}

test "a rise is allowed for once its problem is seasonal, and the clusters that it explains fade" {
  with_server(() => {
    admin = set_up_squares(numbered(1, 12))
    put_problem(admin, "caterpillar", seasonal: false)
    post_calls(admin, numbered(1, 12), caterpillars(60, 100))
    first = scan(admin, "2026-05-01")
    listed = admin.get("/rises")
    expect first.int_at("scan.rises") == 1
      and listed.json_at("items")
        == `[{"problem":"caterpillar","since":"2026-04-25","squares":12,"risen":12,"cases":720,"usual":360,"allowed_for":false}]`
    expect of_each_cluster(admin, "expected") == List.filled(12, "45")
    expect of_each_cluster(admin, "in_season") == List.filled(12, "false")

    put_problem(admin, "caterpillar", seasonal: true)
    expect admin.put("/problems/caterpillar", `{"name":"Caterpillars"}`).status() == 200
    expect outline(scan(admin, "2026-05-01")).is_empty()
    expect admin.get("/rises").json_at("items") == listed.json_at("items").replace("false", "true")
    expect admin.get("/clusters/1").text_at("status") == "faded"
    expect admin.get("/clusters?scan=1").body == first.body
    expect admin.get("/rises?scan=1").body == listed.body
    expect hire(admin, "baraka", "officer").get("/rises").status() == 403
  })
}

test "outbreaks stand out from a season, and a huge one doesn't hide another" {
  with_server(() => {
    admin = set_up_squares(numbered(1, 12))
    post_calls(admin, ["v1"], caterpillars(190, 200))
    post_calls(admin, ["v2"], caterpillars(5_000, 5_040))
    post_calls(admin, numbered(3, 12), caterpillars(60, 100))
    expect scan_for_rises(admin) == ["caterpillar since 2026-04-25 in 12 of 12: 5790 for 1872"]
    expect outline(admin.get("/clusters")) == ["1 caterpillar v2", "2 caterpillar v1"]
    expect of_each_cluster(admin, "in_season") == ["true", "true"]

    // v2 is left out and v1 pulls by 3 calls, so other problems keep (400 - 3) / 700 of their
    // share. That adds 76 cases to v1's past, so this is 200 × (220 + 76) / (300 + 76).
    expect of_each_cluster(admin, "expected")[1] == "157.45"
  })
}

// Gives v1 to v8 a season of 60 calls in 100. In the latest week, the first `single` of them make
// just one call, about caterpillars.
fn post_season_with_single_calls(admin: TestClient, single: Int) {
  post_calls(admin, numbered(1, 8), caterpillars(60, 100), "2026-04-20")
  post_calls(admin, numbered(1, single), caterpillars(1, 1))
  post_calls(admin, numbered(single + 1, 8), caterpillars(60, 100))
}

test "a few single calls elsewhere don't hide an outbreak in a season" {
  (village, cases, found) = each(
    ("q", 500, ["1 caterpillar q"]),
    ("q", 300, List<Text>()),
    ("v8", 500, ["1 caterpillar v8"]),
  )

  with_server(() => {
    admin = set_up_squares(numbered(1, 8))
    post_season_with_single_calls(admin, 4)
    if village == "q" {
      expect put_village(admin, "q", 0.11, square_longitude(8)).status() == 201
      post_calls(admin, ["q"], caterpillars(0, 1), "2026-03-10")
    }

    post_calls(admin, [village], caterpillars(cases, 500))
    expect outline(scan(admin, "2026-05-01")) == found
    expect admin.get("/rises").json_at("items.0.allowed_for") == "true"
    expect of_each_cluster(admin, "in_season") == List.filled(found.size, "true")
  })
}

test "a huge outbreak in a season hides neither itself nor another, beside a few single calls" {
  with_server(() => {
    admin = set_up_squares(numbered(1, 8))
    post_season_with_single_calls(admin, 3)
    expect put_village(admin, "v9", 0.1, square_longitude(9)).status() == 201
    post_calls(admin, ["v9"], caterpillars(6, 20), "2026-03-10")
    post_calls(admin, ["v9"], caterpillars(190, 200))
    first = scan(admin, "2026-05-01")
    expect outline(first) == ["1 caterpillar v9"]

    post_calls(admin, ["v8"], caterpillars(5_000, 5_000))
    second = scan(admin, "2026-05-01")
    expect outline(second) == ["2 caterpillar v8", "1 caterpillar v9"]
    before = json.parse(first.json_at("items.0")).at("expected").float()
    expect (json.parse(second.json_at("items.1")).at("expected").float() - before).abs() <= 1.0
  })
}

test "two seasons at once are two rises and no cluster, and an outbreak stands out from them" {
  outbreaks = each(List<Text>(), ["v1"], ["v7"])
  with_server(() => {
    admin = log_in("root")
    for id in ["caterpillar", "aphid", "blight"] {
      put_problem(admin, id, seasonal: id != "blight")
    }

    for n in 1..=8 {
      expect put_village(admin, "v{n}", 0.1, square_longitude(n)).status() == 201
      usual: Size = if n <= 6 { 60 } else { 0 }
      for (more, day) in [(0, "2026-03-10"), (200, "2026-04-29")] {
        post_calls(admin, ["v{n}"], caterpillars(usual + more, 160 + more), day)
        post_calls(admin, ["v{n}"], about("aphid", 40 + more), day)
      }
    }

    post_calls(admin, outbreaks, about("caterpillar", 600))
    expect outline(scan(admin, "2026-05-01")) == outbreaks.map(id => "1 caterpillar {id}")
    rises = json.parse(admin.get("/rises").body).at("items").items()
    expect rises.map(rise => rise.at("allowed_for").bool()) == [true, true]
  })
}

test "a season that began three weeks ago is allowed for in each of them" {
  with_server(() => {
    admin = set_up_squares(numbered(1, 12))
    for day in ["2026-04-15", "2026-04-29"] {
      post_calls(admin, numbered(1, 12), caterpillars(60, 100), day)
    }

    expect scan_for_rises(admin) == ["caterpillar since 2026-04-11 in 12 of 12: 1440 for 720"]
    expect outline(admin.get("/clusters")).is_empty()
  })
}

test "a season is allowed for in a quiet village too" {
  (cases, calls, found) = each((60, 100, List<Text>()), (200, 200, ["1 caterpillar q"]))
  with_server(() => {
    admin = set_up_squares(numbered(1, 12))
    post_calls(admin, numbered(1, 12), caterpillars(60, 100))
    expect put_village(admin, "q", 0.11, square_longitude(1)).status() == 201
    post_calls(admin, ["q"], caterpillars(0, 1), "2026-03-10")
    post_calls(admin, ["q"], caterpillars(cases, calls))
    expect outline(scan(admin, "2026-05-01")) == found
    expect of_each_cluster(admin, "in_season") == List.filled(found.size, "true")
  })
}

test "a cluster in older data keeps its number as a season begins" {
  with_old_data(() => {
    admin = set_up_squares(numbered(1, 12))
    first = admin.get("/clusters?scan=1")
    put_problem(admin, "armyworm", seasonal: true)
    post_calls(admin, ["v0"], about("armyworm", 190))
    post_calls(admin, numbered(1, 12), about("armyworm", 20) + caterpillars(24, 80))

    second = scan(admin, "2026-05-01")
    expect second.int_at("scan.rises") == 1 and outline(second) == ["1 armyworm v0"]
    expect of_each_cluster(admin, "in_season") == ["true"]
    expect admin.get("/clusters?scan=1").body == first.body
    expect admin.get("/rises?scan=1").status() == 409
  })
}

test "a quiet village's outbreak is still reported after a radio show brings it 200 other calls" {
  with_server(() => {
    admin = set_up_kiptere(earlier: 20)
    post_calls(admin, ["v0"], caterpillars(0, 1), "2026-03-10")
    post_calls(admin, ["v0"], about("locust", 30))
    expect outline(scan(admin, "2026-05-01")) == ["1 locust v0"]

    post_calls(admin, ["v0"], caterpillars(60, 200))
    for seed in 1..=5 {
      report = scan(admin, "2026-05-01", seed)
      expect outline(report) == ["1 locust v0"] and report.int_at("items.0.cases") == 30
    }
  })
}

test "a quiet village can have two outbreaks at once, and its radio show alone is none" {
  (locusts, cases, calls, found) =
    each((30, 210, 210, ["1 caterpillar v0", "2 locust v0"]), (0, 60, 200, List<Text>()))

  with_server(() => {
    admin = set_up_kiptere(earlier: 20)
    post_calls(admin, ["v0"], caterpillars(0, 1), "2026-03-10")
    post_calls(admin, ["v0"], about("locust", locusts) + caterpillars(cases, calls))
    expect outline(scan(admin, "2026-05-01")) == found
  })
}

test "busy neighbors show a quiet village's outbreak among 1,000 other calls" {
  with_server(() => {
    admin = set_up_kiptere(earlier: 1_000)
    post_calls(admin, ["v0"], caterpillars(0, 1), "2026-03-10")
    post_calls(admin, ["v0"], about("locust", 30) + caterpillars(300, 1_000))
    report = scan(admin, "2026-05-01")
    expect outline(report) == ["1 locust v0"] and report.int_at("items.0.cases") == 30
  })
}

test "busy neighbors don't make an outbreak of a quiet village's own mix" {
  with_server(() => {
    admin = set_up_kiptere(earlier: 1_000)
    for (times, day) in [(1, "2026-03-10"), (30, "2026-04-29")] {
      post_calls(admin, ["v0"], about("locust", times) + about("blight", 7 * times), day)
    }

    expect outline(scan(admin, "2026-05-01")).is_empty()
  })
}

// Describes each of a list's clusters by its number, and the scan and rank that it's shown with.
fn sightings_in(reply: Reply) -> List<Text> {
  json.parse(reply.body).at("items").items().map(it => {
    "{it.at("id").int()} as {it.at("scan").int()}.{it.at("rank").int()}"
  })
}

fn listed(client: TestClient, query: Str) -> List<Text> {
  sightings_in(client.get("/clusters?{query}"))
}

// Follows `next` to the end of a list.
fn pages(client: TestClient, query: Str) -> List<List<Text>> {
  var found = List<List<Text>>(), from = ""
  loop {
    page = client.get("/clusters?{query}&from={from}")
    found.push(sightings_in(page))
    if page.json_at("next") == "null" { return found }
    from = page.text_at("next")
  }
}

// Scans 1 and 2 report clusters 1 and 2, and scan 3 reports 2 and 3.
fn run_three_scans(admin: TestClient) {
  post_calls(admin, ["a"], caterpillars(60, 100), "2026-04-20")
  expect outline(scan(admin, "2026-04-20")) == ["1 caterpillar a"]
  post_calls(admin, ["a"], caterpillars(0, 100), "2026-04-20")
  post_calls(admin, ["b"], caterpillars(90, 100), "2026-04-22")
  expect outline(scan(admin, "2026-04-22")) == ["2 caterpillar b"]
  expect listed(admin, "days=2") == ["2 as 2.1"]
  both = admin.get("/clusters?days=3")
  expect sightings_in(both) == ["2 as 2.1", "1 as 1.1"] and both.int_at("scan.id") == 2
  expect ["through", "cases", "calls", "expected"].map(field => both.json_at("items.1.{field}"))
    == [`"2026-04-20"`, "60", "100", "45"]

  post_calls(admin, ["b"], caterpillars(90, 100), "2026-04-23")
  post_calls(admin, ["c"], caterpillars(0, 100), "2026-04-23")
  expect outline(scan(admin, "2026-04-23")) == ["2 caterpillar b", "3 blight c"]
}

test "a list of several days has each cluster as its last scan showed it" {
  with_server(() => {
    admin = set_up_squares(["a", "b", "c"])
    expect admin.get("/clusters?days=7").status() == 409
    run_three_scans(admin)
    expect listed(admin, "days=7") == ["2 as 3.1", "3 as 3.2", "1 as 1.1"]
    expect admin.get("/clusters?days=7").int_at("items.0.cases") == 180
    expect listed(admin, "days=7&problem=caterpillar") == ["2 as 3.1", "1 as 1.1"]
    expect listed(admin, "days=7&problem=blight") == ["3 as 3.2"]
    expect pages(admin, "days=7&limit=1") == [["2 as 3.1"], ["3 as 3.2"], ["1 as 1.1"]]
    expect pages(admin, "days=7&limit=2") == [["2 as 3.1", "3 as 3.2"], ["1 as 1.1"]]
    expect listed(admin, "scan=2&days=7") == ["2 as 2.1", "1 as 1.1"]
    expect admin.get("/clusters?scan=2&days=7").int_at("items.0.cases") == 90
    expect listed(admin, "scan=1&days=28") == ["1 as 1.1"]

    post_calls(admin, ["b"], caterpillars(0, 400), "2026-04-22")
    expect outline(scan(admin, "2026-04-23")) == ["3 blight c"]
    expect listed(admin, "") == ["3 as 4.1"]
    expect listed(admin, "days=1") == ["3 as 4.1", "2 as 3.1"]
    expect listed(admin, "days=7") == ["3 as 4.1", "2 as 3.1", "1 as 1.1"]
    fourth = admin.get("/clusters?days=7")

    post_calls(admin, ["a"], caterpillars(100, 100), "2026-04-24")
    expect outline(scan(admin, "2026-04-24")) == ["3 blight c", "1 caterpillar a"]
    fifth = admin.get("/clusters?days=7")
    expect sightings_in(fifth) == ["3 as 5.1", "1 as 5.2", "2 as 3.1"]
    expect fifth.int_at("items.1.cases") == 160 and fifth.int_at("items.1.calls") == 300
    expect admin.get("/clusters?scan=4&days=7").body == fourth.body
    expect fourth.int_at("items.2.cases") == 60

    kill()
    start([])
    expect admin.get("/clusters?days=7").body == fifth.body
    expect admin.get("/clusters?scan=4&days=7").body == fourth.body
  })
}

test "`days` is from 1 to 28, changes no other failure, and means nothing to other routes" {
  with_server(() => {
    admin = set_up_small_outbreak()
    _ = scan(admin, "2027-03-01")
    for days in ["0", "29", "x", "", "-1", "1.5", "99999999999999999999"] {
      refused = admin.get("/clusters?days={days}")
      expect refused.status() == 400 and refused.text_at("field") == "days"
      for path in ["/rises", "/clusters/1"] {
        expect admin.get("{path}?days={days}").body == admin.get(path).body
      }
    }

    for (query, status) in [
      ("scan=99", 404),
      ("problem=mites", 400),
      ("limit=0", 400),
      ("scan=", 200),
    ] {
      expect admin.get("/clusters?days=7&{query}").status() == status
    }

    expect hire(admin, "baraka", "officer").get("/clusters?days=7").status() == 403
  })
}

test "later pages stay with the first page's scan, though another finishes as they're read" {
  with_server(() => {
    admin = set_up_small_outbreak()
    expect put_village(admin, "v1", 2.0).status() == 201
    post_calls(admin, ["v1"], about("blight", 10), "2026-12-20")
    post_calls(admin, ["v1"], about("armyworm", 5), "2027-02-27")
    expect outline(scan(admin, "2027-03-01")) == ["1 armyworm v1", "2 armyworm v0"]
    next = admin.get("/clusters?days=7&limit=1").text_at("next")

    // The next scan ranks them the other way round.
    post_calls(admin, ["v0"], about("armyworm", 4), "2027-02-28")
    simulate(only: [], () => {
      _ = tasks.map_index(2, n => {
        if n == 0 {
          expect admin.post("/scans", `{}`).status() == 202
        } else {
          expect pages(admin, "days=7&limit=1") is [["1 as 1.1"], ["2 as 1.2"]]
            | [["2 as 2.1"], ["1 as 2.2"]]
        }
      })
    })

    wait(1m)
    expect listed(admin, "days=7") == ["2 as 2.1", "1 as 2.2"]
    rest = admin.get("/clusters?days=7&from={next}")
    expect sightings_in(rest) == ["2 as 1.2"] and rest.int_at("scan.id") == 1
  })
}

test "a cursor that isn't from that list of days gets its first page" {
  with_server(() => {
    admin = set_up_squares(["a", "b", "c"])
    run_three_scans(admin)
    first = admin.get("/clusters?days=7")
    for from in ["x", ".", "2", "3.x", "99.x", admin.get("/clusters?limit=1").text_at("next")] {
      expect admin.get("/clusters?days=7&from={from}").body == first.body
    }

    next = admin.get("/clusters?days=7&limit=2").text_at("next")
    expect listed(admin, "scan=3&days=7&from={next}") == ["1 as 1.1"]
    expect listed(admin, "scan=2&days=7&from={next}") == ["2 as 2.1", "1 as 1.1"]
    expect listed(admin, "from={next}") == ["2 as 3.1", "3 as 3.2"]
  })
}

test "a list of several days takes in a scan from older data" {
  with_old_data(() => {
    admin = log_in("root")
    first = admin.get("/clusters")
    expect admin.get("/clusters?days=7").body == first.body
    expect outline(scan(admin, "2026-05-07")).is_empty() and listed(admin, "days=6").is_empty()
    expect admin.get("/clusters?days=7").json_at("items") == first.json_at("items")
  })
}

test "a list of several days has no village twice for one problem, though clusters have merged" {
  with_server(() => {
    admin = set_up_line(with_history: ["v0", "v4", "v9"])
    post_calls(admin, ["v0"], about("armyworm", 12), "2027-02-20")
    post_calls(admin, ["v9"], about("armyworm", 10), "2027-02-20")
    expect put_village(admin, "v9", 2.0).status() == 200
    expect outline(scan(admin, "2027-02-21")) == ["1 armyworm v0", "2 armyworm v9"]

    expect put_village(admin, "v9", 0.01).status() == 200
    expect outline(scan(admin, "2027-02-22")) == ["1 armyworm v0 v9"]
    expect pages(admin, "days=7&limit=1") == [["1 as 2.1"]]
    expect listed(admin, "scan=1&days=7") == ["1 as 1.1", "2 as 1.2"]

    // Once cluster 1 has left v9, nothing that's listed has cluster 2's village.
    post_calls(admin, ["v9"], about("blight", 200), "2027-02-22")
    expect outline(scan(admin, "2027-02-22")) == ["1 armyworm v0"]
    expect listed(admin, "days=7") == ["1 as 3.1", "2 as 1.2"]
  })
}

test "a list of several days may have one village for two problems" {
  with_server(() => {
    admin = set_up_squares(["a", "b", "c"])
    post_calls(admin, ["a"], caterpillars(60, 100), "2026-04-20")
    expect outline(scan(admin, "2026-04-20")) == ["1 caterpillar a"]
    post_calls(admin, ["a"], caterpillars(0, 400), "2026-04-21")
    expect outline(scan(admin, "2026-04-21")) == ["2 blight a"]
    expect listed(admin, "days=2") == ["2 as 2.1", "1 as 1.1"]
  })
}

// All staff share the line's data, so these two tests look only at roles and at people who've left.
// They find each route by themselves.
fn set_up_staff(name: Str) -> Customer {
  admin = set_up_line()
  coordinator = hire(admin, "{name}-coordinator", "coordinator")
  officer = hire(admin, "{name}-officer", "officer")
  adviser = hire(admin, "{name}-adviser", "adviser")
  leaver_id = add_account(admin, "{name}-leaver", "coordinator").text_at("id")
  leaver = log_in("{name}-leaver")
  expect admin.patch("/staff/{leaver_id}", `{"disabled":true}`).status() == 200

  post_calls(adviser, ["v0"], about("blight", 20), "2026-12-20")
  post_calls(adviser, ["v0"], about("armyworm", 10), "2027-03-01")
  expect adviser.post("/calls", call(name, "v0", "blight", "2027-03-01")).status() == 201
  expect confirm(officer, "v0", "armyworm", "2027-03-01").status() == 201
  _ = scan(coordinator, "2027-03-01")

  Customer {
    people: [coordinator, officer, adviser],
    staff: [admin],
    staff_only: ["/staff/*"],
    refused: [
      (officer, "PUT /*"),
      (officer, "/scans/*"),
      (officer, "/clusters/*"),
      (officer, "/rises"),
      (adviser, "PUT /*"),
      (adviser, "/scans/*"),
      (adviser, "/clusters/*"),
      (adviser, "/rises"),
      (adviser, "/confirmations/*"),
      (leaver, "/* except /login /healthz"),
    ],
  }
}

test "each route refuses strangers and the roles that it isn't for" {
  set_time_limit(5m)
  access_test.run(with_server, set_up_staff, [:shared("/*")])
}

test "no sequence of requests breaks a rule or causes a panic" (seed: request_search.Seed) {
  set_time_limit(5m)
  request_search.run(with_server, seed, set_up_staff)
}
