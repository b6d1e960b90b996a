// The list of several days' clusters, which is asked for with `days`.
import tasks
import server/scenarios { TestClient, kill, start, wait }
import /src/main { with_server }
import ./countries { set_up_line, set_up_small_outbreak, set_up_squares }
import ./steps {
  about, caterpillars, hire, listed, outline, pages, post_calls, put_village, scan, sightings_in,
}

with scenarios

fn listed_pages(client: TestClient, query: Str) -> List<List<Text>> {
  pages(client, "/clusters?{query}").map(sightings_in)
}

// Scans 1 and 2 report clusters 1 and 2, and scan 3 reports 2 and 3.
fn run_three_scans(admin: TestClient) {
  post_calls(admin, ["a"], caterpillars(60, 100), "2026-04-20")
  expect outline(scan(admin, "2026-04-20")) == ["1 caterpillar a"]
  post_calls(admin, ["a"], caterpillars(0, 100), "2026-04-20")
  post_calls(admin, ["b"], caterpillars(90, 100), "2026-04-22")
  expect outline(scan(admin, "2026-04-22")) == ["2 caterpillar b"]
  expect listed(admin, "days=2") == ["2 as 2.1"]
  both = admin.get("/clusters?days=3")
  expect sightings_in(both) == ["2 as 2.1", "1 as 1.1"] and both.int_at("scan.id") == 2
  expect ["through", "cases", "calls", "expected"].map(field => both.json_at("items.1.{field}"))
    == [`"2026-04-20"`, "60", "100", "45"]

  post_calls(admin, ["b"], caterpillars(90, 100), "2026-04-23")
  post_calls(admin, ["c"], caterpillars(0, 100), "2026-04-23")
  expect outline(scan(admin, "2026-04-23")) == ["2 caterpillar b", "3 blight c"]
}

test "a list of several days has each cluster as its last scan showed it" {
  with_server(() => {
    admin = set_up_squares(["a", "b", "c"])
    expect admin.get("/clusters?days=7").status() == 409
    run_three_scans(admin)
    expect listed(admin, "days=7") == ["2 as 3.1", "3 as 3.2", "1 as 1.1"]
    expect admin.get("/clusters?days=7").int_at("items.0.cases") == 180
    expect listed(admin, "days=7&problem=caterpillar") == ["2 as 3.1", "1 as 1.1"]
    expect listed(admin, "days=7&problem=blight") == ["3 as 3.2"]
    expect listed_pages(admin, "days=7&limit=1") == [["2 as 3.1"], ["3 as 3.2"], ["1 as 1.1"]]
    expect listed_pages(admin, "days=7&limit=2") == [["2 as 3.1", "3 as 3.2"], ["1 as 1.1"]]
    expect listed(admin, "scan=2&days=7") == ["2 as 2.1", "1 as 1.1"]
    expect admin.get("/clusters?scan=2&days=7").int_at("items.0.cases") == 90
    expect listed(admin, "scan=1&days=28") == ["1 as 1.1"]

    post_calls(admin, ["b"], caterpillars(0, 400), "2026-04-22")
    expect outline(scan(admin, "2026-04-23")) == ["3 blight c"]
    expect listed(admin, "") == ["3 as 4.1"]
    expect listed(admin, "days=1") == ["3 as 4.1", "2 as 3.1"]
    expect listed(admin, "days=7") == ["3 as 4.1", "2 as 3.1", "1 as 1.1"]
    fourth = admin.get("/clusters?days=7")

    post_calls(admin, ["a"], caterpillars(100, 100), "2026-04-24")
    expect outline(scan(admin, "2026-04-24")) == ["3 blight c", "1 caterpillar a"]
    fifth = admin.get("/clusters?days=7")
    expect sightings_in(fifth) == ["3 as 5.1", "1 as 5.2", "2 as 3.1"]
    expect fifth.int_at("items.1.cases") == 160 and fifth.int_at("items.1.calls") == 300
    expect admin.get("/clusters?scan=4&days=7").body == fourth.body
    expect fourth.int_at("items.2.cases") == 60

    kill()
    start([])
    expect admin.get("/clusters?days=7").body == fifth.body
    expect admin.get("/clusters?scan=4&days=7").body == fourth.body
  })
}

test "`days` is from 1 to 28, changes no other failure, and means nothing to other routes" {
  with_server(() => {
    admin = set_up_small_outbreak()
    _ = scan(admin, "2027-03-01")
    for days in ["0", "29", "x", "", "-1", "1.5", "99999999999999999999"] {
      refused = admin.get("/clusters?days={days}")
      expect refused.status() == 400 and refused.text_at("field") == "days"
      for path in ["/rises", "/clusters/1"] {
        expect admin.get("{path}?days={days}").body == admin.get(path).body
      }
    }

    for (query, status) in [
      ("scan=99", 404),
      ("problem=mites", 400),
      ("limit=0", 400),
      ("scan=", 200),
    ] {
      expect admin.get("/clusters?days=7&{query}").status() == status
    }

    expect hire(admin, "baraka", "officer").get("/clusters?days=7").status() == 403
  })
}

test "later pages stay with the first page's scan, though another finishes as they're read" {
  with_server(() => {
    admin = set_up_small_outbreak()
    expect put_village(admin, "v1", 2.0).status() == 201
    post_calls(admin, ["v1"], about("blight", 10), "2026-12-20")
    post_calls(admin, ["v1"], about("armyworm", 5), "2027-02-27")
    expect outline(scan(admin, "2027-03-01")) == ["1 armyworm v1", "2 armyworm v0"]
    next = admin.get("/clusters?days=7&limit=1").text_at("next")

    // The next scan ranks them the other way round.
    post_calls(admin, ["v0"], about("armyworm", 4), "2027-02-28")
    simulate(only: [], () => {
      _ = tasks.map_index(2, n => {
        if n == 0 {
          expect admin.post("/scans", `{}`).status() == 202
        } else {
          expect listed_pages(admin, "days=7&limit=1") is [["1 as 1.1"], ["2 as 1.2"]]
            | [["2 as 2.1"], ["1 as 2.2"]]
        }
      })
    })

    wait(1m)
    expect listed(admin, "days=7") == ["2 as 2.1", "1 as 2.2"]
    rest = admin.get("/clusters?days=7&from={next}")
    expect sightings_in(rest) == ["2 as 1.2"] and rest.int_at("scan.id") == 1
  })
}

test "a cursor that isn't from that list of days gets its first page" {
  with_server(() => {
    admin = set_up_squares(["a", "b", "c"])
    run_three_scans(admin)
    first = admin.get("/clusters?days=7")
    for from in ["x", ".", "2", "3.x", "99.x", admin.get("/clusters?limit=1").text_at("next")] {
      expect admin.get("/clusters?days=7&from={from}").body == first.body
    }

    next = admin.get("/clusters?days=7&limit=2").text_at("next")
    expect listed(admin, "scan=3&days=7&from={next}") == ["1 as 1.1"]
    expect listed(admin, "scan=2&days=7&from={next}") == ["2 as 2.1", "1 as 1.1"]
    expect listed(admin, "from={next}") == ["2 as 3.1", "3 as 3.2"]
  })
}

test "a list of several days has no village twice for one problem, though clusters have merged" {
  with_server(() => {
    admin = set_up_line(with_history: ["v0", "v4", "v9"])
    post_calls(admin, ["v0"], about("armyworm", 12), "2027-02-20")
    post_calls(admin, ["v9"], about("armyworm", 10), "2027-02-20")
    expect put_village(admin, "v9", 2.0).status() == 200
    expect outline(scan(admin, "2027-02-21")) == ["1 armyworm v0", "2 armyworm v9"]

    expect put_village(admin, "v9", 0.01).status() == 200
    expect outline(scan(admin, "2027-02-22")) == ["1 armyworm v0 v9"]
    expect listed_pages(admin, "days=7&limit=1") == [["1 as 2.1"]]
    expect listed(admin, "scan=1&days=7") == ["1 as 1.1", "2 as 1.2"]

    // Once cluster 1 has left v9, nothing that's listed has cluster 2's village.
    post_calls(admin, ["v9"], about("blight", 200), "2027-02-22")
    expect outline(scan(admin, "2027-02-22")) == ["1 armyworm v0"]
    expect listed(admin, "days=7") == ["1 as 3.1", "2 as 1.2"]
  })
}

test "a list of several days may have one village for two problems" {
  with_server(() => {
    admin = set_up_squares(["a", "b", "c"])
    post_calls(admin, ["a"], caterpillars(60, 100), "2026-04-20")
    expect outline(scan(admin, "2026-04-20")) == ["1 caterpillar a"]
    post_calls(admin, ["a"], caterpillars(0, 400), "2026-04-21")
    expect outline(scan(admin, "2026-04-21")) == ["2 blight a"]
    expect listed(admin, "days=2") == ["2 as 2.1", "1 as 1.1"]
  })
}
