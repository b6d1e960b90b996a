// What allowing for a season explains, and what still stands out from it.
import json
import server/scenarios { TestClient }
import /src/main { with_server }
import ./countries { set_up_squares, square_longitude }
import ./steps {
  about, caterpillars, hire, log_in, numbered, of_each_cluster, outline, post_calls, put_problem,
  put_village, scan, scan_for_rises,
}

with scenarios

test "a rise is allowed for once its problem is seasonal, and the clusters that it explains fade" {
  with_server(() => {
    admin = set_up_squares(numbered(1, 12))
    put_problem(admin, "caterpillar", seasonal: false)
    post_calls(admin, numbered(1, 12), caterpillars(60, 100))
    first = scan(admin, "2026-05-01")
    listed = admin.get("/rises")
    expect first.int_at("scan.rises") == 1
      and listed.json_at("items")
        == `[{"problem":"caterpillar","since":"2026-04-25","squares":12,"risen":12,"cases":720,"usual":360,"allowed_for":false}]`
    expect of_each_cluster(admin, "expected") == List.filled(12, "45")
    expect of_each_cluster(admin, "in_season") == List.filled(12, "false")

    put_problem(admin, "caterpillar", seasonal: true)
    expect admin.put("/problems/caterpillar", `{"name":"Caterpillars"}`).status() == 200
    expect outline(scan(admin, "2026-05-01")).is_empty()
    expect admin.get("/rises").json_at("items") == listed.json_at("items").replace("false", "true")
    expect admin.get("/clusters/1").text_at("status") == "faded"
    expect admin.get("/clusters?scan=1").body == first.body
    expect admin.get("/rises?scan=1").body == listed.body
    expect hire(admin, "baraka", "officer").get("/rises").status() == 403
  })
}

test "outbreaks stand out from a season, and a huge one doesn't hide another" {
  with_server(() => {
    admin = set_up_squares(numbered(1, 12))
    post_calls(admin, ["v1"], caterpillars(190, 200))
    post_calls(admin, ["v2"], caterpillars(5_000, 5_040))
    post_calls(admin, numbered(3, 12), caterpillars(60, 100))
    expect scan_for_rises(admin) == ["caterpillar since 2026-04-25 in 12 of 12: 5790 for 1872"]
    expect outline(admin.get("/clusters")) == ["1 caterpillar v2", "2 caterpillar v1"]
    expect of_each_cluster(admin, "in_season") == ["true", "true"]

    // v2 is left out and v1 pulls by 3 calls, so the ordinary share is (400 - 3) / 700. That
    // adds 76 cases to v1's past, so this is 200 × (220 + 76) / (300 + 76).
    expect of_each_cluster(admin, "expected")[1] == "157.45"
  })
}

// Gives v1 to v8 a season of 60 calls in 100. In the latest week, the first `single` of them make
// just one call, about caterpillars.
fn post_season_with_single_calls(admin: TestClient, single: Int) {
  post_calls(admin, numbered(1, 8), caterpillars(60, 100), "2026-04-20")
  post_calls(admin, numbered(1, single), caterpillars(1, 1))
  post_calls(admin, numbered(single + 1, 8), caterpillars(60, 100))
}

test "a few single calls elsewhere don't hide an outbreak in a season" {
  (village, cases, found) = each(
    ("q", 500, ["1 caterpillar q"]),
    ("q", 300, List<Text>()),
    ("v8", 500, ["1 caterpillar v8"]),
  )

  with_server(() => {
    admin = set_up_squares(numbered(1, 8))
    post_season_with_single_calls(admin, 4)
    if village == "q" {
      expect put_village(admin, "q", 0.11, square_longitude(8)).status() == 201
      post_calls(admin, ["q"], caterpillars(0, 1), "2026-03-10")
    }

    post_calls(admin, [village], caterpillars(cases, 500))
    expect outline(scan(admin, "2026-05-01")) == found
    expect admin.get("/rises").json_at("items.0.allowed_for") == "true"
    expect of_each_cluster(admin, "in_season") == List.filled(found.size, "true")
  })
}

test "a huge outbreak in a season hides neither itself nor another, beside a few single calls" {
  with_server(() => {
    admin = set_up_squares(numbered(1, 8))
    post_season_with_single_calls(admin, 3)
    expect put_village(admin, "v9", 0.1, square_longitude(9)).status() == 201
    post_calls(admin, ["v9"], caterpillars(6, 20), "2026-03-10")
    post_calls(admin, ["v9"], caterpillars(190, 200))
    first = scan(admin, "2026-05-01")
    expect outline(first) == ["1 caterpillar v9"]

    post_calls(admin, ["v8"], caterpillars(5_000, 5_000))
    second = scan(admin, "2026-05-01")
    expect outline(second) == ["2 caterpillar v8", "1 caterpillar v9"]
    before = json.parse(first.json_at("items.0")).at("expected").float()
    expect (json.parse(second.json_at("items.1")).at("expected").float() - before).abs() <= 1.0
  })
}

test "two seasons at once are two rises and no cluster, and an outbreak stands out from them" {
  outbreaks = each(List<Text>(), ["v1"], ["v7"])
  with_server(() => {
    admin = log_in("root")
    for id in ["caterpillar", "aphid", "blight"] {
      put_problem(admin, id, seasonal: id != "blight")
    }

    for n in 1..=8 {
      expect put_village(admin, "v{n}", 0.1, square_longitude(n)).status() == 201
      usual: Size = if n <= 6 { 60 } else { 0 }
      for (more, day) in [(0, "2026-03-10"), (200, "2026-04-29")] {
        post_calls(admin, ["v{n}"], caterpillars(usual + more, 160 + more), day)
        post_calls(admin, ["v{n}"], about("aphid", 40 + more), day)
      }
    }

    post_calls(admin, outbreaks, about("caterpillar", 600))
    expect outline(scan(admin, "2026-05-01")) == outbreaks.map(id => "1 caterpillar {id}")
    rises = json.parse(admin.get("/rises").body).at("items").items()
    expect rises.map(rise => rise.at("allowed_for").bool()) == [true, true]
  })
}

test "a season that began three weeks ago is allowed for in each of them" {
  with_server(() => {
    admin = set_up_squares(numbered(1, 12))
    for day in ["2026-04-15", "2026-04-29"] {
      post_calls(admin, numbered(1, 12), caterpillars(60, 100), day)
    }

    expect scan_for_rises(admin) == ["caterpillar since 2026-04-11 in 12 of 12: 1440 for 720"]
    expect outline(admin.get("/clusters")).is_empty()
  })
}

test "a season is allowed for in a quiet village too" {
  (cases, calls, found) = each((60, 100, List<Text>()), (200, 200, ["1 caterpillar q"]))
  with_server(() => {
    admin = set_up_squares(numbered(1, 12))
    post_calls(admin, numbered(1, 12), caterpillars(60, 100))
    expect put_village(admin, "q", 0.11, square_longitude(1)).status() == 201
    post_calls(admin, ["q"], caterpillars(0, 1), "2026-03-10")
    post_calls(admin, ["q"], caterpillars(cases, calls))
    expect outline(scan(admin, "2026-05-01")) == found
    expect of_each_cluster(admin, "in_season") == List.filled(found.size, "true")
  })
}

test "a week in which only one square calls takes its season from the later of the two beside it" {
  (before, after, expected) = each((44, 65, "165"), (65, 44, "156.92"))
  with_server(() => {
    admin = set_up_squares(numbered(1, 9))
    post_calls(admin, numbered(1, 8), caterpillars(before, 100), "2026-04-15")
    post_calls(admin, ["v9"], caterpillars(200, 200), "2026-04-22")
    post_calls(admin, numbered(1, 8), caterpillars(after, 100), "2026-04-29")
    expect outline(scan(admin, "2026-05-01")) == ["1 caterpillar v9"]
    expect of_each_cluster(admin, "in_season") == ["true"]
    expect of_each_cluster(admin, "expected") == [expected]
  })
}
