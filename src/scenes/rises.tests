// When a problem has risen nearly everywhere, and how that's listed.
import server/scenarios { power_loss, start }
import /src/main { with_server }
import ./countries { set_up_squares, square_longitude }
import ./steps {
  about, call, caterpillars, numbered, of_each_cluster, outline, post_batch, post_calls,
  put_problem, put_village, rises_in, scan, scan_for_rises,
}

with scenarios

test "a rise needs two thirds of the watched squares, and without one nothing is allowed for" {
  (last_risen, found, clusters) =
    each((8, ["caterpillar since 2026-04-25 in 8 of 12: 600 for 360"], 0), (7, List<Text>(), 7))

  with_server(() => {
    admin = set_up_squares(numbered(1, 12))
    post_calls(admin, numbered(1, last_risen), caterpillars(60, 100))
    post_calls(admin, numbered(last_risen + 1, 12), caterpillars(30, 100))
    expect scan_for_rises(admin) == found
    expect of_each_cluster(admin, "in_season") == List.filled(clusters, "false")
  })
}

test "a rise needs eight squares that had 30 earlier calls" {
  (earlier_calls, found) =
    each((30, ["caterpillar since 2026-04-25 in 8 of 8: 480 for 240"]), (29, List<Text>()))

  with_server(() => {
    admin = set_up_squares(numbered(1, 7))
    expect put_village(admin, "v8", 0.1, square_longitude(8)).status() == 201
    post_calls(admin, ["v8"], caterpillars(9, earlier_calls), "2026-03-10")
    post_calls(admin, numbered(1, 8), caterpillars(60, 100))
    expect scan_for_rises(admin) == found
  })
}

test "a square has risen if it has more than 1.25 times its usual cases, and more than 2 extra" {
  (cases, calls, found) = each(
    (15, 40, List<Text>()),
    (5, 10, List<Text>()),
    (16, 40, ["caterpillar since 2026-04-25 in 12 of 12: 192 for 144"]),
    (6, 10, ["caterpillar since 2026-04-25 in 12 of 12: 72 for 36"]),
  )

  with_server(() => {
    admin = set_up_squares(numbered(1, 12))
    post_calls(admin, numbered(1, 12), caterpillars(cases, calls))
    expect scan_for_rises(admin) == found
  })
}

test "more calls from villages that keep their own mix, or from worried farms, are no rise" {
  has_twins = each(true, false)
  with_server(() => {
    admin = set_up_squares(numbered(1, 12))
    post_calls(admin, numbered(1, 12), caterpillars(30, 100))
    for n in 1..=12 {
      if has_twins {
        expect put_village(admin, "twin{n}", 0.11, square_longitude(n)).status() == 201
        post_calls(admin, ["twin{n}"], caterpillars(80, 100), "2026-03-10")
        post_calls(admin, ["twin{n}"], caterpillars(400, 500))
      } else {
        repeats = List.filled(60, call("worried {n}", "v{n}", "caterpillar", "2026-04-29"))
        expect post_batch(admin, repeats).status() == 201
      }
    }

    expect scan_for_rises(admin).is_empty() and outline(admin.get("/clusters")).is_empty()
  })
}

test "rises are ranked, and are asked for as clusters are" {
  with_server(() => {
    admin = set_up_squares(numbered(1, 9))
    expect admin.get("/rises").status() == 409
    post_calls(admin, ["v9"], caterpillars(0, 1), "2026-03-11")
    post_calls(admin, numbered(1, 9), caterpillars(0, 1))
    for (problem, last) in [("rust", 9), ("aphids", 8), ("locusts", 9), ("caterpillar", 8)] {
      put_problem(admin, problem)
      farms = if problem == "caterpillar" { 12 } else { 3 }
      post_calls(admin, numbered(1, last), about(problem, farms))
    }

    // Eight villages usually have 22 × 30 / 100 caterpillar cases, and v9 has 7 × 30 / 101.
    all = scan_for_rises(admin)
    expect all == [
      "locusts since 2026-04-25 in 9 of 9: 27 for 0",
      "rust since 2026-04-25 in 9 of 9: 27 for 0",
      "aphids since 2026-04-25 in 8 of 9: 24 for 0",
      "caterpillar since 2026-04-25 in 8 of 9: 96 for 54.88",
    ]

    first = admin.get("/rises?limit=3")
    rest = admin.get("/rises?limit=3&from={first.text_at("next")}")
    expect rises_in(first) == all[..3] and rises_in(rest) == all[3..]
    expect rest.json_at("next") == "null" and rest.json_at("scan") == admin.get("/scans/1").body
    expect admin.get("/scans").int_at("items.0.rises") == 4
    expect rises_in(admin.get("/rises?problem=rust")) == [all[1]]
    expect rises_in(admin.get("/rises?problem=blight")).is_empty()
    for (query, status) in [
      ("problem=mites", 400),
      ("limit=0", 400),
      ("from=x", 200),
      ("scan=2", 404),
    ] {
      expect admin.get("/rises?{query}").status() == status
      expect admin.get("/clusters?{query}").status() == status
    }

    expect scan(admin, "2026-06-01").int_at("scan.rises") == 0
    power_loss()
    start([])
    expect rises_in(admin.get("/rises")).is_empty() and rises_in(admin.get("/rises?scan=1")) == all
  })
}
