// Villages with so few earlier calls that they borrow their neighbors'.
import server/scenarios
import /src/main { with_server }
import ./countries { set_up_kiptere, set_up_line }
import ./steps { about, caterpillars, outline, post_calls, scan }

with scenarios

test "a quiet village's cluster shows its own calls, and what was expected with its neighbors'" {
  with_server(() => {
    admin = set_up_line(with_history: ["v1", "v2"])
    post_calls(admin, ["v0"], about("blight", 1), "2026-12-20")
    post_calls(admin, ["v0"], about("armyworm", 30), "2027-02-27")
    report = scan(admin, "2027-03-01")
    expect report.json_at("items.0.villages")
      == `[{"id":"v0","name":"v0","cases":30,"calls":30,"earlier_cases":0,"earlier_calls":1,"confirmed":0,"not_found":0}]`

    // It borrows 20 calls with 2 cases, and 9 with 1. So this is 30 × (30 + 3) / (30 + 30).
    expect report.json_at("items.0.expected") == "16.5"
  })
}

test "a quiet village's outbreak is still reported after a radio show brings it 200 other calls" {
  with_server(() => {
    admin = set_up_kiptere(earlier: 20)
    post_calls(admin, ["v0"], caterpillars(0, 1), "2026-03-10")
    post_calls(admin, ["v0"], about("locust", 30))
    expect outline(scan(admin, "2026-05-01")) == ["1 locust v0"]

    post_calls(admin, ["v0"], caterpillars(60, 200))
    for seed in 1..=5 {
      report = scan(admin, "2026-05-01", seed)
      expect outline(report) == ["1 locust v0"] and report.int_at("items.0.cases") == 30
    }
  })
}

test "a quiet village can have two outbreaks at once, and its radio show alone is none" {
  (locusts, cases, calls, found) =
    each((30, 210, 210, ["1 caterpillar v0", "2 locust v0"]), (0, 60, 200, List<Text>()))

  with_server(() => {
    admin = set_up_kiptere(earlier: 20)
    post_calls(admin, ["v0"], caterpillars(0, 1), "2026-03-10")
    post_calls(admin, ["v0"], about("locust", locusts) + caterpillars(cases, calls))
    expect outline(scan(admin, "2026-05-01")) == found
  })
}

test "busy neighbors show a quiet village's outbreak among 1,000 other calls" {
  with_server(() => {
    admin = set_up_kiptere(earlier: 1_000)
    post_calls(admin, ["v0"], caterpillars(0, 1), "2026-03-10")
    post_calls(admin, ["v0"], about("locust", 30) + caterpillars(300, 1_000))
    report = scan(admin, "2026-05-01")
    expect outline(report) == ["1 locust v0"] and report.int_at("items.0.cases") == 30
  })
}

test "busy neighbors don't make an outbreak of a quiet village's own mix" {
  with_server(() => {
    admin = set_up_kiptere(earlier: 1_000)
    for (times, day) in [(1, "2026-03-10"), (30, "2026-04-29")] {
      post_calls(admin, ["v0"], about("locust", times) + about("blight", 7 * times), day)
    }

    expect outline(scan(admin, "2026-05-01")).is_empty()
  })
}

test "nine earlier calls let a village borrow enough to show an outbreak, and ten don't" {
  (earlier_calls, found) = each((9, ["1 locust v0"]), (10, List<Text>()))
  with_server(() => {
    admin = set_up_kiptere(earlier: 20)
    post_calls(admin, ["v0"], caterpillars(3, earlier_calls), "2026-03-10")
    post_calls(admin, ["v0"], about("locust", 30) + caterpillars(60, 200))
    report = scan(admin, "2026-05-01")
    expect outline(report) == found
    if found.is_empty() { return }
    expect ["cases", "expected", "score"].map(field => report.json_at("items.0.{field}"))
      == ["30", "21.63", "10.4"]
  })
}
