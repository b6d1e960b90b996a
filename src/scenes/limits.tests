// Outbreaks that a scan misses, and false alarms that it raises. README.md warns of each, so change
// that too if one of these answers changes.
import server/scenarios
import /src/main { with_server }
import ./countries { set_up_kiptere }
import ./steps {
  about, caterpillars, log_in, of_each_cluster, outline, post_calls, put_problem, put_village, scan,
}

with scenarios

test "a pest's second wave is missed where the first is most of the village's past" {
  with_server(() => {
    admin = set_up_kiptere(earlier: 20)
    post_calls(admin, ["v0"], caterpillars(0, 1), "2026-03-10")
    post_calls(admin, ["v0"], about("locust", 100), "2026-03-25")
    post_calls(admin, ["v0"], about("locust", 1_000))
    expect outline(scan(admin, "2026-05-01")).is_empty()
  })
}

test "after a large outbreak, a village's ordinary calls can be clusters" {
  with_server(() => {
    admin = log_in("root")
    for problem in ["caterpillar", "blight", "locust"] { put_problem(admin, problem) }
    expect put_village(admin, "v0", 0.1).status() == 201
    post_calls(admin, ["v0"], caterpillars(30, 100), "2026-03-10")
    post_calls(admin, ["v0"], about("locust", 300), "2026-03-25")
    post_calls(admin, ["v0"], caterpillars(6, 20))

    expect outline(scan(admin, "2026-05-01")) == ["1 blight v0", "2 caterpillar v0"]
    expect of_each_cluster(admin, "cases") == ["14", "6"]
    expect of_each_cluster(admin, "expected") == ["4", "1.71"]
  })
}

test "where more than 50 villages share one position, what's found depends on their ids" {
  are_first = each(true, false)
  with_server(() => {
    admin = log_in("root")
    for problem in ["blight", "locust"] { put_problem(admin, problem) }
    villages = List.filled_by(150, n => "s{n.zero_pad(3)}")
    for village in villages {
      expect put_village(admin, village, 0.1, 34.1).status() == 201
    }

    post_calls(admin, villages, about("blight", 2), "2026-03-10")
    post_calls(admin, villages, about("blight", 1))
    post_calls(admin, if are_first { villages[..50] } else { villages[100..] }, about("locust", 2))

    report = scan(admin, "2026-05-01")
    if are_first {
      expect outline(report) == ["1 locust {villages[..50].join(" ")}"]
      expect report.int_at("items.0.cases") == 100 and report.json_at("items.0.score") == "142.71"
    } else {
      expect outline(report).is_empty()
    }
  })
}

test "an old outbreak beyond 25 km can hide a new one in a quiet village, through their pool" {
  with_server(() => {
    admin = log_in("root")
    for problem in ["caterpillar", "blight", "locust"] { put_problem(admin, problem) }
    for (village, longitude, earlier) in [
      ("t", 34.1, caterpillars(9, 30)),
      ("f", 34.3, caterpillars(0, 1)),
      ("l", 34.49, caterpillars(0, 1)),
      ("q", 34.69, caterpillars(0, 1)),
      ("town", 34.9, caterpillars(300, 1_000)),
    ] {
      expect put_village(admin, village, 0.1, longitude).status() == 201
      post_calls(admin, [village], earlier, "2026-03-10")
    }

    post_calls(admin, ["q"], about("locust", 15))
    report = scan(admin, "2026-05-01")
    expect outline(report) == ["1 locust q"]
    expect report.json_at("items.0.expected") == "5" and report.json_at("items.0.score") == "28.64"

    post_calls(admin, ["t"], about("locust", 500), "2026-03-25")
    expect outline(scan(admin, "2026-05-01")).is_empty()
  })
}
