// How a cluster keeps its number from one scan to the next.
import json
import server/scenarios { power_loss, start }
import /src/main { with_server }
import ./countries { set_up_line, set_up_squares }
import ./steps {
  about, caterpillars, numbered, of_each_cluster, outline, post_calls, put_problem, put_village,
  rises_in, scan,
}

with scenarios

test "a cluster keeps its number as it grows and moves, even across a restart" {
  with_server(() => {
    admin = set_up_line(with_history: ["v0", "v1", "v3", "v9"])
    expect put_village(admin, "v9", 2.0).status() == 200
    post_calls(admin, ["v0"], about("armyworm", 10), "2027-01-20")
    expect outline(scan(admin, "2027-01-21")) == ["1 armyworm v0"]

    post_calls(admin, ["v1"], about("armyworm", 10), "2027-01-22")
    expect outline(scan(admin, "2027-01-23")) == ["1 armyworm v0 v1"]

    power_loss()
    start([])
    post_calls(admin, ["v3"], about("armyworm", 10), "2027-02-19")
    post_calls(admin, ["v9"], about("armyworm", 30), "2027-02-19")
    expect outline(scan(admin, "2027-02-20")) == ["2 armyworm v9", "1 armyworm v3"]

    story = admin.get("/clusters/1")
    expect story.text_at("status") == "active" and story.text_at("first_seen") == "2027-01-21"
    expect outline(story) == ["1 armyworm v3", "1 armyworm v0 v1", "1 armyworm v0"]
    expect admin.get("/clusters/3").status() == 404
  })
}

test "a cluster that merges says into which" {
  with_server(() => {
    admin = set_up_line(with_history: ["v0", "v4", "v9"])
    post_calls(admin, ["v0"], about("armyworm", 12), "2027-02-20")
    post_calls(admin, ["v9"], about("armyworm", 10), "2027-02-20")
    expect put_village(admin, "v9", 2.0).status() == 200
    expect outline(scan(admin, "2027-02-21")) == ["1 armyworm v0", "2 armyworm v9"]

    expect put_village(admin, "v9", 0.01).status() == 200
    expect outline(scan(admin, "2027-02-22")) == ["1 armyworm v0 v9"]
    story = admin.get("/clusters/2")
    expect story.text_at("status") == "merged" and story.int_at("merged_into") == 1
  })
}

test "a new outbreak doesn't take the number of a cluster that merges nearby" {
  with_server(() => {
    admin = set_up_line(with_history: numbered(0, 5))
    post_calls(admin, ["v0"], about("armyworm", 14), "2027-02-20")
    post_calls(admin, ["v2"], about("armyworm", 12), "2027-02-20")
    post_calls(admin, ["v1", "v3", "v4"], about("armyworm", 4) + about("blight", 36), "2027-02-20")
    expect outline(scan(admin, "2027-02-21")) == ["1 armyworm v0", "2 armyworm v2"]

    post_calls(admin, ["v1"], about("armyworm", 60), "2027-02-23")
    post_calls(admin, ["v5"], about("armyworm", 8), "2027-02-23")
    report = scan(admin, "2027-02-23")
    expect outline(report) == ["1 armyworm v0 v1 v2", "3 armyworm v5"]
    expect report.text_at("items.1.first_seen") == "2027-02-23"
    expect admin.get("/clusters/2").int_at("merged_into") == 1
  })
}

test "a cluster that fades keeps its number for 28 days, and only for its own problem" {
  (problem, day, number) =
    each(("armyworm", "2027-02-18", 1), ("armyworm", "2027-02-19", 2), ("rust", "2027-02-18", 2))

  with_server(() => {
    admin = set_up_line(with_history: ["v0"])
    put_problem(admin, "rust")
    post_calls(admin, ["v0"], about("armyworm", 10), "2027-01-01")
    expect outline(scan(admin, "2027-01-21")) == ["1 armyworm v0"]
    expect outline(scan(admin, "2027-02-01")).is_empty()
    expect admin.get("/clusters/1").text_at("status") == "faded"

    post_calls(admin, ["v0"], about(problem, 30), day)
    expect outline(scan(admin, day)) == ["{number} {problem} v0"]
  })
}

test "a cluster keeps its number as a season begins and ends" {
  with_server(() => {
    admin = set_up_squares(numbered(1, 12))
    post_calls(admin, ["v1"], caterpillars(90, 100), "2026-04-22")
    first = scan(admin, "2026-04-24")
    expect first.int_at("scan.rises") == 0 and outline(first) == ["1 caterpillar v1"]
    expect of_each_cluster(admin, "in_season") == ["false"]

    post_calls(admin, ["v1"], caterpillars(190, 200))
    post_calls(admin, numbered(2, 12), caterpillars(60, 100))
    second = scan(admin, "2026-05-01")
    expect second.int_at("scan.rises") == 1 and outline(second) == ["1 caterpillar v1"]
    expect of_each_cluster(admin, "in_season") == ["true"]

    post_calls(admin, ["v1"], caterpillars(190, 200), "2026-05-28")
    post_calls(admin, numbered(2, 12), caterpillars(30, 100), "2026-05-28")
    expect outline(scan(admin, "2026-05-29")) == ["1 caterpillar v1"]
    expect rises_in(admin.get("/rises?problem=caterpillar")).is_empty()
    story = json.parse(admin.get("/clusters/1").body).at("items").items()
    expect story.map(it => it.at("in_season").bool()) == [false, true, false]
  })
}
