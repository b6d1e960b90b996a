// Posting and withdrawing calls, and which of them a scan counts.
import tasks
import server/scenarios { Reply, TestClient }
import /src/main { with_server }
import ./countries { set_up_line }
import ./steps {
  about, call, confirm, hire, log_in, outline, pages, post_batch, post_calls, put_problem,
  put_village, scan, six_spellings,
}

with scenarios

test "a call needs a farm, a listed village and problem, and a day that has come" {
  with_server(() => {
    adviser = hire(set_up_line(), "amina", "adviser")
    refusals = [
      ("farm", call(" ", "v0", "blight", "2027-03-01")),
      ("village", call("f", "v10", "blight", "2027-03-01")),
      ("problem", call("f", "v0", "rust", "2027-03-01")),
      ("day", call("f", "v0", "blight", "2027-03-02")),
      ("day", call("f", "v0", "blight", "2027-02-29")),
      ("day", call("f", "v0", "blight", "0027-03-01")),
    ]

    for (field, body) in refusals {
      reply = adviser.post("/calls", body)
      expect reply.status() == 400 and reply.text_at("field") == field
    }

    body = `{"farm":"0712 345678","village":"v0","crop":"Maize","problem":"blight"}`
    expect adviser.post("/calls", body).text_at("day") == "2027-03-01"
    expect adviser.get("/calls").text_at("items.0.farm") == "+254712345678"
    expect adviser.get("/calls?day=2027-02-28").int_at("items.size") == 0
  })
}

test "a batch is recorded whole or not at all" {
  with_server(() => {
    admin = set_up_line()
    good = call("f", "v0", "blight", "2027-03-01")
    refused = post_batch(admin, [good, call("f", "v0", "rust", "2027-03-01")])
    expect refused.status() == 400 and refused.text_at("field") == "calls[1].problem"
    expect post_batch(admin, List.filled(1_001, good)).status() == 400
    expect post_batch(admin, [good, good]).int_at("recorded") == 2
    expect admin.get("/calls").int_at("items.size") == 2
  })
}

test "a call is withdrawn once, by its adviser or a coordinator" {
  with_server(() => {
    admin = set_up_line()
    amina = hire(admin, "amina", "adviser")
    path = "/calls/{amina.post("/calls", call("f", "v0", "blight", "2027-03-01")).text_at("id")}"
    expect hire(admin, "baraka", "officer").delete(path).status() == 403

    clients = [amina, hire(admin, "chege", "coordinator")]
    statuses = simulate(only: [], () => tasks.map_index(2, n => clients[n].delete(path).status()))
    expect statuses.sorted() == [204, 404]
  })
}

// The simulation above is too long to be run in all of its orders.
test "a call that's withdrawn twice at once is withdrawn once" {
  with_server(() => {
    admin = log_in("root")
    expect put_village(admin, "v0", 0.0).status() == 201
    put_problem(admin, "blight")
    path = "/calls/{admin.post("/calls", call("f", "v0", "blight", "2027-03-01")).text_at("id")}"
    statuses = simulate(only: [], () => tasks.map_index(2, _ => admin.delete(path).status()))
    expect statuses.sorted() == [204, 404]
  })
}

fn post_once(client: TestClient, n: Int) -> Reply {
  body = call("farm {n}", "v0", "blight", "2027-03-01")
  client.with_header("idempotency-key", "key-{n}").post("/calls", body)
}

test "whatever fails, an acknowledged call is kept and a retry doesn't save it twice" {
  with_server(() => {
    admin = set_up_line()
    replies = simulate(() => tasks.map_index(3, n => post_once(admin, n)))

    saved = admin.get("/calls")
    for reply in replies {
      if reply.end is :status(201) { expect saved.contains(reply.text_at("id")) }
    }

    expect tasks.map_index(3, n => post_once(admin, n)).all(reply => reply.status() == 201)
    expect admin.get("/calls").int_at("items.size") == 3
  })
}

test "a farm whose number is written in six ways counts once" {
  with_server(() => {
    admin = set_up_line()
    post_calls(admin, ["v0"], about("blight", 20), "2026-03-10")
    repeats = six_spellings.map(farm => call(farm, "v0", "armyworm", "2026-04-29"))
    expect post_batch(admin, repeats).status() == 201
    expect scan(admin, "2026-05-01").json_at("scan")
      == `{"id":1,"through":"2026-05-01","seed":1,"status":"done","calls":26,"episodes":21,"clusters":0,"rises":0}`
  })
}

test "later scans leave out a withdrawn call, and a finished scan stays as it was" {
  with_server(() => {
    admin = set_up_line(with_history: ["v0"])
    post_calls(admin, ["v0"], about("armyworm", 10), "2027-02-27")
    first = scan(admin, "2027-03-01")
    mistake = admin.get("/calls?day=2027-02-27").text_at("items.0.id")
    expect admin.delete("/calls/{mistake}").status() == 204
    expect put_village(admin, "v0", 1.0).status() == 200

    expect scan(admin, "2027-03-01").int_at("items.0.cases") == 9
    expect admin.get("/clusters?scan=1").body == first.body
  })
}

// Eight farms call about locusts on beans in b, and are then posted again for maize in a. Only the
// first calls count, until they're withdrawn. Returns the admin, after a scan before and after.
fn withdraw_first_calls() -> TestClient {
  admin = log_in("root")
  for problem in ["blight", "locust"] { put_problem(admin, problem) }
  for (village, longitude) in [("a", 34.1), ("b", 35.1)] {
    expect put_village(admin, village, 0.1, longitude).status() == 201
  }

  post_calls(admin, ["a", "b"], about("blight", 20), "2026-03-10")
  from_b = List.filled_by(8, n => {
    admin.post("/calls", call("f{n}", "b", "locust", "2026-04-29", "beans")).text_at("id")
  })

  from_a = List.filled_by(8, n => call("f{n}", "a", "locust", "2026-04-29", "maize"))
  expect post_batch(admin, from_a).status() == 201
  _ = scan(admin, "2026-05-01")

  for id in from_b { expect admin.delete("/calls/{id}").status() == 204 }
  _ = scan(admin, "2026-05-01")
  admin
}

test "an episode counts for the village and crop of its first call that hasn't been withdrawn" {
  with_server(() => {
    admin = withdraw_first_calls()
    (first, second) = (admin.get("/clusters?scan=1"), admin.get("/clusters?scan=2"))
    expect first.int_at("scan.calls") == 56 and first.int_at("scan.episodes") == 48
    expect outline(first) == ["1 locust b"] and first.int_at("items.0.cases") == 8
    expect first.json_at("items.0.crops") == `[{"crop":"beans","cases":8}]`

    expect second.int_at("scan.calls") == 48 and second.int_at("scan.episodes") == 48
    expect outline(second) == ["2 locust a"] and second.int_at("items.0.cases") == 8
    expect second.json_at("items.0.crops") == `[{"crop":"maize","cases":8}]`
    expect admin.get("/clusters/1").text_at("status") == "faded"
  })
}

test "calls, confirmations and scans are paged through with the last to be added first" {
  with_server(() => {
    admin = withdraw_first_calls()
    _ = scan(admin, "2026-05-01")
    for day in ["2026-04-29", "2026-04-27", "2026-04-28"] {
      expect confirm(admin, "a", "locust", day).status() == 201
    }

    expect pages(admin, "/scans?limit=1").map(page => page.int_at("items.0.id")) == [3, 2, 1]
    expect pages(admin, "/clusters/2?limit=1").map(page => page.int_at("items.0.scan")) == [3, 2]
    expect pages(admin, "/confirmations?limit=1").map(page => page.text_at("items.0.day"))
      == ["2026-04-28", "2026-04-27", "2026-04-29"]

    calls = pages(admin, "/calls?day=2026-04-29&limit=1")
    expect calls.map(page => "{page.text_at("items.0.farm")} {page.text_at("items.0.village")}")
      == List.filled_by(8, n => "f{7 - n} a")
  })
}
