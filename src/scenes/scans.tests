// Asking for scans, and running each once whatever fails.
import json
import sim
import tasks
import server/scenarios { Reply, TestClient, kill, move_clock, send_sigterm, start, wait }
import /src/scanner
import /src/main { with_server, with_troubled_server }
import ./countries { set_up_line, set_up_small_outbreak }
import ./steps { about, log_in, outline, post_calls, scan }

with scenarios

test "a scan's seed decides its shuffles" {
  with_server(() => {
    // All four cases fall in the recent calls in one shuffle of 210, so about 5 of the 999 match.
    admin = set_up_line()
    post_calls(admin, ["v0"], about("blight", 6), "2026-12-20")
    post_calls(admin, ["v0"], about("armyworm", 4), "2027-02-27")
    p_values = [1, 2, 3, 4, 1].map(seed => {
      id = admin.post("/scans", json.object().put("seed", seed).finish()).int_at("id")
      wait(1m)
      admin.get("/clusters?scan={id}").json_at("items.0.p_value")
    })

    expect p_values[4] == p_values[0] and p_values.any(p_value => p_value != p_values[0])
  })
}

test "scans go forward in time" {
  with_server(() => {
    admin = log_in("root")
    statuses = ["2027-02-10", "2027-02-10", "2027-02-09", "2027-03-02", "2027-03-01"].map(day => {
      admin.post("/scans", json.object().put("through", day).finish()).status()
    })

    expect statuses == [202, 202, 409, 400, 202]
  })
}

// Asks for two scans at once, and gives them time to run.
fn ask_together(client: TestClient) -> List<Reply> {
  asked = tasks.map_index(2, _ => client.post("/scans", `{}`))
  wait(2s)
  asked
}

fn check_each_finished_once(client: TestClient, asked: [Reply]) {
  last = scan(client, "2027-03-01")
  expect last.int_at("scan.id") > asked.count(reply => reply.end is :status(202))
  expect outline(last) == ["1 armyworm v0"]
  expect client.get("/clusters/1").int_at("items.size") == last.int_at("scan.id")
  for id in 1..last.int_at("scan.id") {
    expect client.get("/clusters?scan={id}").json_at("items")
      == last.json_at("items").replace(`"scan":` + last.json_at("scan.id"), `"scan":` + "{id}")
  }
}

// The next two tests share out the kinds of fault, so that each can try all of its own.
const crashes: List<sim.FaultKind> = [:crash, :power_loss]

test "whenever the server dies, scans each finish once, with the same clusters" {
  with_server(() => {
    admin = set_up_small_outbreak()
    check_each_finished_once(admin, simulate(only: crashes, () => ask_together(admin)))
  })
}

test "whatever else fails, scans each finish once, with the same clusters" {
  with_server(() => {
    admin = set_up_small_outbreak()
    check_each_finished_once(admin, simulate(except: crashes, () => ask_together(admin)))
  })
}

test "a scan that fails five times is given up, changes no cluster, and doesn't hold up the next" {
  trouble = each(scanner.Trouble.failure, :panic, :refused_save)
  bad_tries = each(4, 5, 1_000)
  if trouble is :panic { sim.allow_panics(min(bad_tries, 5)) }
  with_troubled_server(trouble, bad_tries, () => {
    admin = set_up_small_outbreak()
    _ = ask_together(admin)
    expect admin.get("/scans/2").text_at("status") == "waiting"
    expect admin.get("/clusters?scan=1").status() == 409

    wait(5m)
    is_given_up = bad_tries >= 5
    expect admin.get("/scans/1").text_at("status") == if is_given_up { "failed" } else { "done" }
    for path in ["/clusters?scan=1", "/rises?scan=1"] {
      expect admin.get(path).status() == if is_given_up { 409 } else { 200 }
    }

    expect outline(admin.get("/clusters?scan=2")) == ["1 armyworm v0"]
    expect admin.get("/clusters/1").int_at("items.size") == if is_given_up { 1 } else { 2 }
  })
}

test "restarts don't use up a scan's tries" {
  is_sudden = each(true, false)
  with_troubled_server(:long_work, 1_000, () => {
    admin = set_up_small_outbreak()
    _ = ask_together(admin)
    for _ in 0..6 {
      if is_sudden { kill() } else { send_sigterm() }
      wait(1m)
      start([])
      wait(1m)
    }

    wait(1h)
    expect outline(admin.get("/clusters?scan=1")) == ["1 armyworm v0"]
  })
}

test "a scan runs every night without being asked for" {
  with_server(() => {
    admin = set_up_line(with_history: ["v0"])
    post_calls(admin, ["v0"], about("armyworm", 10), "2027-03-01")
    wait(48h)
    expect admin.get("/scans").int_at("items.size") == 2
    report = admin.get("/clusters")
    expect outline(report) == ["1 armyworm v0"] and report.text_at("scan.through") == "2027-03-03"
    expect report.text_at("items.0.first_seen") == "2027-03-02"
  })
}

test "scans go on after a clock that was far ahead is put right" {
  with_server(() => {
    post_calls(set_up_line(with_history: ["v0"]), ["v0"], about("armyworm", 10), "2027-03-01")

    // The nightly scan is then overdue and may come first, so this one is for the same day.
    move_clock(24h * 400)
    expect outline(scan(log_in("root"), "2028-04-04")).is_empty()
    move_clock(24h * -400)
    admin = log_in("root")
    expect outline(scan(admin, "2027-03-01")) == ["1 armyworm v0"]
    wait(48h)
    expect admin.get("/clusters").text_at("scan.through") == "2027-03-03"
  })
}
