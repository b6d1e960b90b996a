// The lists of villages and problems.
import tasks
import server/scenarios { anonymous, kill, start }
import /src/main { with_server }
import ./steps { hire, log_in, put_village }

with scenarios

test "a village needs a login and a place on the map, and outlasts a kill" {
  with_server(() => {
    admin = log_in("root")
    expect put_village(anonymous(), "kiptere", 0.0).status() == 401
    expect put_village(admin, "kiptere", 90.5).status() == 400
    expect put_village(admin, "Kiptere", 0.0).status() == 404
    expect put_village(admin, "kiptere", 0.0).status() == 201

    kill()
    start([])
    expect put_village(admin, "kiptere", -0.25).status() == 200
  })
}

test "advisers page through the villages and problems that a coordinator lists" {
  with_server(() => {
    admin = log_in("root")
    (adviser, coordinator) = (hire(admin, "amina", "adviser"), hire(admin, "chege", "coordinator"))
    for id in ["c", "a", "b"] { expect put_village(coordinator, id, 0.5).status() == 201 }
    expect coordinator.put("/problems/armyworm", `{"name":"Armyworm"}`).status() == 201
    expect coordinator.put("/problems/armyworm", `{"name":"Fall armyworm"}`).status() == 200
    expect coordinator.put("/problems/aphids", `{"name":" "}`).status() == 400
    expect adviser.put("/problems/aphids", `{"name":"Aphids"}`).status() == 403

    expect adviser.get("/problems").json_at("items")
      == `[{"id":"armyworm","name":"Fall armyworm","seasonal":false}]`
    next = adviser.get("/villages?limit=2").text_at("next")
    expect adviser.get("/villages?from={next}").json_at("items")
      == `[{"id":"c","name":"c","latitude":0.5,"longitude":35}]`
  })
}

test "a problem is seasonal from when a coordinator says so until one says that it isn't" {
  with_server(() => {
    admin = log_in("root")
    steps = [
      (`{"name":"Rust"}`, "false"),
      (`{"name":"Rust","seasonal":true}`, "true"),
      (`{"name":"Stem rust"}`, "true"),
      (`{"name":"Stem rust","seasonal":false}`, "false"),
    ]

    for (body, seasonal) in steps {
      expect admin.put("/problems/rust", body).json_at("seasonal") == seasonal
      expect admin.get("/problems").json_at("items.0.seasonal") == seasonal
    }

    for body in [`{"name":"Rust","seasonal":"yes"}`, `{"name":"Rust","seasonal":null}`] {
      expect admin.put("/problems/rust", body).status() == 400
    }
  })
}

test "a new name that's put at the same time doesn't undo a problem's being made seasonal" {
  with_server(() => {
    admin = log_in("root")
    bodies = [`{"name":"Rust","seasonal":true}`, `{"name":"Stem rust"}`]
    replies =
      simulate(only: [], () => tasks.map_index(2, n => admin.put("/problems/rust", bodies[n])))
    expect replies.map(reply => reply.status()).sorted() == [200, 201]
    expect admin.get("/problems").json_at("items.0.seasonal") == "true"
  })
}
