// These tests run the real server on a simulated network, disk and clock, which starts on
// 2027-03-01.
import json
import server/scenarios { Reply, TestClient, anonymous, as_user, kill, start }

with scenarios

fn with_server(scene: fn()) {
  scenarios.run(main, settings: ["ADMIN_NAME=root", "ADMIN_PASSWORD=root password"], scene)
}

fn log_in(name: Str) -> TestClient {
  as_user(name)
    .with_login(anonymous().post("/login", "name={name}&password={name}+password", :form))
}

fn put_village(client: TestClient, id: Str, latitude: F64) -> Reply {
  body = json.object().put("name", id).put("latitude", latitude).put("longitude", 35.0).finish()
  client.put("/villages/{id}", body)
}

test "a village needs a login and a place on the map, and outlasts a kill" {
  with_server(() => {
    admin = log_in("root")
    expect put_village(anonymous(), "kiptere", 0.0).status() == 401
    expect put_village(admin, "kiptere", 90.5).status() == 400
    expect put_village(admin, "Kiptere", 0.0).status() == 404
    expect put_village(admin, "kiptere", 0.0).status() == 201

    kill()
    start([])
    expect put_village(admin, "kiptere", -0.25).status() == 200
  })
}

fn add_account(admin: TestClient, name: Str, role: Str) -> Reply {
  body = json.object().put("name", name).put("password", "{name} password").put("role", role)
  admin.post("/staff", body.finish())
}

test "an admin gives people their roles, and can take them away" {
  with_server(() => {
    admin = log_in("root")
    path = "/staff/{add_account(admin, "amina", "adviser").text_at("id")}"
    amina = log_in("amina")
    expect add_account(admin, "amina", "officer").status() == 409
    expect add_account(amina, "baraka", "admin").status() == 403
    expect put_village(amina, "kiptere", 0.0).status() == 403

    expect admin.patch(path, `{"role":"coordinator"}`).text_at("role") == "coordinator"
    expect put_village(amina, "kiptere", 0.0).status() == 201
    expect admin.get("/staff").text_at("items.1.role") == "coordinator"

    expect admin.patch(path, `{"disabled":true}`).status() == 200
    expect put_village(amina, "kiptere", 0.0).status() == 401
    expect admin.patch(path, `{"disabled":false}`).status() == 200
    expect put_village(log_in("amina"), "kiptere", 0.0).status() == 200
  })
}

test "people can change their password, and an admin can replace a forgotten one" {
  with_server(() => {
    admin = log_in("root")
    path = "/staff/{add_account(admin, "amina", "adviser").text_at("id")}"
    change = `{"password":"amina password","new_password":"a secret of hers"}`
    expect log_in("amina").post("/password", change).status() == 200
    expect anonymous().post("/login", "name=amina&password=amina+password", :form).status() == 401

    expect admin.patch(path, `{"password":"amina password"}`).status() == 200
    expect log_in("amina").post("/logout", "").status() == 204
  })
}

fn hire(admin: TestClient, name: Str, role: Str) -> TestClient {
  expect add_account(admin, name, role).status() == 201
  log_in(name)
}

test "advisers page through the villages and problems that a coordinator lists" {
  with_server(() => {
    admin = log_in("root")
    (adviser, coordinator) = (hire(admin, "amina", "adviser"), hire(admin, "chege", "coordinator"))
    for id in ["c", "a", "b"] { expect put_village(coordinator, id, 0.5).status() == 201 }
    expect coordinator.put("/problems/armyworm", `{"name":"Armyworm"}`).status() == 201
    expect coordinator.put("/problems/armyworm", `{"name":"Fall armyworm"}`).status() == 200
    expect coordinator.put("/problems/aphids", `{"name":" "}`).status() == 400
    expect adviser.put("/problems/aphids", `{"name":"Aphids"}`).status() == 403

    expect adviser.get("/problems").json_at("items") == `[{"id":"armyworm","name":"Fall armyworm"}]`
    next = adviser.get("/villages?limit=2").text_at("next")
    expect adviser.get("/villages?from={next}").json_at("items")
      == `[{"id":"c","name":"c","latitude":0.5,"longitude":35}]`
  })
}
