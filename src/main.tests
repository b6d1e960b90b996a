// These tests run the real server on a simulated network, disk and clock, which starts on
// 2027-03-01.
import json
import server/scenarios { Reply, TestClient, anonymous, as_user, kill, start }

with scenarios

fn with_server(scene: fn()) {
  scenarios.run(main, settings: ["ADMIN_NAME=root", "ADMIN_PASSWORD=root password"], scene)
}

fn log_in(name: Str) -> TestClient {
  as_user(name)
    .with_login(anonymous().post("/login", "name={name}&password={name}+password", :form))
}

fn put_village(client: TestClient, id: Str, latitude: F64) -> Reply {
  body = json.object().put("name", id).put("latitude", latitude).put("longitude", 35.0).finish()
  client.put("/villages/{id}", body)
}

test "a village needs a login and a place on the map, and outlasts a kill" {
  with_server(() => {
    admin = log_in("root")
    expect put_village(anonymous(), "kiptere", 0.0).status() == 401
    expect put_village(admin, "kiptere", 90.5).status() == 400
    expect put_village(admin, "Kiptere", 0.0).status() == 404
    expect put_village(admin, "kiptere", 0.0).status() == 201

    kill()
    start([])
    expect put_village(admin, "kiptere", -0.25).status() == 200
  })
}
