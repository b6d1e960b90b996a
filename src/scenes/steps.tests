// The requests that scenes of every subject send, and how they read the replies.
import json
import server/scenarios { Reply, TestClient, anonymous, as_user, becomes_true, start }

pub fn try_log_in(name: Str) -> Reply {
  anonymous().post("/login", "name={name}&password={name}+password", :form)
}

pub fn log_in(name: Str) -> TestClient { as_user(name).with_login(try_log_in(name)) }

pub fn add_account(admin: TestClient, name: Str, role: Str) -> Reply {
  body = json.object().put("name", name).put("password", "{name} password").put("role", role)
  admin.post("/staff", body.finish())
}

pub fn hire(admin: TestClient, name: Str, role: Str) -> TestClient {
  expect add_account(admin, name, role).status() == 201
  log_in(name)
}

pub fn restart_as(name: Str) {
  start(["ADMIN_NAME={name}", "ADMIN_PASSWORD={name} password"])
}

pub fn path_of(name: Str) -> Text { "/staff/{try_log_in(name).text_at("id")}" }

pub const disable = `{"disabled":true}`

pub fn put_village(client: TestClient, id: Str, latitude: F64, longitude: F64 = 35.0) -> Reply {
  body = json.object().put("name", id).put("latitude", latitude).put("longitude", longitude)
  client.put("/villages/{id}", body.finish())
}

pub fn put_problem(client: TestClient, id: Str, seasonal: Bool = false) {
  body = json.object().put("name", id).put("seasonal", seasonal).finish()
  expect client.put("/problems/{id}", body).status() < 300
}

// Returns the ids v`first` to v`last`.
pub fn numbered(first: Int, last: Int) -> List<Text> {
  List.filled_by(last - first + 1, at => "v{first + at}")
}

pub fn call(farm: Str, village: Str, problem: Str, day: Str, crop: Str = "Maize") -> Text {
  json.object()
    .put("farm", farm)
    .put("village", village)
    .put("crop", crop)
    .put("problem", problem)
    .put("day", day)
    .finish()
}

// One farm's number, as it was entered in six calls.
pub const six_spellings: List<Text> = [
  "0712345678",
  "712345678",
  "00254712345678",
  "000254712345678",
  "0712.345.678",
  "\u{202a}+254 712 345678\u{202c}",
]

pub fn post_batch(client: TestClient, calls: [Text]) -> Reply {
  client.post("/calls/batch", `{"calls":[` + calls.join(",") + "]}")
}

// The problem of each of some calls. Join two with `+`.
pub type Mix = List<Text>

pub fn about(problem: Str, calls: Size) -> Mix { List.filled(calls, Text(problem)) }

// Of `calls` calls, `cases` are about caterpillars and the rest about blight.
pub fn caterpillars(cases: Size, calls: Size) -> Mix {
  about("caterpillar", cases) + about("blight", calls - cases)
}

// Posts that mix from each village. Every call is from a new farm, so they all count, however often
// this is called for one village and day.
pub fn post_calls(client: TestClient, villages: [Text], mix: Mix, day: Str = "2026-04-29") {
  for village in villages {
    calls = mix.map(problem => call("farm {Random.below(1 << 62)}", village, problem, day))
    for batch in calls.chunks(1_000) { expect post_batch(client, batch).status() == 201 }
  }
}

pub fn confirm(
  client: TestClient,
  village: Str,
  problem: Str,
  day: Str,
  found: Bool = true,
) -> Reply {
  body = json.object().put("village", village).put("crop", "maize").put("problem", problem)
  client.post("/confirmations", body.put("day", day).put("found", found).finish())
}

// Runs a scan, and returns its report.
pub fn scan(client: TestClient, through: Str, seed: Int = 1) -> Reply {
  body = json.object().put("through", through).put("seed", seed).finish()
  id = client.post("/scans", body).int_at("id")
  expect becomes_true(1m, () => client.get("/scans/{id}").text_at("status") == "done")
  client.get("/clusters?scan={id}")
}

// Follows `next` to the end of a list. `path` has to have a query already.
pub fn pages(client: TestClient, path: Str) -> List<Reply> {
  var found = List<Reply>(), from = ""
  loop {
    page = client.get("{path}&from={from}")
    found.push(page)
    if page.json_at("next") == "null" { return found }
    from = page.text_at("next")
  }
}

// Describes each of a report's clusters by its number, its problem and its villages that have
// cases.
pub fn outline(report: Reply) -> List<Text> {
  json.parse(report.body).at("items").items().map(cluster => {
    villages = cluster.at("villages").items().filter(village => village.at("cases").int() > 0)
    ids = villages.map(village => village.at("id").text()).sorted()
    "{cluster.at("id").int()} {cluster.at("problem").text()} {ids.join(" ")}"
  })
}

// Returns one field of each of the latest scan's clusters, as JSON.
pub fn of_each_cluster(client: TestClient, field: Str) -> List<Text> {
  json.parse(client.get("/clusters").body).at("items").items().map(it => Text(it.at(field).json()))
}

// Describes each rise that a request lists.
pub fn rises_in(reply: Reply) -> List<Text> {
  json.parse(reply.body).at("items").items().map(rise => {
    (problem, since) = (rise.at("problem").text(), rise.at("since").text())
    squares = "{rise.at("risen").int()} of {rise.at("squares").int()}"
    "{problem} since {since} in {squares}: {rise.at("cases").int()} for {rise.at("usual").json()}"
  })
}

// Scans through 2026-05-01, and describes the rises.
pub fn scan_for_rises(client: TestClient) -> List<Text> {
  count = scan(client, "2026-05-01").int_at("scan.rises")
  found = rises_in(client.get("/rises"))
  expect found.size == count
  found
}

// Describes each of a list's clusters by its number, and the scan and rank that it's shown with.
pub fn sightings_in(reply: Reply) -> List<Text> {
  json.parse(reply.body).at("items").items().map(it => {
    "{it.at("id").int()} as {it.at("scan").int()}.{it.at("rank").int()}"
  })
}

pub fn listed(client: TestClient, query: Str) -> List<Text> {
  sightings_in(client.get("/clusters?{query}"))
}
