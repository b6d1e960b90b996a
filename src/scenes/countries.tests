// The villages, problems and calls that scenes begin with. Each set-up returns the admin.
import server/scenarios { TestClient }
import ./steps { about, caterpillars, log_in, numbered, post_calls, put_problem, put_village }

// Lists armyworm and blight, and the villages v0 to v9, which are 4.4 km apart on a line. Those
// `with_history` get a usual mix, in which armyworm is one call in ten.
pub fn set_up_line(with_history: [Text] = []) -> TestClient {
  admin = log_in("root")
  for problem in ["armyworm", "blight"] { put_problem(admin, problem) }
  for n in 0..10 {
    expect put_village(admin, "v{n}", F64(n) * 0.04).status() < 300
  }

  post_calls(admin, with_history, about("armyworm", 2) + about("blight", 18), "2026-12-20")
  admin
}

// The least that gives a cluster, since a simulation tries fewer faults if each run is long.
pub fn set_up_small_outbreak() -> TestClient {
  admin = log_in("root")
  for problem in ["armyworm", "blight"] { put_problem(admin, problem) }
  expect put_village(admin, "v0", 0.0).status() == 201
  post_calls(admin, ["v0"], about("blight", 10), "2026-12-20")
  post_calls(admin, ["v0"], about("armyworm", 4), "2027-02-27")
  admin
}

// Returns a longitude in the `n`th square of the map. These are 55 km apart.
pub fn square_longitude(n: Int) -> F64 { 33.6 + 0.5 * F64(n) }

// Lists `villages` in squares 1, 2 and so on, each with 30 caterpillar cases in 100 earlier calls.
// Caterpillars are seasonal.
pub fn set_up_squares(villages: [Text]) -> TestClient {
  admin = log_in("root")
  put_problem(admin, "caterpillar", seasonal: true)
  put_problem(admin, "blight")
  for at, village in villages {
    expect put_village(admin, village, 0.1, square_longitude(at + 1)).status() == 201
  }

  post_calls(admin, villages, caterpillars(30, 100), "2026-03-10")
  admin
}

// Lists Kiptere, which is v0 and has made no calls, and four neighbors. Each of those has 30%
// caterpillars, in `earlier` calls and in half as many recent ones.
pub fn set_up_kiptere(earlier: Size) -> TestClient {
  admin = log_in("root")
  for problem in ["caterpillar", "blight", "locust"] { put_problem(admin, problem) }
  for n, longitude in [35.11, 35.12, 35.13, 35.14, 35.15] {
    expect put_village(admin, "v{n}", -0.35, longitude).status() == 201
  }

  post_calls(admin, numbered(1, 4), caterpillars(earlier * 3 / 10, earlier), "2026-03-10")
  post_calls(admin, numbered(1, 4), caterpillars(earlier * 3 / 20, earlier / 2))
  admin
}
