// The routes for the lists that advisers choose from. Problems are listed too, because one pest
// under two spellings would hide an outbreak, and count a farm twice.
import error
import json { Json }
import server/http { Request, Response }
import server/verbs { Verbs }
import ./access { Adviser, Coordinator }
import ./paging { Page, Wanted }
import ./places { Latitude, Longitude, Place }
import ./state { database, Name, Problem, Slug, State, Village }

pub fn add_routes(edit router: http.Router<Text>) {
  router.read("GET /villages", list_villages)
  router.write("PUT /villages/:id", put_village)
  router.read("GET /problems", list_problems)
  router.write("PUT /problems/:id", put_problem)
}

// Fails with 400 unless both are in the lists.
pub fn check_listed(state: State, village: Str, problem: Str) {
  if not state.villages.has(village) { fail not_listed("village") }
  check_problem(state, problem)
}

pub fn check_problem(state: State, problem: Str) {
  if not state.problems.has(problem) { fail not_listed("problem") }
}

fn not_listed(field: Str) -> error.Error {
  error.with_field(error.bad_request("isn't in the list", code: "not_listed"), field)
}

data NewVillage is Json { name: Name, latitude: Latitude, longitude: Longitude }
data VillageView is Json { id: Text, name: Text, latitude: F64, longitude: F64 }

fn village_view(id: Str, village: Village) -> VillageView {
  Place { latitude, longitude } = village.place
  VillageView { id, name: village.name, latitude, longitude }
}

fn list_villages(_: Adviser, request: Request, wanted: Wanted) -> Page<VillageView> {
  database.read(request, state => {
    page = state.villages.all().page(wanted.from, wanted.limit, (id, row) => village_view(id, row))
    Page { items: page.items, next: page.next }
  })
}

fn put_village(by: Coordinator, request: Request, id: Slug, new: NewVillage) -> Response {
  place = Place { latitude: new.latitude, longitude: new.longitude }
  village = Village { name: new.name, place }
  database.write(request, by.caller, (state, _) => {
    status: u16 = if state.villages.has(id) { 200 } else { 201 }
    state.villages.put(id, village)
    http.json_of(status, village_view(id, village))
  })
}

data NewProblem { name: Name, seasonal: Bool? }
NewProblem is Json { null_is_none = false }

data ProblemView is Json { id: Text, name: Text, seasonal: Bool }

fn problem_view(id: Str, problem: Problem) -> ProblemView {
  ProblemView { id, name: problem.name, seasonal: problem.seasonal }
}

fn list_problems(_: Adviser, request: Request, wanted: Wanted) -> Page<ProblemView> {
  database.read(request, state => {
    page = state.problems.all().page(wanted.from, wanted.limit, (id, row) => problem_view(id, row))
    Page { items: page.items, next: page.next }
  })
}

fn put_problem(by: Coordinator, request: Request, id: Slug, new: NewProblem) -> Response {
  database.write(request, by.caller, (state, _) => {
    status: u16 = if state.problems.has(id) { 200 } else { 201 }
    seasonal = new.seasonal else state.problems.get(id)?.seasonal else false
    problem = Problem { name: new.name, seasonal }
    state.problems.put(id, problem)
    http.json_of(status, problem_view(id, problem))
  })
}
