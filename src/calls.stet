// The routes for farmers' calls.
import error
import json { Json }
import time { Date }
import unicode
import server/http { Request, Response }
import server/saved_state { Tx }
import server/verbs { Verbs }
import ./access { Adviser }
import ./catalog
import ./days
import ./farms
import ./paging { Page, PageSize }
import ./state { database, Call, Name, Slug, State }

pub fn add_routes(edit router: http.Router<Text>) {
  router.read("GET /calls", list)
  router.write("POST /calls", post)
  router.write("DELETE /calls/:id", withdraw)
  router.with(http.Options { max_body: 2_000_000 }, group => {
    group.write("POST /calls/batch", post_batch)
  })
}

data CallView is Json { id: Text, farm: Text, village: Text, crop: Text, problem: Text, day: Date }

fn view(id: Str, call: Call) -> CallView {
  Call { farm, village, crop, problem, day, .. } = call
  CallView { id, farm, village, crop, problem, day }
}

data Wanted is http.Query { day: Date?, from: Text = "", limit: PageSize = 50 }

fn list(_: Adviser, request: Request, wanted: Wanted) -> Page<CallView> {
  day = wanted.day else days.today(Clock.now())
  database.read(request, state => {
    rows = state.calls.all_with_key(it => it.day, day.day_number()).reversed()
    page = rows.page(wanted.from, wanted.limit, (id, call) => view(id, call))
    Page { items: page.items, next: page.next }
  })
}

data NewCall is Json { farm: Name, village: Slug, crop: Name, problem: Slug, day: Date? }

// Every call is kept, even a repeat. A scan works out the episodes, since a call that's posted late
// or withdrawn can change which of a farm's other calls count.
fn record(edit state: State, edit tx: Tx, new: NewCall) -> CallView {
  catalog.check_listed(state, new.village, new.problem)
  call = Call {
    farm: farms.farm_key(new.farm),
    village: new.village,
    crop: unicode.name_key(new.crop),
    problem: new.problem,
    day: days.given_or_today("day", new.day, tx.now),
    posted_by: tx.user_id,
  }

  id = tx.new_id()
  state.calls.insert(id, call)
  view(id, call)
}

fn post(adviser: Adviser, request: Request, new: NewCall) -> Response {
  database.write(request, adviser, (state, tx) => {
    http.json_of(201, record(edit state, edit tx, new))
  })
}

type NewCalls = List<NewCall> where it.size <= 1_000, "can have at most 1,000 calls"
data Batch is Json { calls: NewCalls }
data Recorded is Json { recorded: Int }

// Records all of the calls, or none if one is refused.
fn post_batch(adviser: Adviser, request: Request, batch: Batch) -> Response {
  database.write(request, adviser, (state, tx) => {
    for at, new in batch.calls {
      _ = record(edit state, edit tx, new) catch e {
        fail error.with_field(e, "calls[{at}].{error.field_of(e)}")
      }
    }

    http.json_of(201, Recorded { recorded: batch.calls.size })
  })
}

fn withdraw(adviser: Adviser, request: Request, id: Str) -> Response {
  database.write(request, adviser, (state, tx) => {
    call = error.found(state.calls.get(id))
    if not access.may_withdraw(tx, call.posted_by) { fail error.forbidden(code: "not_yours") }
    state.calls.remove(id)
    http.empty(204)
  })
}
