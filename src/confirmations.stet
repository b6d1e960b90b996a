// The routes for what field officers saw. A confirmation is shown beside a cluster and never adds
// to its score, because officers go where the clusters already are.
import error
import json { Json }
import time { Date }
import unicode
import server/http { Request, Response }
import server/verbs { Verbs }
import ./access { Officer }
import ./catalog
import ./days
import ./paging { Page, Wanted }
import ./state { database, Confirmation, Name, Slug, State }

// A visit bears on a scan's clusters if it's within this many days of the scan's day, before or
// after.
const relevant_days = 28

pub fn add_routes(edit router: http.Router<Text>) {
  router.read("GET /confirmations", list)
  router.write("POST /confirmations", post)
  router.write("DELETE /confirmations/:id", withdraw)
}

// Counts the visits to a village that did find a problem, or that looked for it and didn't.
pub fn count(state: State, problem: Str, village: Str, found: Bool, scan_day: Date) -> Int {
  day = scan_day.day_number()
  state.confirmations
    .all_by(it => it.subject)
    .from((problem, village, day - relevant_days))
    .through((problem, village, day + relevant_days))
    .values()
    .count(visit => visit.found == found)
}

data View is Json { id: Text, village: Text, crop: Text, problem: Text, found: Bool, day: Date }

fn view(id: Str, confirmation: Confirmation) -> View {
  Confirmation { village, crop, problem, found, day, .. } = confirmation
  View { id, village, crop, problem, found, day }
}

fn list(_: Officer, request: Request, wanted: Wanted) -> Page<View> {
  database.read(request, state => {
    rows = state.confirmations.all().reversed()
    page = rows.page(wanted.from, wanted.limit, (id, confirmation) => view(id, confirmation))
    Page { items: page.items, next: page.next }
  })
}

data NewConfirmation is Json {
  village: Slug,
  crop: Name,
  problem: Slug,
  found: Bool = true,
  day: Date?,
}

fn post(by: Officer, request: Request, new: NewConfirmation) -> Response {
  database.write(request, by.caller, (state, tx) => {
    catalog.check_listed(state, new.village, new.problem)
    confirmation = Confirmation {
      village: new.village,
      crop: unicode.name_key(new.crop),
      problem: new.problem,
      found: new.found,
      day: days.given_or_today("day", new.day, tx.now),
      posted_by: tx.user_id,
    }

    id = tx.new_id()
    state.confirmations.insert(id, confirmation)
    http.json_of(201, view(id, confirmation))
  })
}

fn withdraw(by: Officer, request: Request, id: Str) -> Response {
  database.write(request, by.caller, (state, tx) => {
    confirmation = error.found(state.confirmations.get(id))
    if not access.may_withdraw(tx, confirmation.posted_by) {
      fail error.forbidden(code: "not_yours")
    }

    state.confirmations.remove(id)
    http.empty(204)
  })
}
