// What a scan reads from the stored calls, and which of those count.
import time { Date, DayNumber }
import ./episodes { Heard }
import ./farms { farm_key }
import ./history { earlier_weeks, recent_weeks }
import ./numbering { are_distinct, Numbering }
import ./places { Place }
import ./state { Call, State }
import ./weekly

const studied_days = 7 * (recent_weeks + earlier_weeks)

// A compact copy of what a scan needs, so that its long work can run away from the store. A call's
// numbers are positions in these lists. `stored` has the calls as they were read, with their ids.
// `seasonal` has the ids of the problems that are.
pub type Census {
  pub readonly through: DayNumber,
  pub readonly villages: List<Text>,
  pub readonly places: List<Place>,
  pub readonly problems: List<Text>,
  pub readonly crops: List<Text>,
  pub readonly seasonal: Set<Text>,
  calls: List<Heard>,
  farms: ProofOnly<List<Text>>,
  stored: ProofOnly<List<(Text, Call)>>,
}
  claim are_distinct(@villages) and are_distinct(@problems) and are_distinct(@farms)
  claim are_numbered(@calls, @stored, @farms, @problems, @villages)
  claim every call in @calls { call.day <= @through }

spec fn are_numbered(
  calls: [Heard],
  stored: [(Text, Call)],
  farms: [Text],
  problems: [Text],
  villages: [Text],
) -> Bool {
  calls.size == stored.size and every at, heard in calls {
    call = stored[at].1
    heard.day == call.day.day_number()
      and heard.farm < farms.size
      and farms[heard.farm] == farm_key(call.farm)
      and heard.problem < problems.size
      and problems[heard.problem] == call.problem
      and heard.village < villages.size
      and villages[heard.village] == call.village
  }
}

pub fn Census.new(state: State, through: Date) -> Census {
  claim result.through == through.day_number()
  claim are_seasonal(result.seasonal, state)

  // It reads the calls of the 16 weeks, and of the 21 days before, which can make those repeats.
  claim are_calls_between(result.stored, state, result.through - 111 - 21, result.through)

  var villages = Numbering(), village_places = List<Place>()
  for row in state.villages.all() {
    _ = villages.add(row.key())
    village_places.push(row.value().place)
  }

  last_day = through.day_number()
  first_day = last_day + 1 - studied_days - episodes.gap_days
  var farms = Numbering(), problems = Numbering(), crops = Numbering(), calls = List<Heard>()
  spec var stored = List<(Text, Call)>()
  for day in first_day..last_day + 1 {
    invariant are_calls_between(stored, state, first_day, day - 1)
    invariant are_numbered(calls, stored, farms.listed(), problems.listed(), villages.listed())

    rows = calls_on(state, day)
    for done, (_, call) in rows {
      invariant are_numbered(
        calls,
        stored + rows[..done],
        farms.listed(),
        problems.listed(),
        villages.listed(),
      )

      calls.push(Heard {
        farm: farms.add(farm_key(call.farm)),  // An older release may have stored another spelling.
        problem: problems.add(call.problem),
        crop: crops.add(call.crop),
        village: villages.get(call.village) else panic("a call's village is listed"),
        day: call.day.day_number(),
      })
    }

    spec stored = stored + rows
  }

  Census {
    through: last_day,
    villages: villages.names(),
    places: village_places,
    problems: problems.names(),
    crops: crops.names(),
    seasonal: seasonal_problems(state),
    calls,
    farms: proof_only(farms.listed()),
    stored: proof_only(stored),
  }
}

spec fn are_seasonal(ids: Set<Text>, state: State) -> Bool {
  every id: Text {
    ids.has(id) == (state.problems.row(id) is some(problem) and problem.seasonal)
  }
}

fn seasonal_problems(state: State) -> Set<Text> {
  claim are_seasonal(result, state)

  Set.of(state.problems.all().keys().filter(id => state.problems.get(id)?.seasonal == true))
}

// Whether `rows` is just the stored calls of those days, each once, by day and then as posted.
spec fn are_calls_between(rows: [(Text, Call)], state: State, first: Int, last: Int) -> Bool {
  are_stored = every (id, call) in rows {
    state.calls.row(id) == call and first <= call.day.day_number() <= last
  }

  has_all = every id: Text {
    if state.calls.row(id) is some(call) and first <= call.day.day_number() <= last {
      rows.any(row => row.0 == id)
    }
  }

  is_in_order = every later in 0..rows.size {
    every earlier in 0..later { comes_before(rows[earlier], rows[later]) }
  }

  are_stored and has_all and is_in_order
}

spec fn comes_before(a: (Text, Call), b: (Text, Call)) -> Bool {
  (a_day, b_day) = (a.1.day.day_number(), b.1.day.day_number())
  a_day < b_day or (a_day == b_day and a.0 < b.0)
}

// A proof knows the order of this list, but not of a loop over the index.
fn calls_on(state: State, day: Int) -> List<(Text, Call)> {
  claim are_calls_between(result, state, day, day)

  state.calls.all_with_key(it => it.day, day).to_list()
}

// Whether a stored call is the first of an episode, and is in the `weeks` that end on the scan's
// day.
spec fn Census.counts(self, at: Int, weeks: Int) -> Bool {
  if not (0 <= at < @stored.size) { return false }
  call = @stored[at].1
  is_repeat = @stored[..at].any(((_, earlier)) => {
    farm_key(earlier.farm) == farm_key(call.farm)
      and earlier.problem == call.problem
      and call.day.day_number() - earlier.day.day_number() <= 21
  })

  not is_repeat and @through - call.day.day_number() < 7 * weeks
}

// How many of a village's stored calls count in the last `weeks`.
pub spec fn Census.calls_from(self, village: Str, weeks: Int) -> Int {
  range_list(0, @stored.size).count(at => @counts(at, weeks) and @stored[at].1.village == village)
}

// How many of those are about `problem`.
pub spec fn Census.cases_from(self, village: Str, problem: Str, weeks: Int) -> Int {
  range_list(0, @stored.size).count(at => {
    @counts(at, weeks) and @stored[at].1.village == village and @stored[at].1.problem == problem
  })
}

// Returns the calls that count in the studied weeks.
pub fn Census.episodes(self) -> List<Heard> {
  claim weekly.are_studied(result, @through)
  claim result == @counted()

  var counted = List<Heard>()
  beginnings = episodes.beginnings(@calls)
  for at, begins in beginnings {
    invariant counted
      == range_list(0, at).filter(each => @counts(each, 16)).map(each => @calls[each])

    prove (begins and @through - @calls[at].day < studied_days) == @counts(at, 16)
    if begins and @is_studied(@calls[at]) { counted.push(@calls[at]) }
  }

  counted
}

// Returns how many calls there were in the studied weeks, including repeats.
pub fn Census.studied_calls(self) -> Int { @calls.count(call => @is_studied(call)) }

fn Census.is_studied(self, call: Heard) -> Bool { @through - call.day < studied_days }

// The same calls as `episodes` returns, by the rule in `counts`.
pub spec fn Census.counted(self) -> [Heard] {
  range_list(0, @stored.size).filter(at => @counts(at, 16)).map(at => @calls[at])
}

// Counting by numbers gives what counting by names would.
pub proof fn Census.counts_agree(self, problem: Size) {
  require problem < @problems.size

  spec cases = @counted().filter(call => call.problem == problem)
  claim every village, id in @villages {
    every weeks in 1..=16 {
      weekly.count(@counted(), village, weeks, @through) == @calls_from(id, weeks)
        and weekly.count(cases, village, weeks, @through)
          == @cases_from(id, @problems[problem], weeks)
    }
  }
}
