// Looks for a problem that has risen nearly everywhere, a square of the map at a time.
import ./history { recent_weeks, History, Weeks }
import ./mix { Tally }
import ./places { Place }

// A square is watched if it had this many earlier calls.
const min_calls = 30

// With fewer watched squares, no rise is widespread.
const min_squares = 8

// Usual cases are counted in such small parts, and rounded up. So a square that's just at a limit
// is never over it, and the rounding of 100,000 villages doesn't show in their total.
const unit: i128 = 1_000_000_000_000_000_000

// The villages in a quarter of a degree of latitude and of longitude.
pub type Square = List<Size>

pub fn watched(places: [Place], all_calls: [History]) -> List<Square> {
  var squares = Map<(Int, Int), Square>()
  for village, place in places {
    squares.get_or_insert((quarter(place.latitude), quarter(place.longitude)), []).push(village)
  }

  squares.values().filter(square => square.sum(at => all_calls[at].earlier.calls) >= min_calls)
}

fn quarter(degrees: F64) -> Int {
  (4.0 * degrees).floor().to_int() else panic("it's on the map")
}

// A problem's last `weeks` in all of the watched squares, of which `risen` have risen.
pub data Period { weeks: Weeks, risen: Size, cases: Size, usual: F64 }

// Two squares in three need three cases each, so a rare problem can be passed over before its cases
// are added up by village.
pub fn are_enough_for_a_rise(watched: [Square], recent_cases: Size) -> Bool {
  watched.size >= min_squares and recent_cases >= 2 * watched.size
}

// Returns the period of a problem's widespread rise, if it has one.
pub fn find_rise(watched: [Square], histories: [History]) -> Period? {
  claim if result is some(period) { watched.size >= 8 and 3 * period.risen >= 2 * watched.size }

  // However many calls the villages make, there's no rise unless the mix of one has changed.
  claim if result is some(period) { has_changed_mix(histories, period.weeks) }

  if watched.size < min_squares { return none }
  var best: Period? = none
  for weeks in 1..=recent_weeks {
    period = period_of(watched, histories, weeks)
    if 3 * period.risen < 2 * watched.size { continue }
    if best is some(other) and (other.risen, other.cases) >= (period.risen, period.cases) {
      continue
    }

    best = period
  }

  best
}

pub spec fn has_changed_mix(histories: [History], weeks: Weeks) -> Bool {
  any history in histories {
    history.recent_cases(weeks) * history.all_calls()
      > history.all_cases() * history.recent_calls(weeks)
  }
}

fn period_of(watched: [Square], histories: [History], weeks: Weeks) -> Period {
  claim result.weeks == weeks and result.risen <= watched.size
  claim if result.risen > 0 { has_changed_mix(histories, weeks) }

  var risen = 0, cases = 0, usual: i128 = 0
  for square in watched {
    count = count_in(square, histories, weeks)
    if count.has_risen() { risen += 1 }
    cases += count.cases
    usual += count.usual
  }

  Period { weeks, risen, cases, usual: F64(usual) / F64(unit) }
}

// A square's cases in one period, and its usual ones times `unit`.
data SquareCases { cases: Size = 0, usual: i128 = 0 }

fn SquareCases.has_risen(self) -> Bool {
  cases = @cases * unit
  4 * cases > 5 * @usual and cases > @usual + 2 * unit
}

fn count_in(square: Square, histories: [History], weeks: Weeks) -> SquareCases {
  claim if result.cases * unit > result.usual { has_changed_mix(histories, weeks) }

  var count = SquareCases {}
  for village in square {
    (recent, whole) = (histories[village].recent(weeks), histories[village].whole())
    if recent.calls == whole.calls { continue }
    count.cases += recent.cases
    count.usual += usual_cases(recent, whole)
  }

  count
}

// Returns the cases that the `recent` calls would have at the share in the rest of `whole`.
fn usual_cases(recent: Tally, whole: Tally) -> i128 {
  require recent.cases <= whole.cases and recent.calls < whole.calls
  claim result >= 0
  claim if recent.cases * unit > result { mix.has_larger_share(recent, whole) }

  (past_cases, past_calls) = (whole.cases - recent.cases, whole.calls - recent.calls)
  (unit * recent.calls * past_cases + past_calls - 1) / past_calls
}
