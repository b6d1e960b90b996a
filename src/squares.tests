import random
import ./samples { of, village }

// Deals the villages out among `count` watched squares. A scan mustn't pass over their rise.
fn rise_in(histories: [History], count: Size) -> Period? {
  all: List<Size> = List.filled_by(histories.size, at => at)
  squares = List.filled_by(count, square => all.filter(at => at % count == square))
  rise = find_rise(squares, histories)
  recent_cases = histories.sum(history => history.recent(recent_weeks).cases)
  expect rise is none or are_enough_for_a_rise(squares, recent_cases)
  rise
}

test "squares begin at each quarter of a degree, on both sides of zero" {
  degrees = [-0.26, -0.25, -0.01, -0.0, 0.0, 0.24, 0.25]
  is_northward = each(true, false)
  places = degrees.map(it => {
    if is_northward {
      Place { latitude: it, longitude: 35.0 }
    } else {
      Place { latitude: 1.0, longitude: it }
    }
  })

  expect watched(places, List.filled(7, village(of(0, 30)))) == [[0], [1, 2], [3, 4, 5], [6]]
}

test "a square is watched if its villages had 30 earlier calls between them" {
  calls = each(14, 15)
  histories = [village(of(0, 15), [of(0, 100)]), village(of(0, calls), [of(0, 100)])]
  places = List.filled(2, Place { latitude: 0.1, longitude: 34.1 })
  expect watched(places, histories).size == calls - 14
}

test "a square that's just at a limit hasn't risen, even if its villages' shares are thirds" {
  // Three villages usually have 4 cases in 12 calls, and 20 in 60.
  (recent, has_rise) =
    each((of(2, 4), false), (of(3, 4), true), (of(8, 20), false), (of(9, 20), true))

  var histories = List.filled(24, village(of(10, 30), [recent]))
  expect (rise_in(histories, 8) is not none) == has_rise

  for edit history in histories[..8] { history.weeks[0] = of(9, 20) }
  for edit history in histories[8..] { history.weeks[0] = of(8, 20) }
  expect rise_in(histories, 8) is none
}

test "a problem that was never heard of before can rise" {
  expect rise_in(List.filled(8, village(of(0, 30), [of(3, 10)])), 8)
    == Period { weeks: 1, risen: 8, cases: 24, usual: 0.0 }
}

test "three cases in each of two thirds of the squares can be a rise" {
  histories = List.filled_by(12, at => village(of(0, 30), [of(if at < 8 { 3 } else { 0 }, 10)]))
  expect rise_in(histories, 12)?.risen == 8
}

test "the usual cases of 100,000 villages are right to two decimals" {
  rise = rise_in(List.filled(100_000, village(of(1, 3), [of(1, 1)])), 8) else panic("it has risen")
  expect rise.usual.to_fixed(2) == "33333.33"
}

// A village has at most 20 calls, so any of its shares is a whole number of these parts.
const parts = 232_792_560

// Returns a square's cases and usual cases, exactly, in `parts`.
fn plain_count(villages: [History], weeks: Int) -> (Int, Int) {
  var cases = 0, usual = 0
  for history in villages {
    (period, before) = (history.weeks[..weeks], history.weeks[weeks..] + [history.earlier])
    if before.all(it => it.calls == 0) { continue }
    share = parts * before.sum(it => it.cases) / before.sum(it => it.calls)
    cases += parts * period.sum(it => it.cases)
    usual += share * period.sum(it => it.calls)
  }

  (cases, usual)
}

fn plain_rise(squares: [List<History>]) -> Period? {
  periods = [1, 2, 3, 4].map(weeks => {
    counts = squares.map(villages => plain_count(villages, weeks))
    Period {
      weeks,
      risen: counts.count(
        ((cases, usual)) => 100 * cases > 125 * usual and cases - usual > 2 * parts
      ),
      cases: counts.sum(it => it.0) / parts,
      usual: F64(counts.sum(it => it.1)) / F64(parts),
    }
  })

  periods
    .filter(it => squares.size >= 8 and it.risen >= (2 * squares.size).ceil_div(3))
    .min_by(it => (-it.risen, -it.cases, it.weeks))
}

test "a rise is the one that exact fractions give" (seed: u32) {
  var rng = random.new(seed), squares = List.filled(7 + rng.below(6), List<History>())
  var histories = List<History>()
  shares = List.filled_by(5, week => if week == 4 { 0.2 } else { rng.float() })
  has_calls = List.filled_by(5, week => week == 4 or rng.chance(0.7))
  for at in 0..squares.size * (3 + rng.below(10)) {
    var history = History {}
    for week, share in shares {
      for _ in 0..if has_calls[week] { rng.below(5) } else { 0 } {
        history.add_call(week)
        if rng.chance(share) { history.add_case(week) }
      }
    }

    histories.push(history)
    squares[at % squares.size].push(history)
  }

  (found, plain) = (rise_in(histories, squares.size), plain_rise(squares))
  expect found.map(it => (it.weeks, it.risen, it.cases))
    == plain.map(it => (it.weeks, it.risen, it.cases))
  expect ((found?.usual else 0.0) - (plain?.usual else 0.0)).abs() < 1e-9
}
