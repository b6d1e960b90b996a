import ./samples { of, village }

// Returns the four recent weeks, with calls only in the oldest.
fn oldest_week(heard: Tally) -> [Tally; recent_weeks] { [Tally {}, Tally {}, Tally {}, heard] }

fn with_calls(earlier_calls: [Size]) -> List<History> {
  earlier_calls.map(it => village(of(0, it)))
}

// Returns the calls that the first village borrows from each of the others, which are in order.
fn borrowed(histories: [History]) -> List<Size> {
  nearest = List.filled_by(histories.size, at => copy every_village(histories.size)[at..])
  Lending(histories, nearest).loans(0, histories).map(loan => loan.calls)
}

test "a quiet village borrows the nearest earlier calls, until it has 30 or there are no more" {
  histories = with_calls([9, 0, 100, 2, 5])
  expect Lending(histories, [[0, 3, 1, 2, 4], [1], [2], [3], [4]]).loans(0, histories)
    == [Loan { lender: 3, calls: 2 }, Loan { lender: 2, calls: 19 }]
  expect borrowed(with_calls([0, 4])) == [4]
}

test "it goes on borrowing until it has five cases, or twice its recent calls about others" {
  (cases, calls) = each((0, [20, 379]), (10, [20, 379]), (20, [20, 200]), (500, [20, 9]))
  lenders = [of(1, 20), of(cases, 1_000), of(0, 99)].map(earlier => village(earlier))
  expect borrowed([village(of(0, 1), oldest_week(of(0, 200)))] + lenders) == calls
}

test "it borrows no more for a problem that it has had itself, or with only 15 other calls" {
  (earlier, recent) = each((of(1, 9), of(0, 200)), (of(0, 9), of(185, 200)))
  expect borrowed([village(earlier, oldest_week(recent)), village(of(0, 1_000))]) == [21]
}

test "a village with ten earlier calls borrows none, and is shuffled alone unless it lends" {
  var histories = with_calls([10, 10, 10, 30, 9])
  histories[0] = village(of(0, 10), oldest_week(of(0, 200)))
  lending = Lending(histories, samples.line(5))
  expect every_village(5).map(at => lending.loans(at, histories).size) == [0, 0, 0, 0, 1]
  expect lending.pool_of == [0, 1, 2, 4, 4]
}

test "a village with few calls to borrow doesn't take its lender out of a larger pool" {
  expect Lending(with_calls([25, 9, 0, 1, 0, 0, 0]), samples.line(7)).pool_of
    == [1, 1, 1, 1, 1, 1, 1]
}

type Drawn = List<u8> where it.size <= 200  // A much longer line would run past the pole.

// With fewer, an outbreak there would look the same in too many shuffles.
test "a village's pool has at least as many earlier calls as it's compared with" (drawn: Drawn) {
  histories = drawn.map(it => village(of(0, Size(it % 6).pow(2)), oldest_week(of(0, it / 6))))
  lending = Lending(histories, samples.line(drawn.size))
  for at, history in histories {
    pool = lending.by_pool.filter(other => lending.pool_of[other] == lending.pool_of[at])
    expect pool.sum(other => histories[other].earlier.calls)
      >= history.earlier.calls + lending.loans(at, histories).sum(loan => loan.calls)
  }
}
