import ./samples

test "a quiet village borrows the nearest earlier calls, until it has 30 or there are no more" {
  expect loans_of([0, 3, 1, 2, 4], [9, 0, 100, 2, 5])
    == [Loan { lender: 3, calls: 2 }, Loan { lender: 2, calls: 19 }]
  expect loans_of([1, 0], [4, 0]) == [Loan { lender: 0, calls: 4 }]
}

test "a village with ten earlier calls borrows none, and is shuffled alone unless it lends" {
  lending = Lending([10, 10, 10, 30, 9], samples.line(5))
  expect lending.loans.map(loans => loans.size) == [0, 0, 0, 0, 1]
  expect lending.pool_of == [0, 1, 2, 4, 4]
}

test "a village with few calls to borrow doesn't take its lender out of a larger pool" {
  expect Lending([25, 9, 0, 1, 0, 0, 0], samples.line(7)).pool_of == [1, 1, 1, 1, 1, 1, 1]
}

type Drawn = List<u8> where it.size <= 200  // A much longer line would run past the pole.

// With fewer, an outbreak there would look the same in too many shuffles.
test "a village's pool has at least as many earlier calls as it's compared with" (drawn: Drawn) {
  earlier_calls: List<Size> = drawn.map(it => Size(it % 6).pow(2))
  lending = Lending(earlier_calls, samples.line(drawn.size))
  for village, loans in lending.loans {
    pool = lending.by_pool.filter(other => lending.pool_of[other] == lending.pool_of[village])
    expect pool.sum(other => earlier_calls[other])
      >= earlier_calls[village] + loans.sum(loan => loan.calls)
  }
}
