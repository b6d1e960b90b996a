import ./samples { of, village }

fn Survey.compared_in_last_week(self, village: Size) -> Tally {
  @histories[village].compared_with(
    @borrowing.total(village, @histories),
    1,
    @allowance(village, 1),
  )
}

test "quiet villages are compared with their neighbor's earlier calls, but not it with theirs" {
  survey = samples.five_villages()
  expect survey.compared_in_last_week(0) == of(3, 17)
  expect survey.compared_in_last_week(3) == of(2, 18)
  expect survey.compared_in_last_week(1) == of(2, 20)
  expect survey.compared_in_last_week(4) == of(3, 4)
}

test "borrowed calls count at the lender's share or the borrower's, whichever is higher" {
  (own, lent, cases) = each((0, 0, 0), (0, 1, 1), (0, 500, 14), (1, 0, 15), (1, 750, 22))
  histories: List<History> = [village(of(own, 2), [of(0, 5)]), village(of(lent, 1_000))]
  survey = samples.survey_of(histories, samples.line(2))
  expect survey.compared_in_last_week(0) == of(cases, 35)
}

test "calls from outside a village's pool count at no less than the share of the pool's core" {
  (core_cases, outside_cases, cases) = each((0, 0, 0), (50, 0, 10), (50, 16, 16))

  // Village 0 founds a pool with 1 and 2. Village 3 joins it, and borrows 10 calls from 1 and 20
  // from 4.
  survey = samples.survey_of(
    [
      village(of(0, 0)),
      village(of(0, 10)),
      village(of(core_cases, 90)),
      village(of(0, 0), [of(0, 5)]),
      village(of(outside_cases, 20)),
    ],
    [[0, 1, 2], [1], [2], [3, 1, 4], [4]],
  )

  expect survey.compared_in_last_week(3) == of(cases, 35)
}
