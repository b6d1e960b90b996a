fn on_days(days: [DayNumber]) -> List<Heard> {
  days.map(day => Heard { farm: 0, problem: 0, crop: 0, village: 0, day })
}

test "an episode ends after more than 21 days without a call" {
  expect beginnings([]).is_empty()
  expect beginnings(on_days([0, 0])) == [true, false]
  expect beginnings(on_days([0, 21])) == [true, false]
  expect beginnings(on_days([0, 22])) == [true, true]
  expect beginnings(on_days([0, 20, 40, 60, 82])) == [true, false, false, false, true]
}

test "another farm or problem is another episode, but another crop or village isn't" {
  first = Heard { farm: 0, problem: 0, crop: 0, village: 0, day: 0 }
  expect beginnings([first, Heard { ..first, farm: 1 }]) == [true, true]
  expect beginnings([first, Heard { ..first, problem: 1 }]) == [true, true]
  expect beginnings([first, Heard { ..first, crop: 1, village: 1 }]) == [true, false]
}
