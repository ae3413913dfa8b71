import ./replay { log_of }

const good: List<Event> = log_of([(0, 1), (4, 2), (4, 3)])

test "the earliest change of digest or register is found" {
  expect first_divergence(log_of([(0, 1), (4, 9), (4, 9)]), good) == 1
  expect first_divergence(log_of([(0, 1), (4, 2), (5, 3)]), good) == 2
  expect first_divergence(log_of([(4, 2), (0, 1), (4, 3)]), good) == 0
}

test "a log that stops early or runs on departs where the shorter one ends" {
  expect first_divergence(good[..2], good) == 2
  expect first_divergence(good, good[..1]) == 1
  expect first_divergence([], good) == 0
}

test "stage names and line numbers aren't compared" {
  renamed = good.map(event => Event { ..event, line_number: 7, stage: "renamed" })
  expect first_divergence(renamed, good) is none
  expect first_divergence([], []) is none
}
