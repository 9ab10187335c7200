import ./fixtures { Sketch, hourly, month_of, project, retained, sketched_month }

fn outcome(suggestion: Suggestion) -> (List<Int>, Int) {
  (suggestion.after.clients.map(it => it.hours), suggestion.gain())
}

test "a move uses free hours first, and then takes the cheapest" {
  month = month_of(20, [
    hourly(90, 6, hours: 6),
    hourly(40, 6, hours: 6),
    project([(11, 1000)], hours: 6),
  ])
  expect single_moves(month).map(outcome) == [([6, 3, 11], 880_00)]
}

test "a move stops at promised hours, and at those that a monthly fee includes" {
  month = month_of(20, [
    hourly(10, 20, hours: 10, promised: 7),
    retained(500, 10, 0, hours: 10),
    hourly(200, 20),
  ])
  expect single_moves(month).map(outcome) == [([7, 10, 3], 570_00)]
  expect best_month(month).map(outcome) == some(([7, 10, 3], 570_00))
}

test "a broken promise is mended first, even at a loss" {
  month = month_of(10, [hourly(10, 20, promised: 4), hourly(50, 20, hours: 10), hourly(60, 20)])
  expect single_moves(month).map(outcome) == [([4, 6, 0], -160_00), ([0, 0, 10], 100_00)]
}

test "when promises don't all fit, none is broken to keep another" {
  month =
    month_of(10, [hourly(10, 20, hours: 8, promised: 8), hourly(99, 20, hours: 2, promised: 8)])
  expect single_moves(month).is_empty() and best_month(month) is none
}

test "the best month can take from several clients where no single move helps" {
  month = month_of(10, [hourly(50, 5, hours: 5), hourly(50, 5, hours: 5), project([(10, 900)])])
  expect single_moves(month).is_empty()
  expect best_month(month).map(outcome) == some(([0, 0, 10], 400_00))
}

test "nothing is left to suggest after the best month" (sketches: List<Sketch>, size: u8) {
  best = sketched_month(sketches, size).at_its_best()
  expect single_moves(best).is_empty() and best_month(best) is none
}
