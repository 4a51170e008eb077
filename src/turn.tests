test "a job that may have been waiting pays for its share of the printing, and any other for it all" {
  began = Clock.monotonic()
  var turn = Turn.new(began)
  turn.add_overhead(began, began + 30ms)
  turn.add_conditions(began + 30ms, began + 40ms)
  turn.add_printed(40_000)
  now = began + 80ms
  expect turn.charge(now, began, printed: 10_000) == 10ms
  expect turn.charge(now, began, printed: 40_000) == 40ms
  expect turn.charge(now, began, printed: 100) == 80ms
  expect turn.charge(now, began + 30ms, printed: 0) == 50ms
}

test "a long condition counts against no job" {
  began = Clock.monotonic()
  var turn = Turn.new(began)
  turn.add_conditions(began, began + 1m)
  expect turn.charge(began + 1m + 5ms, began, printed: 0) == 5ms
}

test "a suspension that's heard of after a turn's end doesn't count in the next" {
  began = Clock.monotonic()
  var turn = Turn.new(began)
  turn.forget(began + 1m)
  expect turn.charge(began + 50ms, began, printed: 0) == 0s
  expect turn.next(began + 50ms).charge(began + 1m + 5ms, began, printed: 0) == 5ms
}
