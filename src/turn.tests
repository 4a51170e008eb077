test "a job that may have been waiting pays for its share of the printing, and any other for it all" {
  began = Clock.monotonic()
  var turn = Turn.new(began)
  turn.add_overhead(began, began + 30ms)
  turn.add_conditions(began + 30ms, began + 40ms)
  var long = Printing {}, short = Printing {}, few = Printing {}
  turn.add_printed("x".repeat(9950) + "\n", edit long)
  turn.add_printed("xxxxxxxxx\n".repeat(490), edit short)
  turn.add_printed("x".repeat(599), edit few)
  now = began + 80ms
  expect turn.charge(now, began, long).ms() == 10
  expect turn.charge(now, began, short).ms() == 29
  expect turn.charge(now, began, few) == 80ms
  expect turn.charge(now, began + 30ms, few) == 50ms
}

test "a long condition counts against no job" {
  began = Clock.monotonic()
  var turn = Turn.new(began)
  turn.add_conditions(began, began + 1m)
  expect turn.charge(began + 1m + 5ms, began, Printing {}) == 5ms
}

test "a suspension that's heard of after a turn's end doesn't count in the next" {
  began = Clock.monotonic()
  var turn = Turn.new(began)
  turn.forget(began + 1m)
  expect turn.charge(began + 50ms, began, Printing {}) == 0s
  expect turn.next(began + 50ms).charge(began + 1m + 5ms, began, Printing {}) == 5ms
}
