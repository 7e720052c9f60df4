import ./history { Run }

// A history that opens at minute 100. Each landing is a transfer, when it lands, and its `as_of`.
fn history_of(landings: [(Size, Minute, Minute)]) -> History {
  var made = History.new(100)
  for (transfer, lands, as_of) in landings {
    made.add(Landing { run: Run { transfer, begins: as_of, lands }, as_of })
  }

  made
}

test "the worst delay is for a correction that just misses a run" {
  steady = history_of([(0, 115, 110), (0, 155, 150), (0, 175, 170)])
  expect worst_delay(steady, 170, 500) == Delay { corrected: 110, minutes: 45 }
  expect worst_delay(steady, 110, 500) == Delay { corrected: 100, minutes: 15 }
  expect overwrites(steady, 170).is_empty()
}

test "a correction that never comes waits until the end" {
  expect worst_delay(history_of([]), 101, 500) == Delay { corrected: 100, minutes: 400 }
  expect first_arrival(history_of([(0, 115, 100)]), 100) is none
}

test "a delay lasts until the last old value is replaced" {
  undone = history_of([(0, 115, 110), (1, 120, 100), (2, 125, 100), (1, 130, 100), (0, 155, 150)])
  expect first_arrival(undone, 100)?.run.lands == 115
  expect worst_delay(undone, 101, 500) == Delay { corrected: 100, minutes: 55 }
  expect overwrites(undone, 101)
      .map((transfer, found) => (transfer, found.older.run.lands, found.runs))
    == [(1, 120, 2), (2, 125, 1)]
}

test "an older value does no harm to a correction that it has" {
  crossed = history_of([(0, 115, 110), (1, 120, 105)])
  expect overwrites(crossed, 105).is_empty() and overwrites(crossed, 106).has(1)
}
