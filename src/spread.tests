const from_source = 0
const relay = 1
const direct = 2

// The source fills copy 0, which fills copy 1. The source also fills copy 1 directly.
fn after(runs: [(Size, Minute, Minute)]) -> Spread {
  var spread = Spread.new(100, 2, [
    Route { sender: none, receiver: 0 },
    Route { sender: 0, receiver: 1 },
    Route { sender: none, receiver: 1 },
  ])

  spread.land_all(runs.map(((transfer, begins, lands)) => Run { transfer, begins, lands }))
  spread
}

test "a value is held from the minute that it lands" {
  first = after([(from_source, 110, 120)]).histories[0]
  expect first.held_at(119) == 100 and first.held_at(120) == 110
}

test "a run carries only what had arrived before it began" {
  for (begins, carried) in [(119, 100), (120, 100), (121, 110)] {
    expect after([(relay, begins, 200), (from_source, 110, 120)]).histories[1].held_at(200)
      == carried
  }
}

test "the last run to land wins, even with an older value" {
  second = after([(direct, 110, 120), (relay, 105, 130)]).histories[1]
  expect second.held_at(129) == 110 and second.held_at(130) == 100
}

test "of two values that land in one minute, the older stays" {
  expect after([(direct, 110, 120), (relay, 105, 120)]).histories[1].held_at(120) == 100
  expect after([(relay, 105, 120), (direct, 110, 120)]).histories[1].held_at(120) == 100
}
