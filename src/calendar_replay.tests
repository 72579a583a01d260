import ./minutes { trip }

// Each step is how long the line runs before it empties a bin, and how long that bin is away.
fn trips_of(steps: [(Int, Int)]) -> List<Trip> {
  List.filled_by(steps.size, i => {
    start = steps[..i + 1].sum(step => step.0)
    trip(start, start + steps[i].1)
  })
}

test "a bin every hour, on trips of four, takes five bins" {
  steady = trips_of(List.filled(6, (60, 240)))
  expect run(steady, 1) == Run { bins: 1, waits: 6, waiting_seconds: 24h }
  expect run(steady, 2) == Run { bins: 2, waits: 3, waiting_seconds: 9h }
  expect run(steady, 3) == Run { bins: 3, waits: 2, waiting_seconds: 4h }
  expect run(steady, 4) == Run { bins: 4, waits: 1, waiting_seconds: 1h }
  expect run(steady, 5) == Run { bins: 5, waits: 0, waiting_seconds: 0s }
}

// A bin that's back at the moment of an emptying is in time, even if it's the one that was emptied.
expect run(trips_of([(0, 10), (10, 10)]), 2).waits == 0
expect run(trips_of([(0, 0), (0, 0)]), 1).waits == 0

type Running = Int where 0 <= it <= 5
type Away = Int where 0 <= it <= 30
type FewBins = Int where 1 <= it <= 8

test "a run agrees with watching the line minute by minute" (
  drawn: List<(Running, Away)>,
  bins: FewBins,
) {
  var now = 0, returns = List<Int>(), waits = 0, waiting = 0s
  for (running, away) in drawn {
    now += running
    returns.push(now + away)
    if returns.count(at => at > now) == bins { waits += 1 }
    while returns.count(at => at > now) == bins {
      now += 1
      waiting += 1m
    }
  }

  trips = trips_of(drawn.map(((running, away)) => (Int(running), Int(away))))
  expect run(trips, bins) == Run { bins, waits, waiting_seconds: waiting }
  expect run(trips, bins + 1).waiting_seconds <= waiting
}
