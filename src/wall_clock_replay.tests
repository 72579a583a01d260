import ./minutes { trip }

fn replay_of(times: [(Int, Int)]) -> WallClockReplay {
  WallClockReplay(times.map(((start, end)) => trip(start, end)))
}

test "a bin every 10 minutes, on trips of 25, takes four bins" {
  steady = replay_of([(20, 45), (0, 25), (30, 55), (10, 35)])
  expect steady.fewest_bins() == 4
  expect steady.run(4) == Run { bins: 4, waits: 0, waiting_seconds: 0s }
  expect steady.run(3) == Run { bins: 3, waits: 2, waiting_seconds: 10m }
  expect steady.run(1) == Run { bins: 1, waits: 4, waiting_seconds: 55m }
}

expect replay_of([]).fewest_bins() == 1

// A bin that arrives just as the last one is emptied is in time.
expect replay_of([(0, 10), (10, 20)]).fewest_bins() == 2

type Minutes = Int where 0 <= it <= 30
type FewBins = Int where 1 <= it <= 8

test "a run agrees with watching the line minute by minute" (
  drawn: List<(Minutes, Minutes)>,
  bins: FewBins,
) {
  var on_hand: Int = bins, waits = 0, waiting = 0s
  for now in 0..=60 {
    on_hand += drawn.count(((start, length)) => start + length == now)
    for _ in 0..drawn.count(((start, _)) => start == now) {
      on_hand -= 1
      if on_hand <= 0 { waits += 1 }
    }

    if on_hand <= 0 { waiting += 1m }
  }

  run = replay_of(drawn.map(((start, length)) => (Int(start), start + length))).run(bins)
  expect run.waits == waits and run.waiting_seconds == waiting
}
