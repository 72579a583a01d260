import ./minutes { minute, trip }
import ./wall_clock_replay { WallClockReplay }

fn consumed(start: Int, end: Int?, canceled: Int? = none, is_stray: Bool = false) -> Consumed {
  Consumed {
    emptied_at: minute(start),
    delivered_at: end.map(n => minute(n)),
    canceled_at: canceled.map(n => minute(n)),
    was_overtaken: is_stray and canceled is not none,
    is_missing: is_stray and canceled is none,
  }
}

test "an unfinished trip takes the usual time, unless it was waited for longer" {
  (unfinished, replayed) = each(
    (consumed(95, none), trip(95, 115)),
    (consumed(10, none), trip(10, 100)),
    (consumed(10, none, is_stray: true), trip(10, 30)),
    (consumed(10, none, canceled: 11), trip(10, 30)),
    (consumed(10, none, canceled: 70), trip(10, 70)),
    (consumed(10, none, canceled: 70, is_stray: true), trip(10, 30)),
  )
  history = [consumed(1, 11), consumed(2, 92), consumed(3, 23), unfinished]
  expect trips_to_replay(history, minute(0), minute(100))
    == [trip(1, 11), trip(2, 92), trip(3, 23), replayed]
}

test "the second count has a stray away until it was overtaken, or for the usual time" {
  (overtaken, back) = each((some(70), 70), (some(15), 30), (none, 30))
  stray = Consumed {
    ..consumed(10, none, is_stray: true),
    first_overtaken_at: overtaken.map(n => minute(n)),
  }

  expect trips_to_replay([consumed(3, 23), stray], minute(0), minute(100), :second)
    == [trip(3, 23), trip(10, back)]
}

test "a bin that was away when the period began is away from its start" {
  history = [consumed(40, 60), consumed(10, none, is_stray: true), consumed(10, none)]
  expect trips_to_replay(history, minute(50), minute(100)) == [trip(50, 60), trip(50, 100)]
}

test "an overdue bin is still away at an emptying that's dated now, or later" {
  history = [consumed(10, none), consumed(each(100, 101), none)]
  expect WallClockReplay(trips_to_replay(history, minute(0), minute(100))).fewest_bins() == 3
}
