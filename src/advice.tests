import ./minutes { trip }

test "a loop that needs three bins and wants a spare is left alone with three or four" {
  past = Replay.by_wall_clock(WallClockReplay([trip(0, 20), trip(10, 30)]))
  expect propose(past, 10, bins: 0, spare: 1) == Advice { action: :increase, bins: 4 }
  expect propose(past, 2, bins: 2, spare: 1) == Advice { action: :increase, bins: 4 }
  expect propose(past, 10, bins: 3, spare: 1) == Advice { action: :keep, bins: 3 }
  expect propose(past, 10, bins: 4, spare: 1) == Advice { action: :keep, bins: 4 }
  expect propose(past, 10, bins: 5, spare: 1) == Advice { action: :reduce, bins: 4 }
  expect propose(past, 9, bins: 5, spare: 1) == Advice { action: :too_few_trips, bins: 5 }
  expect propose(past, 10, bins: 11, spare: 1) == Advice { action: :too_few_trips, bins: 11 }
}
