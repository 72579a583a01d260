fn minute(n: Int) -> Moment { Moment.epoch() + n * 1m }

// Applies a scan that the card hasn't had before.
fn State.scan(edit self, stage: Stage, n: Int) -> Outcome {
  @apply(Scan { stage, at: minute(n) }, is_listed: false)
}

test "a card goes around its loop, and each scan of it counts once" {
  var card = State.new(:delivered, minute(0))
  for start in [10, 20] {
    for step, stage in Stage.all {
      expect card.scan(stage, start + 2 * step) == if step == 0 { :ordered } else { :moved }
      expect card.scan(stage, start + 2 * step + 1) == :repeated
    }
  }

  expect card.scan(:emptied, 20) == :stale
  expect card == State.new(:delivered, minute(26))
}

test "one missed scan in a trip is forgiven, and two are not" {
  var card = State.new(:emptied, minute(0))
  expect card.scan(:delivered, 1) fails :out_of_order
  expect card.scan(each(Stage.collected, Stage.filled), 2) == :moved
  expect card.scan(:collected, 3) == :repeated
  expect card.scan(:delivered, 4) == :moved
}

test "a trip begins only when a delivered bin is emptied" {
  var card = State.new(:collected, minute(0))
  expect card.scan(:emptied, 1) == :repeated
  expect card.scan(:filled, 2) == :moved
  expect card.scan(:emptied, 3) fails :out_of_order
  expect card.scan(:delivered, 4) == :moved
  expect card.scan(each(Stage.collected, Stage.filled), 5) fails :out_of_order
}

test "scans with the same time can finish a trip, but not begin another" {
  var card = State.new(:delivered, minute(0))
  for stage in Stage.all { expect card.scan(stage, 1) is :ordered | :moved }
  expect card.scan(:emptied, 1) == :stale
}

test "a retired card refuses a new scan" {
  var card = State.new(:emptied, minute(0))
  card.retire()
  expect card.scan(each(Stage.all), 1) fails :retired
}
