// The proofs can't see what a statement loads or saves. So this compares the whole server with a
// plain model of README.md and NOTES.md, which shares no code with it. Times are in minutes.
import json
import keys { KeyChecks }
import random
import server/scenarios
import ./scene {
  TestFactory, TestLoop, add_factory, calendar_json, column, hour, now, test_keys, with_server,
}

with scenarios, Keys, KeyChecks = test_keys()

type Stage = emptied | collected | filled | delivered

data Card {
  code: Text,
  loop_id: Int,
  stage: Stage,
  since: Int = 0,
  is_retired: Bool = false,
  overtaken: Int = 0,           // It stays as it was when the card was retired.
  first_overtaken_at: Int = 0,  // It means nothing while `overtaken` is 0.
}

data Refill { card: Int, is_first_fill: Bool, emptied_at: Int, delivered_at: Int? = none }
data Scan { card: Int, stage: Stage, at: Int }
data Stay { card: Int, from: Int, until: Int? = none }  // A bin's time at the line.

data Model {
  cards: List<Card> = [],
  refills: List<Refill> = [],
  listed: List<Scan> = [],
  stays: List<Stay> = [],
}

const day_ago = now - 24 * hour
const missing_after = 2

fn Card.is_missing(self) -> Bool { not @is_retired and @overtaken >= missing_after }
fn Card.is_in_use(self) -> Bool { not @is_retired and not @is_missing() }

fn Card.is_taken_before(self, other: Card) -> Bool {
  if @overtaken != other.overtaken { return @overtaken > other.overtaken }
  if @stage != other.stage { return @stage == :emptied }
  if @since != other.since { @since > other.since } else { @code < other.code }
}

fn Model.bins_in_use(self, home: TestLoop) -> Int {
  @cards.count(card => card.loop_id == home.id and card.is_in_use())
}

fn Model.is_on_first_fill(self, card: Int) -> Bool {
  @refills.any(
    refill => refill.card == card and refill.is_first_fill and refill.delivered_at is none
  )
}

const outcomes: List<List<Text>> = [
  ["repeated", "moved", "moved", "out_of_order"],
  ["repeated", "repeated", "moved", "moved"],
  ["out_of_order", "repeated", "repeated", "moved"],
  ["ordered", "out_of_order", "out_of_order", "repeated"],
]

// Returns the outcome, or the refusal's code.
fn Model.scan(edit self, scan: Scan) -> Text {
  outcome = @judge(scan)
  if outcome != "retired" and outcome != "out_of_order" { @listed.push(scan) }
  outcome
}

fn Model.judge(edit self, scan: Scan) -> Text {
  was = copy @cards[scan.card]
  (from, to) = (Int(was.stage), Int(scan.stage))
  if (scan.at, to) == (was.since, from) { return "repeated" }
  if (scan.at, to) < (was.since, from) { return "stale" }
  if @listed.has(scan) { return "repeated" }
  if was.is_retired { return "retired" }
  outcome = outcomes[from][to]
  if outcome != "ordered" and outcome != "moved" { return outcome }

  is_new = @is_on_first_fill(scan.card)
  for edit other in @cards {
    if is_new or other.is_retired { continue }
    is_ahead = other.loop_id == was.loop_id and other.since + 5 < was.since
    if is_ahead and (other.stage == was.stage or from < Int(other.stage) < to) {
      if other.overtaken == 0 { other.first_overtaken_at = scan.at }
      other.overtaken += 1
    }
  }

  @cards[scan.card] = Card { ..was, stage: scan.stage, since: scan.at, overtaken: 0 }
  if scan.stage == :emptied {
    @refills.push(Refill { card: scan.card, is_first_fill: false, emptied_at: scan.at })
    edit stay = @stays.last_where(each => each.card == scan.card) else panic("it was at the line")
    stay.until = scan.at
  } else if scan.stage == :delivered {
    edit refill = @refills.last_where(each => each.card == scan.card) else panic("it was away")
    refill.delivered_at = scan.at
    @stays.push(Stay { card: scan.card, from: scan.at })
  }

  outcome
}

fn Model.status(self, refill: Refill) -> Text {
  if refill.delivered_at is not none { return "delivered" }
  if @cards[refill.card].is_retired { "canceled" } else { "open" }
}

fn Model.expect_refills(self, factory: TestFactory) {
  refills = factory.get("refills")
  expect column(refills, "card_code") == @refills.map(refill => "bin{refill.card}")
  expect column(refills, "status") == @refills.map(refill => @status(refill))
}

fn Model.expect_overtaken(self, factory: TestFactory) {
  page = factory.get("cards")
  for i, card in @cards {
    expect page.int_at("items.{i}.overtaken") == if card.is_retired { 0 } else { card.overtaken }
  }
}

fn Model.expect_stock(self, home: TestLoop) {
  stock = home.factory.engineer.get("{home.path}/stock")
  for stage in Stage.all {
    here = @cards.filter(card => card.loop_id == home.id and card.stage == stage)
    expect stock.int_at("{stage}.bins") == here.count(card => not card.is_retired)
    expect stock.int_at("{stage}.missing") == here.count(card => card.is_missing())
  }
}

fn away_each_minute(trips: [(Int, Int)]) -> List<Int> {
  List.filled_by(now - day_ago, i => trips.count(trip => trip.0 <= day_ago + i < trip.1))
}

fn Model.expect_replay(self, home: TestLoop) {
  consumed = @refills.filter(refill => {
    @cards[refill.card].loop_id == home.id
      and not refill.is_first_fill
      and (refill.delivered_at else now) > day_ago
  })

  times = consumed.filter_map(refill => (try refill.delivered_at) - refill.emptied_at).sorted()
  median = times.get((times.size - 1) / 2) else 0
  trips = consumed.map(refill => {
    // Cards are retired as the scene runs, which is now.
    card = @cards[refill.card]
    is_waited_for = if card.is_retired { card.overtaken == 0 } else { not card.is_missing() }
    earliest = if is_waited_for { now } else { 0 }
    (refill.emptied_at, refill.delivered_at else max(refill.emptied_at + median, earliest))
  })

  recounted = List.filled_by(trips.size, i => {
    card = @cards[consumed[i].card]
    is_stray = consumed[i].delivered_at is none and card.overtaken > 0 and not card.is_in_use()
    (trips[i].0, if is_stray { max(trips[i].1, card.first_overtaken_at) } else { trips[i].1 })
  })

  away = away_each_minute(trips)
  reply = home.factory.engineer.get("{home.path}/recommendation?days=1&bins=1")
  in_use = @bins_in_use(home)
  expect reply.int_at("bins_in_use") == in_use
  expect reply.int_at("bins_consumed") == trips.count(trip => trip.1 > day_ago)
  expect reply.int_at("finished_trips") == times.size
  for i in 0..reply.int_at("replays.size") {
    bins = reply.int_at("replays.{i}.bins")

    // The scene itself takes a few seconds, which move both ends of the day.
    seconds = json.decode<F64>(reply.json_at("replays.{i}.waiting_seconds"))
    expect (seconds / 60.0).round() == F64(away.count(n => n >= bins))
  }

  // A change is to the most that were away, one for the line and one spare.
  (most, most_with_strays) = (away.max() else 0, away_each_minute(recounted).max() else 0)
  (recommended, kept_for_strays) = if trips.any(trip => trip.1 > day_ago) and most >= in_use {
    (most + 2, 0)
  } else if times.size >= max(10, in_use) and most + 2 < in_use {
    (min(most_with_strays + 2, in_use), min(most_with_strays + 2, in_use) - (most + 2))
  } else {
    (in_use, 0)
  }

  expect reply.int_at("recommended_bins") == recommended
  expect reply.int_at("kept_for_strays") == kept_for_strays

  @expect_replay_by_calendar(home, trips, times.size, most, most_with_strays)
}

// The period runs from 09:00 on a Sunday to 09:00 on a Monday. Nobody works in the minute after
// either, so the few seconds that the scene takes don't show.
const shifts: Str = """
  \{"days":["sun"],"from":"09:05","to":"10:30"}, \{"days":["sun"],"from":"11:00","to":"15:00"},
  \{"days":["sun","mon"],"from":"14:00","to":"24:00"}, \{"days":["mon"],"from":"00:00","to":"08:00"}
  """

fn is_working(at: Int) -> Bool {
  (weekday, minute) = ((at + 9 * 60) / (24 * 60) % 7, (at + 9 * 60) % (24 * 60))
  match weekday {
    6 => 545 <= minute < 630 or minute >= 660
    0 => minute < 480 or minute >= 840
    else => false
  }
}

fn count_minutes(from: Int, to: Int, counts: fn(Int) -> Bool) -> Int {
  List.filled_by(to - from, i => from + i).count(at => counts(at))
}

fn Model.was_waiting(self, home: TestLoop, at: Int) -> Bool {
  at < now and is_working(at) and not @stays.any(stay => {
    card = @cards[stay.card]
    card.loop_id == home.id
      and stay.from <= at
      and if stay.until is some(until) { at < until } else { not card.is_missing() }
  })
}

// Each step is how long the line runs before it empties a bin, and how long that bin is away.
// Returns how often the line stops, and for how many minutes.
fn stops(steps: [(Int, Int)], bins: Int) -> (Int, Int) {
  var at = 0, returns = List<Int>(), waits = 0, waiting = 0
  for (running, away) in steps {
    at += running
    returns.push(at + away)
    if returns.count(back => back > at) == bins { waits += 1 }
    while returns.count(back => back > at) == bins {
      at += 1
      waiting += 1
    }
  }

  (waits, waiting)
}

// `most` and `most_with_strays` are how many bins were away at once in the wall clock's two counts.
fn Model.expect_replay_by_calendar(
  self,
  home: TestLoop,
  all_trips: [(Int, Int)],
  finished: Int,
  most: Int,
  most_with_strays: Int,
) {
  _ = home.set("calendar_id", home.factory.add_calendar(calendar_json(shifts)))
  reply = home.factory.engineer.get("{home.path}/recommendation?days=1&bins=1")
  trips =
    all_trips.filter(trip => trip.1 > day_ago).map(trip => (max(trip.0, day_ago), trip.1)).sorted()
  real_waiting = count_minutes(trips.first()?.0 else now, now, at => @was_waiting(home, at))
  expect reply.int_at("real_waiting_seconds") == 60 * real_waiting
  expect reply.int_at("bins_consumed") == trips.size
  expect reply.int_at("emptied_off_hours")
    == all_trips.count(trip => trip.0 > day_ago and not is_working(trip.0))

  steps = List.filled_by(trips.size, i => {
    (previous, (start, end)) = (trips[max(i - 1, 0)].0, trips[i])
    running = count_minutes(previous, start, at => is_working(at) and not @was_waiting(home, at))
    (running, count_minutes(start, end, at => is_working(at)))
  })

  for i in 0..reply.int_at("replays.size") {
    (waits, waiting) = stops(steps, reply.int_at("replays.{i}.bins"))
    expect reply.int_at("replays.{i}.waits") == waits
    expect reply.int_at("replays.{i}.waiting_seconds") == 60 * waiting
  }

  var fewest = 1
  while stops(steps, fewest).0 > 0 { fewest += 1 }
  in_use = reply.int_at("bins_in_use")
  (recommended, kept_for_strays) = if not trips.is_empty() and fewest > in_use {
    (fewest + 1, 0)
  } else if finished >= max(10, in_use) and fewest + 1 < in_use {
    without_strays = min(max(fewest, most + 1) + 1, in_use)
    largest = min(max(without_strays, most_with_strays + 2), in_use)
    if largest < in_use and real_waiting > 0 {
      (in_use, 0)
    } else {
      (largest, largest - without_strays)
    }
  } else {
    (in_use, 0)
  }

  expect reply.int_at("recommended_bins") == recommended
  expect reply.int_at("kept_for_strays") == kept_for_strays
}

// Each of these acts on both the server and the model.
fn Model.send_card(edit self, home: TestLoop, stage: Stage, since: Int = 0) {
  card = @cards.size
  expect home.add_card("bin{card}", stage.name, since).status() == 201
  @cards.push(Card { code: "bin{card}", loop_id: home.id, stage, since })
  if stage == :emptied {
    @refills.push(Refill { card, is_first_fill: true, emptied_at: since })
  } else {
    @stays.push(Stay { card, from: since })
  }
}

fn Model.send_scan(edit self, factory: TestFactory, scan: Scan) {
  is_first_fill = @is_on_first_fill(scan.card)
  reply = factory.scan("bin{scan.card}", scan.stage.name, scan.at)
  expect reply.text_at(if reply.status() == 409 { "code" } else { "outcome" }) == @scan(scan)

  // A wrong count would be gone once its card had moved, so look at once.
  if is_first_fill { @expect_overtaken(factory) }
}

fn Model.send_retire(edit self, factory: TestFactory, card: Int) {
  is_empty = @cards[card].stage is :emptied | :collected
  expect factory.retire("bin{card}").status() == if is_empty { 200 } else { 409 }
  @cards[card].is_retired = is_empty
}

fn Model.send_reduce(edit self, home: TestLoop, bins: Int) {
  var retired = List<Text>()
  while @bins_in_use(home) > bins {
    var best: Int? = none
    for i, card in @cards {
      if card.loop_id != home.id or not card.is_in_use() { continue }
      if card.stage is :filled | :delivered { continue }
      if best is some(other) and @cards[other].is_taken_before(card) { continue }
      best = i
    }

    next = best else break
    @cards[next].is_retired = true
    retired.push(@cards[next].code)
  }

  expect scene.reduced(home.reduce(bins)) == (retired, @bins_in_use(home))
}

fn Model.send_found(edit self, factory: TestFactory, card: Int) {
  expect factory.operator.post("{factory.path}/cards/bin{card}/found", "").status() == 200
  if not @cards[card].is_retired { @cards[card].overtaken = 0 }
}

test "the server agrees with a plain model of two loops" (seed: u64) {
  set_time_limit(10m)
  with_server(() => {
    factory = add_factory()
    homes = [factory.add_loop("bolts"), factory.add_loop("nuts")]
    for home in homes { _ = home.set("missing_after", missing_after) }

    var model = Model {}, rng = random.new(seed), sent = List<Scan>(), at = day_ago - 400
    for card in 0..6 {
      model.send_card(homes[card / 4], if card % 3 == 1 { :emptied } else { :delivered })
    }

    for _ in 0..80 {
      at += [0, 1, 5, 6, 40][rng.below(5)]
      card = rng.below(6)
      stage = model.cards[card].stage
      scan = match rng.below(25) {
        0 => {
          model.send_retire(factory, card)
          continue
        }
        1 => {
          model.send_found(factory, card)
          continue
        }
        2..=4 => copy (rng.choice(sent) else continue)
        5..=9 => Scan { card, stage: Stage.all[rng.below(4)], at }
        else => Scan { card, stage: Stage.all[(Int(stage) + 1) % 4], at }
      }

      model.send_scan(factory, scan)
      sent.push(scan)
    }

    model.expect_refills(factory)
    for home in homes {
      model.expect_stock(home)
      model.expect_replay(home)
    }
  })
}

test "the server agrees with a plain model of a stoppage that leaves bins behind" (seed: u64) {
  set_time_limit(10m)
  with_server(() => {
    home = add_factory().add_loop()
    _ = home.set("missing_after", missing_after)
    var model = Model {}, rng = random.new(seed)
    for _ in 0..8 + rng.below(5) { model.send_card(home, :delivered) }

    // Some bins are held up, perhaps since before the period.
    held = 1 + rng.below(4)
    var at = day_ago - 200 + rng.below(400)
    for card in 0..held {
      at += rng.below(20)
      model.send_scan(home.factory, Scan { card, stage: :emptied, at })
    }

    // The others then go around in turn. Now and then a held one is seen to.
    for step in 0..48 {
      at += if step == 1 { rng.below(200) } else { rng.below(20) }
      mover = held + step / 4 % (model.cards.size - held)
      model.send_scan(home.factory, Scan { card: mover, stage: Stage.all[step % 4], at })
      card = rng.below(held)
      match rng.below(40) {
        0 => model.send_retire(home.factory, card)
        1 => model.send_found(home.factory, card)
        2 => model.send_scan(home.factory, Scan { card, stage: Stage.all[1 + rng.below(2)], at })
        else => {}
      }
    }

    model.expect_replay(home)
  })
}

test "the server agrees with a plain model of a starved loop that's given more cards" (seed: u64) {
  set_time_limit(10m)
  with_server(() => {
    home = add_factory().add_loop()
    _ = home.set("missing_after", missing_after)
    var model = Model {}, rng = random.new(seed), at = day_ago - 100
    for _ in 0..2 { model.send_card(home, :delivered) }

    // Now and then a card joins, perhaps dated long before, and some of those never move.
    var moving: List<Int> = [0, 1]
    for _ in 0..60 {
      at += [0, 1, 10, 25][rng.below(4)]
      if rng.below(12) == 0 {
        if rng.below(2) == 0 { moving.push(model.cards.size) }
        model.send_card(
          home,
          if rng.below(3) == 0 { :emptied } else { :delivered },
          at - rng.below(100),
        )
        continue
      }

      card = moving[rng.below(moving.size)]
      stage: Stage = match model.cards[card].stage {
        :delivered => :emptied
        :emptied => :filled
        :collected | :filled => :delivered
      }

      model.send_scan(home.factory, Scan { card, stage, at })
    }

    // In the end it may get more than the replay asks for.
    for _ in 0..rng.below(6) { model.send_card(home, :delivered, at) }
    model.expect_replay(home)
  })
}

test "the server agrees with a plain model of reductions among the scans" (seed: u64) {
  set_time_limit(10m)
  with_server(() => {
    factory = add_factory()
    homes = [factory.add_loop("bolts"), factory.add_loop("nuts")]
    for home in homes { _ = home.set("missing_after", missing_after) }

    var model = Model {}, rng = random.new(seed), at = day_ago - 100
    for _ in 0..20 {
      model.send_card(homes[rng.below(2)], if rng.below(2) == 0 { :emptied } else { :delivered })
    }

    for _ in 0..80 {
      at += [0, 0, 1, 10][rng.below(4)]
      (card, home) = (rng.below(20), homes[rng.below(2)])
      stage = Stage.all[(Int(model.cards[card].stage) + 1) % 4]
      match rng.below(16) {
        0 => model.send_found(factory, card)
        1 | 2 => model.send_reduce(home, max(1, model.bins_in_use(home) + 1 - rng.below(5)))
        else => model.send_scan(factory, Scan { card, stage, at })
      }
    }

    model.expect_refills(factory)
    for home in homes {
      model.expect_stock(home)
      model.expect_replay(home)
    }
  })
}
