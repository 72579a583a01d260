// The proofs can't see what a statement loads or saves. So this compares the whole server with a
// plain model of README.md and NOTES.md, which shares no code with it. Times are in minutes.
import json
import keys { KeyChecks }
import random
import server/scenarios
import ./scene { TestLoop, add_factory, column, test_keys, with_server }

with scenarios, Keys, KeyChecks = test_keys()

type Stage = emptied | collected | filled | delivered

data Card {
  code: Text,
  loop_id: Int,
  stage: Stage,
  since: Int = 0,
  is_retired: Bool = false,
  overtaken: Int = 0,  // It stays as it was when the card was retired.
}

data Refill { card: Int, is_first_fill: Bool, emptied_at: Int, delivered_at: Int? = none }
data Scan { card: Int, stage: Stage, at: Int }
data Model { cards: List<Card> = [], refills: List<Refill> = [], listed: List<Scan> = [] }

const now = 7 * 24 * 60
const day_ago = now - 24 * 60
const missing_after = 2

fn Card.is_missing(self) -> Bool { not @is_retired and @overtaken >= missing_after }
fn Card.is_in_use(self) -> Bool { not @is_retired and not @is_missing() }

const outcomes: List<List<Text>> = [
  ["repeated", "moved", "moved", "out_of_order"],
  ["repeated", "repeated", "moved", "moved"],
  ["out_of_order", "repeated", "repeated", "moved"],
  ["ordered", "out_of_order", "out_of_order", "repeated"],
]

// Returns the outcome, or the refusal's code.
fn Model.scan(edit self, scan: Scan) -> Text {
  outcome = @judge(scan)
  if outcome != "retired" and outcome != "out_of_order" { @listed.push(scan) }
  outcome
}

fn Model.judge(edit self, scan: Scan) -> Text {
  was = copy @cards[scan.card]
  (from, to) = (Int(was.stage), Int(scan.stage))
  if (scan.at, to) == (was.since, from) { return "repeated" }
  if (scan.at, to) < (was.since, from) { return "stale" }
  if @listed.has(scan) { return "repeated" }
  if was.is_retired { return "retired" }
  outcome = outcomes[from][to]
  if outcome != "ordered" and outcome != "moved" { return outcome }

  for edit other in @cards {
    if other.is_retired { continue }
    is_ahead = other.loop_id == was.loop_id and other.since + 5 < was.since
    if is_ahead and (other.stage == was.stage or from < Int(other.stage) < to) {
      other.overtaken += 1
    }
  }

  @cards[scan.card] = Card { ..was, stage: scan.stage, since: scan.at, overtaken: 0 }
  if scan.stage == :emptied {
    @refills.push(Refill { card: scan.card, is_first_fill: false, emptied_at: scan.at })
  } else if scan.stage == :delivered {
    edit refill = @refills.last_where(each => each.card == scan.card) else panic("it was away")
    refill.delivered_at = scan.at
  }

  outcome
}

fn Model.status(self, refill: Refill) -> Text {
  if refill.delivered_at is not none { return "delivered" }
  if @cards[refill.card].is_retired { "canceled" } else { "open" }
}

fn Model.expect_stock(self, home: TestLoop) {
  stock = home.factory.engineer.get("{home.path}/stock")
  for stage in Stage.all {
    here = @cards.filter(card => card.loop_id == home.id and card.stage == stage)
    expect stock.int_at("{stage}.bins") == here.count(card => not card.is_retired)
    expect stock.int_at("{stage}.missing") == here.count(card => card.is_missing())
  }
}

fn Model.expect_replay(self, home: TestLoop) {
  consumed = @refills.filter(refill => {
    @cards[refill.card].loop_id == home.id
      and not refill.is_first_fill
      and (refill.delivered_at else now) > day_ago
  })

  times = consumed.filter_map(refill => (try refill.delivered_at) - refill.emptied_at).sorted()
  median = times.get((times.size - 1) / 2) else 0
  trips = consumed.map(refill => {
    // Cards are retired as the scene runs, which is now.
    card = @cards[refill.card]
    is_waited_for = if card.is_retired { card.overtaken == 0 } else { not card.is_missing() }
    earliest = if is_waited_for { now } else { 0 }
    (refill.emptied_at, refill.delivered_at else max(refill.emptied_at + median, earliest))
  })

  away = List.filled_by(now - day_ago, i => trips.count(trip => trip.0 <= day_ago + i < trip.1))
  reply = home.factory.engineer.get("{home.path}/recommendation?days=1&bins=1")
  expect reply.int_at("bins_in_use")
    == @cards.count(card => card.loop_id == home.id and card.is_in_use())
  expect reply.int_at("bins_consumed") == trips.count(trip => trip.1 > day_ago)
  expect reply.int_at("finished_trips") == times.size
  for i in 0..reply.int_at("replays.size") {
    bins = reply.int_at("replays.{i}.bins")

    // The scene itself takes a few seconds, which move both ends of the day.
    seconds = json.decode<F64>(reply.json_at("replays.{i}.waiting_seconds"))
    expect (seconds / 60.0).round() == F64(away.count(n => n >= bins))
  }
}

test "the server agrees with a plain model of two loops" (seed: u64) {
  set_time_limit(10m)
  with_server(() => {
    factory = add_factory()
    homes = [factory.add_loop("bolts"), factory.add_loop("nuts")]
    for home in homes { _ = home.set("missing_after", missing_after) }

    var model = Model {}, rng = random.new(seed), sent = List<Scan>(), at = day_ago - 400
    for card in 0..6 {
      (home, stage) = (homes[card / 4], if card % 3 == 1 { Stage.emptied } else { Stage.delivered })
      _ = home.add_card("bin{card}", stage.name)
      model.cards.push(Card { code: "bin{card}", loop_id: home.id, stage })
      if stage == :emptied {
        model.refills.push(Refill { card, is_first_fill: true, emptied_at: 0 })
      }
    }

    for _ in 0..80 {
      at += [0, 1, 5, 6, 40][rng.below(5)]
      card = rng.below(6)
      stage = model.cards[card].stage
      scan = match rng.below(25) {
        0 => {
          is_empty = stage is :emptied | :collected
          expect factory.retire("bin{card}").status() == if is_empty { 200 } else { 409 }
          model.cards[card].is_retired = is_empty
          continue
        }
        1 => {
          expect factory.operator.post("{factory.path}/cards/bin{card}/found", "").status() == 200
          if not model.cards[card].is_retired { model.cards[card].overtaken = 0 }
          continue
        }
        2..=4 => copy (rng.choice(sent) else continue)
        5..=9 => Scan { card, stage: Stage.all[rng.below(4)], at }
        else => Scan { card, stage: Stage.all[(Int(stage) + 1) % 4], at }
      }

      reply = factory.scan("bin{scan.card}", scan.stage.name, scan.at)
      expect reply.text_at(if reply.status() == 409 { "code" } else { "outcome" })
        == model.scan(scan)
      sent.push(scan)
    }

    refills = factory.get("refills")
    expect column(refills, "card_code") == model.refills.map(refill => "bin{refill.card}")
    expect column(refills, "status") == model.refills.map(refill => model.status(refill))
    for home in homes {
      model.expect_stock(home)
      model.expect_replay(home)
    }
  })
}
