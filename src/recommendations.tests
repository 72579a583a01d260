import keys { KeyChecks }
import server/scenarios { Reply, wait }
import ./scene { TestLoop, add_factory, column, test_keys, with_server }

with scenarios, Keys, KeyChecks = test_keys()

fn recommendation(bolts: TestLoop, query: Str = "") -> Reply {
  bolts.factory.engineer.get("{bolts.path}/recommendation?{query}")
}

fn summary(bolts: TestLoop, query: Str = "") -> Text {
  reply = recommendation(bolts, query)
  "{reply.text_at("action")} {reply.int_at("bins_in_use")} to {reply.int_at("recommended_bins")}"
}

// Twelve bins are emptied an hour apart, and each is back in 90 minutes. So two are away at most.
fn steady_loop(bins: Int) -> TestLoop {
  bolts = add_factory().add_loop()
  for i in 0..bins { _ = bolts.add_card("bin{i}") }
  for i in 0..12 { bolts.factory.trip("bin{i % bins}", 60 * (i + 1), 90) }
  bolts
}

test "a loop with too many bins is reduced to the fewest that never wait, and its spares" {
  with_server(() => {
    bolts = steady_loop(6)
    expect summary(bolts) == "reduce 6 to 4"
    reply = recommendation(bolts, "bins=50")
    expect reply.json_at("replays.0") == `{"bins":2,"waits":11,"waiting_seconds":19800}`
    expect reply.json_at("replays.1") == `{"bins":3,"waits":0,"waiting_seconds":0}`
    expect reply.int_at("replays.size") == 8 and reply.int_at("replays.7.bins") == 50

    _ = bolts.set("spare_bins", 0)
    expect summary(bolts) == "reduce 6 to 3"
    expect summary(bolts, "days=1") == "too_few_trips 6 to 6"
  })
}

test "one rush that a smaller loop wouldn't have kept up with rules out a reduction" {
  with_server(() => {
    bolts = steady_loop(6)
    _ = bolts.set("spare_bins", 0)
    for i in 0..5 { bolts.factory.trip("bin{i}", 1000 + i, 90) }
    expect summary(bolts) == "keep 6 to 6"
  })
}

test "refills that haven't come back rule out a reduction too" {
  with_server(() => {
    bolts = steady_loop(6)
    for i in 0..5 { _ = bolts.factory.scan("bin{i}", "emptied", 1000 * (i + 1)) }
    expect summary(bolts) == "keep 6 to 6"
  })
}

test "replacing the cards of overdue bins doesn't hide that the line was left waiting" {
  with_server(() => {
    bolts = steady_loop(6)
    for i in 0..6 { _ = bolts.factory.scan("bin{i}", "emptied", 1000 + 60 * i) }
    expect summary(bolts) == "increase 6 to 8"

    for i in 0..6 {
      _ = bolts.factory.retire("bin{i}")
      _ = bolts.add_card("new{i}", "emptied")
    }

    expect summary(bolts) == "increase 6 to 8"
  })
}

test "overdue bins are still away when a scanner whose clock is ahead empties the last ones" {
  with_server(() => {
    bolts = steady_loop(6)
    for i in 0..3 { _ = bolts.factory.scan("bin{i}", "emptied", 1000) }
    in_a_minute = 7 * 24 * 60 + 1
    for i in 3..6 { _ = bolts.factory.scan("bin{i}", "emptied", in_a_minute) }
    expect bolts.factory.cards("stage=delivered") == []
    expect summary(bolts) == "increase 6 to 8"
  })
}

test "a loop that left the line waiting is increased, and the new bins aren't taken for demand" {
  with_server(() => {
    bolts = steady_loop(2)
    expect summary(bolts) == "increase 2 to 4"
    for code in ["new1", "new2"] { _ = bolts.add_card(code, "emptied") }
    expect summary(bolts) == "keep 4 to 4"
  })
}

test "once the extra cards are retired, the loop is left alone" {
  with_server(() => {
    bolts = steady_loop(6)
    (now, is_retired_at_once) = (7 * 24 * 60, each(true, false))
    for i in 0..2 {
      _ = bolts.factory.scan("bin{i}", "emptied", now + 60 * i)
      if is_retired_at_once { _ = bolts.factory.retire("bin{i}") }
      wait(1h)
    }

    // Otherwise they're set aside while the others go around, and retired later.
    wait(5h)
    for i in 2..6 { bolts.factory.trip("bin{i}", now + 60 * i, 90) }
    for i in 0..2 { _ = bolts.factory.retire("bin{i}") }
    expect summary(bolts) == "keep 4 to 4" and recommendation(bolts).int_at("bins_consumed") == 18
  })
}

test "a bin counts as consumed by when it was emptied, even if its card was retired at once" {
  with_server(() => {
    bolts = add_factory().add_loop()
    _ = bolts.add_card("A")
    _ = bolts.factory.scan("A", "emptied", 7 * 24 * 60 + 1)
    _ = bolts.factory.retire("A")
    wait(24h + 30s)
    expect recommendation(bolts, "days=1").int_at("bins_consumed") == 1
    wait(1m)
    expect recommendation(bolts, "days=1").int_at("bins_consumed") == 0
  })
}

test "a missing bin counts neither as one in use nor as a long trip" {
  with_server(() => {
    bolts = steady_loop(3)
    _ = bolts.set("spare_bins", 0)
    _ = bolts.factory.scan("bin0", "emptied", 1000)
    for start in [2000, 3000] {
      for code in ["bin1", "bin2"] { bolts.factory.trip(code, start, 90) }
    }

    expect summary(bolts) == "increase 2 to 3" and recommendation(bolts).int_at("missing_bins") == 1
  })
}

const hour = 60

fn quick_trip(bolts: TestLoop, code: Str, start: Int) {
  for step, stage in ["emptied", "filled", "delivered"] {
    expect bolts.factory.scan(code, stage, start + 15 * step).text_at("card.stage") == stage
  }
}

// The cards joined 200 hours ago, and then went twice around, an hour apart.
fn warmed_up_loop(bins: Int) -> TestLoop {
  wait(200h - 7 * 24h)
  bolts = add_factory().add_loop()
  codes = ["A", "B", "C", "D", "E", "F", "G", "H", "I", "J"]
  for code in codes[..bins] { _ = bolts.add_card(code) }
  for i in 0..2 * bins { quick_trip(bolts, codes[i % bins], (1 + i) * hour) }
  bolts
}

// Six bins are away for six days. Then three come back, which leaves A, B and C missing.
fn stopped_loop(bins: Int) -> TestLoop {
  bolts = warmed_up_loop(bins)
  for i, code in ["A", "B", "C", "D", "E", "F"] {
    _ = bolts.factory.scan(code, "emptied", (21 + i) * hour)
  }

  for code in ["D", "E", "F"] { _ = bolts.factory.scan(code, "filled", 170 * hour) }
  for code in ["D", "E", "F"] { _ = bolts.factory.scan(code, "delivered", 171 * hour) }
  expect column(bolts.factory.get("missing"), "code") == ["A", "B", "C"]
  bolts
}

fn add_new_cards(bolts: TestLoop, count: Int) {
  for i in 0..count {
    expect bolts.add_card("new{i}", since: 172 * hour).status() == 201
  }
}

fn expect_advice(bolts: TestLoop, advised: Str, kept_for_strays: Int) {
  expect summary(bolts) == advised
  expect recommendation(bolts).int_at("kept_for_strays") == kept_for_strays
  expect bolts.factory.get("recommendations").json_at("items.0") == recommendation(bolts).body
}

test "replacing stray bins after a stoppage doesn't lead to a reduction" {
  with_server(() => {
    bolts = stopped_loop(6)
    add_new_cards(bolts, 3)
    expect_advice(bolts, "keep 6 to 6", kept_for_strays: 1)
    for code in ["A", "B", "C"] { expect bolts.factory.retire(code).status() == 200 }
    expect_advice(bolts, "keep 6 to 6", kept_for_strays: 1)
  })
}

test "a reduction keeps enough bins for the strays that were away in a stoppage" {
  with_server(() => {
    bolts = stopped_loop(10)
    add_new_cards(bolts, 3)
    expect_advice(bolts, "reduce 10 to 8", kept_for_strays: 3)

    // The replays surround the new number, and still give a stray the median time.
    expect recommendation(bolts).json_at("replays.0") == `{"bins":6,"waits":0,"waiting_seconds":0}`
  })
}

test "with a calendar, `kept_for_strays` is what the second count adds to the other two" {
  with_server(() => {
    bolts = stopped_loop(10)
    add_new_cards(bolts, 3)

    // By this calendar, no bin was ever away in working time.
    calendar = scene.calendar_json(`{"days":["mon"],"from":"09:50","to":"09:55"}`)
    id = bolts.factory.add_calendar("{calendar.trim_suffix("}")},\"closed\":[\"2027-03-01\"]}")
    _ = bolts.set("calendar_id", id)
    expect_advice(bolts, "reduce 10 to 8", kept_for_strays: 3)
    _ = bolts.set("spare_bins", 4)
    expect_advice(bolts, "keep 10 to 10", kept_for_strays: 2)
  })
}

test "stray bins change no advice but a reduction" {
  with_server(() => {
    bolts = stopped_loop(6)
    expect_advice(bolts, "increase 3 to 5", kept_for_strays: 0)
    add_new_cards(bolts, 1)
    expect_advice(bolts, "keep 4 to 4", kept_for_strays: 0)
  })
}

test "a stray bin that was soon overtaken doesn't hold back a reduction" {
  with_server(() => {
    bolts = warmed_up_loop(6)
    _ = bolts.factory.scan("A", "emptied", 21 * hour)
    for (code, start) in [("B", 22), ("C", 23), ("D", 24), ("E", 30), ("F", 30)] {
      quick_trip(bolts, code, start * hour)
    }

    expect_advice(bolts, "reduce 5 to 4", kept_for_strays: 0)
    expect recommendation(bolts).int_at("missing_bins") == 1
  })
}

test "a stray is first overtaken by the scan that arrives first, even if another is dated before it" {
  with_server(() => {
    bolts = warmed_up_loop(8)
    _ = bolts.factory.scan("A", "emptied", 21 * hour)
    for (code, start) in [("B", 30), ("C", 30), ("D", 22)] { quick_trip(bolts, code, start * hour) }
    expect_advice(bolts, "reduce 7 to 5", kept_for_strays: 1)
  })
}

test "a retired stray counts until it was overtaken, even by a scanner whose clock was ahead" {
  with_server(() => {
    (bolts, now) = (add_factory().add_loop(), 7 * 24 * hour)
    for i in 0..7 { _ = bolts.add_card("bin{i}") }
    for (code, at) in [("bin6", 1), ("bin0", 10), ("bin1", 10)] {
      _ = bolts.factory.scan(code, "emptied", at)
    }

    for code in ["bin0", "bin1"] {
      for stage in ["filled", "delivered"] { _ = bolts.factory.scan(code, stage, now + 1) }
    }

    // The period begins between the retirement and the time of those scans.
    _ = bolts.factory.retire("bin6")
    wait(24h + 30s)
    for i in 2..12 { quick_trip(bolts, "bin{i % 6}", now + i * hour) }
    expect summary(bolts, "days=1") == "reduce 6 to 5"
  })
}

test "the engineer gets a recommendation for each loop" {
  with_server(() => {
    factory = steady_loop(6).factory
    _ = factory.add_loop("nuts")
    expect column(factory.get("recommendations"), "action") == ["reduce", "too_few_trips"]
    next = factory.get("recommendations?limit=1").text_at("next")
    expect column(factory.get("recommendations?after={next}"), "action") == ["too_few_trips"]
    expect factory.operator.get("{factory.path}/recommendations").status() == 403
  })
}
