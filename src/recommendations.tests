import keys { KeyChecks }
import server/scenarios { wait }
import ./scene {
  TestLoop, add_factory, column, hour, now, skip_to_hour_200, summary, test_keys, with_server,
}

with scenarios, Keys, KeyChecks = test_keys()

// Twelve bins are emptied an hour apart, and each is back in 90 minutes. So two are away at most.
fn steady_loop(bins: Int) -> TestLoop {
  bolts = add_factory().add_loop()
  for i in 0..bins { _ = bolts.add_card("bin{i}") }
  for i in 0..12 { bolts.factory.trip("bin{i % bins}", (i + 1) * hour, 90) }
  bolts
}

test "a loop with too many bins is reduced to the fewest that never wait, and its spares" {
  with_server(() => {
    bolts = steady_loop(6)
    bolts.expect_advice("reduce 6 to 4")
    reply = bolts.recommendation("bins=50")
    expect reply.json_at("replays.0") == `{"bins":2,"waits":11,"waiting_seconds":19800}`
    expect reply.json_at("replays.1") == `{"bins":3,"waits":0,"waiting_seconds":0}`
    expect reply.int_at("replays.size") == 8 and reply.int_at("replays.7.bins") == 50

    _ = bolts.set("spare_bins", 0)
    bolts.expect_advice("reduce 6 to 3")
    bolts.expect_advice("too_few_trips 6 to 6", query: "days=1")
  })
}

test "one rush that a smaller loop wouldn't have kept up with rules out a reduction" {
  with_server(() => {
    bolts = steady_loop(6)
    _ = bolts.set("spare_bins", 0)
    for i in 0..5 { bolts.factory.trip("bin{i}", 1000 + i, 90) }
    bolts.expect_advice("keep 6 to 6")
  })
}

test "refills that haven't come back rule out a reduction too" {
  with_server(() => {
    bolts = steady_loop(6)
    for i in 0..5 { _ = bolts.factory.scan("bin{i}", "emptied", 1000 * (i + 1)) }
    expect summary(bolts.recommendation()) == "keep 6 to 6"
  })
}

test "replacing the cards of overdue bins doesn't hide that the line was left waiting" {
  with_server(() => {
    bolts = steady_loop(6)
    for i in 0..6 { _ = bolts.factory.scan("bin{i}", "emptied", 1000 + i * hour) }
    expect summary(bolts.recommendation()) == "increase 6 to 8"

    for i in 0..6 {
      _ = bolts.factory.retire("bin{i}")
      _ = bolts.add_card("new{i}", "emptied")
    }

    expect summary(bolts.recommendation()) == "increase 6 to 8"
  })
}

test "overdue bins are still away when a scanner whose clock is ahead empties the last ones" {
  with_server(() => {
    bolts = steady_loop(6)
    for i in 0..3 { _ = bolts.factory.scan("bin{i}", "emptied", 1000) }
    in_a_minute = now + 1
    for i in 3..6 { _ = bolts.factory.scan("bin{i}", "emptied", in_a_minute) }
    expect bolts.factory.cards("stage=delivered") == []
    expect summary(bolts.recommendation()) == "increase 6 to 8"
  })
}

test "a loop that left the line waiting is increased, and the new bins aren't taken for demand" {
  with_server(() => {
    bolts = steady_loop(2)
    bolts.expect_advice("increase 2 to 4")
    for code in ["new1", "new2"] { _ = bolts.add_card(code, "emptied") }
    bolts.expect_advice("keep 4 to 4")
  })
}

test "once the extra cards are retired, the loop is left alone" {
  with_server(() => {
    bolts = steady_loop(6)
    is_retired_at_once = each(true, false)
    for i in 0..2 {
      _ = bolts.factory.scan("bin{i}", "emptied", now + i * hour)
      if is_retired_at_once { _ = bolts.factory.retire("bin{i}") }
      wait(1h)
    }

    // Otherwise they're set aside while the others go around, and retired later.
    wait(5h)
    for i in 2..6 { bolts.factory.trip("bin{i}", now + i * hour, 90) }
    for i in 0..2 { _ = bolts.factory.retire("bin{i}") }
    bolts.expect_advice("keep 4 to 4", [("bins_consumed", 18)])
  })
}

test "a bin counts as consumed by when it was emptied, even if its card was retired at once" {
  with_server(() => {
    bolts = add_factory().add_loop()
    _ = bolts.add_card("A")
    _ = bolts.factory.scan("A", "emptied", now + 1)
    _ = bolts.factory.retire("A")
    wait(24h + 30s)
    expect bolts.recommendation("days=1").int_at("bins_consumed") == 1
    wait(1m)
    expect bolts.recommendation("days=1").int_at("bins_consumed") == 0
  })
}

test "a missing bin counts neither as one in use nor as a long trip" {
  with_server(() => {
    bolts = steady_loop(3)
    _ = bolts.set("spare_bins", 0)
    _ = bolts.factory.scan("bin0", "emptied", 1000)
    for start in [2000, 3000] {
      for code in ["bin1", "bin2"] { bolts.factory.trip(code, start, 90) }
    }

    bolts.expect_advice("increase 2 to 3", [("missing_bins", 1)])
  })
}

test "a lost full bin is in use again once `missing_after` is above its overtakings" {
  with_server(() => {
    bolts = add_factory().add_loop()
    for code in ["A", "B", "C", "L"] { _ = bolts.add_card(code) }
    bolts.factory.warm_up(["A", "B", "C"])
    expect bolts.factory.get("cards/L").int_at("overtaken") == 9
    bolts.expect_advice("keep 3 to 3", [("missing_bins", 1)])

    expect bolts.set("missing_after", 9).status() == 200
    bolts.expect_advice("keep 3 to 3", [("missing_bins", 1)])
    expect bolts.set("missing_after", 10).status() == 200
    bolts.expect_advice("reduce 4 to 3", [("missing_bins", 0)])
  })
}

// The cards joined 200 hours ago, and then went twice around, an hour apart.
fn warmed_up_loop(bins: Int) -> TestLoop {
  skip_to_hour_200()
  bolts = add_factory().add_loop()
  codes: List<Text> = ["A", "B", "C", "D", "E", "F", "G", "H", "I", "J"]
  for code in codes[..bins] { _ = bolts.add_card(code) }
  bolts.factory.warm_up(codes[..bins], trips: 2 * bins)
  bolts
}

// Six bins are away for six days. Then three come back, which leaves A, B and C missing.
fn stopped_loop(bins: Int) -> TestLoop {
  bolts = warmed_up_loop(bins)
  for i, code in ["A", "B", "C", "D", "E", "F"] {
    _ = bolts.factory.scan(code, "emptied", (21 + i) * hour)
  }

  for code in ["D", "E", "F"] { _ = bolts.factory.scan(code, "filled", 170 * hour) }
  for code in ["D", "E", "F"] { _ = bolts.factory.scan(code, "delivered", 171 * hour) }
  expect column(bolts.factory.get("missing"), "code") == ["A", "B", "C"]
  bolts
}

fn add_new_cards(bolts: TestLoop, count: Int) {
  for i in 0..count {
    expect bolts.add_card("new{i}", since: 172 * hour).status() == 201
  }
}

test "replacing stray bins after a stoppage doesn't lead to a reduction" {
  with_server(() => {
    bolts = stopped_loop(6)
    add_new_cards(bolts, 3)
    bolts.expect_advice("keep 6 to 6", [("kept_for_strays", 1)])
    for code in ["A", "B", "C"] { expect bolts.factory.retire(code).status() == 200 }
    bolts.expect_advice("keep 6 to 6", [("kept_for_strays", 1)])
  })
}

test "a reduction keeps enough bins for the strays that were away in a stoppage" {
  with_server(() => {
    bolts = stopped_loop(10)
    add_new_cards(bolts, 3)
    bolts.expect_advice("reduce 10 to 8", [("kept_for_strays", 3)])

    // The replays surround the new number, and still give a stray the median time.
    expect bolts.recommendation().json_at("replays.0") == `{"bins":6,"waits":0,"waiting_seconds":0}`
  })
}

test "with a calendar, `kept_for_strays` is what the second count adds to the other two" {
  with_server(() => {
    bolts = stopped_loop(10)
    add_new_cards(bolts, 3)

    // By this calendar, no bin was ever away in working time.
    calendar = scene.calendar_json(`{"days":["mon"],"from":"09:50","to":"09:55"}`)
    id = bolts.factory.add_calendar("{calendar.trim_suffix("}")},\"closed\":[\"2027-03-01\"]}")
    _ = bolts.set("calendar_id", id)
    bolts.expect_advice("reduce 10 to 8", [("kept_for_strays", 3)])
    _ = bolts.set("spare_bins", 4)
    bolts.expect_advice("keep 10 to 10", [("kept_for_strays", 2)])
  })
}

test "stray bins change no advice but a reduction" {
  with_server(() => {
    bolts = stopped_loop(6)
    bolts.expect_advice("increase 3 to 5", [("kept_for_strays", 0)])
    add_new_cards(bolts, 1)
    bolts.expect_advice("keep 4 to 4", [("kept_for_strays", 0)])
  })
}

test "a stray bin that was soon overtaken doesn't hold back a reduction" {
  with_server(() => {
    bolts = warmed_up_loop(6)
    _ = bolts.factory.scan("A", "emptied", 21 * hour)
    for (code, start) in [("B", 22), ("C", 23), ("D", 24), ("E", 30), ("F", 30)] {
      bolts.factory.quick_trip(code, start * hour)
    }

    bolts.expect_advice("reduce 5 to 4", [("kept_for_strays", 0), ("missing_bins", 1)])
  })
}

test "a stray is first overtaken by the scan that arrives first, even if another is dated before it" {
  with_server(() => {
    bolts = warmed_up_loop(8)
    _ = bolts.factory.scan("A", "emptied", 21 * hour)
    for (code, start) in [("B", 30), ("C", 30), ("D", 22)] {
      bolts.factory.quick_trip(code, start * hour)
    }

    bolts.expect_advice("reduce 7 to 5", [("kept_for_strays", 1)])
  })
}

test "a retired stray counts until it was overtaken, even by a scanner whose clock was ahead" {
  with_server(() => {
    bolts = add_factory().add_loop()
    for i in 0..7 { _ = bolts.add_card("bin{i}") }
    for (code, at) in [("bin6", 1), ("bin0", 10), ("bin1", 10)] {
      _ = bolts.factory.scan(code, "emptied", at)
    }

    for code in ["bin0", "bin1"] {
      for stage in ["filled", "delivered"] { _ = bolts.factory.scan(code, stage, now + 1) }
    }

    // The period begins between the retirement and the time of those scans.
    _ = bolts.factory.retire("bin6")
    wait(24h + 30s)
    for i in 2..12 { bolts.factory.quick_trip("bin{i % 6}", now + i * hour) }
    bolts.expect_advice("reduce 6 to 5", query: "days=1")
  })
}

test "the engineer gets a recommendation for each loop" {
  with_server(() => {
    factory = steady_loop(6).factory
    _ = factory.add_loop("nuts")
    expect column(factory.get("recommendations"), "action") == ["reduce", "too_few_trips"]
    next = factory.get("recommendations?limit=1").text_at("next")
    expect column(factory.get("recommendations?after={next}"), "action") == ["too_few_trips"]
    expect factory.operator.get("{factory.path}/recommendations").status() == 403
  })
}
