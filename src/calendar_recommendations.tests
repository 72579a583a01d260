// Recommendations for loops that have a calendar.
import json
import keys { KeyChecks }
import time
import server/scenarios
import ./scene {
  TestLoop, add_factory, calendar_json, hour, minute, skip_to_hour_200, summary, test_keys,
  weekdays, with_server,
}

with scenarios, Keys, KeyChecks = test_keys()

// Days are counted from the Monday of the week before last.
fn at(day: Int, hour_of_day: Int) -> Int { ((day - 7) * 24 + hour_of_day - 9) * hour }

fn loop_with(codes: [Text], calendar: Str = calendar_json(), since: Int = at(0, 6)) -> TestLoop {
  factory = add_factory()
  bolts = factory.add_loop()
  expect bolts.set("calendar_id", factory.add_calendar(calendar)).status() == 200
  for code in codes { _ = bolts.add_card(code, since: since) }
  bolts
}

fn change_calendar(bolts: TestLoop, changes: Str) {
  expect bolts.factory.engineer.patch("{bolts.factory.path}/calendars/1", changes).status() == 200
}

fn clear_calendar(bolts: TestLoop) {
  expect bolts.factory.engineer.patch(bolts.path, `{"calendar_id":null}`).status() == 200
}

// Each trip is a card's code, when it's emptied and when it's back. Scans go in the order of time.
fn send_trips(bolts: TestLoop, trips: [(Text, Int, Int)]) {
  var scans = List<(Int, Text, Text)>()
  for (code, start, end) in trips {
    scans.extend([(start, code, "emptied"), (end, code, "filled"), (end, code, "delivered")])
  }

  for (scanned_at, code, stage) in scans.sorted_by(scan => scan.0) {
    bolts.factory.move(code, stage, scanned_at)
  }
}

// Returns the bins, the waits and their seconds for each replay.
fn replays(bolts: TestLoop) -> List<(Int, Int, Int)> {
  reply = bolts.recommendation()
  List.filled_by(reply.int_at("replays.size"), i => {
    run = "replays.{i}"
    (reply.int_at("{run}.bins"), reply.int_at("{run}.waits"), reply.int_at("{run}.waiting_seconds"))
  })
}

// A and B are emptied in turn, as fast as trips of four hours allow.
fn starve(bolts: TestLoop, day: Int) {
  hours = [7, 8, 12, 13, 17, 18]
  send_trips(bolts, List.filled_by(6, i => {
    (if i % 2 == 0 { "A" } else { "B" }, at(day, hours[i]), at(day, hours[i] + 4))
  }))
}

test "a starved loop is sized in one step" {
  with_server(() => {
    overlapping = "{weekdays},{`{"days":["mon"],"from":"08:00","to":"12:00"}`}"
    bolts = loop_with(["A", "B"], calendar_json(each(copy weekdays, overlapping)))
    starve(bolts, 0)
    bolts.expect_advice("increase 2 to 6", [
      ("real_waiting_seconds", 32400),
      ("emptied_off_hours", 0),
    ])
    expect replays(bolts)[..5]
      == [(1, 6, 86400), (2, 3, 32400), (3, 2, 14400), (4, 1, 3600), (5, 0, 0)]

    clear_calendar(bolts)
    bolts.expect_advice("increase 2 to 4")
    for field in ["real_waiting_seconds", "emptied_off_hours"] {
      expect not bolts.recommendation().contains(field)
    }
  })
}

test "an engineer who adds enough bins isn't told to take them out again" {
  with_server(() => {
    bolts = loop_with(["A", "B"])
    for day in 0..2 { starve(bolts, day) }
    for code in ["C", "D", "E", "F"] { _ = bolts.add_card(code, since: at(2, 6)) }
    bolts.expect_advice("keep 6 to 6", [("real_waiting_seconds", 64800), ("kept_for_strays", 0)])

    clear_calendar(bolts)
    bolts.expect_advice("reduce 6 to 4")

    _ = bolts.set("calendar_id", 1)
    for code in ["G", "H"] { _ = bolts.add_card(code, since: at(2, 6)) }
    bolts.expect_advice("keep 8 to 8", [("real_waiting_seconds", 64800), ("kept_for_strays", 0)])
  })
}

test "a line with a daily truck keeps the bins that ended its shortage" {
  with_server(() => {
    bolts = loop_with(["A", "B"], since: at(-7, 0))
    for day in -7..14 {
      weekday = day.floor_mod(7)
      if weekday >= 5 { continue }
      back = at(day + if weekday == 4 { 3 } else { 1 }, 6)
      send_trips(bolts, [("A", at(day, 7), back), ("B", at(day, 8), back)])
    }

    bolts.expect_advice("increase 2 to 17")
    for i in 0..27 { _ = bolts.add_card("new{i}", since: at(14, 6)) }
    bolts.expect_advice("keep 29 to 29", [("real_waiting_seconds", 756_000)])
  })
}

const all_hours: Str =
  `{"days":["mon","tue","wed","thu","fri","sat","sun"],"from":"00:00","to":"24:00"}`

const six_cards: List<Text> = ["A", "B", "C", "D", "E", "F"]

// The line always works, and its cards joined at minute 0, which is 200 hours ago.
fn nonstop_loop(codes: [Text]) -> TestLoop {
  skip_to_hour_200()
  loop_with(codes, calendar_json(all_hours), since: 0)
}

test "any real waiting holds a reduction back, but only in a period that has it" {
  with_server(() => {
    bolts = nonstop_loop(["A"])
    factory = bolts.factory
    _ = factory.scan("A", "emptied", hour)
    for stage in ["filled", "delivered"] {
      scan = json.object().put("stage", stage).put("scanned_at", minute(hour) + 1s).finish()
      _ = factory.operator.post("{factory.path}/cards/A/scans", scan)
    }

    (b_joins, advised, waited) = each((2, "keep 6 to 6", 1), (1, "reduce 6 to 3", 0))
    _ = bolts.add_card("B", since: b_joins * hour)
    for code in six_cards[2..] { _ = bolts.add_card(code, since: 2 * hour) }
    factory.warm_up(six_cards, 161 * hour)
    bolts.expect_advice(advised, [("real_waiting_seconds", waited)])
    bolts.expect_advice("reduce 6 to 3", [("real_waiting_seconds", 0)], "days=2")
  })
}

test "bins that are kept for real waiting aren't kept for strays" {
  with_server(() => {
    bolts = nonstop_loop(six_cards)
    bolts.factory.warm_up(six_cards)
    for i, code in six_cards { _ = bolts.factory.scan(code, "emptied", (21 + i) * hour) }
    for code in six_cards[3..] { bolts.factory.bring_back(code, 171 * hour) }

    // With five new cards, the strays alone hold the reduction back, and that advice stands.
    for i in 0..5 { _ = bolts.add_card("new{i}", since: 172 * hour) }
    bolts.expect_advice("keep 8 to 8", [("kept_for_strays", 3), ("real_waiting_seconds", 522_000)])

    for i in 5..7 { _ = bolts.add_card("new{i}", since: 172 * hour) }
    bolts.expect_advice("keep 10 to 10", [
      ("missing_bins", 3),
      ("kept_for_strays", 0),
      ("real_waiting_seconds", 522_000),
    ])

    clear_calendar(bolts)
    bolts.expect_advice("reduce 10 to 8", [("kept_for_strays", 3)])
  })
}

test "first fills aren't replayed as away, so only a calendar keeps their bins in a shortage" {
  with_server(() => {
    skip_to_hour_200()
    factory = add_factory()
    bolts = factory.add_loop()
    (old_cards, new_cards) = (six_cards[..3], six_cards[3..])
    for code in old_cards { _ = bolts.add_card(code) }
    factory.warm_up(old_cards)
    for i, code in old_cards { factory.move(code, "emptied", (193 + i) * hour) }
    expect summary(bolts.recommendation()) == "increase 3 to 5"

    for code in new_cards { _ = bolts.add_card(code, "emptied", 196 * hour) }
    expect summary(bolts.recommendation()) == "reduce 6 to 5"
    factory.bring_back("D", 198 * hour)
    expect summary(bolts.recommendation()) == "reduce 6 to 5"

    _ = bolts.set("calendar_id", factory.add_calendar(calendar_json(all_hours)))
    bolts.expect_advice("keep 6 to 6", [("real_waiting_seconds", 10_800)])
  })
}

test "a missing bin wasn't at the line, unless it's found there" {
  with_server(() => {
    bolts = loop_with(["A", "B"])
    _ = bolts.add_card("C", since: at(0, 5))
    starve(bolts, 0)
    bolts.expect_advice("increase 2 to 6", [("missing_bins", 1), ("real_waiting_seconds", 32400)])

    _ = bolts.factory.operator.post("{bolts.factory.path}/cards/C/found", "")
    bolts.expect_advice("too_few_trips 3 to 3", [("real_waiting_seconds", 0)])
  })
}

test "nights, weekends and closed dates aren't waiting" {
  with_server(() => {
    bolts = loop_with(["A"])
    send_trips(bolts, [("A", at(4, 21), at(8, 7))])
    bolts.expect_advice("increase 1 to 3", [("real_waiting_seconds", 64800)])

    change_calendar(bolts, `{"closed":["2027-02-22"]}`)
    bolts.expect_advice("increase 1 to 3", [("real_waiting_seconds", 7200)])
  })
}

test "bins that are away only overnight leave nobody waiting" {
  with_server(() => {
    bolts = loop_with(["A", "B"])
    send_trips(bolts, [("A", at(0, 22), at(1, 5)), ("B", at(0, 23), at(1, 5))])
    bolts.expect_advice("too_few_trips 2 to 2", [
      ("real_waiting_seconds", 0),
      ("emptied_off_hours", 2),
      ("bins_consumed", 2),
    ])
    expect replays(bolts) == [(1, 0, 0), (2, 0, 0), (3, 0, 0), (4, 0, 0)]

    clear_calendar(bolts)
    bolts.expect_advice("increase 2 to 4")
  })
}

const sundays: Str = `{"days":["sun"],"from":"06:00","to":"22:00"}`

test "a wrong calendar shows, and takes a reduction no further than the wall clock does" {
  with_server(() => {
    codes: List<Text> = ["A", "B", "C", "D", "E", "F", "G", "H"]
    bolts = loop_with(codes, calendar_json(sundays))
    send_trips(bolts, List.filled_by(12, i => (codes[i % 8], at(0, 7 + i), at(0, 10 + i))))
    bolts.expect_advice("reduce 8 to 5", [("emptied_off_hours", 12), ("kept_for_strays", 0)])

    _ = bolts.set("spare_bins", 4)
    bolts.expect_advice("keep 8 to 8", [("kept_for_strays", 0)])
  })
}

test "waiting goes by the local clock when that changes" {
  with_server(() => {
    (joining, advised, waited) = each(
      ("2026-10-24T06:00:00Z", "increase 1 to 3", 7200),
      ("2026-03-28T06:00:00Z", "too_few_trips 1 to 1", 0),
    )
    since = ((time.parse(joining) else panic("that's a time")) - minute(0)) / 1m
    calendar = calendar_json(`{"days":["sun"],"from":"02:00","to":"03:00"}`, "Europe/Berlin")
    bolts = loop_with(["A"], calendar, since)
    send_trips(bolts, [("A", since + 6 * hour, since + 54 * hour)])
    bolts.expect_advice(advised, [("real_waiting_seconds", waited)], "days=366")
  })
}

test "a new card ends a wait when it joins full, or else when its first fill is delivered" {
  with_server(() => {
    bolts = loop_with(["A"])
    send_trips(bolts, [("A", at(0, 7), at(0, 20))])
    stage = each("delivered", "emptied")
    _ = bolts.add_card("B", stage, since: at(0, 9))
    if stage == "emptied" { bolts.factory.bring_back("B", at(0, 12)) }

    send_trips(bolts, [("B", at(0, 19), at(0, 21))])
    hours = if stage == "emptied" { 6 } else { 3 }
    bolts.expect_advice("increase 2 to 4", [("real_waiting_seconds", hours * 3600)])
  })
}

test "a loop that has consumed nothing hasn't waited" {
  with_server(() => {
    loop_with([]).expect_advice("too_few_trips 0 to 0", [("real_waiting_seconds", 0)])
  })
}
