import keys { KeyChecks }
import tasks
import server/scenarios
import ./scene {
  TestFactory, add_factory, column, hour, skip_to_hour_200, summary, test_keys, with_server,
}

with scenarios, Keys, KeyChecks = test_keys()

fn missing_in(factory: TestFactory) -> List<Text> { column(factory.get("missing"), "code") }

fn overtaken(factory: TestFactory, code: Str) -> Int {
  factory.get("cards/{code}").int_at("overtaken")
}

test "a card that's overtaken three times is missing, until it's scanned on, found or retired" {
  with_server(() => {
    factory = add_factory()
    bolts = factory.add_loop()
    _ = bolts.add_card("lost", "emptied")
    _ = bolts.add_card("A")
    for start in [100, 200] { factory.trip("A", start, 30) }
    expect missing_in(factory) == []
    factory.trip("A", 300, 30)
    expect missing_in(factory) == ["lost"] and overtaken(factory, "lost") == 3

    reply = match each("scan", "find", "retire") {
      "scan" => factory.scan("lost", "collected", 400)
      "find" => factory.operator.post("{factory.path}/cards/lost/found", "")
      else => factory.retire("lost")
    }

    expect reply.status() == 200 and missing_in(factory) == [] and overtaken(factory, "lost") == 0
  })
}

test "the time of a card's first overtaking is in no reply, so a retry gets the same one" {
  with_server(() => {
    factory = add_factory()
    bolts = factory.add_loop()
    _ = bolts.add_card("lost", "emptied")
    _ = bolts.add_card("A")
    factory.trip("A", 100, 30)
    expect overtaken(factory, "lost") == 1 and not factory.get("cards/lost").contains("first_")

    retrying = factory.operator.with_header("idempotency-key", "the same request")
    first = factory.scan_as(retrying, "lost", "collected", 200)
    expect first.text_at("outcome") == "moved"
    expect factory.scan_as(retrying, "lost", "collected", 200).body == first.body
  })
}

test "a card is overtaken in any stage, even one that the others aren't scanned in" {
  with_server(() => {
    factory = add_factory()
    bolts = factory.add_loop()
    for code in ["lost", "A"] { _ = bolts.add_card(code) }
    for at, stage in ["emptied", "collected", "filled", "delivered"][..each(1..5)] {
      _ = factory.scan("lost", stage, 1 + at)
    }

    factory.trip("A", 100, 30)
    _ = factory.scan("A", "emptied", 200)
    expect overtaken(factory, "lost") == 1 and missing_in(factory) == []
    _ = bolts.set("missing_after", 1)
    expect missing_in(factory) == ["lost"]
  })
}

test "bins that came in one batch may leave in any order" {
  with_server(() => {
    factory = add_factory()
    bolts = factory.add_loop()
    for code in ["A", "B"] { _ = bolts.add_card(code) }
    (batch_seconds, expected) = each((300, 0), (299, 1))
    _ = bolts.set("batch_seconds", batch_seconds)
    _ = factory.scan("A", "emptied", 10)
    _ = factory.scan("B", "emptied", 15)
    _ = factory.scan("B", "collected", 60)
    expect overtaken(factory, "A") == expected
  })
}

test "moves made at once each count once, and only against active cards in their own loop" {
  with_server(() => {
    factory = add_factory()
    (bolts, nuts) = (factory.add_loop("bolts"), factory.add_loop("nuts"))
    _ = nuts.add_card("nut", "emptied")
    for code in ["lost", "retired"] { _ = bolts.add_card(code, "emptied") }
    _ = factory.retire("retired")
    for i in 0..3 {
      _ = bolts.add_card("bolt{i}")
      _ = factory.scan("bolt{i}", "emptied", 10)
    }

    statuses = tasks.map_index(6, i => factory.scan("bolt{i % 3}", "collected", 20).status())
    expect statuses.all(status => status == 200)
    expect overtaken(factory, "lost") == 3 and missing_in(factory) == ["lost"]
    expect factory.get("missing?loop_id={nuts.id}").int_at("items.size") == 0
  })
}

fn all_overtaken(factory: TestFactory) -> List<Int> {
  factory.cards("").map(code => overtaken(factory, code))
}

test "following an increase with empty new cards makes no old card missing" {
  with_server(() => {
    skip_to_hour_200()
    factory = add_factory()
    bolts = factory.add_loop()
    _ = bolts.set("spare_bins", 2)
    (old_cards, new_cards): (List<Text>, List<Text>) = (["A", "B", "C", "D"], ["E", "F", "G"])
    for code in old_cards { _ = bolts.add_card(code) }
    factory.warm_up(old_cards)
    for i, code in old_cards { _ = factory.scan(code, "emptied", (192 + i) * hour) }
    for code in ["A", "B"] { _ = factory.scan(code, "collected", 196 * hour) }
    expect summary(bolts.recommendation()) == "increase 4 to 7"

    for code in new_cards { _ = bolts.add_card(code, "emptied", 197 * hour) }
    for (stage, at) in [("filled", 198), ("delivered", 199)] {
      for code in new_cards {
        expect factory.scan(code, stage, at * hour).text_at("outcome") == "moved"
      }

      expect all_overtaken(factory) == [0, 0, 0, 0, 0, 0, 0] and missing_in(factory) == []
      expect summary(bolts.recommendation()) == "keep 7 to 7"
    }
  })
}

test "a card on its first fill can be overtaken, but overtakes others only on its later trips" {
  with_server(() => {
    factory = add_factory()
    bolts = factory.add_loop()
    for code in ["A", "B"] { _ = bolts.add_card(code) }
    _ = factory.scan("A", "emptied", 1 * hour)
    _ = factory.scan("A", "filled", 2 * hour)
    for code in ["M", "N"] { _ = bolts.add_card(code, "emptied", 3 * hour) }
    factory.bring_back("N", 4 * hour)
    expect all_overtaken(factory) == [0, 0, 0, 0]

    for (code, at, count) in [("B", 5, 1), ("N", 7, 2)] {
      _ = factory.scan(code, "emptied", at * hour)
      factory.bring_back(code, (at + 1) * hour)
      expect all_overtaken(factory) == [count, 0, count, 0]
    }
  })
}
