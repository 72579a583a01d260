import keys { KeyChecks }
import random
import tasks
import server/scenarios
import ./scene { add_account, add_factory, column, minute, now, test_keys, with_server }

with scenarios, Keys, KeyChecks = test_keys()

test "a trip orders one refill, and records each of its steps" {
  with_server(() => {
    factory = add_factory()
    _ = factory.add_loop().add_card("A")
    expect factory.scan("A", "emptied", 10).text_at("outcome") == "ordered"
    expect factory.refilled("status=open") == ["A"]

    for step, stage in ["collected", "filled", "delivered"] {
      reply = factory.scan_as(factory.supplier, "A", stage, 20 + step)
      expect reply.text_at("outcome") == "moved" and reply.text_at("card.stage") == stage
      expect factory.get("cards/A").text_at("stage") == stage
      expect factory.get("refills").json_at("items.0.{stage}_at") == json.encode(minute(20 + step))
    }

    expect factory.refilled("status=open") == [] and factory.refilled("status=delivered") == ["A"]
  })
}

test "a repeated scan orders nothing, even after the bin has come back" {
  with_server(() => {
    factory = add_factory()
    _ = factory.add_loop().add_card("A")
    scans = [
      ("emptied", 10, "ordered"),
      ("emptied", 10, "repeated"),
      ("emptied", 11, "repeated"),
      ("collected", 20, "moved"),
      ("emptied", 21, "repeated"),
      ("delivered", 30, "moved"),
      ("emptied", 10, "stale"),
      ("emptied", 21, "stale"),
    ]
    for (stage, at, outcome) in scans {
      expect factory.scan("A", stage, at).text_at("outcome") == outcome
    }

    expect factory.refilled("") == ["A"]
    logged = column(factory.get("cards/A/scans"), "outcome")
    expect logged.reversed().join(" ") == scans.map(scan => scan.2).join(" ")
    expect factory.scan("A", "emptied", 40).text_at("outcome") == "ordered"
    expect factory.refilled("") == ["A", "A"]
  })
}

test "a repeat that's sent again orders nothing, though a slow clock dated the delivery before it" {
  with_server(() => {
    factory = add_factory()
    _ = factory.add_loop().add_card("A")
    scans = [
      ("emptied", 1, "ordered"),
      ("emptied", 4, "repeated"),
      ("filled", 2, "moved"),
      ("emptied", 4, "repeated"),
      ("delivered", 3, "moved"),
    ]
    replies = scans.map(((stage, at, _)) => factory.scan("A", stage, at))
    expect factory.scan_as(factory.engineer, "A", "emptied", 4).text_at("outcome") == "repeated"
    for i, reply in replies { expect reply.text_at("outcome") == scans[i].2 }
    expect factory.scan_as(factory.supplier, "A", "emptied", 4).status() == 403
    expect factory.cards("stage=delivered") == ["A"] and factory.refilled("") == ["A"]
    expect column(factory.get("cards/A/scans"), "outcome")
      == ["repeated", "moved", "repeated", "moved", "repeated", "ordered"]

    expect factory.scan("A", "emptied", 5).text_at("outcome") == "ordered"
    expect factory.scan("A", "emptied", 4).text_at("outcome") == "stale"
  })
}

test "a scan that was refused is judged afresh when it's sent again" {
  with_server(() => {
    factory = add_factory()
    _ = factory.add_loop().add_card("A")
    _ = factory.scan("A", "emptied", 1)
    _ = factory.scan("A", "filled", 2)
    expect factory.scan("A", "emptied", 4).text_at("code") == "out_of_order"
    _ = factory.scan("A", "delivered", 3)
    expect factory.scan("A", "emptied", 4).text_at("outcome") == "ordered"
  })
}

test "a retired card takes a repeat that's sent again, and refuses a new scan" {
  with_server(() => {
    factory = add_factory()
    _ = factory.add_loop().add_card("A")
    for at in [1, 4] { _ = factory.scan("A", "emptied", at) }
    _ = factory.retire("A")
    expect factory.scan("A", "emptied", 4).text_at("outcome") == "repeated"
    expect factory.scan("A", "emptied", 5).text_at("code") == "retired"
  })
}

test "whatever the scanners' clocks say, no scan in a card's list ever moves it again" (seed: u64) {
  set_time_limit(10m)
  with_server(() => {
    factory = add_factory()
    _ = factory.add_loop().add_card("A")
    var rng = random.new(seed), listed = List<(Stage, Int)>()
    for step in 0..6 {
      // Each step is scanned twice, by clocks that may be several steps apart.
      for at in [1 + step + rng.below(2), 1 + step + rng.below(10)] {
        stage = Stage.all[step % 4]
        if factory.scan("A", stage.name, at).status() == 200 { listed.push_unique((stage, at)) }
      }

      if rng.below(6) == 0 { _ = factory.retire("A") }
      (card, orders) = (factory.get("cards/A").body, factory.get("refills").body)
      for (stage, at) in listed {
        reply = factory.scan_as(factory.engineer, "A", stage.name, at)
        expect reply.text_at("outcome") is "repeated" | "stale"
      }

      expect factory.get("cards/A").body == card and factory.get("refills").body == orders
    }
  })
}

fn odd_time() -> Text {
  each(
    "2027-02-01T00:00:00.000000400Z",
    "2027-02-01T00:00:00.999999999+05:45",
    "1969-12-31T23:59:59.9999995Z",
    "0000-01-01T00:00:01Z",
  )
}

test "a repeat is known after its time has been stored, however odd or precise that is" {
  with_server(() => {
    factory = add_factory()
    card = `{"code":"A","stage":"delivered","since":"0000-01-01T00:00:00Z"}`
    expect factory.engineer.post("{factory.add_loop().path}/cards", card).status() == 201
    at = odd_time()
    scans = [
      ("emptied", "ordered"),
      ("emptied", "repeated"),
      ("filled", "moved"),
      ("delivered", "moved"),
      ("emptied", "stale"),
    ]
    for (stage, outcome) in scans {
      body = json.object().put("stage", stage).put("scanned_at", at).finish()
      expect factory.operator.post("{factory.path}/cards/A/scans", body).text_at("outcome")
        == outcome
    }

    expect factory.refilled("") == ["A"]
  })
}

test "a scan is found in its card's list, however odd or precise its time is" {
  with_server(() => {
    factory = add_factory()
    card = `{"code":"A","stage":"emptied","since":"0000-01-01T00:00:00Z"}`
    _ = factory.engineer.post("{factory.add_loop().path}/cards", card)
    body = json.object().put("stage", "emptied").put("scanned_at", odd_time()).finish()

    // Once the card is retired, a scan that wasn't found would be refused.
    for _ in 0..2 {
      reply = factory.operator.post("{factory.path}/cards/A/scans", body)
      expect reply.text_at("outcome") == "repeated" and factory.retire("A").status() == 200
    }
  })
}

test "a scan that's dated before year 0 in UTC is refused" {
  with_server(() => {
    factory = add_factory()
    _ = factory.add_loop().add_card("A")
    body = `{"stage":"delivered","scanned_at":"0000-01-01T00:00:00+01:00"}`
    reply = factory.supplier.post("{factory.path}/cards/A/scans", body)
    expect column(factory.get("cards/A/scans"), "scanned_at") == []
    expect reply.status() == 400 and reply.text_at("field") == "scanned_at"
  })
}

test "a refused scan changes nothing" {
  with_server(() => {
    factory = add_factory()
    (_, rival) = add_account(factory.id, "Rival", "supplier")
    card = factory.add_loop().add_card("A").body
    expect factory.scan("B", "emptied", 10).status() == 404
    expect factory.scan_as(rival, "A", "collected", 10).status() == 404
    expect factory.scan_as(factory.supplier, "A", "emptied", 10).status() == 403
    expect factory.scan("A", "filled", 10).text_at("code") == "out_of_order"
    expect factory.scan("A", "emptied", now + 5).text_at("field") == "scanned_at"
    expect factory.get("cards/A").body == card and factory.refilled("") == []
  })
}

test "when several people scan a bin at once, one refill is ordered" {
  with_server(() => {
    factory = add_factory()
    _ = factory.add_loop().add_card("A")
    people = [factory.operator, factory.engineer]
    outcomes = tasks.map_index(6, i => {
      factory.scan_as(people[i % 2], "A", "emptied", 10 + i).text_at("outcome")
    })

    expect outcomes.count(outcome => outcome == "ordered") == 1
    expect factory.refilled("") == ["A"]
  })
}

test "whatever fails during a scan, its retry leaves one refill on order" {
  set_time_limit(5m)
  with_server(() => {
    factory = add_factory()
    _ = factory.add_loop().add_card("A")
    _ = simulate(() => factory.scan("A", "emptied", 10))
    expect factory.scan("A", "emptied", 10).text_at("card.stage") == "emptied"
    expect factory.refilled("") == ["A"]
  })
}
