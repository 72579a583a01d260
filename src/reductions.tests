import keys { KeyChecks }
import tasks
import server/scenarios
import server/test_db
import ./scene { TestLoop, add_account, add_factory, hour, now, reduced, test_keys, with_server }

with scenarios, Keys, KeyChecks = test_keys()

fn yesterday(hour_of_day: Int, minute: Int = 0) -> Int {
  now + (hour_of_day - 24 - 9) * hour + minute
}

fn loop_of(codes: Str) -> TestLoop {
  bolts = add_factory().add_loop()
  for code in codes.words() { _ = bolts.add_card(code, since: yesterday(6)) }
  bolts
}

fn half_empty_loop() -> TestLoop {
  bolts = loop_of("A B C D E F")
  for i, code in ["A", "B", "C"] { _ = bolts.factory.scan(code, "emptied", yesterday(7 + i)) }
  bolts
}

test "a reduction retires the bins that were emptied last, and no more when it's sent again" {
  with_server(() => {
    bolts = half_empty_loop()
    expect bolts.reduce(4).body == `{"retired":["C","B"],"bins_in_use":4}`
    expect bolts.factory.refilled("status=canceled") == ["B", "C"]
    expect bolts.factory.refilled("status=open") == ["A"]

    stock = bolts.factory.get("loops/{bolts.id}/stock")
    expect ["bins", "emptied.bins", "delivered.bins"].map(at => stock.int_at(at)) == [4, 1, 3]
    for bins in [4, 9, Int.max_value()] { expect reduced(bolts.reduce(bins)) == ([], 4) }
  })
}

test "a reduction takes emptied bins before collected ones, whose scans are then refused" {
  with_server(() => {
    bolts = half_empty_loop()
    _ = bolts.factory.scan("B", "collected", yesterday(9, 30))
    _ = bolts.factory.scan("A", "collected", yesterday(9, 31))
    expect reduced(bolts.reduce(4)) == (["C", "A"], 4)

    refused = bolts.factory.scan("A", "filled", yesterday(10))
    expect refused.status() == 409 and refused.text_at("code") == "retired"
    expect bolts.factory.scan("B", "filled", yesterday(10)).text_at("outcome") == "moved"
  })
}

test "a reduction breaks a tie by code, in ASCII order" {
  with_server(() => {
    bolts = loop_of("a1 B2 B10 D")
    for code in ["a1", "B2", "B10"] { _ = bolts.factory.scan(code, "emptied", yesterday(7)) }
    expect reduced(bolts.reduce(2)) == (["B10", "B2"], 2)
  })
}

// All three bins are empty, and B and C have each overtaken A.
fn overtaken_loop() -> TestLoop {
  bolts = loop_of("A B C")
  _ = bolts.factory.scan("A", "emptied", yesterday(7))
  for i, code in ["B", "C"] { bolts.factory.quick_trip(code, yesterday(8 + i)) }
  for i, code in ["B", "C"] { _ = bolts.factory.scan(code, "emptied", yesterday(10 + i)) }
  expect bolts.factory.get("cards/A").int_at("overtaken") == 2
  bolts
}

test "a reduction first takes the bin that's likeliest to be lost" {
  with_server(() => {
    expect reduced(overtaken_loop().reduce(1)) == (["A", "C"], 1)
  })
}

test "a bin that has been found is no longer taken first" {
  with_server(() => {
    bolts = overtaken_loop()
    expect bolts.factory.operator.post("{bolts.factory.path}/cards/A/found", "").status() == 200
    expect reduced(bolts.reduce(1)) == (["C", "B"], 1)
  })
}

test "how often a bin was overtaken counts before its stage and its time" {
  with_server(() => {
    bolts = loop_of("A B C D E")
    _ = bolts.factory.scan("A", "emptied", yesterday(7))
    _ = bolts.factory.scan("A", "collected", yesterday(7, 30))
    for i, code in ["B", "C", "D", "E"] {
      _ = bolts.factory.scan(code, "emptied", yesterday(8 + i))
    }

    for i, code in ["B", "D"] { bolts.factory.bring_back(code, yesterday(12 + i)) }
    expect ["A", "C", "E"].map(code => bolts.factory.get("cards/{code}").int_at("overtaken"))
      == [2, 1, 0]
    expect reduced(bolts.reduce(1)) == (["A", "C", "E"], 2)
  })
}

test "a reduction neither counts nor takes a missing card" {
  with_server(() => {
    bolts = loop_of("A B C D E")
    _ = bolts.set("missing_after", 1)
    _ = bolts.factory.scan("A", "emptied", yesterday(7))
    _ = bolts.factory.scan("B", "emptied", yesterday(8))
    _ = bolts.factory.scan("B", "collected", yesterday(8, 30))
    expect reduced(bolts.reduce(4)) == ([], 4)
    expect reduced(bolts.reduce(3)) == (["B"], 3)
    expect scene.column(bolts.factory.get("missing"), "code") == ["A"]
    expect bolts.factory.refilled("status=open") == ["A"]
  })
}

test "a reduction leaves full bins alone, and goes on if it's sent again once they're emptied" {
  with_server(() => {
    bolts = half_empty_loop()
    _ = bolts.factory.scan("A", "filled", yesterday(10))
    _ = bolts.factory.scan("B", "collected", yesterday(10))
    expect reduced(bolts.reduce(2)) == (["C", "B"], 4)
    expect reduced(bolts.reduce(2)) == ([], 4)
    expect bolts.factory.refilled("status=open") == ["A"]

    for i, code in ["D", "E", "F"] { _ = bolts.factory.scan(code, "emptied", yesterday(11 + i)) }
    expect reduced(bolts.reduce(2)) == (["F", "E"], 2)
  })
}

test "once the recommended reduction is carried out, the advice is to keep the rest" {
  with_server(() => {
    codes = ["A", "B", "C", "D", "E", "F", "G", "H"]
    bolts = loop_of(codes.join(" "))
    for i in 0..15 {
      at = yesterday(7 + i)
      if i >= 3 { bolts.factory.bring_back(codes[(i - 3) % 8], at) }
      if i < 12 { _ = bolts.factory.scan(codes[i % 8], "emptied", at) }
    }

    for i, code in ["E", "F", "G"] { _ = bolts.factory.scan(code, "emptied", now - 3 + i) }
    bolts.expect_advice("reduce 8 to 5")
    expect reduced(bolts.reduce(5)) == (["G", "F", "E"], 5)
    bolts.expect_advice("keep 5 to 5", [("bins_consumed", 15)])
  })
}

test "when two engineers send ten reductions at once, one of them retires the cards" {
  with_server(() => {
    bolts = half_empty_loop()
    factory = bolts.factory
    _ = factory.add_loop("nuts").add_card("N", since: yesterday(6))
    _ = factory.scan("N", "emptied", yesterday(9, 30))
    other_card = factory.get("cards/N").body

    engineers = [factory.engineer, add_account(factory.id, "Bo", "engineer").1]
    replies = tasks.map_index(10, i => reduced(bolts.reduce_as(engineers[i % 2], 4)))
    expect replies.count(reply => reply == (["C", "B"], 4)) == 1
    expect replies.count(reply => reply == ([], 4)) == 9
    expect factory.get("cards/N").body == other_card
    expect factory.refilled("status=open") == ["A", "N"]
  })
}

test "a bin that's filled during a reduction is either taken first, or passed over" {
  with_server(() => {
    bolts = half_empty_loop()
    reducer = each(0, 1)
    replies = tasks.map_index(2, i => {
      if i == reducer { bolts.reduce(4) } else { bolts.factory.scan("C", "filled", yesterday(10)) }
    })

    (reduction, scan) = (reduced(replies[reducer]), replies[1 - reducer])
    if scan.status() == 200 {
      expect reduction == (["B", "A"], 4) and bolts.factory.refilled("status=open") == ["C"]
    } else {
      expect reduction == (["C", "B"], 4) and scan.text_at("code") == "retired"
    }
  })
}

test "whatever fails during a reduction, it's all done or none is, and its retry gets the codes" {
  set_time_limit(5m)
  with_server(() => {
    bolts = half_empty_loop()
    engineer = bolts.factory.engineer.with_header("idempotency-key", "bolts-down-to-four")
    _ = simulate(() => bolts.reduce_as(engineer, 4))
    expect bolts.factory.refilled("status=canceled") is [] | ["B", "C"]

    expect reduced(bolts.reduce_as(engineer, 4)) == (["C", "B"], 4)
    expect bolts.factory.refilled("status=canceled") == ["B", "C"]
  })
}

// Returns each card, refill, scan and loop as it's stored, but for the card B and its last refill.
fn other_rows() -> List<List<Text?>> {
  test_db.rows("""
    select card::text from card where not (code = 'B' and factory_id = 1)
    union all select refill::text from refill
      where not (card_code = 'B' and factory_id = 1 and delivered_at is null)
    union all select scan::text from scan
    union all select parts_loop::text from parts_loop
    order by 1
    """)
}

test "a reduction changes no row but the cards that it names, and their open refills" {
  with_server(() => {
    bolts = loop_of("A B C D")
    bolts.factory.trip("B", yesterday(7), 30)
    for i, code in ["A", "B", "C"] { _ = bolts.factory.scan(code, "emptied", yesterday(8 + i)) }
    _ = bolts.factory.scan("C", "collected", yesterday(11))  // It overtakes A and B.
    _ = bolts.factory.add_loop("nuts").add_card("N", "emptied", yesterday(12))
    _ = add_factory("South").add_loop().add_card("B", "emptied", yesterday(12))

    before = other_rows()
    expect reduced(bolts.reduce(3)) == (["B"], 3)
    expect other_rows() == before
  })
}

test "a reduction takes a loop of 1,000 cards down to one" {
  set_time_limit(5m)
  with_server(() => {
    bolts = add_factory().add_loop()
    codes = List.filled_by(1000, i => "K{i.zero_pad(3)}")
    for code in codes { _ = bolts.add_card(code, "emptied", yesterday(6)) }
    expect reduced(bolts.reduce(1)) == (copy codes[..999], 1)
    expect bolts.factory.refilled("status=open") == ["K999"]
  })
}

test "one call retires at most 1,000 cards, and its retry gets the same reply" {
  set_time_limit(5m)
  with_server(() => {
    bolts = add_factory().add_loop()
    codes = List.filled_by(1002, i => "x".repeat(60) + i.zero_pad(4))
    for code in codes { _ = bolts.add_card(code, "emptied") }

    engineer = bolts.factory.engineer.with_header("idempotency-key", "bolts-down-to-one")
    for _ in 0..2 {
      expect reduced(bolts.reduce_as(engineer, 1)) == (copy codes[..1000], 2)
      expect bolts.factory.refilled("status=open") == copy codes[1000..]
    }

    expect reduced(bolts.reduce(1)) == ([codes[1000]], 1)
  })
}

test "a reduction that's refused changes no card" {
  with_server(() => {
    bolts = half_empty_loop()
    (north, south) = (bolts.factory, add_factory("South"))
    before = north.get("cards").body
    bodies = ["0", "-1", "2.5", "null", `"4"`, "true", "[4]"].map(bins => "\{\"bins\":{bins}}")
    for body in bodies + ["\{}", "", "4"] {
      reply = north.engineer.post("{bolts.path}/reduce", body)
      expect reply.status() == 400 and reply.text_at("field") == "bins"
    }

    for client in [north.operator, north.supplier] {
      expect bolts.reduce_as(client, 4).status() == 403
    }

    theirs = south.engineer.post("{south.path}/loops/{bolts.id}/reduce", `{"bins":4}`)
    unknown = south.engineer.post("{south.path}/loops/999/reduce", `{"bins":4}`)
    expect theirs.status() == 404 and unknown.status() == 404 and theirs.body == unknown.body
    expect bolts.reduce_as(south.engineer, 4).status() == 404
    expect north.get("cards").body == before
  })
}
