import keys { KeyChecks }
import tasks
import server/scenarios
import ./scene { add_account, add_factory, test_keys, with_server }

with scenarios, Keys, KeyChecks = test_keys()

test "a new card orders a refill only if its bin is empty" {
  with_server(() => {
    bolts = add_factory().add_loop()
    expect bolts.add_card("full").text_at("stage") == "delivered"
    expect bolts.add_card("empty", "emptied").text_at("stage") == "emptied"
    expect bolts.factory.refilled("status=open") == ["empty"]
    expect bolts.factory.get("refills").json_at("items.0.is_first_fill") == "true"
  })
}

test "a code names one card in its factory" {
  with_server(() => {
    (north, south) = (add_factory("North"), add_factory("South"))
    expect north.add_loop("bolts").add_card("A").status() == 201
    expect north.add_loop("nuts").add_card("A", "emptied").text_at("code") == "code_taken"
    expect south.add_loop().add_card("A").status() == 201
    expect north.refilled("") == []
  })
}

test "a code's case matters, and a retired card keeps its code" {
  with_server(() => {
    factory = add_factory()
    (bolts, nuts) = (factory.add_loop("bolts"), factory.add_loop("nuts"))
    for code in ["a1", "A1"] { expect bolts.add_card(code, "emptied").status() == 201 }
    too_long = bolts.add_card("x".repeat(65), "emptied")
    expect too_long.status() == 400 and too_long.text_at("field") == "code"

    expect factory.retire("a1").status() == 200
    expect factory.cards("") == ["a1", "A1"]
    listed = factory.get("cards")
    expect [0, 1].map(i => listed.json_at("items.{i}.is_retired")) == ["true", "false"]

    for home in [bolts, nuts] {
      again = home.add_card("a1", "emptied")
      expect again.status() == 409 and again.text_at("code") == "code_taken"
    }
  })
}

test "a card with a bad code, stage or time is refused" {
  with_server(() => {
    bolts = add_factory().add_loop()
    for code in ["", "a/b", "é"] { expect bolts.add_card(code).text_at("field") == "code" }
    expect bolts.add_card("A", "filled").text_at("field") == "stage"
    body = `{"code":"A","stage":"delivered","since":"2099-01-01T00:00:00Z"}`
    expect bolts.factory.engineer.post("{bolts.path}/cards", body).text_at("field") == "since"
  })
}

test "cards and refills are listed by loop, and hidden from other suppliers" {
  with_server(() => {
    factory = add_factory()
    (bolts, nuts) = (factory.add_loop("bolts"), factory.add_loop("nuts"))
    (rival_id, _) = add_account(factory.id, "Rival", "supplier")
    _ = nuts.set("supplier_id", rival_id)
    _ = bolts.add_card("B")
    _ = nuts.add_card("N", "emptied")
    expect factory.cards("loop_id={nuts.id}") == ["N"] and factory.cards("stage=delivered") == ["B"]
    expect factory.refilled("loop_id={bolts.id}") == []

    expect factory.supplier.get("{factory.path}/cards/B").status() == 200
    expect factory.supplier.get("{factory.path}/cards/N").status() == 404
    expect factory.supplier.get("{factory.path}/cards").int_at("items.size") == 1
    expect factory.supplier.get("{factory.path}/refills").int_at("items.size") == 0
  })
}

test "a card is retired only while its bin is empty, which cancels its refill" {
  with_server(() => {
    factory = add_factory()
    _ = factory.add_loop().add_card("A")
    steps = each(1..5)
    for at, stage in ["emptied", "collected", "filled", "delivered"][..steps] {
      _ = factory.scan("A", stage, 1 + at)
    }

    if steps <= 2 {
      for _ in 0..2 { expect factory.retire("A").json_at("is_retired") == "true" }
      expect factory.scan("A", "filled", 10).text_at("code") == "retired"
      expect factory.scan("A", "emptied", 0).text_at("outcome") == "stale"
      expect factory.refilled("status=canceled") == ["A"]
    } else {
      expect factory.retire("A").text_at("code") == "not_empty"
      expect factory.get("cards/A").json_at("is_retired") == "false"
      expect factory.refilled("status=canceled") == []
    }
  })
}

test "when a bin is filled as its card is retired, only one of those happens" {
  with_server(() => {
    factory = add_factory()
    _ = factory.add_loop().add_card("A", "emptied")
    retirer = each(0, 1)
    statuses = tasks.map_index(2, i => {
      if i == retirer {
        factory.retire("A").status()
      } else {
        factory.scan("A", "filled", 1).status()
      }
    })

    expect statuses.sorted() == [200, 409]

    is_retired = statuses[retirer] == 200
    expect factory.get("cards/A").json_at("is_retired") == "{is_retired}"
    expect factory.get("cards/A").text_at("stage") == if is_retired { "emptied" } else { "filled" }
  })
}

test "factories that add cards at once all get them, with ids of their own" {
  with_server(() => {
    homes = [add_factory("North").add_loop(), add_factory("South").add_loop()]
    ids = tasks.map_index(6, i => homes[i % 2].add_card("bin{i}", "emptied").int_at("id"))
    expect Set.of(ids).size == 6
    for home in homes { expect home.factory.refilled("") == home.factory.cards("") }
  })
}
