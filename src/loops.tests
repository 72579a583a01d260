import keys { KeyChecks }
import server/scenarios
import ./scene { add_account, add_factory, column, hour, test_keys, with_server }

with scenarios, Keys, KeyChecks = test_keys()

test "an engineer sets up one loop for each part and station" {
  with_server(() => {
    factory = add_factory()
    (path, body) = ("{factory.path}/loops", `{"part":"M8","station":"A","parts_per_bin":50}`)
    expect factory.operator.post(path, body).status() == 403
    expect factory.engineer.post(path, body.replace("50", "0")).status() == 400
    expect factory.engineer.post(path, body).status() == 201
    expect factory.engineer.post(path, body).status() == 409
    expect factory.operator.get(path).int_at("items.0.parts_per_bin") == 50
  })
}

test "a supplier sees a loop only while it supplies it" {
  with_server(() => {
    factory = add_factory()
    (rival_id, rival) = add_account(factory.id, "Rival", "supplier")
    bolts = factory.add_loop()
    expect factory.supplier.get(bolts.path).status() == 200
    expect rival.get(bolts.path).status() == 404
    expect rival.get("{factory.path}/loops").int_at("items.size") == 0

    expect bolts.set("supplier_id", rival_id).text_at("part") == "bolts"
    expect factory.supplier.get(bolts.path).status() == 404
    expect rival.get(bolts.path).status() == 200

    expect factory.engineer.patch(bolts.path, `{"supplier_id":null}`).status() == 200
    expect rival.get(bolts.path).status() == 404
  })
}

test "a new supplier takes over a loop's history, and a new size applies to its full bins" {
  with_server(() => {
    factory = add_factory()
    (rival_id, rival) = add_account(factory.id, "Rival", "supplier")
    bolts = factory.add_loop()
    for code in ["A", "B"] { _ = bolts.add_card(code) }
    factory.move("A", "emptied", 1 * hour)
    factory.bring_back("A", 2 * hour)
    factory.move("A", "emptied", 3 * hour)
    expect factory.engineer.get("{bolts.path}/stock").int_at("delivered.parts") == 50

    changes = json.object().put("supplier_id", rival_id).put("parts_per_bin", 20).finish()
    expect factory.engineer.patch(bolts.path, changes).status() == 200
    expect factory.engineer.get("{bolts.path}/stock").int_at("delivered.parts") == 20

    expect column(factory.supplier.get("{factory.path}/refills"), "card_code") == []
    expect factory.supplier.get("{bolts.path}/trip-times").status() == 404
    expect factory.scan_as(factory.supplier, "A", "collected", 4 * hour).status() == 404

    expect column(rival.get("{factory.path}/refills"), "card_code") == ["A", "A"]
    expect rival.get("{bolts.path}/trip-times").int_at("whole_trip.trips") == 1
    expect factory.scan_as(rival, "A", "collected", 4 * hour).text_at("outcome") == "moved"
  })
}

test "a loop's supplier is one of its own factory's suppliers" {
  with_server(() => {
    (north, south) = (add_factory("North"), add_factory("South"))
    (operator_id, _) = add_account(north.id, "Olga", "operator")
    bolts = north.add_loop()
    for id in [south.supplier_id, operator_id, 999] {
      expect bolts.set("supplier_id", id).status() == 400
    }
  })
}

test "a loop's calendar is one of its own factory's, until it's cleared" {
  with_server(() => {
    (north, south) = (add_factory("North"), add_factory("South"))
    (own, foreign) = (north.add_calendar(), south.add_calendar())
    bolts = north.add_loop()
    without = north.engineer.get(bolts.path).body
    expect not without.contains("calendar_id")

    refused = bolts.set("calendar_id", foreign)
    expect refused.status() == 400 and refused.text_at("field") == "calendar_id"
    expect bolts.set("calendar_id", 999).body == refused.body

    expect bolts.set("calendar_id", own).int_at("calendar_id") == own
    expect bolts.set("spare_bins", 1).int_at("calendar_id") == own
    expect north.engineer.patch(bolts.path, `{"calendar_id":null}`).body == without
    expect north.engineer.get(bolts.path).body == without

    path = "{north.path}/loops"
    nuts = json.object().put("part", "nuts").put("station", "A").put("parts_per_bin", 50)
    expect north.engineer.post(path, nuts.put("calendar_id", foreign).finish()).body == refused.body
    added = north.engineer.post(path, nuts.put("calendar_id", own).finish())
    expect added.int_at("calendar_id") == own
  })
}
