import keys { KeyChecks }
import server/scenarios
import ./scene { add_factory, test_keys, with_server }

with scenarios, Keys, KeyChecks = test_keys()

test "stock counts a loop's active cards, and the parts in its full bins that aren't missing" {
  with_server(() => {
    factory = add_factory()
    _ = factory.add_loop("nuts").add_card("nut")
    bolts = factory.add_loop()
    for code in ["lost", "A", "B"] { _ = bolts.add_card(code) }
    for code in ["C", "D", "retired"] { _ = bolts.add_card(code, "emptied") }
    _ = factory.retire("retired")
    _ = bolts.set("missing_after", 2)

    for code in ["A", "B"] { factory.trip(code, 10, 30) }
    for code in ["A", "B"] { _ = factory.scan(code, "emptied", 50) }
    for code in ["C", "D"] { _ = factory.scan(code, "filled", 60) }
    _ = factory.scan("D", "delivered", 70)

    stock = factory.operator.get("{bolts.path}/stock")
    expect stock.int_at("bins") == 5 and stock.int_at("missing") == 1
    expect stock.json_at("emptied") == `{"bins":2,"missing":0,"parts":0}`
    expect stock.json_at("collected") == `{"bins":0,"missing":0,"parts":0}`
    expect stock.json_at("filled") == `{"bins":1,"missing":0,"parts":50}`
    expect stock.json_at("delivered") == `{"bins":2,"missing":1,"parts":50}`
  })
}
