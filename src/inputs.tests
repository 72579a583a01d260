import json
import keys { KeyChecks }
import time
import server/scenarios
import ./scene { add_factory, column, test_keys, with_server }

with scenarios, Keys, KeyChecks = test_keys()

test "a time is refused, or else it's shown as the same moment in RFC 3339" {
  with_server(() => {
    factory = add_factory()
    bolts = factory.add_loop()
    _ = bolts.add_card("A")
    local = each(
      "0000-01-01T00:00:00",
      "0000-01-01T23:59:00",
      "2016-12-31T23:59:60",
      "9999-12-31T23:59:59",
    )
    for i, zone in ["Z", "+00:01", "-00:01", "+23:59", "-23:59"] {
      sent = "{local}{zone}"
      card = json.object().put("code", "B{i}").put("stage", "delivered").put("since", sent)
      added = factory.engineer.post("{bolts.path}/cards", card.finish())
      scan = json.object().put("stage", "delivered").put("scanned_at", sent)
      scanned = factory.supplier.post("{factory.path}/cards/A/scans", scan.finish())

      // `time.parse` takes only the years that RFC 3339 has.
      if time.parse(sent) is some(at) and at < scene.minute(0) {
        expect time.parse(added.text_at("since")) == at
        expect time.parse(column(factory.get("cards/A/scans"), "scanned_at")[0]) == at
      } else {
        expect added.status() == 400 and scanned.status() == 400
      }
    }
  })
}
