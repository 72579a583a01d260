import keys { KeyChecks }
import server/access_test { Customer }
import server/request_search
import server/scenarios
import ./scene { add_factory, integrator, test_keys, with_server }

with scenarios, Keys, KeyChecks = test_keys()

fn set_up_factory(name: Str) -> Customer {
  factory = add_factory(name)
  bolts = factory.add_loop("{name} bolts")
  _ = factory.add_loop("{name} nuts")
  calendar_id = factory.add_calendar(scene.calendar_json(name: "{name} days"))
  _ = factory.engineer.patch("{factory.path}/calendars/{calendar_id}", `{"closed":["2026-12-25"]}`)
  changes = json.object()
    .put("part", "{name} screws")
    .put("station", "{name} press")
    .put("parts_per_bin", 20)
    .put("missing_after", 1)
    .put("batch_seconds", 60)
    .put("supplier_id", factory.supplier_id)
    .put("calendar_id", calendar_id)
  _ = factory.engineer.patch(bolts.path, changes.finish())

  _ = bolts.add_card("{name}-full")
  _ = bolts.add_card("{name}-empty", "emptied")
  for at, stage in ["emptied", "collected", "filled", "delivered"] {
    _ = factory.scan("{name}-full", stage, 10 + at)
  }

  _ = factory.get("cards/{name}-full")
  _ = bolts.add_card("{name}-retired", "emptied")
  _ = factory.retire("{name}-retired")
  _ = bolts.add_card("{name}-extra", "emptied", 1)
  _ = bolts.reduce(2)

  engineers_only = "POST PATCH /factories/:factory/* except /factories/:factory/cards/:code/scans /factories/:factory/cards/:code/found"
  reports = "GET /factories/:factory/recommendations /factories/:factory/loops/:id/recommendation"
  calendars = "/factories/:factory/calendars/*"
  Customer {
    people: [factory.engineer, factory.operator, factory.supplier],
    staff: [integrator()],
    staff_only: ["/factories", "/accounts/*"],
    refused: [
      (factory.operator, engineers_only),
      (factory.supplier, engineers_only),
      (factory.operator, reports),
      (factory.supplier, reports),
      (factory.operator, calendars),
      (factory.supplier, calendars),
    ],
  }
}

// This finds each route by itself, including any that's added later.
test "each route keeps factories apart, and roles to their own work" {
  set_time_limit(10m)
  access_test.run(with_server, set_up_factory)
}

test "no sequence of requests breaks one of the database's rules, or gets a 500" (
  seed: request_search.Seed,
) {
  set_time_limit(10m)
  request_search.run(with_server, seed, set_up_factory, requests: 200)
}
