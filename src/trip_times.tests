import keys { KeyChecks }
import server/scenarios
import ./scene { add_factory, hour, summary, test_keys, with_server }

expect percentile([1s], 50) == 1s
expect percentile([1s, 2s, 3s, 4s], 50) == 2s
expect percentile(List.filled_by(10, i => (i + 1) * 1s), 90) == 9s
expect percentile(List.filled_by(11, i => (i + 1) * 1s), 90) == 10s

test "trip times cover the period's deliveries, and leave out a leg whose scan was missed"
    with scenarios, Keys, KeyChecks = test_keys() {
  with_server(() => {
    factory = add_factory()
    (bolts, nuts) = (factory.add_loop("bolts"), factory.add_loop("nuts"))
    _ = bolts.add_card("A")
    for (stage, at) in [("emptied", 10), ("collected", 15), ("filled", 35), ("delivered", 70)] {
      _ = factory.scan("A", stage, at)
    }

    factory.trip("A", 100, 30)
    factory.trip("A", 8600, 120)  // The last day begins during this trip.
    _ = factory.scan("A", "emptied", 9000)

    times = factory.supplier.get("{bolts.path}/trip-times")
    expect times.json_at("whole_trip")
      == `{"trips":3,"min_seconds":1800,"median_seconds":3600,"p90_seconds":7200,"max_seconds":7200}`
    expect times.int_at("emptied_to_collected.max_seconds") == 300
    expect times.int_at("collected_to_filled.trips") == 1
    expect times.int_at("collected_to_filled.median_seconds") == 1200
    expect times.int_at("filled_to_delivered.median_seconds") == 2100

    expect factory.engineer.get("{bolts.path}/trip-times?days=1").int_at("whole_trip.trips") == 1
    expect factory.engineer.get("{bolts.path}/trip-times?days=0").status() == 400
    expect factory.engineer.get("{nuts.path}/trip-times").json_at("whole_trip") == "null"
  })
}

test "a first fill counts in trip times, but isn't consumption"
    with scenarios, Keys, KeyChecks = test_keys() {
  with_server(() => {
    factory = add_factory()
    bolts = factory.add_loop()
    _ = bolts.add_card("A")
    factory.move("A", "emptied", 1 * hour)
    _ = bolts.add_card("N", "emptied", 2 * hour)
    factory.move("N", "collected", 3 * hour)
    factory.move("N", "delivered", 5 * hour)
    for code in ["A", "N"] { expect factory.get("cards/{code}").int_at("overtaken") == 0 }

    times = factory.engineer.get("{bolts.path}/trip-times")
    for (name, seconds) in [("whole_trip", 10_800), ("emptied_to_collected", 3600)] {
      expect times.int_at("{name}.trips") == 1 and times.int_at("{name}.median_seconds") == seconds
    }

    expect times.json_at("collected_to_filled") == "null"
    expect times.json_at("filled_to_delivered") == "null"

    reply = bolts.recommendation()
    expect summary(reply) == "too_few_trips 2 to 2"
    expect reply.int_at("bins_consumed") == 1 and reply.int_at("finished_trips") == 0
  })
}
