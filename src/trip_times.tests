import keys { KeyChecks }
import server/scenarios
import ./scene { add_factory, test_keys, with_server }

expect percentile([1s], 50) == 1s
expect percentile([1s, 2s, 3s, 4s], 50) == 2s
expect percentile(List.filled_by(10, i => (i + 1) * 1s), 90) == 9s
expect percentile(List.filled_by(11, i => (i + 1) * 1s), 90) == 10s

test "trip times cover the period's deliveries, and leave out a leg whose scan was missed"
    with scenarios, Keys, KeyChecks = test_keys() {
  with_server(() => {
    factory = add_factory()
    (bolts, nuts) = (factory.add_loop("bolts"), factory.add_loop("nuts"))
    _ = bolts.add_card("A")
    for (stage, at) in [("emptied", 10), ("collected", 15), ("filled", 35), ("delivered", 70)] {
      _ = factory.scan("A", stage, at)
    }

    factory.trip("A", 100, 30)
    factory.trip("A", 8600, 120)  // The last day begins during this trip.
    _ = factory.scan("A", "emptied", 9000)

    times = factory.supplier.get("{bolts.path}/trip-times")
    expect times.json_at("whole_trip")
      == `{"trips":3,"min_seconds":1800,"median_seconds":3600,"p90_seconds":7200,"max_seconds":7200}`
    expect times.int_at("emptied_to_collected.max_seconds") == 300
    expect times.int_at("collected_to_filled.trips") == 1
    expect times.int_at("collected_to_filled.median_seconds") == 1200
    expect times.int_at("filled_to_delivered.median_seconds") == 2100

    expect factory.engineer.get("{bolts.path}/trip-times?days=1").int_at("whole_trip.trips") == 1
    expect factory.engineer.get("{bolts.path}/trip-times?days=0").status() == 400
    expect factory.engineer.get("{nuts.path}/trip-times").json_at("whole_trip") == "null"
  })
}
