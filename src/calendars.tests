import keys { KeyChecks }
import time
import server/scenarios
import ./scene { add_factory, calendar_json, column, test_keys, weekdays, with_server }

with scenarios, Keys, KeyChecks = test_keys()

fn shift(from: Str, to: Str, days: Str = `["mon"]`) -> Text {
  "\{\"days\":{days},\"from\":\"{from}\",\"to\":\"{to}\"}"
}

fn closed_on(dates: [Text]) -> Text { json.object().put("closed", dates).finish() }

test "an engineer sets up a calendar, and changes one field at a time" {
  with_server(() => {
    factory = add_factory()
    added = factory.engineer.post("{factory.path}/calendars", calendar_json())
    expect added.status() == 201
    expect added.body
      == "\{\"id\":1,\"name\":\"Days\",\"time_zone\":\"UTC\",\"shifts\":[{weekdays}],\"closed\":[]}"
    expect factory.get("calendars/1").body == added.body

    for (field, value) in [
      ("time_zone", `"Europe/Berlin"`),
      ("shifts", "[{shift("00:00", "24:00")},{shift("08:05", "08:06")}]"),
      ("closed", `["9999-12-31","0000-01-01","2026-12-25","2026-12-25"]`),
    ] {
      changed = factory.engineer.patch("{factory.path}/calendars/1", "\{\"{field}\":{value}}")
      expect changed.json_at(field) == value and factory.get("calendars/1").body == changed.body
    }

    _ = factory.add_calendar(calendar_json(name: "Nights"))
    expect column(factory.get("calendars"), "name") == ["Days", "Nights"]
    expect column(factory.get("calendars"), "time_zone") == ["Europe/Berlin", "UTC"]
  })
}

test "a calendar with a bad zone, shift or date is refused" {
  with_server(() => {
    factory = add_factory()
    (path, id) = ("{factory.path}/calendars", factory.add_calendar())
    before = factory.get("calendars").body

    var bodies = ["Mars/Olympus", "", "../UTC", "+01:00"].map(zone => calendar_json(weekdays, zone))
    for shifts in [
      "",
      shift("22:00", "06:00"),
      shift("06:00", "06:00"),
      shift("24:00", "24:00"),
      shift("06:00", "22:00", days: "[]"),
      shift("06:00", "22:00", days: `["monday"]`),
    ] {
      bodies.push(calendar_json(shifts))
    }

    for to in ["24:01", "25:00", "08:60", "8:00", "08:00:00", "+8:00", "08.00", "é:00", ""] {
      bodies.push(calendar_json(shift("06:00", to)))
    }

    for date in ["2026-02-30", "2026-2-3", "2026-02-03T00:00:00Z"] {
      bodies.push("{calendar_json().trim_suffix("}")},\"closed\":[\"{date}\"]}")
    }

    for body in bodies {
      expect factory.engineer.post(path, body).status() == 400
      expect factory.engineer.patch("{path}/{id}", body).status() == 400
    }

    expect factory.get("calendars").body == before
  })
}

test "a calendar has up to 50 shifts and 1,000 closed dates" {
  with_server(() => {
    factory = add_factory()
    path = "{factory.path}/calendars/{factory.add_calendar()}"
    (extra, status) = each((0, 200), (1, 400))
    shifts = List.filled(50 + extra, copy weekdays).join(",")
    expect factory.engineer.patch(path, calendar_json(shifts)).status() == status
    dates = List.filled_by(1000 + extra, n => "{time.Date.from_day_number(20_000 + n)}")
    expect factory.engineer.patch(path, closed_on(dates)).status() == status
  })
}

test "calendars are for their own factory's engineers alone" {
  with_server(() => {
    (north, south) = (add_factory("North"), add_factory("South"))
    (path, id) = ("{north.path}/calendars", north.add_calendar())
    for client in [north.operator, north.supplier] {
      expect client.post(path, calendar_json()).status() == 403
      expect client.get(path).status() == 403
      expect client.get("{path}/{id}").status() == 403
      expect client.patch("{path}/{id}", calendar_json()).status() == 403
    }

    expect south.get("calendars/{id}").status() == 404
    expect south.get("calendars").int_at("items.size") == 0
  })
}
