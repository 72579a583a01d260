import json
import ./scene { calendar_json }
import ./shifts { ClockTime }

fn moment(text: Str) -> Moment { time.parse(text) else panic("that's a time") }

fn worked(calendar: Str, from: Str, to: Str) -> Duration {
  (start, end) = (moment(from), moment(to))
  WorkingClock(json.decode<calendars.Settings>(calendar), start, end).read(end) - start
}

test "nights and weekends aren't working time" {
  expect worked(calendar_json(), "2027-01-01T21:00:00Z", "2027-01-05T07:00:00Z") == 18h
  expect worked(calendar_json(), "2027-01-04T05:59:59.5Z", "2027-01-04T06:00:01.25Z") == 1250ms
}

test "an hour that the clocks show twice is worked twice, and one that they skip isn't worked" {
  sundays = calendar_json(`{"days":["sun"],"from":"02:00","to":"03:00"}`, "Europe/Berlin")
  expect worked(sundays, "2026-10-24T12:00:00Z", "2026-10-26T12:00:00Z") == 2h
  expect worked(sundays, "2026-03-28T12:00:00Z", "2026-03-30T12:00:00Z") == 0s
}

// Each of these is two days before an odd change of the clocks.
table Change        | zone: Str             | start: Str {
  never             | "UTC"                 | "2026-12-30T00:00:00Z"
  forward           | "Europe/Berlin"       | "2026-03-27T01:00:00Z"
  back              | "Europe/Berlin"       | "2026-10-23T01:00:00Z"
  half_an_hour      | "Australia/Lord_Howe" | "2026-04-02T15:00:00Z"
  skips_midnight    | "America/Santiago"    | "2026-09-04T04:00:00Z"
  back_at_midnight  | "America/Santiago"    | "2026-04-03T03:00:00Z"
  back_to_yesterday | "America/St_Johns"    | "2010-11-05T02:31:00Z"
  skips_a_date      | "Pacific/Apia"        | "2011-12-28T10:00:00Z"
}

type MinuteOfDay = Int where 0 <= it <= 24 * 60
type DayOfTest = Int where -1 <= it <= 4

test "the clock agrees with looking at the local time every minute" (
  change: Change,
  drawn: List<(List<Weekday>, MinuteOfDay, MinuteOfDay)>,
  closed_days: List<DayOfTest>,
  delay: MinuteOfDay,
) {
  var shifts: List<Shift> = [
    Shift { days: [:sun], from: ClockTime { minute: 0 }, to: ClockTime { minute: 150 } },
  ]
  for (days, a, b) in drawn.first_items(49) {
    if days.is_empty() or a == b { continue }
    shifts.push(Shift {
      days,
      from: ClockTime { minute: min(a, b) },
      to: ClockTime { minute: max(a, b) },
    })
  }

  start = moment(change.start) + delay * 1m
  closed = closed_days.first_items(3).map(n => time.date(start + n * 24h))
  calendar = calendars.Settings {
    name: "Drawn",
    time_zone: change.zone,
    shifts: json.AsText(shifts),
    closed,
  }

  clock = WorkingClock(calendar, start, start + 3 * 24h)
  local = tzdata.load(change.zone) else panic("that's a zone")
  var reading = start
  for minute in 0..3 * 24 * 60 {
    at = start + minute * 1m
    shown = local.to_local(at)
    is_working = not closed.has(shown.date) and shifts.any(shift => {
      shift.days.any(day => day.name == local.format("%a", at).lower_ascii())
        and shift.from.minute <= shown.time.hour * 60 + shown.time.minute < shift.to.minute
    })

    expect clock.read(at) == reading
    expect clock.is_running(at) == is_working and clock.is_running(at + 1m - 1us) == is_working
    expect clock.read(at + 20s) == if is_working { reading + 20s } else { reading }
    if is_working { reading += 1m }
  }
}
