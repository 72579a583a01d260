// When a factory works, by the clock on its wall.
import json { Json }
import time { Date }
import tzdata

pub type Weekday = mon | tue | wed | thu | fri | sat | sun
pub Weekday is Json

// A time of day from 00:00 to 24:00, in minutes.
pub data ClockTime { minute: Int } where 0 <= minute <= 24 * 60

pub ClockTime is Shown {
  fn text(self) -> Text { "{(@minute / 60).zero_pad(2)}:{(@minute % 60).zero_pad(2)}" }
}

pub ClockTime is FromText {
  misfit = "must be a time from 00:00 to 24:00"

  fn read(text: Str) -> ClockTime? {
    if text.size != 5 or text[2] != ':' { return none }
    (hour, minute) = (try text.bytes[..2].parse_digits(10), try text.bytes[3..].parse_digits(10))
    if minute >= 60 or (hour, minute) > (24, 0) { return none }
    ClockTime { minute: 60 * Int(hour) + Int(minute) }
  }
}

pub type Weekdays = List<Weekday> where not it.is_empty(), "must have a day"

pub data Shift is Json { days: Weekdays, from: ClockTime, to: ClockTime }
  where from.minute < to.minute, "must begin before it ends"

pub type ZoneName = Text
  where tzdata.load(it) is not none, "must be a time zone, such as Europe/Berlin"

pub type Shifts = List<Shift> where 1 <= it.size <= 50, "must have 1 to 50 shifts"
pub type ClosedDates = List<Date> where it.size <= 1000, "must have at most 1,000 dates"
