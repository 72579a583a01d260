// A clock that runs only in a calendar's working time.
import time { Date }
import tzdata
import ./calendars
import ./shifts { Shift, Weekday }

// For each minute of a local day from 00:00 to 24:00, how much has been worked as it begins.
type Day { worked: List<Duration> }

fn Day.new(shifts: [Shift]) -> Day {
  var worked: List<Duration> = [0s]
  for minute in 0..24 * 60 {
    is_working = shifts.any(shift => shift.from.minute <= minute < shift.to.minute)
    worked.push(worked[minute] + if is_working { 1m } else { 0s })
  }

  Day { worked }
}

fn Day.is_working(self, time_of_day: Duration) -> Bool {
  minute = time_of_day / 1m
  minute < 24 * 60 and @worked[minute + 1] > @worked[minute]
}

fn Day.worked_by(self, time_of_day: Duration) -> Duration {
  @worked[time_of_day / 1m] + if @is_working(time_of_day) { time_of_day % 1m } else { 0s }
}

// A time in which neither the local date nor the zone's offset changes. Where the clocks go back,
// two stretches have the same local times, and both count.
data Stretch {
  from: Moment,
  midnight: Moment,   // When its date would have begun, by its offset.
  weekday: Weekday?,  // It's none on a closed date.
  reading: Moment,    // What the working clock shows at `from`.
}

pub type WorkingClock { week: List<Day>, stretches: List<Stretch> }

// The clock shows `start` at that moment, and can be read from then until `end`.
pub fn WorkingClock.new(calendar: calendars.Settings, start: Moment, end: Moment) -> WorkingClock {
  local = tzdata.load(calendar.time_zone) else panic("a calendar's zone is checked as it's read")
  closed = Set.of(calendar.closed)
  week = Weekday.all.map(day => Day(calendar.shifts.value.filter(shift => shift.days.has(day))))

  var clock = WorkingClock { week, stretches: [] }, from = start, reading = start
  while from <= end {
    offset = local.offset_at(from).seconds * 1s
    date = time.date(from + offset)
    weekday = if closed.has(date) { none } else { some(Weekday.all[date.weekday() - 1]) }
    stretch = Stretch { from, midnight: date.start_of_day() - offset, weekday, reading }
    clock.stretches.push(stretch)

    next_day = stretch.midnight + 24h
    from = min(next_day, local.next_change(from) else next_day)
    reading = clock.read_in(stretch, from)
  }

  clock
}

// The working time between two moments is the difference of their readings.
pub fn WorkingClock.read(self, at: Moment) -> Moment { @read_in(@stretch_at(at), at) }

pub fn WorkingClock.is_running(self, at: Moment) -> Bool {
  stretch = @stretch_at(at)
  stretch.weekday is some(weekday) and @week[Int(weekday)].is_working(at - stretch.midnight)
}

fn WorkingClock.stretch_at(self, at: Moment) -> Stretch {
  @stretches[@stretches.partition_point(stretch => stretch.from <= at) - 1]
}

fn WorkingClock.read_in(self, stretch: Stretch, at: Moment) -> Moment {
  day = @week[Int(stretch.weekday else return stretch.reading)]
  stretch.reading
    + (day.worked_by(at - stretch.midnight) - day.worked_by(stretch.from - stretch.midnight))
}
