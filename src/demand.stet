// A line that waits uses parts more slowly. This finds how fast it would have used them, by
// leaving out the time when it wasn't working or had no bin.
import ./calendars
import ./replay { Trip }
import ./working_time { WorkingClock }

// The bins that came to the line, leaving out the present stay of each missing card.
pub data Supply {
  arrivals: List<Moment>,  // The deliveries and joinings since the period began.
  at_line: Size,           // How many bins are there by their latest scans.
}

pub data Demand {
  trips: List<Trip>,  // In their real order, by a clock that runs only when the line does.
  real_waiting: Duration,
}

// `trips` are by the wall clock, from `start` on. Also returns how many of their bins were emptied
// in the period, but outside working time.
pub fn measure(
  take trips: List<Trip>,
  supply: Supply,
  calendar: calendars.Settings,
  start: Moment,
  now: Moment,
) -> (Demand, Size) {
  last_back_at = trips.max_by(trip => trip.back_at)?.back_at else now
  clock = WorkingClock(calendar, start, max(now, last_back_at))
  off_hours = trips.count(trip => trip.emptied_at > start and not clock.is_running(trip.emptied_at))

  // The order is by the wall clock, since a whole night is one moment in working time.
  trips.sort_by(trip => (trip.emptied_at, trip.back_at))
  for edit trip in trips {
    trip = Trip { emptied_at: clock.read(trip.emptied_at), back_at: clock.read(trip.back_at) }
  }

  arrivals = supply.arrivals.map(at => clock.read(min(at, now))).sorted()
  (without_waiting(trips, arrivals, supply.at_line, clock.read(now)), off_hours)
}

// All of the times are working times, and both lists are in order.
fn without_waiting(trips: [Trip], arrivals: [Moment], at_line: Size, now: Moment) -> Demand {
  // Each bin that was there at first, or has arrived since, has been emptied or is still there.
  at_first = trips.size + at_line - arrivals.size

  var moved = List<Trip>(), waited = 0s
  for index, trip in trips {
    moved.push(Trip { emptied_at: trip.emptied_at - waited, back_at: trip.back_at - waited })

    // Only an emptying can leave the line without a bin, and the next arrival ends that wait.
    if index + 1 < at_first { continue }
    ready_at = arrivals.get(index + 1 - at_first) else now
    until = min(min(ready_at, now), trips.get(index + 1)?.emptied_at else now)
    if until > trip.emptied_at { waited += until - trip.emptied_at }
  }

  Demand { trips: moved, real_waiting: waited }
}
