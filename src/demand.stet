// A line that waits uses parts more slowly. This finds how fast it would have used them, by
// leaving out the time when it wasn't working or had no bin.
import ./calendar_replay { replayed }
import ./calendars
import ./replay { Trip, later, rank }
import ./working_time { WorkingClock }

// The bins that came to the line, leaving out the present stay of each missing card.
pub data Supply {
  arrivals: List<Moment>,  // The deliveries and joinings since the period began.
  at_line: Size,           // How many bins are there by their latest scans.
}

pub data Demand {
  trips: List<Trip>,  // In their real order, by a clock that runs only when the line does.
  real_waiting: Duration,
  emptied_off_hours: Size,  // How many bins were emptied in the period, but outside working time.
}

// `trips` are by the wall clock, from `start` on.
pub fn measure(
  take trips: List<Trip>,
  supply: Supply,
  calendar: calendars.Settings,
  start: Moment,
  now: Moment,
) -> Demand {
  last_back_at = trips.max_by(trip => trip.back_at)?.back_at else now
  clock = WorkingClock(calendar, start, max(now, last_back_at))
  off_hours = trips.count(trip => trip.emptied_at > start and not clock.is_running(trip.emptied_at))

  // The order is by the wall clock, since a whole night is one moment in working time.
  trips.sort_by(trip => (trip.emptied_at, trip.back_at))
  for edit trip in trips {
    trip = Trip { emptied_at: clock.read(trip.emptied_at), back_at: clock.read(trip.back_at) }
  }

  arrivals = supply.arrivals.map(at => clock.read(min(at, now))).sorted()
  paced = without_waiting(trips, arrivals, supply.at_line, clock.read(now))
  Demand { trips: paced.trips, real_waiting: paced.real_waiting, emptied_off_hours: off_hours }
}

// Each trip has been moved earlier by the waiting that came before it.
data Paced { trips: List<Trip>, real_waiting: Duration }

// All of the times are working times, and both lists are in order.
fn without_waiting(trips: [Trip], arrivals: [Moment], at_line: Size, now: Moment) -> Paced {
  claim result.trips.size == trips.size

  // Replaying the bins that the line really had waits exactly as long as it really did.
  spec is_whole = is_whole_loop(trips, arrivals, at_line, now)
  claim if is_whole and at_line >= 1 {
    replayed(result.trips, at_line).waiting == result.real_waiting
  }

  // Each bin that was there at first, or has arrived since, has been emptied or is still there.
  at_first = trips.size + at_line - arrivals.size

  var moved = List<Trip>(), waited = 0s
  for index, trip in trips {
    invariant if is_whole and at_line >= 1 {
      replayed(moved, at_line).waiting == waited
        and (every at: Int {
          later(replayed(moved, at_line).returns, at) == still_away(trips[..index], at)
        })
        and (if index < trips.size {
          0s <= waited <= trips[index].emptied_at - trips[0].emptied_at
        })
    }

    spec waited_before = waited
    moved.push(Trip { emptied_at: trip.emptied_at - waited, back_at: trip.back_at - waited })

    // Only an emptying can leave the line without a bin, and the next arrival ends that wait.
    if index + 1 >= at_first {
      ready_at = arrivals.get(index + 1 - at_first) else now
      until = min(min(ready_at, now), trips.get(index + 1)?.emptied_at else now)
      if until > trip.emptied_at { waited += until - trip.emptied_at }
    }

    prove if is_whole and at_line >= 1 {
      replayed(moved, at_line).waiting == waited and every at: Int {
        later(replayed(moved, at_line).returns, at) == still_away(trips[..index + 1], at)
      }
    } by {
      prove every at: Int {
        later(replayed(moved, at_line).returns, at) == still_away(trips[..index + 1], at)
      }

      spec ended = trip.emptied_at.micros() + waited.micros() - waited_before.micros()
      spec replay_ended =
        moved[index].emptied_at.micros() + replayed(moved, at_line).waiting.micros()
      ends_at_next_arrival(trips, arrivals, at_line, now, index, ended)
      ends_at_next_arrival(trips, arrivals, at_line, now, index, replay_ended)
    }
  }

  Paced { trips: moved, real_waiting: waited }
}

// ## Why the bins that the line really had wait as long in the replay

spec fn still_away(trips: [Trip], at: Int) -> Int {
  trips.count(trip => trip.back_at.micros() > at)
}

// The line had `bins` bins before its first trip, and they're all back.
spec fn is_whole_loop(trips: [Trip], arrivals: [Moment], bins: Int, now: Moment) -> Bool {
  arrivals.is_sorted()
    and (every i in 1..trips.size { trips[i - 1].emptied_at <= trips[i].emptied_at })
    and (every trip in trips { trip.back_at <= now })
    // A bin that's emptied was at the line.
    and (every i, trip in trips { still_away(trips[..i], trip.emptied_at.micros()) < bins })
    // From the first trip on, the only bins that arrive are those that come back.
    and every at: Int {
      if trips.size > 0 and at >= trips[0].emptied_at.micros() {
        later(arrivals, at) == still_away(trips, at)
      }
    }
}

// From one emptying until the next, all of the bins are away exactly until the next arrival.
proof fn ends_at_next_arrival(
  trips: [Trip],
  arrivals: [Moment],
  bins: Int,
  now: Moment,
  index: Int,
  at: Int,
) {
  require is_whole_loop(trips, arrivals, bins, now), bins >= 1, 0 <= index < trips.size
  require at >= trips[index].emptied_at.micros()

  spec next = index + 1 - (trips.size + bins - arrivals.size)
  spec until = min(now, trips.get(index + 1)?.emptied_at else now)
  claim (still_away(trips[..index + 1], at) >= bins)
    == (next >= 0 and at < arrivals[next].micros() and at < until.micros())

  rest = trips[index + 1..]
  if at < until.micros() {
    prove still_away(rest, at) == rest.size
    rank(arrivals, next, at)
  }
}
