// The replay for a loop that has a calendar, whose trips demand.stet has put in working time. The
// line stops when it has no bin, which puts off every later emptying.
import ./replay { Bins, Run, Trip, away, later, never_waits }

// The trips are in the order that their bins are emptied, with the times that they'd have if the
// line never stopped.
pub fn run(trips: [Trip], bins: Bins) -> Run {
  require every i in 1..trips.size { trips[i - 1].emptied_at <= trips[i].emptied_at }
  claim result.bins == bins
  claim result.waiting_seconds == replayed(trips, bins).waiting
  claim result.waits == replayed(trips, bins).waits
  claim (result.waits == 0) == never_waits(trips, bins)

  var returns = Heap<Moment>(), waits: Size = 0, waiting = 0s
  for index, trip in trips {
    invariant waiting == replayed(trips[..index], bins).waiting
    invariant waits == replayed(trips[..index], bins).waits
    invariant returns.size < bins and is_heap(returns.items(), (a, b) => a < b)

    // Any bin that has left the heap is back by now.
    invariant every at: Int {
      if index == 0 or at >= trips[index - 1].emptied_at.micros() + waiting.micros() {
        later(returns.items(), at) == later(replayed(trips[..index], bins).returns, at)
      }
    }

    spec line = replayed(trips[..index + 1], bins)
    spec now = trip.emptied_at.micros() + waiting.micros()
    proof one_more(trips, bins, index)
    returns.push(trip.back_at + waiting, (a, b) => a < b)
    prove every at: Int {
      if at >= now { later(returns.items(), at) == later(line.returns, at) }
    }

    spec full = returns.items()
    prove if returns.size < bins { later(line.returns, now) < bins and line.waiting == waiting }

    // Once the line has used the bins that it began with, it goes on with the first to be back.
    if returns.size < bins { continue }
    ready_at = returns.pop((a, b) => a < b) else panic("a bin has just left")
    prove every at: Int {
      later(full, at) == later(returns.items(), at) + Int(ready_at.micros() > at)
    }

    prove every at: Int { (later(full, at) < bins) == (ready_at.micros() <= at) }
    prove later(line.returns, max(now, ready_at.micros())) < bins
    if ready_at - trip.emptied_at > waiting {
      waits += 1
      waiting = ready_at - trip.emptied_at
    }
  }

  proof stops_unless_never_waits(trips, bins)
  Run { bins, waits, waiting_seconds: waiting }
}

pub proof fn more_bins_never_wait_longer(trips: [Trip], fewer: Bins, more: Bins) {
  require fewer <= more
  require every i in 1..trips.size { trips[i - 1].emptied_at <= trips[i].emptied_at }
  claim run(trips, more).waiting_seconds <= run(trips, fewer).waiting_seconds

  more_bins_are_back_sooner(trips, fewer, more)
}

// ## The rule, one microsecond at a time

pub spec data Line { returns: [Moment], waits: Int, waiting: Duration }

pub spec fn replayed(trips: [Trip], bins: Bins) -> Line {
  claim result.returns.size == trips.size
  claim result.waiting >= 0s and result.waits >= 0 and (result.waits == 0) == (result.waiting == 0s)

  trip = trips.last() else return Line { returns: [], waits: 0, waiting: 0s }
  before = replayed(trips[..trips.size - 1], bins)
  back_at = before.returns + [trip.back_at + before.waiting]
  waiting = stand_still(back_at, bins, trip.emptied_at, before.waiting)
  Line { returns: back_at, waits: before.waits + Int(waiting > before.waiting), waiting }
}

// Adds to the line's waiting for as long as all of the bins are away.
spec fn stand_still(back_at: [Moment], bins: Bins, due_at: Moment, waited: Duration) -> Duration {
  // No two Moments are more than 1 << 60 microseconds apart, so every bin is back by then.
  decreases (1 << 60) - waited.micros()
  claim result >= waited and later(back_at, due_at.micros() + result.micros()) < bins
  claim every at: Int {
    if due_at.micros() + waited.micros() <= at < due_at.micros() + result.micros() {
      later(back_at, at) >= bins
    }
  }

  if later(back_at, due_at.micros() + waited.micros()) < bins { return waited }
  stand_still(back_at, bins, due_at, waited + 1us)
}

// What one more emptying does to the line.
proof fn one_more(trips: [Trip], bins: Bins, index: Int) {
  require 0 <= index < trips.size

  spec before = replayed(trips[..index], bins)
  spec after = replayed(trips[..index + 1], bins)
  spec back_at = trips[index].back_at + before.waiting
  spec due_at = trips[index].emptied_at.micros()
  claim every at: Int {
    later(after.returns, at) == later(before.returns, at) + Int(back_at.micros() > at)
  }

  claim after.waits == before.waits + Int(after.waiting > before.waiting)
  claim after.waiting >= before.waiting
    and later(after.returns, due_at + after.waiting.micros()) < bins
  claim every at: Int {
    if due_at + before.waiting.micros() <= at < due_at + after.waiting.micros() {
      later(after.returns, at) >= bins
    }
  }
}

proof fn more_bins_are_back_sooner(trips: [Trip], fewer: Bins, more: Bins) {
  require fewer <= more
  claim replayed(trips, more).waiting <= replayed(trips, fewer).waiting
  claim every at: Int {
    later(replayed(trips, more).returns, at) <= later(replayed(trips, fewer).returns, at)
  }

  if trips.size > 0 {
    more_bins_are_back_sooner(trips[..trips.size - 1], fewer, more)
  }
}

proof fn stops_unless_never_waits(trips: [Trip], bins: Bins) {
  require every i in 1..trips.size { trips[i - 1].emptied_at <= trips[i].emptied_at }
  claim (replayed(trips, bins).waits == 0) == never_waits(trips, bins)
  claim if replayed(trips, bins).waits == 0 {
    replayed(trips, bins).returns == trips.map(trip => trip.back_at)
  }

  if trips.last() is some(last) {
    earlier = trips[..trips.size - 1]
    stops_unless_never_waits(earlier, bins)
    prove later(trips.map(trip => trip.back_at), last.emptied_at.micros())
      == away(trips, last.emptied_at)
    prove every at: Moment {
      away(earlier, at) <= away(trips, at) <= max(away(earlier, at), away(trips, last.emptied_at))
    }
  }
}
