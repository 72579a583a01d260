// The replay for a loop with no calendar. Each bin is emptied when it really was, and its refill
// takes as long as it really did. The line waits whenever all of the bins are away, but that puts
// off no later emptying.
import ./replay { Bins, Run, Trip, away, never_waits, rank }

spec fn count_until(times: [Moment], at: Moment) -> Int { times.count(each => each <= at) }

// Any full bin will do for the line, so emptyings and returns are each kept in their own order.
pub type WallClockReplay {
  pub readonly trips: List<Trip>,
  emptyings: List<Moment>,
  returns: List<Moment>,
}
  claim @emptyings.size == @trips.size and @emptyings.is_sorted()
  claim @returns.size == @trips.size and @returns.is_sorted()
  claim every at: Moment {
    away(@trips, at) == count_until(@emptyings, at) - count_until(@returns, at)
  }

pub fn WallClockReplay.new(take trips: List<Trip>) -> WallClockReplay {
  claim result.trips == old trips

  emptyings = trips.map(trip => trip.emptied_at).sorted()
  returns = trips.map(trip => trip.back_at).sorted()
  WallClockReplay { trips, emptyings, returns }
}

pub fn WallClockReplay.run(self, bins: Bins) -> Run {
  claim result.bins == bins
  claim (result.waits == 0) == never_waits(@trips, bins)
  claim result.waiting_seconds == @waiting_in_first(@trips.size, bins)

  var waits: Size = 0, waiting = 0s
  for index, emptied_at in @emptyings {
    invariant (waits == 0) == every i in 0..index { is_supplied(@emptyings, @returns, bins, i) }

    // Once the line has used the bins that it began with, it uses them as they return.
    if index + 1 < bins { continue }
    ready_at = @returns[index + 1 - bins]
    if ready_at > emptied_at {
      waits += 1

      // Whatever is left of this wait at the next emptying is counted as part of that one's.
      waiting += min(ready_at, @emptyings.get(index + 1) else ready_at) - emptied_at
    }
  }

  proof waits_begin_at_emptyings(self, bins)
  Run { bins, waits, waiting_seconds: waiting }
}

pub fn WallClockReplay.fewest_bins(self) -> Bins {
  claim never_waits(@trips, result) and not never_waits(@trips, result - 1)

  var too_few = 0, enough = @trips.size + 1
  while enough - too_few > 1 {
    // The answer stays between the two.
    invariant never_waits(@trips, enough) and not never_waits(@trips, too_few)

    bins = (too_few + enough) / 2
    if @run(bins).waits == 0 { enough = bins } else { too_few = bins }
  }

  enough
}

pub proof fn more_bins_never_wait_longer(past: WallClockReplay, fewer: Bins, more: Bins) {
  require fewer <= more
  claim past.run(more).waiting_seconds <= past.run(fewer).waiting_seconds

  prove every count in 0..=past.trips.size {
    past.waiting_in_first(count, more) <= past.waiting_in_first(count, fewer)
  }
}

// How long the line waits after its first `count` emptyings.
spec fn WallClockReplay.waiting_in_first(self, count: Int, bins: Bins) -> Duration {
  claim result >= 0s

  if count < bins or count > @trips.size { return 0s }
  ready_at = @returns[count - bins]
  until = min(ready_at, @emptyings.get(count) else ready_at)
  @waiting_in_first(count - 1, bins) + max(until - @emptyings[count - 1], 0s)
}

// ## Why it's enough to look at each emptying

// There's a full bin to go on with at emptying number `i`.
spec fn is_supplied(emptyings: [Moment], returns: [Moment], bins: Int, i: Int) -> Bool {
  if 1 <= bins <= i + 1 and i < emptyings.size and i < returns.size {
    returns[i + 1 - bins] <= emptyings[i]
  }
}

proof fn waits_begin_at_emptyings(past: WallClockReplay, bins: Bins) {
  claim never_waits(past.trips, bins)
    == every i in 0..past.trips.size { is_supplied(past.emptyings, past.returns, bins, i) }

  if never_waits(past.trips, bins) {
    prove every i in 0..past.trips.size { is_supplied(past.emptyings, past.returns, bins, i) } by {
      at = past.emptyings[i]
      rank(past.emptyings, i, at.micros())
      rank(past.returns, i + 1 - bins, at.micros())
    }
  } else if every i in 0..past.trips.size { is_supplied(past.emptyings, past.returns, bins, i) } {
    prove every at: Moment { away(past.trips, at) < bins } by {
      latest = count_until(past.emptyings, at) - 1
      rank(past.emptyings, latest, at.micros())
      rank(past.returns, latest + 1 - bins, at.micros())
    }
  }
}
