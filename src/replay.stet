// Replays a loop's consumption with another number of bins. Each bin is emptied when it really was,
// and its refill takes as long as it really did. The line waits whenever all of the bins are away.
import json { Json }
import time { Seconds }

pub type Bins = Int where it >= 1

pub data Trip { emptied_at: Moment, back_at: Moment } where emptied_at <= back_at

// At every moment, at least one of the bins is at the line.
pub spec fn never_waits(trips: [Trip], bins: Int) -> Bool {
  every at: Moment { away(trips, at) < bins }
}

pub spec fn away(trips: [Trip], at: Moment) -> Int {
  trips.count(trip => trip.emptied_at <= at < trip.back_at)
}

spec fn count_until(times: [Moment], at: Moment) -> Int { times.count(each => each <= at) }

// Any full bin will do for the line, so emptyings and returns are each kept in their own order.
pub type Replay { pub readonly trips: List<Trip>, emptyings: List<Moment>, returns: List<Moment> }
  claim @emptyings.size == @trips.size and @emptyings.is_sorted()
  claim @returns.size == @trips.size and @returns.is_sorted()
  claim every at: Moment {
    away(@trips, at) == count_until(@emptyings, at) - count_until(@returns, at)
  }

pub fn Replay.new(take trips: List<Trip>) -> Replay {
  claim result.trips == old trips

  emptyings = trips.map(trip => trip.emptied_at).sorted()
  returns = trips.map(trip => trip.back_at).sorted()
  Replay { trips, emptyings, returns }
}

// `waits` is how often the line emptied a bin and found no full one to go on with.
pub data Run is Json { bins: Bins, waits: Size, waiting_seconds: Seconds }

pub fn Replay.run(self, bins: Bins) -> Run {
  claim result.bins == bins
  claim (result.waits == 0) == never_waits(@trips, bins)
  claim result.waiting_seconds == @waiting_in_first(@trips.size, bins)

  var waits: Size = 0, waiting = 0s
  for index, emptied_at in @emptyings {
    invariant (waits == 0) == every i in 0..index { is_supplied(@emptyings, @returns, bins, i) }

    // Once the line has used the bins that it began with, it uses them as they return.
    if index + 1 < bins { continue }
    ready_at = @returns[index + 1 - bins]
    if ready_at > emptied_at {
      waits += 1

      // Whatever is left of this wait at the next emptying is counted as part of that one's.
      waiting += min(ready_at, @emptyings.get(index + 1) else ready_at) - emptied_at
    }
  }

  proof waits_begin_at_emptyings(self, bins)
  Run { bins, waits, waiting_seconds: waiting }
}

pub fn Replay.fewest_bins(self) -> Bins {
  claim never_waits(@trips, result) and not never_waits(@trips, result - 1)

  var too_few = 0, enough = @trips.size + 1
  while enough - too_few > 1 {
    // The answer stays between the two.
    invariant never_waits(@trips, enough) and not never_waits(@trips, too_few)

    bins = (too_few + enough) / 2
    if @run(bins).waits == 0 { enough = bins } else { too_few = bins }
  }

  enough
}

pub proof fn more_bins_never_wait_longer(replay: Replay, fewer: Bins, more: Bins) {
  require fewer <= more
  claim replay.run(more).waiting_seconds <= replay.run(fewer).waiting_seconds

  prove every count in 0..=replay.trips.size {
    replay.waiting_in_first(count, more) <= replay.waiting_in_first(count, fewer)
  }
}

// How long the line waits after its first `count` emptyings.
spec fn Replay.waiting_in_first(self, count: Int, bins: Bins) -> Duration {
  claim result >= 0s

  if count < bins or count > @trips.size { return 0s }
  ready_at = @returns[count - bins]
  until = min(ready_at, @emptyings.get(count) else ready_at)
  @waiting_in_first(count - 1, bins) + max(until - @emptyings[count - 1], 0s)
}

// ## Why it's enough to look at each emptying

// There's a full bin to go on with at emptying number `i`.
spec fn is_supplied(emptyings: [Moment], returns: [Moment], bins: Int, i: Int) -> Bool {
  if 1 <= bins <= i + 1 and i < emptyings.size and i < returns.size {
    returns[i + 1 - bins] <= emptyings[i]
  }
}

proof fn waits_begin_at_emptyings(replay: Replay, bins: Bins) {
  claim never_waits(replay.trips, bins)
    == every i in 0..replay.trips.size { is_supplied(replay.emptyings, replay.returns, bins, i) }

  if never_waits(replay.trips, bins) {
    prove every i in 0..replay.trips.size {
      is_supplied(replay.emptyings, replay.returns, bins, i)
    } by {
      at = replay.emptyings[i]
      rank(replay.emptyings, i, at)
      rank(replay.returns, i + 1 - bins, at)
    }
  } else if every i in 0..replay.trips.size {
    is_supplied(replay.emptyings, replay.returns, bins, i)
  } {
    prove every at: Moment { away(replay.trips, at) < bins } by {
      latest = count_until(replay.emptyings, at) - 1
      rank(replay.emptyings, latest, at)
      rank(replay.returns, latest + 1 - bins, at)
    }
  }
}

proof fn rank(times: [Moment], i: Int, at: Moment) {
  require times.is_sorted()
  claim if 0 <= i < times.size { (times[i] <= at) == (i < count_until(times, at)) }

  if times.size > 0 {
    rank(times[..times.size - 1], i, at)
    rank(times[..times.size - 1], times.size - 2, at)
  }
}
