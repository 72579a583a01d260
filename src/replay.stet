// A replay shows how a loop's line would have fared with another number of bins. There are two:
// wall_clock_replay.stet is for a loop with no calendar, and calendar_replay.stet for one that has
// a calendar. This is what they share.
import json { Json }
import time { Seconds }

pub type Bins = Int where it >= 1

pub data Trip { emptied_at: Moment, back_at: Moment } where emptied_at <= back_at

// At every moment, at least one of the bins is at the line.
pub spec fn never_waits(trips: [Trip], bins: Int) -> Bool {
  every at: Moment { away(trips, at) < bins }
}

pub spec fn away(trips: [Trip], at: Moment) -> Int {
  trips.count(trip => trip.emptied_at <= at < trip.back_at)
}

// `waits` is how often the line emptied a bin and found no full one to go on with.
pub data Run is Json { bins: Bins, waits: Size, waiting_seconds: Seconds }

// ## Counting times, for the proofs of both

// How many of the times are after `at`. That's in microseconds, since the replay by a calendar adds
// its waiting to a time, and a sum that's too large for a Moment would be clamped.
pub spec fn later(times: [Moment], at: Int) -> Int { times.count(each => each.micros() > at) }

// In a sorted list, the times that are after `at` are the last ones.
pub proof fn rank(times: [Moment], i: Int, at: Int) {
  require times.is_sorted()
  claim if 0 <= i < times.size {
    (times[i].micros() > at) == (later(times, at) >= times.size - i)
  }

  if times.size > 0 {
    rank(times[..times.size - 1], i, at)
    rank(times[..times.size - 1], times.size - 2, at)
  }
}
