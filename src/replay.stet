// A replay shows how a loop's line would have fared with another number of bins. There are two:
// wall_clock_replay.stet is for a loop with no calendar, and calendar_replay.stet for one that has
// a calendar. This is what they share.
import json { Json }
import time { Seconds }

pub type Bins = Int where it >= 1

pub data Trip { emptied_at: Moment, back_at: Moment } where emptied_at <= back_at

// At every moment, at least one of the bins is at the line.
pub spec fn never_waits(trips: [Trip], bins: Int) -> Bool {
  every at: Moment { away(trips, at) < bins }
}

pub spec fn away(trips: [Trip], at: Moment) -> Int {
  trips.count(trip => trip.emptied_at <= at < trip.back_at)
}

// `waits` is how often the line emptied a bin and found no full one to go on with.
pub data Run is Json { bins: Bins, waits: Size, waiting_seconds: Seconds }
