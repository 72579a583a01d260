// Decides how many bins a loop should have, from what happened to its refills.
import json { Json }
import ./consumption { Consumed, Strays, trips_to_replay }
import ./replay { never_waits }
import ./wall_clock_replay { WallClockReplay }

pub type Action = increase | reduce | keep | too_few_trips
pub Action is Json

pub data Advice { action: Action, bins: Int }

// A check can hold a reduction back, but never takes it further.
pub fn Advice.at_least(self, checked: Advice) -> Advice {
  claim result.bins == max(@bins, checked.bins) and (result == self or result == checked)

  if checked.bins >= @bins { checked } else { self }
}

// A reduction needs this many finished trips behind it, and at least one for each bin.
const min_trips = 10

// `bins` is how many the loop has in use, and `spare` how many it wants beyond the fewest that do.
pub fn advise(past: WallClockReplay, finished_trips: Size, bins: Size, spare: Size) -> Advice {
  // A reduction would never have left the line waiting, even without its spare bins.
  claim if result.bins < bins { never_waits(past.trips, result.bins - spare) }

  // Nor would any other advice, if the line has consumed anything.
  claim if past.trips.size > 0 { never_waits(past.trips, result.bins) }

  // The action agrees with the number, and a change goes to no more bins than it has to.
  claim (result.action == :reduce) == (result.bins < bins)
  claim (result.action == :increase) == (result.bins > bins)
  claim if result.bins != bins { not never_waits(past.trips, result.bins - spare - 1) }

  // A reduction is recommended exactly when there's a bin too many, and enough trips to show it.
  claim (result.action == :reduce)
    == (past.trips.size > 0
      and finished_trips >= 10
      and finished_trips >= bins
      and never_waits(past.trips, bins - spare - 1))

  // An increase is recommended exactly when today's bins would have left the line waiting.
  claim (result.action == :increase) == (past.trips.size > 0 and not never_waits(past.trips, bins))

  if past.trips.is_empty() { return Advice { action: :too_few_trips, bins } }
  fewest = past.fewest_bins()
  if bins < fewest { return Advice { action: :increase, bins: fewest + spare } }
  if finished_trips < max(min_trips, bins) { return Advice { action: :too_few_trips, bins } }
  if bins > fewest + spare { return Advice { action: :reduce, bins: fewest + spare } }
  Advice { action: :keep, bins }
}

// Returns what becomes of a reduction in one of the two counts, which both go by the wall clock.
pub fn check_reduction(
  history: [Consumed],
  start: Moment,
  now: Moment,
  bins: Size,
  spare: Size,
  strays: Strays,
) -> Advice {
  spec recounted = trips_to_replay(history, start, now, strays)

  // It reduces exactly when that count has a bin too many as well, and otherwise keeps them all.
  claim (result.action == :reduce) == never_waits(recounted, bins - spare - 1)
  claim if result.action != :reduce { result == Advice { action: :keep, bins } }

  // It reduces to the fewest that never wait in that count, and the spares.
  claim if result.action == :reduce {
    result.bins < bins
      and never_waits(recounted, result.bins - spare)
      and not never_waits(recounted, result.bins - spare - 1)
  }

  // Those never wait in the first count either.
  claim if result.action == :reduce {
    never_waits(trips_to_replay(history, start, now), result.bins - spare)
  }

  needed = WallClockReplay(trips_to_replay(history, start, now, strays)).fewest_bins() + spare
  if needed < bins {
    Advice { action: :reduce, bins: needed }
  } else {
    Advice { action: :keep, bins }
  }
}
