// Decides how many bins a loop should have, from what happened to its refills.
import json { Json }
import sql { Row }
import ./replay { Replay, Trip, never_waits }
import ./trip_times

// One bin that the line used up.
pub data Consumed is Row {
  emptied_at: Moment,
  delivered_at: Moment?,
  is_abandoned: Bool,  // Its card was retired or went missing before the refill was delivered.
}

// Returns the trips to replay, from `start` on. A refill that hasn't been delivered is given the
// usual trip time, or longer if it's still expected and has already taken longer.
pub fn trips_to_replay(history: [Consumed], start: Moment, now: Moment) -> List<Trip> {
  measured = history.filter_map(bin => (try bin.delivered_at) - bin.emptied_at).sorted()
  usual = if measured.is_empty() { 0s } else { trip_times.percentile(measured, 50) }

  // A scanner's clock may be ahead of ours, and what's expected was still away at its last scan.
  latest_emptying = history.max_by(bin => bin.emptied_at)?.emptied_at else now
  until = max(now, latest_emptying + 1us)

  history.filter_map(bin => {
    expected_at = bin.emptied_at + usual
    back_at = bin.delivered_at
      else if bin.is_abandoned { expected_at } else { max(expected_at, until) }
    if back_at <= start { return none }
    Trip { emptied_at: max(bin.emptied_at, start), back_at }
  })
}

pub type Action = increase | reduce | keep | too_few_trips
pub Action is Json

pub data Advice { action: Action, bins: Int }

// A reduction needs this many finished trips behind it, and at least one for each bin.
const min_trips = 10

// `bins` is how many the loop has in use, and `spare` how many it wants beyond the fewest that do.
pub fn advise(past: Replay, finished_trips: Size, bins: Size, spare: Size) -> Advice {
  // A reduction would never have left the line waiting, even without its spare bins.
  claim if result.bins < bins { never_waits(past.trips, result.bins - spare) }

  // Nor would any other advice, if the line has consumed anything.
  claim if past.trips.size > 0 { never_waits(past.trips, result.bins) }

  // The action agrees with the number, and a change goes to no more bins than it has to.
  claim (result.action == :reduce) == (result.bins < bins)
  claim (result.action == :increase) == (result.bins > bins)
  claim if result.bins != bins { not never_waits(past.trips, result.bins - spare - 1) }

  // A reduction is recommended exactly when there's a bin too many, and enough trips to show it.
  claim (result.action == :reduce)
    == (past.trips.size > 0
      and finished_trips >= 10
      and finished_trips >= bins
      and never_waits(past.trips, bins - spare - 1))

  if past.trips.is_empty() { return Advice { action: :too_few_trips, bins } }
  fewest = past.fewest_bins()
  if bins < fewest { return Advice { action: :increase, bins: fewest + spare } }
  if finished_trips < max(min_trips, bins) { return Advice { action: :too_few_trips, bins } }
  if bins > fewest + spare { return Advice { action: :reduce, bins: fewest + spare } }
  Advice { action: :keep, bins }
}
