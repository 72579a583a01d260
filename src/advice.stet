// Decides how many bins a loop should have, from what happened to its refills.
import json { Json }
import sql { Row }
import ./replay { Trip, away, never_waits }
import ./trip_times
import ./wall_clock_replay { WallClockReplay }

// One bin that the line used up.
pub data Consumed is Row {
  emptied_at: Moment,
  delivered_at: Moment?,
  canceled_at: Moment?,

  // Its card is missing, or had been overtaken when it was retired. So it was lost or set aside,
  // and the time that it's been gone isn't how long a refill takes.
  is_stray: Bool,
  first_overtaken_at: Moment? = none,  // Until then, a stray was only waiting its turn.
} where emptied_at <= (delivered_at else emptied_at) and emptied_at < year_10000

// RFC 3339 has no times from then on. The proofs need a moment after each emptying.
const year_10000 = Moment.from_seconds(253_402_300_800)

// How long a stray bin is away. The replays give it the usual time, so that a loss isn't taken for
// slow supply. That can hide a stoppage, so a reduction is checked against the second count too.
pub type Strays = usual_time | until_overtaken

pub spec fn Consumed.is_expected(self) -> Bool {
  @delivered_at is none and @canceled_at is none and not @is_stray
}

// What the scans themselves say about a moment in the past, with nothing estimated.
pub spec fn Consumed.was_away(self, at: Moment, strays: Strays) -> Bool {
  @emptied_at <= at
    and if @delivered_at is some(back_at) {
      at < back_at
    } else if @is_stray {
      strays == :until_overtaken and @first_overtaken_at is some(passed_at) and at < passed_at
    } else {
      not (@canceled_at is some(ended_at) and ended_at <= at)
    }
}

// Returns the trips to replay, from `start` on. A refill that hasn't been delivered is given the
// usual trip time, or as long as it was waited for if that's longer.
pub fn trips_to_replay(
  history: [Consumed],
  start: Moment,
  now: Moment,
  strays: Strays = :usual_time,
) -> List<Trip> {
  // Each bin that was consumed in the period, or was away as it began, makes one trip.
  claim result.size == history.count(bin => {
    bin.emptied_at > start
      or bin.back_at(usual_time(history), horizon(history, now), strays) > start
  })

  claim every at: Moment {
    away(result, at) == history.count(bin => {
      start <= at
        and bin.emptied_at <= at < bin.back_at(usual_time(history), horizon(history, now), strays)
    })
  }

  // The replay never has a bin at the line while it was really away.
  claim every at: Moment {
    if start <= at < now {
      away(result, at) >= history.count(bin => bin.was_away(at, strays))
    }
  }

  // The bins that are still expected are all away together, whatever the scanners' clocks said.
  claim if start < now {
    not never_waits(result, history.count(bin => bin.is_expected()))
  } by {
    prove away(result, horizon(history, now) - 1us) >= history.count(bin => bin.is_expected())
  }

  usual = usual_time(history)
  until = horizon(history, now)
  history.filter_map(bin => {
    back_at = bin.back_at(usual, until, strays)
    if back_at <= start { return none }
    Trip { emptied_at: max(bin.emptied_at, start), back_at }
  })
}

fn Consumed.back_at(self, usual: Duration, until: Moment, strays: Strays) -> Moment {
  // A delivered trip keeps its real time, and one that's still expected isn't over yet.
  claim if @delivered_at is some(at) { result == at }
  claim if @is_expected() { result == max(@emptied_at + usual, until) }

  // A stray bin takes the usual time, but in the second count it isn't back before it's overtaken.
  claim if @delivered_at is none and @is_stray {
    if strays == :until_overtaken and @first_overtaken_at is some(at) {
      result == max(@emptied_at + usual, at)
    } else {
      result == @emptied_at + usual
    }
  }

  // Any other isn't back before its refill was canceled.
  claim if @delivered_at is none and not @is_stray and @canceled_at is some(at) {
    result == max(@emptied_at + usual, at)
  }

  if @delivered_at is some(at) { return at }
  expected_at = @emptied_at + usual
  if not @is_stray { return max(expected_at, @canceled_at else until) }
  match strays {
    :usual_time => expected_at
    :until_overtaken => max(expected_at, @first_overtaken_at else expected_at)
  }
}

spec fn finished_within(history: [Consumed], limit: Duration) -> Int {
  history.count(bin => bin.delivered_at is some(at) and at - bin.emptied_at <= limit)
}

fn usual_time(history: [Consumed]) -> Duration {
  // It's the median of the finished trips, or nothing if there are none.
  spec finished = history.count(bin => bin.delivered_at is not none)
  claim result >= 0s and 2 * finished_within(history, result) >= finished
  claim if finished == 0 {
    result == 0s
  } else {
    2 * finished_within(history, result - 1us) < finished
  }

  measured = history.filter_map(bin => (try bin.delivered_at) - bin.emptied_at).sorted()
  prove every limit: Duration {
    measured.count(each => each <= limit) == finished_within(history, limit)
  }

  if measured.is_empty() { 0s } else { trip_times.percentile(measured, 50) }
}

// A scanner's clock may be ahead of ours, and what's expected was still away at its last scan.
fn horizon(history: [Consumed], now: Moment) -> Moment {
  claim result >= now and every bin in history { bin.emptied_at < result }
  claim result == now or any bin in history { result == bin.emptied_at + 1us }

  latest = history.max_by(bin => bin.emptied_at) else return now
  max(now, latest.emptied_at + 1us)
}

pub type Action = increase | reduce | keep | too_few_trips
pub Action is Json

pub data Advice { action: Action, bins: Int }

// A check can hold a reduction back, but never takes it further.
pub fn Advice.at_least(self, checked: Advice) -> Advice {
  claim result.bins == max(@bins, checked.bins) and (result == self or result == checked)

  if checked.bins >= @bins { checked } else { self }
}

// A reduction needs this many finished trips behind it, and at least one for each bin.
const min_trips = 10

// `bins` is how many the loop has in use, and `spare` how many it wants beyond the fewest that do.
pub fn advise(past: WallClockReplay, finished_trips: Size, bins: Size, spare: Size) -> Advice {
  // A reduction would never have left the line waiting, even without its spare bins.
  claim if result.bins < bins { never_waits(past.trips, result.bins - spare) }

  // Nor would any other advice, if the line has consumed anything.
  claim if past.trips.size > 0 { never_waits(past.trips, result.bins) }

  // The action agrees with the number, and a change goes to no more bins than it has to.
  claim (result.action == :reduce) == (result.bins < bins)
  claim (result.action == :increase) == (result.bins > bins)
  claim if result.bins != bins { not never_waits(past.trips, result.bins - spare - 1) }

  // A reduction is recommended exactly when there's a bin too many, and enough trips to show it.
  claim (result.action == :reduce)
    == (past.trips.size > 0
      and finished_trips >= 10
      and finished_trips >= bins
      and never_waits(past.trips, bins - spare - 1))

  // An increase is recommended exactly when today's bins would have left the line waiting.
  claim (result.action == :increase) == (past.trips.size > 0 and not never_waits(past.trips, bins))

  if past.trips.is_empty() { return Advice { action: :too_few_trips, bins } }
  fewest = past.fewest_bins()
  if bins < fewest { return Advice { action: :increase, bins: fewest + spare } }
  if finished_trips < max(min_trips, bins) { return Advice { action: :too_few_trips, bins } }
  if bins > fewest + spare { return Advice { action: :reduce, bins: fewest + spare } }
  Advice { action: :keep, bins }
}

// Returns what becomes of a reduction in one of the two counts, which both go by the wall clock.
pub fn check_reduction(
  history: [Consumed],
  start: Moment,
  now: Moment,
  bins: Size,
  spare: Size,
  strays: Strays,
) -> Advice {
  spec recounted = trips_to_replay(history, start, now, strays)

  // It reduces exactly when that count has a bin too many as well, and otherwise keeps them all.
  claim (result.action == :reduce) == never_waits(recounted, bins - spare - 1)
  claim if result.action != :reduce { result == Advice { action: :keep, bins } }

  // It reduces to the fewest that never wait in that count, and the spares.
  claim if result.action == :reduce {
    result.bins < bins
      and never_waits(recounted, result.bins - spare)
      and not never_waits(recounted, result.bins - spare - 1)
  }

  // Those never wait in the first count either.
  claim if result.action == :reduce {
    never_waits(trips_to_replay(history, start, now), result.bins - spare)
  }

  needed = WallClockReplay(trips_to_replay(history, start, now, strays)).fewest_bins() + spare
  if needed < bins {
    Advice { action: :reduce, bins: needed }
  } else {
    Advice { action: :keep, bins }
  }
}
