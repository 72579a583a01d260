// Decides how many bins a loop should have. `decide` has every step, in README.md's order.
import json { Json }
import ./calendar_replay
import ./calendars
import ./consumption { Consumed, Count }
import ./demand { Demand, Supply }
import ./replay { Bins, Run, Trip, never_waits }
import ./wall_clock_replay { WallClockReplay }

// What happened in a loop from `start` until `now`.
pub data Evidence {
  history: List<Consumed>,
  calendar_inputs: CalendarInputs?,  // It's none if the loop has no calendar.
  start: Moment,
  now: Moment,
}

// What the replay by a calendar needs, besides the trips.
pub data CalendarInputs { calendar: calendars.Settings, supply: Supply }

pub fn Evidence.finished_trips(self) -> Size { @history.count(bin => bin.delivered_at is not none) }

// Returns the trips of one of the two counts, which both go by the wall clock.
fn Evidence.trips(self, count: Count) -> List<Trip> {
  consumption.trips_to_replay(@history, @start, @now, count)
}

pub type Action = increase | reduce | keep | too_few_trips
pub Action is Json

pub data Advice { action: Action, bins: Int }

pub data Decision {
  replayed: Replay,
  advice: Advice,
  kept_for_strays: Int = 0,  // How many of its bins are only there because of the second count.
}

// `bins` is how many the loop has in use, and `spare` how many it wants beyond the fewest that do.
pub fn decide(evidence: Evidence, bins: Size, spare: Size) -> Decision {
  // The advice comes from the replay, except that a reduction goes to the most bins that it or
  // either count needs. If that's still a reduction, and the line really waited, all are kept.
  claim result.replayed == Replay(evidence)
  spec by_replay = propose(result.replayed, evidence.finished_trips(), bins, spare)
  spec by_first_count = check_reduction(evidence, bins, spare, :first)
  spec by_second_count = check_reduction(evidence, bins, spare, :second)
  spec largest = max(by_replay.bins, max(by_first_count.bins, by_second_count.bins))
  claim if by_replay.action != :reduce {
    result.advice == by_replay and result.kept_for_strays == 0
  } else if largest < bins
      and result.replayed is :by_calendar(measured)
      and measured.real_waiting > 0s {
    result.advice == Advice { action: :keep, bins } and result.kept_for_strays == 0
  } else {
    result.advice.bins == largest
      and result.advice.action is :reduce | :keep
      and result.kept_for_strays == largest - max(by_replay.bins, by_first_count.bins)
  }

  claim result.kept_for_strays >= 0

  // Without a calendar, the replay is the first count, so only the second can hold a reduction
  // back.
  claim if evidence.calendar_inputs is none and by_replay.action == :reduce {
    by_first_count == by_replay and result.advice == by_second_count
  }

  // Even without its spares, a reduced loop has more bins than were really away at any one time,
  // counting each stray until it was first overtaken, and more than it's expecting now.
  spec kept = result.advice.bins - spare
  claim if result.advice.action == :reduce {
    never_waits(result.replayed.trips(), kept) and never_waits(evidence.trips(:first), kept)
  }

  claim if result.advice.action == :reduce {
    every at: Moment {
      if evidence.start <= at < evidence.now {
        evidence.history.count(bin => bin.was_away(at, :second)) < kept
      }
    }
  }

  claim if result.advice.action == :reduce and evidence.start < evidence.now {
    evidence.history.count(bin => bin.is_expected()) < kept
  }

  // The replay gives the advice, and only a reduction is checked any further.
  replayed = Replay(evidence)
  proposed = propose(replayed, evidence.finished_trips(), bins, spare)
  if proposed.action != :reduce { return Decision { replayed, advice: proposed } }

  // The replay gives a stray the usual time, which can hide a stoppage.
  for_strays = check_reduction(evidence, bins, spare, :second)

  // A wrong calendar can make every trip look short, so a reduction has to pass the wall clock too.
  without_strays = match replayed {
    :by_wall_clock(_) => proposed
    :by_calendar(_) => proposed.at_least(check_reduction(evidence, bins, spare, :first))
  }

  checked = without_strays.at_least(for_strays)

  // A starved line empties bins only as fast as it gets them, so its scans understate its needs.
  if checked.action == :reduce and replayed.demand()?.real_waiting is some(waited) and waited > 0s {
    return Decision { replayed, advice: Advice { action: :keep, bins } }
  }

  Decision { replayed, advice: checked, kept_for_strays: checked.bins - without_strays.bins }
}

// No calendar, however wrong, leads to a reduction below what would be recommended without it.
pub proof fn no_calendar_reduces_further(evidence: Evidence, bins: Size, spare: Size) {
  claim if decide(evidence, bins, spare) returns by_calendar
      and decide(Evidence { ..evidence, calendar_inputs: none }, bins, spare) returns without
      and by_calendar.advice.action == :reduce {
    without.advice.action == :reduce and by_calendar.advice.bins >= without.advice.bins
  }
}

// ## The replay, and what it proposes

pub type Replay = by_wall_clock(WallClockReplay) | by_calendar(Demand)

fn Replay.new(evidence: Evidence) -> Replay {
  trips = evidence.trips(:first)
  inputs = evidence.calendar_inputs else return :by_wall_clock(WallClockReplay(trips))
  :by_calendar(demand.measure(trips, inputs.supply, inputs.calendar, evidence.start, evidence.now))
}

pub fn Replay.trips(self) -> [Trip] {
  match self {
    :by_wall_clock(past) => past.trips
    :by_calendar(measured) => measured.trips
  }
}

pub fn Replay.demand(self) -> read Demand? {
  match self {
    :by_wall_clock(_) => none
    :by_calendar(measured) => measured
  }
}

pub fn Replay.run(self, bins: Bins) -> Run {
  match self {
    :by_wall_clock(past) => past.run(bins)
    :by_calendar(measured) => calendar_replay.run(measured.trips, bins)
  }
}

// The two replays differ only once the line has waited, so the quicker one's search serves both.
fn Replay.fewest_bins(self) -> Bins {
  match self {
    :by_wall_clock(past) => past.fewest_bins()
    :by_calendar(measured) => WallClockReplay(measured.trips).fewest_bins()
  }
}

// A reduction needs this many finished trips behind it, and at least one for each bin.
const min_trips = 10

fn propose(past: Replay, finished_trips: Size, bins: Size, spare: Size) -> Advice {
  // A reduction would never have left the line waiting, even without its spare bins.
  claim if result.bins < bins { never_waits(past.trips(), result.bins - spare) }

  // Nor would any other advice, if the line has consumed anything.
  claim if past.trips().size > 0 { never_waits(past.trips(), result.bins) }

  // The action agrees with the number, and a change goes to no more bins than it has to.
  claim (result.action == :reduce) == (result.bins < bins)
  claim (result.action == :increase) == (result.bins > bins)
  claim if result.bins != bins { not never_waits(past.trips(), result.bins - spare - 1) }

  // A reduction is recommended exactly when there's a bin too many, and enough trips to show it.
  claim (result.action == :reduce)
    == (past.trips().size > 0
      and finished_trips >= 10
      and finished_trips >= bins
      and never_waits(past.trips(), bins - spare - 1))

  // An increase is recommended exactly when today's bins would have left the line waiting.
  claim (result.action == :increase)
    == (past.trips().size > 0 and not never_waits(past.trips(), bins))

  if past.trips().is_empty() { return Advice { action: :too_few_trips, bins } }
  fewest = past.fewest_bins()
  if bins < fewest { return Advice { action: :increase, bins: fewest + spare } }
  if finished_trips < max(min_trips, bins) { return Advice { action: :too_few_trips, bins } }
  if bins > fewest + spare { return Advice { action: :reduce, bins: fewest + spare } }
  Advice { action: :keep, bins }
}

// ## Checking a reduction

// A check can hold a reduction back, but never takes it further.
fn Advice.at_least(self, checked: Advice) -> Advice {
  claim result.bins == max(@bins, checked.bins) and (result == self or result == checked)

  if checked.bins >= @bins { checked } else { self }
}

// Returns what becomes of a reduction in one of the two counts.
fn check_reduction(evidence: Evidence, bins: Size, spare: Size, count: Count) -> Advice {
  spec recounted = evidence.trips(count)

  // It reduces exactly when that count has a bin too many as well, and otherwise keeps them all.
  claim (result.action == :reduce) == never_waits(recounted, bins - spare - 1)
  claim if result.action != :reduce { result == Advice { action: :keep, bins } }

  // It reduces to the fewest that never wait in that count, and the spares.
  claim if result.action == :reduce {
    result.bins < bins
      and never_waits(recounted, result.bins - spare)
      and not never_waits(recounted, result.bins - spare - 1)
  }

  // Those never wait in the first count either.
  claim if result.action == :reduce { never_waits(evidence.trips(:first), result.bins - spare) }

  needed = WallClockReplay(evidence.trips(count)).fewest_bins() + spare
  if needed < bins {
    Advice { action: :reduce, bins: needed }
  } else {
    Advice { action: :keep, bins }
  }
}
