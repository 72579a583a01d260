// Turns the bins that a line consumed into the trips to replay, by the wall clock.
import sql { Row }
import ./replay { Trip, away, never_waits }
import ./trip_times

// One bin that the line used up.
pub data Consumed {
  emptied_at: Moment,
  delivered_at: Moment?,
  canceled_at: Moment?,
  was_overtaken: Bool,                 // Other cards had passed its card when that was retired.
  is_missing: Bool = false,            // Its refill is still open, and its card is missing.
  first_overtaken_at: Moment? = none,  // Until then, a stray was only waiting its turn.
} where emptied_at <= (delivered_at else emptied_at) and emptied_at < year_10000

pub Consumed is Row { skip is_missing }

// RFC 3339 has no times from then on. The proofs need a moment after each emptying.
const year_10000 = Moment.from_seconds(253_402_300_800)

// A stray was lost or set aside, so the time that it's been gone isn't how long a refill takes.
fn Consumed.is_stray(self) -> Bool { @is_missing or @was_overtaken }

// The two counts differ in how long a stray is away. The first, which the replays use, gives it the
// usual time, so that a loss isn't taken for slow supply. That can hide a stoppage, so the second
// has it away at least until it was first overtaken.
pub type Count = first | second

pub spec fn Consumed.is_expected(self) -> Bool {
  @delivered_at is none and @canceled_at is none and not @is_stray()
}

// What the scans themselves say about a moment in the past, with nothing estimated.
pub spec fn Consumed.was_away(self, at: Moment, count: Count) -> Bool {
  @emptied_at <= at
    and if @delivered_at is some(back_at) {
      at < back_at
    } else if @is_stray() {
      count == :second and @first_overtaken_at is some(passed_at) and at < passed_at
    } else {
      not (@canceled_at is some(ended_at) and ended_at <= at)
    }
}

// Returns the trips to replay, from `start` on. A refill that hasn't been delivered is given the
// usual trip time, or as long as it was waited for if that's longer. But nobody is taken to wait
// for a stray, so `count` says how long that's away.
pub fn trips_to_replay(
  history: [Consumed],
  start: Moment,
  now: Moment,
  count: Count = :first,
) -> List<Trip> {
  // Each bin that was consumed in the period, or was away as it began, makes one trip.
  claim result.size == history.count(bin => {
    bin.emptied_at > start or bin.back_at(usual_time(history), horizon(history, now), count) > start
  })

  claim every at: Moment {
    away(result, at) == history.count(bin => {
      start <= at
        and bin.emptied_at <= at < bin.back_at(usual_time(history), horizon(history, now), count)
    })
  }

  // The replay never has a bin at the line while it was really away.
  claim every at: Moment {
    if start <= at < now {
      away(result, at) >= history.count(bin => bin.was_away(at, count))
    }
  }

  // The bins that are still expected are all away together, whatever the scanners' clocks said.
  claim if start < now {
    not never_waits(result, history.count(bin => bin.is_expected()))
  } by {
    prove away(result, horizon(history, now) - 1us) >= history.count(bin => bin.is_expected())
  }

  usual = usual_time(history)
  until = horizon(history, now)
  history.filter_map(bin => {
    back_at = bin.back_at(usual, until, count)
    if back_at <= start { return none }
    Trip { emptied_at: max(bin.emptied_at, start), back_at }
  })
}

fn Consumed.back_at(self, usual: Duration, until: Moment, count: Count) -> Moment {
  // A delivered trip keeps its real time, and one that's still expected isn't over yet.
  claim if @delivered_at is some(at) { result == at }
  claim if @is_expected() { result == max(@emptied_at + usual, until) }

  // A stray bin takes the usual time, but in the second count it isn't back before it's overtaken.
  claim if @delivered_at is none and @is_stray() {
    if count == :second and @first_overtaken_at is some(at) {
      result == max(@emptied_at + usual, at)
    } else {
      result == @emptied_at + usual
    }
  }

  // Any other isn't back before its refill was canceled.
  claim if @delivered_at is none and not @is_stray() and @canceled_at is some(at) {
    result == max(@emptied_at + usual, at)
  }

  if @delivered_at is some(at) { return at }
  expected_at = @emptied_at + usual
  if not @is_stray() { return max(expected_at, @canceled_at else until) }
  match count {
    :first => expected_at
    :second => max(expected_at, @first_overtaken_at else expected_at)
  }
}

spec fn finished_within(history: [Consumed], limit: Duration) -> Int {
  history.count(bin => bin.delivered_at is some(at) and at - bin.emptied_at <= limit)
}

fn usual_time(history: [Consumed]) -> Duration {
  // It's the median of the finished trips, or nothing if there are none.
  spec finished = history.count(bin => bin.delivered_at is not none)
  claim result >= 0s and 2 * finished_within(history, result) >= finished
  claim if finished == 0 {
    result == 0s
  } else {
    2 * finished_within(history, result - 1us) < finished
  }

  measured = history.filter_map(bin => (try bin.delivered_at) - bin.emptied_at).sorted()
  prove every limit: Duration {
    measured.count(each => each <= limit) == finished_within(history, limit)
  }

  if measured.is_empty() { 0s } else { trip_times.percentile(measured, 50) }
}

// A scanner's clock may be ahead of ours, and what's expected was still away at its last scan.
fn horizon(history: [Consumed], now: Moment) -> Moment {
  claim result >= now and every bin in history { bin.emptied_at < result }
  claim result == now or any bin in history { result == bin.emptied_at + 1us }

  latest = history.max_by(bin => bin.emptied_at) else return now
  max(now, latest.emptied_at + 1us)
}
