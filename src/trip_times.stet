// How long a loop's bins take to come back to the line, and where that time goes.
import json { Json }
import sql { Row }
import time { Seconds }
import server/db { Tx }
import server/http
import server/verbs { Verbs }
import ./access { Member }
import ./inputs { Period }
import ./loops
import ./refills

pub fn add_routes(edit router: http.Router<Text>) {
  router.query("GET /factories/:factory/loops/:id/trip-times", show_trip_times)
}

data DeliveredRefill is Row {
  emptied_at: Moment,
  collected_at: Moment?,
  filled_at: Moment?,
  delivered_at: Moment,
}

data Spread is Json {
  trips: Size,
  min_seconds: Seconds,
  median_seconds: Seconds,
  p90_seconds: Seconds,
  max_seconds: Seconds,
}

// Each is none if no trip was scanned at both of its ends.
data TripTimes {
  whole_trip: Spread?,
  emptied_to_collected: Spread?,
  collected_to_filled: Spread?,
  filled_to_delivered: Spread?,
}

TripTimes is Json { writes_null = true }

fn show_trip_times(member: Member, edit tx: Tx, id: Int, period: Period) -> TripTimes {
  recent = refills.since(member, loops.find(member, edit tx, id), period.start(Clock.now()))
  trips = tx.all<DeliveredRefill>("""
    select emptied_at, collected_at, filled_at, delivered_at from {recent}
    where delivered_at is not null
    """)

  TripTimes {
    whole_trip: spread(trips.map(trip => trip.delivered_at - trip.emptied_at)),
    emptied_to_collected: spread(trips.filter_map(trip => leg(trip.emptied_at, trip.collected_at))),
    collected_to_filled: spread(trips.filter_map(trip => leg(trip.collected_at, trip.filled_at))),
    filled_to_delivered: spread(trips.filter_map(trip => leg(trip.filled_at, trip.delivered_at))),
  }
}

fn leg(start: Moment?, end: Moment?) -> Duration? { (try end) - (try start) }

fn spread(take times: List<Duration>) -> Spread? {
  if times.is_empty() { return none }
  times.sort()
  Spread {
    trips: times.size,
    min_seconds: times[0],
    median_seconds: percentile(times, 50),
    p90_seconds: percentile(times, 90),
    max_seconds: percentile(times, 100),
  }
}

// Returns the shortest time that's enough for this share of the trips.
pub fn percentile(sorted: [Duration], percent: Int) -> Duration {
  require not sorted.is_empty(), 1 <= percent <= 100
  claim sorted.has(result)
  claim if sorted.is_sorted() {
    100 * sorted.count(each => each < result) < percent * sorted.size
      and 100 * sorted.count(each => each <= result) >= percent * sorted.size
  }

  sorted[(sorted.size * percent).ceil_div(100) - 1]
}
