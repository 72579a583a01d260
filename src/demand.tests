import json
import ./calendar_replay
import ./scene { calendar_json }

// Hours are counted from midnight on a Monday, and the line works on weekdays from 06:00 to 22:00.
fn hour(n: Int) -> Moment { Moment.from_seconds(1_799_020_800) + n * 1h }
fn trip(start: Int, end: Int) -> Trip { Trip { emptied_at: hour(start), back_at: hour(end) } }

fn measured(trips: [Trip], supply: Supply, now: Moment) -> Demand {
  measure(copy trips, supply, json.decode<calendars.Settings>(calendar_json()), hour(0), now)
}

fn all_back(trips: [Trip], bins: Size) -> Supply {
  Supply { arrivals: trips.map(each => each.back_at), at_line: bins }
}

test "a starved line's bins are emptied as fast as it used them while it ran" {
  trips = [7, 8, 12, 13, 17, 18].map(start => trip(start, start + 4))
  demand = measured(trips.reversed(), all_back(trips, 2), hour(100))
  expect demand.trips == [1, 2, 3, 4, 5, 6].map(start => trip(start, start + 4))
  expect demand.real_waiting == 9h and demand.emptied_off_hours == 0
}

test "bins keep their order by the wall clock, with the shorter trip first in a tie" {
  trips = [trip(24, 31), trip(23, 35), trip(23, 33)]
  demand = measured(trips, all_back(trips, 4), hour(100))
  expect demand.trips == [trip(16, 19), trip(16, 21), trip(16, 17)]
    and demand.emptied_off_hours == 3
}

test "a bin that was away as the period began wasn't emptied off hours" {
  demand = measured([trip(0, 8)], all_back([trip(0, 8)], 1), hour(100))
  expect demand.real_waiting == 2h and demand.emptied_off_hours == 0
}

test "real waiting ends now, even if a trip or a scan goes past that" {
  arrivals: List<Moment> = each([], [hour(10)])
  demand = measured([trip(7, 10)], Supply { arrivals, at_line: arrivals.size }, hour(9))
  expect demand == Demand { trips: [trip(1, 4)], real_waiting: 2h, emptied_off_hours: 0 }
}

test "a trip that's expected to take two thousand years is measured whole" {
  weeks = 2000 * 52
  long = trip(7, 7 + weeks * 7 * 24)
  demand = measured([long], Supply { arrivals: [], at_line: 0 }, hour(9))
  expect demand.trips == [trip(1, 1 + weeks * 5 * 16)]
}

type Hours = Int where 0 <= it <= 20

test "replaying the bins that the line really had waits as long as it really did" (
  first_bin: List<(Hours, Hours)>,
  other_bins: List<List<(Hours, Hours)>>,
) {
  // Each bin is at the line for a while, and then away for a while, again and again.
  bins = [copy first_bin] + other_bins.first_items(4)
  var trips = List<Trip>()
  for rounds in bins {
    var at = 0
    for (stay, away) in rounds.first_items(10) {
      trips.push(trip(at + 1 + stay, at + 1 + stay + away))
      at += 1 + stay + away
    }
  }

  idle_hours = List.filled_by(500, n => n).count(n => {
    n / 24 % 7 < 5
      and 6 <= n % 24 < 22
      and trips.count(each => each.emptied_at <= hour(n) < each.back_at) == bins.size
  })

  demand = measured(trips, all_back(trips, bins.size), hour(500))
  expect demand.real_waiting == idle_hours * 1h
  expect calendar_replay.run(demand.trips, bins.size).waiting_seconds == demand.real_waiting
}
