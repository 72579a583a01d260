// Times and trips in whole minutes, for the tests that need no server.
import ./replay { Trip }

pub fn minute(n: Int) -> Moment { Moment.epoch() + n * 1m }

pub fn trip(start: Int, end: Int) -> Trip {
  Trip { emptied_at: minute(start), back_at: minute(end) }
}
