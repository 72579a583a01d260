// Replays a line that stops when it has no bin, which puts off every later emptying.
import ./replay { Bins, Run, Trip, never_waits }

// The trips are in the order that their bins are emptied, with the times that they'd have if the
// line never stopped.
pub fn run(trips: [Trip], bins: Bins) -> Run {
  require every i in 1..trips.size { trips[i - 1].emptied_at <= trips[i].emptied_at }
  claim result.bins == bins
  claim (result.waits == 0) == never_waits(trips, bins)

  var returns = Heap<Moment>(), waits: Size = 0, waiting = 0s
  for trip in trips {
    returns.push(trip.back_at + waiting, (a, b) => a < b)

    // Once the line has used the bins that it began with, it goes on with the first to be back.
    if returns.size < bins { continue }
    ready_at = returns.pop((a, b) => a < b) else panic("a bin has just left")
    if ready_at - trip.emptied_at > waiting {
      waits += 1
      waiting = ready_at - trip.emptied_at
    }
  }

  Run { bins, waits, waiting_seconds: waiting }
}
