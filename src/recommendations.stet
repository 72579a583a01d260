// Recommends a number of bins for each loop to the production engineer, who decides.
import json { Json }
import server/db { Page, Tx }
import server/http
import server/owned
import server/verbs { Verbs }
import ./access { Engineer, Member }
import ./advice { Action, Consumed }
import ./inputs { Period }
import ./loops { Loop }
import ./missing
import ./refills
import ./replay { Bins, Replay, Run }
import ./stock

pub fn add_routes(edit router: http.Router<Text>) {
  router.query("GET /factories/:factory/recommendations", list_recommendations)
  router.query("GET /factories/:factory/loops/:id/recommendation", show_recommendation)
}

data Recommendation is Json {
  loop_id: Int,
  action: Action,
  bins_in_use: Size,
  missing_bins: Size,
  recommended_bins: Int,
  bins_consumed: Size,
  finished_trips: Size,
  replays: List<Run>,
}

// A page is short, since each of its loops is replayed.
fn list_recommendations(
  engineer: Engineer,
  edit tx: Tx,
  period: Period,
  paging: owned.Wanted<20>,
) -> Page<Recommendation> {
  page = tx.page<Loop>(access.loops(engineer.member), "id", paging.page())
  items = page.items.map(parts_loop => recommend(engineer.member, edit tx, parts_loop, period))
  Page { items, next: page.next }
}

// Another number of bins to replay.
data WhatIf is http.Query { bins: Bins? = none }

fn show_recommendation(
  engineer: Engineer,
  edit tx: Tx,
  id: Int,
  period: Period,
  what_if: WhatIf,
) -> Recommendation {
  parts_loop = loops.find(engineer.member, edit tx, id)
  recommend(engineer.member, edit tx, parts_loop, period, what_if.bins)
}

fn recommend(
  member: Member,
  edit tx: Tx,
  parts_loop: Loop,
  period: Period,
  what_if: Bins? = none,
) -> Recommendation {
  now = Clock.now()
  held = stock.load(member, edit tx, parts_loop)
  history = load_history(member, edit tx, parts_loop, period.start(now))

  // A missing bin feeds nobody, so counting it could make a loop that's short look overstocked.
  bins_in_use = held.bins - held.missing
  finished_trips = history.count(bin => bin.delivered_at is not none)
  past = Replay(advice.trips_to_replay(history, period.start(now), now))
  advised = advice.advise(past, finished_trips, bins_in_use, parts_loop.settings.value.spare_bins)

  Recommendation {
    loop_id: parts_loop.id.value,
    action: advised.action,
    bins_in_use,
    missing_bins: held.missing,
    recommended_bins: advised.bins,
    bins_consumed: past.trips.size,
    finished_trips,
    replays: numbers_to_show(bins_in_use, advised.bins, what_if).map(bins => past.run(bins)),
  }
}

fn load_history(member: Member, edit tx: Tx, parts_loop: Loop, start: Moment) -> List<Consumed> {
  lost = missing.missing_cards(member).where("loop_id = {parts_loop.id}")
  tx.all<Consumed>("""
    select emptied_at, delivered_at,
      status = 'canceled' or (status = 'open' and card_code in (select code from {lost}))
        as is_abandoned
    from {refills.since(member, parts_loop, start)} where not is_first_fill
    """)
}

// Returns the numbers of bins within two of today's or of the recommended one, and `what_if`.
fn numbers_to_show(in_use: Int, recommended: Int, what_if: Bins?) -> List<Bins> {
  var numbers = List<Bins>()
  for center in [in_use, recommended] {
    for bins in max(center - 2, 1)..=center + 2 { numbers.push_unique(bins) }
  }

  if what_if is some(bins) { numbers.push_unique(bins) }
  numbers.sorted()
}
