// Loads what happened in a loop, and shows the production engineer what advice.stet makes of it.
import json { Json }
import sql { Row }
import time { Seconds }
import server/db { Page, Tx }
import server/http
import server/owned
import server/verbs { Verbs }
import ./access { Engineer, Member }
import ./advice { Action, CalendarInputs, Evidence }
import ./calendar_replay
import ./calendars
import ./cards { Card }
import ./consumption { Consumed }
import ./demand { Supply }
import ./inputs { Period }
import ./loops { Loop }
import ./missing
import ./refills
import ./replay { Bins, Run }
import ./stock { Stock }
import ./wall_clock_replay { WallClockReplay }

pub fn add_routes(edit router: http.Router<Text>) {
  router.query("GET /factories/:factory/recommendations", list_recommendations)
  router.query("GET /factories/:factory/loops/:id/recommendation", show_recommendation)
}

type Recommendation is Json {
  loop_id: Int,
  action: Action,
  bins_in_use: Size,
  missing_bins: Size,
  recommended_bins: Int,
  kept_for_strays: Int,  // How many of those are only there because of the second count.
  bins_consumed: Size,
  finished_trips: Size,
  real_waiting_seconds: Seconds?,  // Only a loop with a calendar has these two.
  emptied_off_hours: Size?,
  replays: List<Run>,
}
  // The action agrees with the numbers.
  claim (@action == :reduce) == (@recommended_bins < @bins_in_use)
  claim (@action == :increase) == (@recommended_bins > @bins_in_use)

  // A line that really waited is never told to make do with fewer bins.
  claim if @real_waiting_seconds is some(waited) and waited > 0s {
    @recommended_bins >= @bins_in_use
  }

  // Today's bins are replayed, and they wait exactly when more are recommended.
  claim if @bins_in_use > 0 {
    @replays.any(run => run.bins == @bins_in_use and (run.waits > 0) == (@action == :increase))
  }

  // A change comes with its replay, and none with that many bins or more leaves the line waiting.
  claim if @recommended_bins != @bins_in_use { @replays.any(run => run.bins == @recommended_bins) }
  claim @replays.all(run => run.bins < @recommended_bins or run.waits == 0)

// A page is short, since each of its loops is replayed.
fn list_recommendations(
  engineer: Engineer,
  edit tx: Tx,
  period: Period,
  paging: owned.Wanted<20>,
) -> Page<Recommendation> {
  page = tx.page<Loop>(access.loops(engineer.member), "id", paging.page())
  items = page.items.map(parts_loop => recommend(engineer, edit tx, parts_loop, period))
  Page { items, next: page.next }
}

// Another number of bins to replay.
data WhatIf is http.Query { bins: Bins? = none }

fn show_recommendation(
  engineer: Engineer,
  edit tx: Tx,
  id: Int,
  period: Period,
  what_if: WhatIf,
) -> Recommendation {
  parts_loop = loops.find(engineer.member, edit tx, id)
  recommend(engineer, edit tx, parts_loop, period, what_if.bins)
}

fn recommend(
  engineer: Engineer,
  edit tx: Tx,
  parts_loop: Loop,
  period: Period,
  what_if: Bins? = none,
) -> Recommendation {
  // It's drawn from this loop's stock, and from all of the history that was loaded for the period.
  claim before Recommendation.new(of, held, evidence, extra) {
    of == parts_loop
      and extra == what_if
      and evidence.start == evidence.now - period.days * 24h
      and Clock.now returned evidence.now
      and stock.load(_, _, parts_loop) returned held
      and load_history(_, _, parts_loop, evidence.start) returned evidence.history
      and load_calendar_inputs(
        _, _, parts_loop, held, evidence.start,
      ) returned evidence.calendar_inputs
  }

  claim if succeeds { Recommendation.new returned result }

  now = Clock.now()
  start = period.start(now)
  held = stock.load(engineer.member, edit tx, parts_loop)
  history = load_history(engineer.member, edit tx, parts_loop, start)
  calendar_inputs = load_calendar_inputs(engineer, edit tx, parts_loop, held, start)
  Recommendation(parts_loop, held, Evidence { history, calendar_inputs, start, now }, what_if)
}

fn Recommendation.new(
  parts_loop: Loop,
  held: Stock,
  evidence: Evidence,
  what_if: Bins?,
) -> Recommendation {
  // It shows what was decided for the loop's bins in use and its spares.
  spec decided = advice.decide(evidence, held.in_use, parts_loop.settings.value.spare_bins)
  claim result.action == decided.advice.action and result.recommended_bins == decided.advice.bins
  claim result.kept_for_strays == decided.kept_for_strays
  claim result.bins_in_use == held.in_use and result.missing_bins == held.missing

  // Each run that's shown comes from one replay of the whole history, in working time if the loop
  // has a calendar.
  spec wall_trips = consumption.trips_to_replay(evidence.history, evidence.start, evidence.now)
  spec measured = evidence.calendar_inputs.map(it => {
    demand.measure(wall_trips, it.supply, it.calendar, evidence.start, evidence.now)
  })

  claim every run in result.replays {
    if measured is some(paced) {
      run == calendar_replay.run(paced.trips, run.bins)
    } else {
      run == WallClockReplay(wall_trips).run(run.bins)
    }
  }

  claim result.real_waiting_seconds == measured.map(it => it.real_waiting)
  claim result.emptied_off_hours == measured.map(it => it.emptied_off_hours)
  claim if what_if is some(bins) { result.replays.any(run => run.bins == bins) }
  claim result.bins_consumed == wall_trips.size
  claim result.finished_trips == evidence.history.count(bin => bin.delivered_at is not none)

  decision = advice.decide(evidence, held.in_use, parts_loop.settings.value.spare_bins)
  replayed = decision.replayed
  shown = numbers_to_show(held.in_use, decision.advice.bins, what_if)
  Recommendation {
    loop_id: parts_loop.id.value,
    action: decision.advice.action,
    bins_in_use: held.in_use,
    missing_bins: held.missing,
    recommended_bins: decision.advice.bins,
    kept_for_strays: decision.kept_for_strays,
    bins_consumed: replayed.trips().size,
    finished_trips: evidence.finished_trips(),
    real_waiting_seconds: replayed.demand()?.real_waiting,
    emptied_off_hours: replayed.demand()?.emptied_off_hours,
    replays: shown.map(bins => replayed.run(bins)),
  }
}

data OpenRefill is Row { card_code: Text, bin: Consumed }

// Open refills are matched with missing cards here, and not by a join. If Postgres expects a small
// loop, it runs that by looking through all of the cards for each trip.
fn load_history(member: Member, edit tx: Tx, parts_loop: Loop, start: Moment) -> List<Consumed> {
  missing_cards = tx.all<Card>("select * from {missing.in_loop(member, parts_loop.id.value)}")
  missing_by_code = Map.of(missing_cards, card => (card.code, card))
  consumed = refills.since(member, parts_loop, start).where("not is_first_fill")
  open = tx.all<OpenRefill>("select * from {consumed} where status = 'open'")
  var history = tx.all<Consumed>("""
    select emptied_at, delivered_at, canceled_at, was_overtaken, first_overtaken_at
    from {consumed} where status <> 'open'
    """)

  history.reserve_exact(open.size)  // Doubling a long history would use up the request's memory.
  for refill in open {
    history.push(match missing_by_code.get(refill.card_code) {
      some(card) => Consumed {
        ..refill.bin,
        is_missing: true,
        first_overtaken_at: card.first_overtaken_at,
      }
      none => refill.bin
    })
  }

  history
}

fn load_calendar_inputs(
  engineer: Engineer,
  edit tx: Tx,
  parts_loop: Loop,
  held: Stock,
  start: Moment,
) -> CalendarInputs? {
  claim if succeeds {
    (result is none) == (parts_loop.settings.value.calendar_id is none)
  }

  calendar = calendars.find(engineer, edit tx, try parts_loop.settings.value.calendar_id)
  member = engineer.member
  missing_at_line = missing.in_loop(member, parts_loop.id.value).where("stage = 'delivered'")

  // A card with no time of joining has no such arrival, and so was there from the start.
  arrivals = tx.all<Moment>("""
    select at from (
      select card_code as code, delivered_at as at from {refills.since(member, parts_loop, start)}
      union all
      select code, joined_full_at from {access.cards(member)} where loop_id = {parts_loop.id}
    ) arrival
    where at > {start} and (code, at) not in (select code, since from {missing_at_line})
    """)
  supply = Supply { arrivals, at_line: held.delivered.bins - held.delivered.missing }
  CalendarInputs { calendar: calendar.settings.value, supply }
}

// Returns the numbers of bins within two of today's or of the recommended one, and `what_if`.
fn numbers_to_show(in_use: Int, recommended: Int, what_if: Bins?) -> List<Bins> {
  claim if in_use > 0 { result.any(bins => bins == in_use) }
  claim if recommended > 0 { result.any(bins => bins == recommended) }
  claim if what_if is some(bins) { result.has(bins) }

  var numbers = List<Bins>()
  for offset in -2..3 {
    invariant if offset > 0 and in_use > 0 { numbers.any(bins => bins == in_use) }
    invariant if offset > 0 and recommended > 0 { numbers.any(bins => bins == recommended) }

    if Bins.of(in_use + offset) is some(bins) { numbers.push_unique(bins) }
    if Bins.of(recommended + offset) is some(bins) { numbers.push_unique(bins) }
  }

  if what_if is some(bins) { numbers.push_unique(bins) }
  numbers.sorted()
}
