// Recommends a number of bins for each loop to the production engineer, who decides.
import json { Json }
import server/db { Page, Tx }
import server/http
import server/owned
import server/verbs { Verbs }
import ./access { Engineer, Member }
import ./advice { Action, Advice, Consumed }
import ./inputs { Period }
import ./loops { Loop }
import ./missing
import ./refills
import ./replay { Bins, Replay, Run }
import ./stock { Stock }

pub fn add_routes(edit router: http.Router<Text>) {
  router.query("GET /factories/:factory/recommendations", list_recommendations)
  router.query("GET /factories/:factory/loops/:id/recommendation", show_recommendation)
}

type Recommendation is Json {
  loop_id: Int,
  action: Action,
  bins_in_use: Size,
  missing_bins: Size,
  recommended_bins: Int,
  kept_for_strays: Int,  // How many of those are only there because of the second count.
  bins_consumed: Size,
  finished_trips: Size,
  replays: List<Run>,
}
  // The action agrees with the numbers.
  claim (@action == :reduce) == (@recommended_bins < @bins_in_use)
  claim (@action == :increase) == (@recommended_bins > @bins_in_use)

  // Today's bins are replayed, and they wait exactly when more are recommended.
  claim if @bins_in_use > 0 {
    @replays.any(run => run.bins == @bins_in_use and (run.waits > 0) == (@action == :increase))
  }

  // A change comes with its replay, and none with that many bins or more leaves the line waiting.
  claim if @recommended_bins != @bins_in_use { @replays.any(run => run.bins == @recommended_bins) }
  claim @replays.all(run => run.bins < @recommended_bins or run.waits == 0)

// A page is short, since each of its loops is replayed.
fn list_recommendations(
  engineer: Engineer,
  edit tx: Tx,
  period: Period,
  paging: owned.Wanted<20>,
) -> Page<Recommendation> {
  page = tx.page<Loop>(access.loops(engineer.member), "id", paging.page())
  items = page.items.map(parts_loop => recommend(engineer.member, edit tx, parts_loop, period))
  Page { items, next: page.next }
}

// Another number of bins to replay.
data WhatIf is http.Query { bins: Bins? = none }

fn show_recommendation(
  engineer: Engineer,
  edit tx: Tx,
  id: Int,
  period: Period,
  what_if: WhatIf,
) -> Recommendation {
  parts_loop = loops.find(engineer.member, edit tx, id)
  recommend(engineer.member, edit tx, parts_loop, period, what_if.bins)
}

fn recommend(
  member: Member,
  edit tx: Tx,
  parts_loop: Loop,
  period: Period,
  what_if: Bins? = none,
) -> Recommendation {
  // It's drawn from this loop's stock, and from all of the history that was loaded for the period.
  claim before Recommendation.new(of, held, history, start, now, extra) {
    of == parts_loop
      and extra == what_if
      and start == now - period.days * 24h
      and Clock.now returned now
      and stock.load(_, _, parts_loop) returned held
      and load_history(_, _, parts_loop, start) returned history
  }

  claim if succeeds { Recommendation.new returned result }

  now = Clock.now()
  held = stock.load(member, edit tx, parts_loop)
  history = load_history(member, edit tx, parts_loop, period.start(now))
  Recommendation(parts_loop, held, history, period.start(now), now, what_if)
}

fn Recommendation.new(
  parts_loop: Loop,
  held: Stock,
  history: [Consumed],
  start: Moment,
  now: Moment,
  what_if: Bins?,
) -> Recommendation {
  // Each run that's shown comes from one replay of the whole history.
  spec replayed = Replay(advice.trips_to_replay(history, start, now))
  claim every run in result.replays { run == replayed.run(run.bins) }
  claim if what_if is some(bins) { result.replays.any(run => run.bins == bins) }
  claim result.bins_consumed == replayed.trips.size
  claim result.finished_trips == history.count(bin => bin.delivered_at is not none)
  claim result.bins_in_use == held.bins - held.missing and result.missing_bins == held.missing

  // So does the advice, except that a reduction is checked again, which can only keep more bins.
  spec spare = parts_loop.settings.value.spare_bins
  spec first = advice.advise(replayed, result.finished_trips, result.bins_in_use, spare)
  spec given = Advice { action: result.action, bins: result.recommended_bins }
  claim if first.action == :reduce {
    given == advice.check_reduction(history, start, now, result.bins_in_use, spare)
  } else {
    given == first
  }

  claim result.kept_for_strays == given.bins - first.bins and result.kept_for_strays >= 0

  // Even without its spares, a reduced loop has more bins than were really away at any one time,
  // counting each stray until it was first overtaken, and more than it's expecting now.
  spec kept = result.recommended_bins - spare
  claim if result.action == :reduce { replay.never_waits(replayed.trips, kept) }
  claim if result.action == :reduce {
    every at: Moment {
      if start <= at < now {
        history.count(bin => bin.was_away(at, :until_overtaken)) < kept
      }
    }
  }

  claim if result.action == :reduce and start < now {
    history.count(bin => bin.is_expected()) < kept
  }

  // A missing bin feeds nobody, so counting it could make a loop that's short look overstocked.
  bins_in_use = held.bins - held.missing
  finished_trips = history.count(bin => bin.delivered_at is not none)
  past = Replay(advice.trips_to_replay(history, start, now))
  spare_bins = parts_loop.settings.value.spare_bins
  unchecked = advice.advise(past, finished_trips, bins_in_use, spare_bins)
  advised = if unchecked.action == :reduce {
    advice.check_reduction(history, start, now, bins_in_use, spare_bins)
  } else {
    unchecked
  }

  Recommendation {
    loop_id: parts_loop.id.value,
    action: advised.action,
    bins_in_use,
    missing_bins: held.missing,
    recommended_bins: advised.bins,
    kept_for_strays: advised.bins - unchecked.bins,
    bins_consumed: past.trips.size,
    finished_trips,
    replays: numbers_to_show(bins_in_use, advised.bins, what_if).map(bins => past.run(bins)),
  }
}

fn load_history(member: Member, edit tx: Tx, parts_loop: Loop, start: Moment) -> List<Consumed> {
  lost = missing.missing_cards(member).where("loop_id = {parts_loop.id}")
  tx.all<Consumed>("""
    select emptied_at, delivered_at, canceled_at, was_overtaken or lost.id is not null as is_stray,
      coalesce(refill.first_overtaken_at, lost.first_overtaken_at) as first_overtaken_at
    from {refills.since(member, parts_loop, start)}
      left join {lost} lost on status = 'open' and lost.code = card_code
    where not is_first_fill
    """)
}

// Returns the numbers of bins within two of today's or of the recommended one, and `what_if`.
fn numbers_to_show(in_use: Int, recommended: Int, what_if: Bins?) -> List<Bins> {
  claim if in_use > 0 { result.any(bins => bins == in_use) }
  claim if recommended > 0 { result.any(bins => bins == recommended) }
  claim if what_if is some(bins) { result.has(bins) }

  var numbers = List<Bins>()
  for offset in -2..3 {
    invariant if offset > 0 and in_use > 0 { numbers.any(bins => bins == in_use) }
    invariant if offset > 0 and recommended > 0 { numbers.any(bins => bins == recommended) }

    if Bins.of(in_use + offset) is some(bins) { numbers.push_unique(bins) }
    if Bins.of(recommended + offset) is some(bins) { numbers.push_unique(bins) }
  }

  if what_if is some(bins) { numbers.push_unique(bins) }
  numbers.sorted()
}
