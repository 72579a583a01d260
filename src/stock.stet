// A loop's stock, which is derived from where its active cards are.
import json { Json }
import sql { Row }
import server/db { Tx }
import server/http
import server/verbs { Verbs }
import ./access { Member }
import ./kanban { Stage }
import ./loops { Loop, PartsPerBin }
import ./missing

pub fn add_routes(edit router: http.Router<Text>) {
  router.query("GET /factories/:factory/loops/:id/stock", show_stock)
}

// `bins` includes the missing ones, and `parts` leaves them out.
pub data StageStock is Json { bins: Size, missing: Size, parts: Int }

pub data Stock is Json {
  bins: Size,
  missing: Size,
  emptied: StageStock,
  collected: StageStock,
  filled: StageStock,
  delivered: StageStock,
}

data Bin is Row { stage: Stage, is_missing: Bool }

fn show_stock(member: Member, edit tx: Tx, id: Int) -> Stock {
  load(member, edit tx, loops.find(member, edit tx, id))
}

pub fn load(member: Member, edit tx: Tx, parts_loop: Loop) -> Stock {
  claim if succeeds {
    tally(_, parts_loop.settings.value.parts_per_bin) returned result
  }

  lost = missing.missing_cards(member).where("loop_id = {parts_loop.id}")
  bins = tx.all<Bin>("""
    select stage, id in (select id from {lost}) as is_missing
    from {access.cards(member)} where loop_id = {parts_loop.id} and not is_retired
    """)
  tally(bins, parts_loop.settings.value.parts_per_bin)
}

spec fn is_stock_of(shown: StageStock, bins: [Bin], stage: Stage, parts_in_each: Int) -> Bool {
  shown.bins == bins.count(bin => bin.stage == stage)
    and shown.missing == bins.count(bin => bin.stage == stage and bin.is_missing)
    and shown.parts == parts_in_each * bins.count(bin => bin.stage == stage and not bin.is_missing)
}

fn tally(bins: [Bin], parts_per_bin: PartsPerBin) -> Stock {
  // Each bin is counted in exactly one stage, and an empty one has no parts.
  claim result.emptied.bins + result.collected.bins + result.filled.bins + result.delivered.bins
    == bins.size
  claim result.emptied.parts == 0 and result.collected.parts == 0

  // That stage is its own.
  claim is_stock_of(result.emptied, bins, :emptied, 0)
  claim is_stock_of(result.collected, bins, :collected, 0)
  claim is_stock_of(result.filled, bins, :filled, parts_per_bin)
  claim is_stock_of(result.delivered, bins, :delivered, parts_per_bin)

  // A recommendation takes the difference of the totals for the bins in use.
  claim result.bins == bins.size
  claim result.bins - result.missing == bins.count(bin => not bin.is_missing)

  Stock {
    bins: bins.size,
    missing: bins.count(bin => bin.is_missing),
    emptied: tally_stage(bins, :emptied, parts_per_bin),
    collected: tally_stage(bins, :collected, parts_per_bin),
    filled: tally_stage(bins, :filled, parts_per_bin),
    delivered: tally_stage(bins, :delivered, parts_per_bin),
  }
}

fn tally_stage(bins: [Bin], stage: Stage, parts_per_bin: PartsPerBin) -> StageStock {
  here = bins.count(bin => bin.stage == stage)
  lost = bins.count(bin => bin.stage == stage and bin.is_missing)
  parts = if stage.is_empty { 0 } else { (here - lost) * parts_per_bin }
  StageStock { bins: here, missing: lost, parts }
}
