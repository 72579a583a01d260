// A loop's stock, which is derived from where its active cards are.
import json { Json }
import sql { Row }
import server/db { Tx }
import server/http
import server/verbs { Verbs }
import ./access { Member }
import ./cards { Card }
import ./kanban { Stage }
import ./loops { Loop, PartsPerBin }
import ./missing

pub fn add_routes(edit router: http.Router<Text>) {
  router.query("GET /factories/:factory/loops/:id/stock", show_stock)
}

// `bins` includes the missing ones, and `parts` leaves them out.
pub data StageStock is Json { bins: Size, missing: Size, parts: Int }

pub data Stock {
  bins: Size,
  missing: Size,
  in_use: Size = 0,  // A recommendation shows this, but the stock's own reply doesn't.
  emptied: StageStock,
  collected: StageStock,
  filled: StageStock,
  delivered: StageStock,
}

pub Stock is Json { skip in_use }

data Bin is Row { stage: Stage, is_in_use: Bool }

fn show_stock(member: Member, edit tx: Tx, id: Int) -> Stock {
  load(member, edit tx, loops.find(member, edit tx, id))
}

pub fn load(member: Member, edit tx: Tx, parts_loop: Loop) -> Stock {
  claim if succeeds {
    tally(_, parts_loop.settings.value.parts_per_bin) returned result
  }

  bins = tx.all<Bin>("select stage, is_in_use from {active_cards(member, parts_loop)}")
  tally(bins, parts_loop.settings.value.parts_per_bin)
}

pub data ActiveCard is Row { card: Card, is_in_use: Bool }

// An active card is in use unless it's missing. A missing bin feeds nobody, so counting it could
// make a loop that's short look overstocked.
pub fn active_cards(member: Member, parts_loop: Loop) -> sql.Rows<ActiveCard> {
  """
    select *, id not in (select id from {missing.in_loop(member, parts_loop.id.value)}) as is_in_use
    from {access.cards(member)} where loop_id = {parts_loop.id} and not is_retired
    """
}

spec fn is_stock_of(shown: StageStock, bins: [Bin], stage: Stage, parts_in_each: Int) -> Bool {
  shown.bins == bins.count(bin => bin.stage == stage)
    and shown.missing == bins.count(bin => bin.stage == stage and not bin.is_in_use)
    and shown.parts == parts_in_each * bins.count(bin => bin.stage == stage and bin.is_in_use)
}

fn tally(bins: [Bin], parts_per_bin: PartsPerBin) -> Stock {
  // Each bin is counted in exactly one stage, and an empty one has no parts.
  claim result.emptied.bins + result.collected.bins + result.filled.bins + result.delivered.bins
    == bins.size
  claim result.emptied.parts == 0 and result.collected.parts == 0

  // That stage is its own.
  claim is_stock_of(result.emptied, bins, :emptied, 0)
  claim is_stock_of(result.collected, bins, :collected, 0)
  claim is_stock_of(result.filled, bins, :filled, parts_per_bin)
  claim is_stock_of(result.delivered, bins, :delivered, parts_per_bin)

  // Each is either in use or missing.
  claim result.bins == bins.size and result.in_use + result.missing == bins.size
  claim result.in_use == bins.count(bin => bin.is_in_use)

  Stock {
    bins: bins.size,
    missing: bins.count(bin => not bin.is_in_use),
    in_use: bins.count(bin => bin.is_in_use),
    emptied: tally_stage(bins, :emptied, parts_per_bin),
    collected: tally_stage(bins, :collected, parts_per_bin),
    filled: tally_stage(bins, :filled, parts_per_bin),
    delivered: tally_stage(bins, :delivered, parts_per_bin),
  }
}

fn tally_stage(bins: [Bin], stage: Stage, parts_per_bin: PartsPerBin) -> StageStock {
  here = bins.count(bin => bin.stage == stage)
  in_use = bins.count(bin => bin.stage == stage and bin.is_in_use)
  parts = if stage.is_empty { 0 } else { in_use * parts_per_bin }
  StageStock { bins: here, missing: here - in_use, parts }
}
