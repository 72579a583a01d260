// Bins pass through each stage roughly in the order that they reached it. So a card that others
// keep overtaking has probably gone missing. Unlike a time limit, that raises no alarm when the
// whole loop stands still for a holiday.
import sql
import server/db { Page, Tx }
import server/http
import server/verbs { Verbs }
import ./access { Cards, Member }
import ./cards { Card, Code }
import ./inputs { Paging }
import ./kanban { Scan, Stage }
import ./loops
import ./refills

pub fn add_routes(edit router: http.Router<Text>) {
  router.query("GET /factories/:factory/missing", list_missing)
  router.change("POST /factories/:factory/cards/:code/found", mark_found)
}

// Returns the stages that a move leaves behind: the one that it's from, and any that it skips.
fn stages_left(from: Stage, to: Stage) -> List<Stage> {
  Stage.all.filter(stage => stage == from or Int(from) < Int(stage) < Int(to))
}

expect stages_left(:emptied, :collected) == [:emptied]
expect stages_left(:collected, :delivered) == [:collected, :filled]
expect stages_left(:delivered, :emptied) == [:delivered]

// Counts a move against each card that was ahead of the one that moved, and is now behind it.
// `mover` is that card as it was before the move. On its first fill it overtakes nothing, since the
// supplier may fill a bin from its own stock.
pub fn record_move(member: Member, edit tx: Tx, mover: Card, scan: Scan) {
  from = mover.state.value
  batch = loops.find(member, edit tx, mover.loop_id).settings.value.batch_seconds * 1s
  tx.execute("""
    update {access.editable_cards(member)} set overtaken = overtaken + 1,
      first_overtaken_at = case when overtaken = 0 then {scan.at} else first_overtaken_at end
    where loop_id = {mover.loop_id} and not is_retired
      and stage = any({stages_left(from.stage, scan.stage)}) and since < {from.since - batch}
      and not exists (select 1 from {refills.open_first_fill(member, mover)})
    """)
}

fn missing_cards(member: Member) -> sql.Rows<Cards> {
  access.cards(member).where("""
    not is_retired and overtaken >=
      (select missing_after from {access.loops(member)} where parts_loop.id = card.loop_id)
    """)
}

// Returns one loop's missing cards.
pub fn in_loop(member: Member, loop_id: Int) -> sql.Rows<Cards> {
  missing_cards(member).where("loop_id = {loop_id}")
}

data Filter is http.Query { loop_id: Int? = none }

fn list_missing(member: Member, edit tx: Tx, filter: Filter, paging: Paging) -> Page<Card> {
  rows = if filter.loop_id is some(id) { in_loop(member, id) } else { missing_cards(member) }
  tx.page<Card>(rows, "id", paging.page())
}

// Someone has seen the bin in the stage that its card says, so its count starts again.
fn mark_found(member: Member, edit tx: Tx, code: Code) -> Card {
  card = cards.find(member, edit tx, code)
  found = Card { ..copy card, overtaken: 0, first_overtaken_at: none }
  tx.save(access.editable_cards(member), card, found)
  found
}
