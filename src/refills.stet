// A refill is the order for one bin of parts, and the record of the trip that the bin then makes.
import json { Json }
import sql { Row }
import server/db { Page, Tx }
import server/http
import server/verbs { Verbs }
import ./access { Member, Refills }
import ./cards { Card }
import ./inputs { Paging }
import ./loops { Loop }

pub fn add_routes(edit router: http.Router<Text>) {
  router.query("GET /factories/:factory/refills", list_refills)
}

type Status = open | delivered | canceled
Status is Json
Status is Row

data Refill is Json, Row {
  id: Int,
  loop_id: Int,
  card_code: Text,
  status: Status,
  is_first_fill: Bool,  // It's for a new card, so no parts were consumed to order it.
  emptied_at: Moment,
  collected_at: Moment?,
  filled_at: Moment?,
  delivered_at: Moment?,
  canceled_at: Moment?,
}

data Filter is http.Query { loop_id: Int? = none, status: Status? = none }

fn list_refills(member: Member, edit tx: Tx, filter: Filter, paging: Paging) -> Page<Refill> {
  var rows = access.refills(member)
  if filter.loop_id is some(id) { rows = rows.where("loop_id = {id}") }
  if filter.status is some(status) { rows = rows.where("status = {status}") }
  tx.page<Refill>(rows, "id", paging.page())
}

// Returns the loop's refills that have been open at any time after `start`.
pub fn since(member: Member, parts_loop: Loop, start: Moment) -> sql.Rows<Refills> {
  access.refills_in_loop(member, parts_loop.id.value)
    .where("coalesce(delivered_at, canceled_at, 'infinity') > {start}")
}

// Orders a refill for a card that has just reached `emptied`.
pub fn order(member: Member, edit tx: Tx, card: Card, is_first_fill: Bool = false) {
  tx.execute("""
    insert into {access.refills(member)} (loop_id, card_code, is_first_fill, emptied_at)
    values ({card.loop_id}, {card.code}, {is_first_fill}, {card.state.value.since})
    """)
}

// Notes on the card's open refill when the bin reached the stage that it's now in.
pub fn record_step(member: Member, edit tx: Tx, card: Card) {
  state = card.state.value
  step: sql.Assign<Refills> = match state.stage {
    :emptied => panic("emptying a bin orders a refill, and isn't a step of one")
    :collected => "collected_at = {state.since}"
    :filled => "filled_at = {state.since}"
    :delivered => "delivered_at = {state.since}"
  }

  tx.must_change("update {open_refill(member, card)} set {step}")
}

// A scanner's clock may be ahead of ours, and a report could miss a refill that ends too early.
pub fn cancel(member: Member, edit tx: Tx, card: Card) {
  tx.must_change("""
    update {open_refill(member, card)}
    set canceled_at = greatest(now(), emptied_at, {card.first_overtaken_at}),
      was_overtaken = {card.overtaken > 0}, first_overtaken_at = {card.first_overtaken_at}
    """)
}

// It has one row from when a card joins as `emptied` until its bin is first delivered.
pub fn open_first_fill(member: Member, card: Card) -> sql.Rows<Refills> {
  open_refill(member, card).read_only().where("is_first_fill")
}

fn open_refill(member: Member, card: Card) -> sql.Writable<Refills> {
  access.refills(member).where("card_code = {card.code} and status = 'open'")
}
