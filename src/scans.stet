// Operators and suppliers scan a card at each step of its bin's trip.
import json { Json }
import sql { Row }
import server/db { Page, Tx }
import server/http
import server/verbs { Verbs }
import ./access { Member }
import ./cards { Card, Code }
import ./inputs { Paging }
import ./kanban { Outcome, Scan, Stage }
import ./missing
import ./refills

pub fn add_routes(edit router: http.Router<Text>) {
  router.change("POST /factories/:factory/cards/:code/scans", scan_card)
  router.query("GET /factories/:factory/cards/:code/scans", list_scans)
}

// The time is required, since it's all that tells a late retry from the bin's next trip.
data NewScan is Json { stage: Stage, scanned_at: Moment }
data Scanned is Json { outcome: Outcome, card: Card }

fn scan_card(member: Member, edit tx: Tx, code: Code, new: NewScan) -> Scanned {
  // A scan orders one refill at most, and only if the card's rules say so.
  claim before refills.order(_, _, _, _) { kanban.State.apply returned :ordered }
  claim refills.order.calls.size <= 1

  // It's judged by the scanner's time and not by ours, and an order that's reported has been made.
  claim before kanban.State.apply(_, judged, _) {
    judged == Scan { stage: new.stage, at: new.scanned_at }
  }

  claim if succeeds { (result.outcome == :ordered) == (refills.order returned _) }

  // No scan is dropped. It's applied to the card that it names, and the reply says what it did.
  claim if succeeds {
    last cards.find(_, _, code) returned found
      and last cards.apply_scan(_, _, found, _, _) returned applied
      and applied == (result.outcome, result.card)
  }

  before = cards.find(member, edit tx, code)
  member.check_may_scan(new.stage)
  inputs.check_time("scanned_at", new.scanned_at)

  scan = Scan { stage: new.stage, at: new.scanned_at }
  was_listed = is_listed(member, edit tx, before, scan)
  (outcome, card) = cards.apply_scan(member, edit tx, before, scan, was_listed)

  // This goes by the refill as the scan found it, so it comes before a delivery closes that.
  if outcome is :ordered | :moved { missing.record_move(member, edit tx, before, scan) }
  match outcome {
    :ordered => refills.order(member, edit tx, card)
    :moved => refills.record_step(member, edit tx, card)
    :repeated | :stale => {}
  }

  tx.execute("""
    insert into {access.scans(member).under_parent(card.id)} (account_id, stage, scanned_at, outcome)
    values ({member.id}, {scan.stage}, {scan.at}, {outcome})
    """)
  Scanned { outcome, card }
}

// Whether the card's list has a scan with this stage and time, from any account.
pub fn is_listed(member: Member, edit tx: Tx, card: Card, scan: Scan) -> Bool {
  earlier = tx.one<Int>("""
    select id from {access.scans(member).under_parent(card.id)}
    where scanned_at = {scan.at} and stage = {scan.stage} limit 1
    """)
  earlier is not none
}

data LoggedScan is Json, Row {
  id: Int,
  account_id: Int,
  stage: Stage,
  scanned_at: Moment,
  received_at: Moment,
  outcome: Outcome,
}

// The newest comes first, so whoever is looking for a bin sees who had it last.
fn list_scans(member: Member, edit tx: Tx, code: Code, paging: Paging) -> Page<LoggedScan> {
  card = cards.find(member, edit tx, code)
  tx.page<LoggedScan>(access.scans(member).under_parent(card.id), "id desc", paging.page())
}
