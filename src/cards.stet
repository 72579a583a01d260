// A card identifies one bin, and belongs to one loop for life.
import error
import format
import json { Json }
import sql { Row }
import server/db { Page, Tx }
import server/http { Created }
import server/row_ids { Id }
import server/verbs { Verbs }
import ./access { Cards, Engineer, Member }
import ./inputs { Paging }
import ./kanban { Outcome, Refusal, Scan, Stage, State }
import ./loops { Loop }
import ./refills

pub fn add_routes(edit router: http.Router<Text>) {
  router.change("POST /factories/:factory/loops/:id/cards", add_card)
  router.query("GET /factories/:factory/cards", list_cards)
  router.query("GET /factories/:factory/cards/:code", find)
  router.change("POST /factories/:factory/cards/:code/retire", retire)
}

// What's printed on a card. It goes in a path as it is.
pub type Code = Text
  where 1 <= it.size <= 64 and it.bytes.all(c => is_code_byte(c)),
    "must be 1 to 64 letters, digits, hyphens or underscores"

fn is_code_byte(c: u8) -> Bool { c.is_letter() or c.is_digit() or c is '-' | '_' }

pub data Card is Row {
  id: Id<Cards>,
  code: Text,
  loop_id: Int,
  state: format.Flat<State>,
  overtaken: Int,  // How often others have passed it since it last moved or was found.
  first_overtaken_at: Moment? = none,  // The time of the first of those, if it was recorded.
}

pub Card is Json { skip first_overtaken_at }
pub Card is row_ids.Searchable

table FirstStage | stage: Stage {
  emptied        | :emptied
  delivered      | :delivered
}

data NewCard is Json { code: Code, stage: FirstStage, since: Moment? = none }

// A card joins on a full bin at the line, or on an empty one, whose first fill is ordered at once.
fn add_card(engineer: Engineer, edit tx: Tx, id: Int, new: NewCard) -> Created<Card> {
  home = loops.find(engineer.member, edit tx, id)
  card = insert(engineer, edit tx, home, new)
  if new.stage == :emptied {
    refills.order(engineer.member, edit tx, card, is_first_fill: true)
  }

  Created(card)
}

fn insert(engineer: Engineer, edit tx: Tx, home: Loop, new: NewCard) -> Card {
  since = new.since else Clock.now()
  inputs.check_time("since", since)
  joined_full_at = if new.stage == :delivered { some(since) } else { none }
  tx.execute_one<Card>("""
    insert into {access.editable_cards(engineer.member)}
      (loop_id, code, stage, since, joined_full_at)
    values ({home.id}, {new.code}, {new.stage.stage}, {since}, {joined_full_at})
    on conflict (factory_id, code) do nothing returning *
    """)
    else fail error.conflict("a card already has that code", code: "code_taken")
}

data Filter is http.Query { loop_id: Int? = none, stage: Stage? = none }

fn list_cards(member: Member, edit tx: Tx, filter: Filter, paging: Paging) -> Page<Card> {
  var rows = access.cards(member)
  if filter.loop_id is some(id) { rows = rows.where("loop_id = {id}") }
  if filter.stage is some(stage) { rows = rows.where("stage = {stage}") }
  tx.page<Card>(rows, "id", paging.page())
}

// Fails with 404 unless the member may see the card.
pub fn find(member: Member, edit tx: Tx, code: Code) -> Card {
  error.found(tx.one<Card>("select * from {access.cards(member)} where code = {code}"))
}

// The bin's refill is canceled with it. Retiring a card again changes nothing.
pub fn retire(engineer: Engineer, edit tx: Tx, code: Code) -> Card {
  // If it succeeds, the card was already retired, or has now been saved as that.
  claim if succeeds {
    result.state.value.is_retired and (find returned result or save returned result)
  }

  card = find(engineer.member, edit tx, code)
  var state = copy card.state.value
  if state.is_retired { return card }

  state.retire() catch refusal { fail refused(card, refusal) }
  refills.cancel(engineer.member, edit tx, card)
  save(engineer.member, edit tx, card, state)
}

// Returns what the scan did, and the card as it now is.
pub fn apply_scan(
  member: Member,
  edit tx: Tx,
  card: Card,
  scan: Scan,
  is_listed: Bool,
) -> (Outcome, Card) {
  // The rules judge the card as it was read, and what they make of it is saved.
  claim before State.apply(judged, _, _) { judged == card.state.value }
  claim if succeeds {
    any State.apply(made, _, _) returned outcome {
      last save(_, _, card, made) returned saved and result == (outcome, saved)
    }
  }

  var state = copy card.state.value
  outcome = state.apply(scan, is_listed) catch refusal { fail refused(card, refusal) }
  (outcome, save(member, edit tx, card, state))
}

// Saves the card's new state, and returns the card as it now is.
fn save(member: Member, edit tx: Tx, card: Card, state: State) -> Card {
  claim result.state.value == state
  claim if state != card.state.value { Tx.save called }

  if state == card.state.value { return card }
  changed = Card { ..copy card, state: format.Flat(state), overtaken: 0, first_overtaken_at: none }
  tx.save(access.editable_cards(member), card, changed)
  changed
}

fn refused(card: Card, refusal: Refusal) -> error.Error {
  stage = card.state.value.stage
  reason: error.Sentence = match refusal {
    :retired => "the card is retired"
    :out_of_order => "the bin was last scanned as {stage}, so scan the missed step first"
    :not_empty => "the bin was last scanned as {stage}, so it isn't empty"
  }

  error.conflict(reason, code: "{refusal}")
}
