// An engineer carries out a reduction in one call, which chooses the cards and retires them.
import error
import json { Json }
import server/db { Db, Tx }
import server/http
import server/row_ids
import server/verbs { Verbs }
import ./access { Engineer, Member }
import ./cards { Card }
import ./loops { Loop }
import ./replay { Bins }
import ./stock

pub fn add_routes(edit router: http.Router<Text>) {
  router.change("POST /factories/:factory/loops/:id/reduce", reduce)
}

data Target is Json { bins: Bins }
data Reduced is Json { retired: List<Text>, bins_in_use: Size }

// Cards are never deleted, so a retry may always be shown their codes.
Reduced is row_ids.Searchable { skip retired }

// A factory's writes take turns, so nothing can come between counting the bins and retiring them.
fn reduce(engineer: Engineer, edit tx: Tx, id: Int, body: http.Later<Target>) -> Reduced {
  // The reply names the cards that were chosen from this loop's, for the number that was sent.
  claim if succeeds {
    last read_bins returned asked
      and last loops.find(_, _, id) returned found
      and last load_in_use(_, _, found) returned loaded
      and last choose(loaded, asked) returned chosen
      and result.retired == chosen.map(card => card.code)
      and result.bins_in_use == loaded.size - result.retired.size
  }

  // A retry gets the first reply only if that's within 1 MiB. Each code has two quotes and a comma,
  // and the rest is under 100 bytes.
  claim if succeeds { result.retired.sum(code => code.size + 3) + 100 <= 1 << 20 }

  // It retires exactly the cards that it names, and writes nothing else.
  claim if succeeds {
    every code in result.retired { cards.retire(_, _, code) returned _ }
  }

  claim if succeeds {
    every cards.retire(_, _, code) returned _ { result.retired.has(code) }
  }

  claim never uses Db.write except [cards.retire]

  bins = read_bins(body)
  parts_loop = loops.find(engineer.member, edit tx, id)
  in_use = load_in_use(engineer.member, edit tx, parts_loop)
  taken = choose(in_use, bins)
  for index, card in taken {
    invariant every done in taken[..index] { done.code.size <= 64 }
    invariant every cards.retire(_, _, code) returned _ { taken.map(it => it.code).has(code) }

    _ = cards.retire(engineer, edit tx, card.code)
  }

  Reduced { retired: taken.map(card => card.code), bins_in_use: in_use.size - taken.size }
}

// A body that's empty, or isn't an object, has no `bins` either, so its 400 names that field too.
fn read_bins(body: http.Later<Target>) -> Bins {
  claim if succeeds {
    last http.Later<Target>.read returned sent and result == sent.bins
  }

  target = body.read() catch e {
    fail if e.status == 400 and error.field_of(e) == "" { error.with_field(e, "bins") } else { e }
  }

  target.bins
}

fn load_in_use(member: Member, edit tx: Tx, parts_loop: Loop) -> List<Card> {
  tx.all<Card>("select * from {stock.active_cards(member, parts_loop)} where is_in_use")
}

// This keeps a reply small enough to be kept for a retry.
const max_retired = 1000

// Returns the cards to retire, starting with the likeliest to be lost, and then those that the
// supplier has done least for. Only an empty bin's card can be retired, so there may be too few to
// get down to `bins`.
fn choose(in_use: [Card], bins: Bins) -> List<Card> {
  // The line is never left with fewer bins than were asked for, and loses none that has parts.
  claim result.is_empty() or in_use.size - result.size >= bins
  claim every card in result { is_empty(card) }

  // It takes all of the extra bins, all of the empty ones or 1,000, whichever is fewest, and none
  // twice.
  spec extra = max(in_use.size - bins, 0)
  claim result.size == min(min(extra, in_use.count(card => is_empty(card))), 1000)
  claim every card: Card {
    result.count(it => it == card) <= in_use.count(it => it == card)
  }

  // The line isn't left with an empty bin that's likelier to be lost than one that's taken.
  claim every left in in_use {
    if is_empty(left) and not result.has(left) {
      every card in result { left.overtaken <= card.overtaken }
    }
  }

  // They're in order, and no empty bin that's left should have gone before one that's taken.
  claim every i in 1..result.size { not goes_before(result[i], result[i - 1]) }
  claim every left in in_use {
    if is_empty(left) and not result.has(left) {
      every card in result { not goes_before(left, card) }
    }
  }

  if in_use.size <= bins { return [] }

  // They're sorted here, since the database's order of codes depends on its locale.
  var empties = in_use.filter(card => card.state.value.stage.is_empty)
  empties.sort_by(card => {
    state = card.state.value
    (-card.overtaken, Int(state.stage), -state.since.micros(), card.code[..])
  })

  empties.truncate(min(in_use.size - bins, max_retired))
  empties
}

spec fn is_empty(card: Card) -> Bool { card.state.value.stage is :emptied | :collected }

// The order of two empty bins.
spec fn goes_before(card: Card, other: Card) -> Bool {
  if card.overtaken != other.overtaken { return card.overtaken > other.overtaken }
  (ours, theirs) = (card.state.value, other.state.value)
  if ours.stage != theirs.stage { return ours.stage == :emptied }
  if ours.since != theirs.since { ours.since > theirs.since } else { card.code < other.code }
}
