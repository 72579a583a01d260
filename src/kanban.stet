// How one card goes around its loop. This module decides what a scan or a retirement does, and is
// the only one that can change a card's state.
import json { Json }
import sql { Row }

// A stage is named for the last thing that happened to the bin. They're in the order of one trip.
pub table Stage | is_empty: Bool {
  emptied       | true   // It's waiting to be collected.
  collected     | true   // The supplier has it.
  filled        | false  // It's on its way back.
  delivered     | false  // It's at the line.
}

pub Stage is Json
pub Stage is Row

// `at` is by the scanner's own clock, so a scan that's sent again has the same one.
pub data Scan { stage: Stage, at: Moment }

pub type Outcome =
  | ordered   // The card moved to `emptied`, which orders a refill.
  | moved     // The card moved on in its trip.
  | repeated  // The card has already had this scan, or this step on this trip.
  | stale     // The scan was made before the card's last move.

pub Outcome is Json
pub Outcome is Row

pub type Refusal = retired | out_of_order | not_empty

pub type State {
  pub readonly stage: Stage,
  pub readonly since: Moment,
  pub readonly is_retired: Bool,
}
  // A card is retired only when its bin is empty.
  claim if @is_retired { @stage is :emptied | :collected }

pub State is Json
pub State is Row

fn State.new(stage: Stage, since: Moment) -> State { State { stage, since, is_retired: false } }

// What a new scan means, or none if it's out of order. One missed scan within a trip is forgiven.
// But only a delivered bin can be emptied, or a second scan of an empty one could pass for that.
table meaning(current: Stage, scanned: Stage) -> Outcome? {
  :emptied   | :emptied               => :repeated
  :emptied   | :collected or :filled  => :moved
  :emptied   | :delivered             => none
  :collected | :emptied or :collected => :repeated
  :collected | :filled or :delivered  => :moved
  :filled    | :emptied               => none
  :filled    | :collected or :filled  => :repeated
  :filled    | :delivered             => :moved
  :delivered | :emptied               => :ordered
  :delivered | :collected or :filled  => none
  :delivered | :delivered             => :repeated
}

// Whether the scan is no newer than the card's last move. A scanner's clock may be coarse, so scans
// with the same time go by their order in a trip.
pub fn State.has_passed(self, scan: Scan) -> Bool {
  scan.at < @since or (scan.at == @since and Int(scan.stage) <= Int(@stage))
}

// The card hasn't gone back, so no scan that it had passed can count again.
pub spec fn State.follows(self, earlier: State) -> Bool {
  @since >= earlier.since
    and (not earlier.is_retired or self == earlier)
    and every scan: Scan { not earlier.has_passed(scan) or @has_passed(scan) }
}

// `is_listed` says whether the card's list of scans already has one with this stage and time.
pub fn State.apply(edit self, scan: Scan, is_listed: Bool) -> Outcome {
  // A refill is ordered exactly when a new scan empties a bin at the line, after it got there.
  claim (succeeds and result == :ordered)
    == (not is_listed
      and old @stage == :delivered
      and scan.stage == :emptied
      and scan.at > old @since)

  // The card goes to the stage that was scanned, or else nothing changes.
  claim if succeeds and result is :ordered | :moved {
    self == State.new(scan.stage, scan.at)
  } else {
    self == old self
  }

  // Only an order starts a new trip, and a retired card never moves.
  claim if succeeds and result == :moved { Int(@stage) > Int(old @stage) }
  claim if old @is_retired { self == old self }

  // No scan counts twice, whatever comes between its two sendings. Once it has moved the card it's
  // passed, it stays passed, and a scan that's passed does nothing.
  claim if self != old self { @has_passed(scan) }
  claim every earlier: Scan {
    if (old self).has_passed(earlier) { @has_passed(earlier) }
  }

  claim if (old self).has_passed(scan) { succeeds and result is :repeated | :stale }

  // A scan that's in the list does nothing and is never refused, whatever the clocks said.
  claim if is_listed {
    succeeds and result is :repeated | :stale and self == old self
  }

  if @has_passed(scan) {
    return if scan.stage == @stage and scan.at == @since { :repeated } else { :stale }
  }

  if is_listed { return :repeated }
  if @is_retired { fail Refusal.retired }
  outcome = meaning(@stage, scan.stage) else fail Refusal.out_of_order
  if outcome is :ordered | :moved { self = State.new(scan.stage, scan.at) }
  outcome
}

pub fn State.retire(edit self) {
  claim succeeds == (old @stage is :emptied | :collected)
  claim @is_retired == succeeds
  claim @stage == old @stage and @since == old @since

  if not @stage.is_empty { fail Refusal.not_empty }
  @is_retired = true
}
