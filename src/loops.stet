// A loop carries one part, in bins of one size, between a supplier and a station on the line.
import error
import format
import json { Json }
import sql { Row }
import server/db { Page, Tx }
import server/http { Created }
import server/row
import server/row_ids { Id }
import server/verbs { Verbs }
import ./access { Engineer, Loops, Member }
import ./calendars
import ./inputs { Name, Paging }

pub fn add_routes(edit router: http.Router<Text>) {
  router.change("POST /factories/:factory/loops", add_loop)
  router.query("GET /factories/:factory/loops", list_loops)
  router.query("GET /factories/:factory/loops/:id", find)
  router.change("PATCH /factories/:factory/loops/:id", change_loop)
}

pub type PartsPerBin = Int where 1 <= it <= 1_000_000_000
pub type Overtakings = Int where it >= 1
pub type BatchSeconds = Int where 0 <= it <= 86_400
pub type SpareBins = Int where 0 <= it <= 1_000_000

// What an engineer says about a loop.
pub data Settings is Json, Row {
  part: Name,
  station: Name,
  parts_per_bin: PartsPerBin,
  supplier_id: Int? = none,  // With no supplier, the factory's own people refill the bins.
  missing_after: Overtakings = 3,
  batch_seconds: BatchSeconds = 300,  // Bins that reach a stage this close together have no order.
  spare_bins: SpareBins = 1,  // A recommendation adds these to the fewest that would have done.
  calendar_id: Int? = none,  // With no calendar, it's replayed by the wall clock.
}

pub data Loop is Json, Row { id: Id<Loops>, settings: format.Flat<Settings> }
pub Loop is row_ids.Searchable { skip settings }

fn add_loop(engineer: Engineer, edit tx: Tx, new: Settings) -> Created<Loop> {
  check_ids(engineer, edit tx, new)
  rows = access.editable_loops(engineer)
  tx.insert(rows, new)
  Created(
    row.required(
      tx.one<Loop>("select * from {rows} where part = {new.part} and station = {new.station}")
    )
  )
}

fn check_ids(engineer: Engineer, edit tx: Tx, settings: Settings) {
  if settings.supplier_id is some(id) and not access.is_supplier(engineer, edit tx, id) {
    fail error.with_field(error.bad_request("isn't one of this factory's suppliers"), "supplier_id")
  }

  if settings.calendar_id is some(id) and not calendars.exists(engineer, edit tx, id) {
    fail error.with_field(error.bad_request("isn't one of this factory's calendars"), "calendar_id")
  }
}

fn list_loops(member: Member, edit tx: Tx, paging: Paging) -> Page<Loop> {
  tx.page<Loop>(access.loops(member), "id", paging.page())
}

// Fails with 404 unless the member may see the loop.
pub fn find(member: Member, edit tx: Tx, id: Int) -> Loop {
  error.found(tx.find<Loop>(access.loops(member), id))
}

fn change_loop(engineer: Engineer, edit tx: Tx, id: Int, patch: http.Patch<Settings>) -> Loop {
  before = find(engineer.member, edit tx, id)
  settings = patch.applied_to(before.settings.value)
  check_ids(engineer, edit tx, settings)
  after = Loop { id: before.id, settings: format.Flat(settings) }
  tx.save(access.editable_loops(engineer), before, after)
  after
}
