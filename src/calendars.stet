// A calendar says when a line works, so that its loops can be replayed in working time.
import error
import format
import json { Json }
import sql { Row }
import server/db { Page, Tx }
import server/http { Created }
import server/row
import server/row_ids { Id }
import server/verbs { Verbs }
import ./access { Calendars, Engineer }
import ./inputs { Name, Paging }
import ./shifts { ClosedDates, Shifts, ZoneName }

pub fn add_routes(edit router: http.Router<Text>) {
  router.change("POST /factories/:factory/calendars", add_calendar)
  router.query("GET /factories/:factory/calendars", list_calendars)
  router.query("GET /factories/:factory/calendars/:id", find)
  router.change("PATCH /factories/:factory/calendars/:id", change_calendar)
}

// What an engineer says about a calendar.
pub data Settings is Json, Row {
  name: Name,
  time_zone: ZoneName,
  shifts: json.AsText<Shifts>,
  closed: ClosedDates = [],
}

pub data Calendar is Json, Row { id: Id<Calendars>, settings: format.Flat<Settings> }
pub Calendar is row_ids.Searchable { skip settings }

fn add_calendar(engineer: Engineer, edit tx: Tx, new: Settings) -> Created<Calendar> {
  Created(row.required(tx.execute_one<Calendar>("""
    insert into {access.calendars(engineer)} (name, time_zone, shifts, closed)
    values ({new.name}, {new.time_zone}, {new.shifts}, {new.closed}::text[]) returning *
    """)))
}

fn list_calendars(engineer: Engineer, edit tx: Tx, paging: Paging) -> Page<Calendar> {
  tx.page<Calendar>(access.calendars(engineer), "id", paging.page())
}

// Fails with 404 unless it's one of the engineer's factory's.
pub fn find(engineer: Engineer, edit tx: Tx, id: Int) -> Calendar {
  error.found(tx.find<Calendar>(access.calendars(engineer), id))
}

pub fn exists(engineer: Engineer, edit tx: Tx, id: Int) -> Bool {
  tx.one<Int>("select id from {access.calendars(engineer)} where id = {id}") is not none
}

fn change_calendar(
  engineer: Engineer,
  edit tx: Tx,
  id: Int,
  patch: http.Patch<Settings>,
) -> Calendar {
  before = find(engineer, edit tx, id)
  after = Calendar { id: before.id, settings: format.Flat(patch.applied_to(before.settings.value)) }
  tx.save(access.calendars(engineer), before, after)
  after
}
