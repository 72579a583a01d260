// The database keeps these rules itself, so they're tried with writes that no route makes.
import keys { KeyChecks }
import sql
import server/db
import server/scenarios
import server/test_db
import ./main as service
import ./scene { TestLoop, add_factory, hour, minute, staff_factory, test_keys, with_server }

with scenarios, Keys, KeyChecks = test_keys()

fn is_refused_by(rule: Str, write: sql.Statement, then: sql.Statement? = none) -> Bool {
  with db.Pool = db.new_pool(), db.Db = test_db.of_scene() {
    db.transaction(tx => {
      tx.execute(write)
      if then is some(second) { tx.execute(second) }
    }) catch e {
      return e.operator_message().contains(rule)
    }
  }

  false
}

test "the database refuses a write that breaks a rule" {
  with_server(() => {
    bolts = add_factory().add_loop()
    _ = bolts.add_card("full")
    for code in ["empty", "retired"] { _ = bolts.add_card(code, "emptied") }
    _ = bolts.factory.retire("retired")

    expect is_refused_by("card_stage_check", "update card set stage = 'lost' where code = 'empty'")
    expect is_refused_by("retired_empty", "update card set is_retired = true where code = 'full'")
    expect is_refused_by(
      "retirement_is_final",
      "update card set stage = 'collected' where is_retired",
    )
    expect is_refused_by(
      "bin_away_has_refill",
      "update card set stage = 'emptied' where code = 'full'",
    )
    expect is_refused_by("bin_away_has_refill", "update refill set canceled_at = now()")
    expect is_refused_by(
      "one_open_refill",
      """
        insert into refill (factory_id, loop_id, card_code, is_first_fill, emptied_at)
        select factory_id, loop_id, code, false, now() from card where code = 'empty'
        """,
    )
  })
}

test "the database lets a card move on in its trip or begin another, and never go back" {
  with_server(() => {
    bolts = add_factory().add_loop()
    stages = ["emptied", "collected", "filled", "delivered"]
    _ = bolts.add_card("A")
    for from, current in stages {
      expect bolts.factory.scan("A", current, 10).text_at("card.stage") == current
      for to, stage in stages {
        for at in [9, 10, 11] {
          is_forward = (to > from and at >= 10) or (from == 3 and to == 0 and at > 10)
          if is_forward or (to == from and at == 10) { continue }

          // The refill has to agree with the stage, or bin_away_has_refill would refuse it first.
          delivered_at = if stage == "delivered" { some(minute(10)) } else { none }
          expect is_refused_by(
            "card_moves_forward",
            "update card set stage = {stage}, since = {minute(at)}",
            then: "update refill set delivered_at = {delivered_at}",
          )
        }
      }
    }
  })
}

test "the database refuses to retire a full bin by calling it empty" {
  with_server(() => {
    _ = add_factory().add_loop().add_card("A")
    expect is_refused_by(
      "card_moves_forward",
      "update card set stage = 'emptied', since = now(), is_retired = true",
    )
  })
}

test "the database keeps one refill for each emptying, in its card's loop and with its real times" {
  with_server(() => {
    factory = add_factory()
    (bolts, nuts) = (factory.add_loop("bolts"), factory.add_loop("nuts"))
    _ = bolts.add_card("A")
    factory.trip("A", 10, 30)
    expect is_refused_by("one_refill_per_emptying", refill(bolts.id, 10))
    expect is_refused_by("refill_history_is_final", "update refill set delivered_at = collected_at")

    empty: sql.Statement = "update card set stage = 'emptied', since = {minute(50)}"
    expect is_refused_by("refill_matches_card", empty, then: refill(nuts.id, 50))
    expect is_refused_by("refill_matches_card", empty, then: refill(bolts.id, 51))

    expect factory.scan("A", "emptied", 50).text_at("outcome") == "ordered"
    expect is_refused_by(
      "refill_history_is_final",
      "update refill set emptied_at = now() where status = 'open'",
    )
    expect is_refused_by(
      "refill_history_is_final",
      "update refill set loop_id = {nuts.id} where status = 'open'",
    )
    expect is_refused_by(
      "refill_history_is_final",
      "update refill set is_first_fill = true where status = 'open'",
    )
  })
}

fn refill(loop_id: Int, emptied_at: Int) -> sql.Statement {
  """
    insert into refill (factory_id, loop_id, card_code, is_first_fill, emptied_at)
    select factory_id, {loop_id}, code, false, {minute(emptied_at)} from card
    """
}

// ## Upgrades
// These tests start from the migrations that an older version had, and the server runs the rest.

// The last of these is add_spare_bins, so ids are still serial.
fn before_ids_were_times() -> [db.Step] { Migrations.steps[..13] }

// The last is note_overtaking_at_cancel, so there's no first_overtaken_at yet.
fn before_first_overtakings() -> [db.Step] { Migrations.steps[..24] }

// The last is note_first_overtaking, so there are no calendars yet, and no joined_full_at.
fn before_joinings() -> [db.Step] { Migrations.steps[..26] }

test "rows from before ids were times keep their ids, and are listed before new ones" {
  old_rows: Sql = """
    insert into factory (name) values ('North');
    insert into parts_loop (factory_id, part, station, parts_per_bin) values (1, 'M8', 'Press', 50);
    with added as (
      insert into card (factory_id, loop_id, code, stage, since)
      values (1, 1, 'old', 'collected', '2027-01-02Z'))
    insert into refill (factory_id, loop_id, card_code, is_first_fill, emptied_at, collected_at)
    values (1, 1, 'old', false, '2027-01-01Z', '2027-01-02Z')
    """
  test_db.run(service.main, before_ids_were_times(), inserts: [old_rows], () => {
    factory = staff_factory(1, "North")
    expect factory.scan("old", "delivered", 10).int_at("card.id") == 1
    expect factory.add_loop().add_card("new", "emptied").int_at("id") > minute(0).micros()
    expect factory.scan("old", "emptied", 20).text_at("outcome") == "ordered"
    expect factory.cards("") == ["old", "new"] and factory.refilled("") == ["old", "new", "old"]

    next = factory.get("refills?limit=2").text_at("next")
    expect factory.refilled("after={next}") == ["old"]
  })
}

test "a stray that was first overtaken before such times were kept takes the median time" {
  old_rows: Sql = """
    insert into factory (name) values ('North');
    insert into parts_loop (factory_id, part, station, parts_per_bin) values (1, 'M8', 'Press', 50);
    with added as (
      insert into card (factory_id, loop_id, code, stage, since, overtaken)
      values (1, 1, 'old', 'emptied', '2027-02-01Z', 1))
    insert into refill (factory_id, loop_id, card_code, is_first_fill, emptied_at)
    values (1, 1, 'old', false, '2027-02-01Z')
    """
  test_db.run(service.main, before_first_overtakings(), inserts: [old_rows], () => {
    factory = staff_factory(1, "North")
    bolts = TestLoop { factory, id: 1, path: "{factory.path}/loops/1" }
    for i in 0..5 { _ = bolts.add_card("bin{i}") }

    // These overtake it too, but none of them was the first to.
    for i in 0..10 { factory.trip("bin{i % 5}", (i + 1) * hour, 30) }
    expect factory.get("missing").text_at("items.0.code") == "old"
    if each(false, true) { _ = factory.retire("old") }
    reply = bolts.recommendation()
    expect reply.int_at("recommended_bins") == 3 and reply.int_at("kept_for_strays") == 0
  })
}

// `unmoved` joined at 13:00. The others were emptied at 10:00 and 11:00, and came back at 15:00.
const cards_without_joinings: Sql = """
  insert into factory (name) values ('North');
  insert into parts_loop (factory_id, part, station, parts_per_bin) values (1, 'M8', 'Press', 50);
  with added as (
    insert into card (factory_id, loop_id, code, stage, since)
    values (1, 1, 'unmoved', 'delivered', '2027-02-22 13:00Z'),
      (1, 1, 'A', 'emptied', '2027-02-22 10:00Z'), (1, 1, 'B', 'emptied', '2027-02-22 11:00Z')
    returning *)
  insert into refill (factory_id, loop_id, card_code, is_first_fill, emptied_at)
  select 1, 1, code, false, since from added where stage = 'emptied';
  with delivered as (update refill set delivered_at = '2027-02-22 15:00Z')
  update card set stage = 'delivered', since = '2027-02-22 15:00Z' where stage = 'emptied'
  """

test "a card keeps the time when it joined on a full bin, and so does an old one that hadn't moved" {
  test_db.run(service.main, before_joinings(), inserts: [cards_without_joinings], () => {
    factory = staff_factory(1, "North")
    nuts = factory.add_loop("nuts")
    _ = nuts.add_card("full", since: hour)
    _ = nuts.add_card("empty", "emptied")
    for code in ["unmoved", "full"] { factory.trip(code, 1000, 30) }
    expect test_db.rows("""
      select code, to_char(joined_full_at at time zone 'UTC', 'HH24:MI') from card
      where joined_full_at is not null order by id
      """)
      == [["unmoved", "13:00"], ["full", "10:00"]]
  })
}

test "an old card was at the line from the period's start, unless its joining is still known" {
  test_db.run(service.main, before_joinings(), inserts: [cards_without_joinings], () => {
    factory = staff_factory(1, "North")
    bolts = TestLoop { factory, id: 1, path: "{factory.path}/loops/1" }
    _ = bolts.set("calendar_id", factory.add_calendar())
    if each(false, true) { factory.trip("unmoved", 1000, 30) }

    // The line had no bin from 11:00 to 13:00.
    expect bolts.recommendation().int_at("real_waiting_seconds") == 7200
  })
}
