// The database keeps these rules itself, so they're tried with writes that no route makes.
import keys { KeyChecks }
import sql
import server/db
import server/scenarios
import server/test_db
import ./scene { add_factory, test_keys, with_server }

with scenarios, Keys, KeyChecks = test_keys()

fn is_refused_by(rule: Str, write: sql.Statement) -> Bool {
  with db.Pool = db.new_pool(), db.Db = test_db.of_scene() {
    db.transaction(tx => tx.execute(write)) catch e { return e.operator_message().contains(rule) }
  }

  false
}

test "the database refuses a write that breaks a rule" {
  with_server(() => {
    bolts = add_factory().add_loop()
    _ = bolts.add_card("full")
    for code in ["empty", "retired"] { _ = bolts.add_card(code, "emptied") }
    _ = bolts.factory.retire("retired")

    expect is_refused_by("card_stage_check", "update card set stage = 'lost' where code = 'empty'")
    expect is_refused_by("retired_empty", "update card set is_retired = true where code = 'full'")
    expect is_refused_by(
      "retirement_is_final",
      "update card set stage = 'collected' where is_retired",
    )
    expect is_refused_by(
      "bin_away_has_refill",
      "update card set stage = 'emptied' where code = 'full'",
    )
    expect is_refused_by("bin_away_has_refill", "update refill set canceled_at = now()")
    expect is_refused_by(
      "one_open_refill",
      """
        insert into refill (factory_id, loop_id, card_code, is_first_fill, emptied_at)
        select factory_id, loop_id, code, false, now() from card where code = 'empty'
        """,
    )
  })
}
