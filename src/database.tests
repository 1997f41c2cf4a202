// No route should send these statements. They show that the database would refuse one that did.
import sql
import server/scenarios
import server/test_db
import ./scenes { add_company, with_server }

with scenarios

// Returns whether the database refused the statement, in the name of this rule or constraint.
fn is_refused(statement: Sql, rule: Str) -> Bool {
  with db.Pool = db.new_pool(), db.Db = test_db.of_scene() {
    _ = db.execute(db.unchecked(statement)) catch e { return e.operator_message().contains(rule) }
  }

  false
}

test "the database keeps history as it was recorded" {
  with_server(() => {
    _ = add_company("Tala").add_shop("Market")
    _ = add_company("Zuri")
    expect is_refused("update history set company_id = 2", "history_is_final")
    expect is_refused("delete from history", "history_is_kept")
  })
}
