// Writes to the scene's database directly, as a faulty route or an earlier release might.
import sql
import server/db { Db }
import server/test_db

// Returns the name of the rule that refuses a write, or none if it's saved. Going by the name keeps
// another rule, or a mistake in the statement, from passing for the one that's being tested.
pub fn broken_rule(statement: sql.Statement) -> Text? {
  with db.Pool = db.new_pool(), Db = test_db.of_scene() {
    db.transaction(tx => tx.must_change(statement)) catch e { return "{e.log_tag()}" }
  }

  none
}
