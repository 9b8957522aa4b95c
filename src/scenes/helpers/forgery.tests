// Writing to the database behind the server's back, to see what its rules refuse.
import sql
import server/db
import server/test_db

// Sends a statement of the test's own, as a faulty route would. Returns why it was refused, if it
// was.
pub fn refusal(statement: Sql) -> Text? { refusal_of_all([statement]) }

pub fn refusal_of_all(statements: [Sql]) -> Text? {
  with db.Pool = db.new_pool(), db.Db = test_db.of_scene() {
    _ = db.transaction(tx => {
      for statement in statements { tx.execute(db.unchecked(statement)) }
    }) catch e {
      return e.operator_message().trim_prefix("it broke the rule ")
    }
  }

  none
}

// Keeps the service from opening any line or lapsing any award, as a backlog of other lines would.
pub fn hold_up_rounds() { expect refusal("update line set due_at = null") is none }

// Returns the statements that open the contest's line and save a first round, as a faulty service
// might. It gives each supplier so many units, and ranks them in this order.
pub fn forged_round(turns: [(Str, Int)]) -> List<Sql> {
  var statements: List<Sql> = ["update line set opened_at = now(), rounds = 1"]
  for index, (name, won) in turns {
    statements.push("""
      insert into award (line_id, supplier_id, round, rank, quantity, held, answer_by)
      select 1, id, 1, {index + 1}, {won}, {won}, now() from account
      where name = {name} and {won} > 0
      """)
  }

  statements
}
