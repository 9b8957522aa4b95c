// The service's own work on a line: it opens the bids at the deadline.
import server/db { Tx }
import ./access

// Each line is a transaction of its own, which one copy of the server takes.
pub fn run_when_due() { access.due_lines().when_due(open_line) }

fn open_line(_: Text, edit tx: Tx, key: Str) {
  line_id = key.to_int() else panic("a line's id is a number")
  tx.must_change("""
    update {access.lines_for_rounds()} set opened_at = {Clock.now()}, due_at = null
    where id = {line_id}
    """)
}
