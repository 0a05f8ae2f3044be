// How a report on the whole league is run. It holds all of the league's games in memory, and keeps
// a core busy, so a crowd takes turns. All at once, it could use up the memory, and they'd all be
// late together.
import cores
import error
import runtime
import server/db { Tx }
import server/http
import server/marks
import server/slots
import ./access { Member }

// Waits for a turn, reads the database as it is at one moment, and then computes the report while
// other requests go on. The member's token may have ended during the wait, so it's checked again.
pub fn run_report<T, R: Copy + Owned>(
  member: Member,
  request: http.Request,
  read_rows: marks.Snapshot<Tx, T>,
  compute: pure fn(T) -> R,
) -> R {
  slots.run_when_free("reports", () => reports_at_once(), 25s, () => {
    rows = db.snapshot(tx => {
      member.check_token(edit tx)
      read_rows(edit tx)
    })

    request.compute(() => compute(rows))
  }) else fail error.unavailable("too many reports are waiting", code: "busy")
}

// Each gets a core, and all the memory that a request may use. More than four would leave other
// requests short of connections to the database.
fn reports_at_once() -> Int {
  memory = runtime.read(:memory_limit) else Int.max_value()
  min(cores.count(), memory / http.Config {}.memory).clamp(1, 4)
}
