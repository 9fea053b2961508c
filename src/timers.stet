// The changes that happen as time passes.
import server/jobs
import server/saved_state { Tx }
import ./events
import ./openings { Id }
import ./state { State, database }

// Returns when it's canceled.
pub fn run() {
  jobs.when_due(database, state => state.openings.rows.times(it => it.ends), close)
}

fn close(edit state: State, edit tx: Tx, id: Id) {
  events.log_change(edit tx, state.close_opening(id, tx.now))
}
