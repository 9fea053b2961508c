// The changes that happen as time passes.
import tasks
import server/jobs
import server/saved_state { Tx }
import ./events
import ./openings { Id }
import ./seen { BucketKey }
import ./state { State, database }

// Returns when it's canceled, or the server is told to stop.
pub fn run() {
  _ = tasks.all(
    () => jobs.when_due(database, state => state.openings.rows.times(it => it.ends), close),
    () => jobs.when_due(database, state => state.seen.buckets.times(it => it.expires), forget),
  )
}

fn close(edit state: State, edit tx: Tx, id: Id) {
  events.log_change(edit tx, state.close_opening(id, tx.now))
}

fn forget(edit state: State, edit tx: Tx, key: BucketKey) { state.forget_reports(key, tx.now) }
