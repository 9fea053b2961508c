// The log's lines about reports and openings.
import logging
import server/saved_state { Tx }
import ./openings { Change }
import ./report { Report }

pub fn log_duplicate(report: Report) {
  logging.info("duplicate dropped", [
    ("listener", "{report.listener}"),
    ("beacon", "{report.beacon}"),
    ("band", "{report.band}"),
    ("heard", "{Moment.from_seconds(report.time)}"),
  ])
}

// The line is written once the change is saved, so the log never tells of one that was lost.
pub fn log_change(edit tx: Tx, change: Change) {
  if change.kind is :continued { return }
  (channel, first_heard) = change.id
  name = channel.replace(" ", "/")  // The log would quote a text with spaces.
  first = Moment.from_seconds(first_heard)
  last = Moment.from_seconds(change.opening.last_heard)
  tx.log_after_commit("opening {change.kind}: {name}, heard {first} to {last}")
}
