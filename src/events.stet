// The log's lines about reports and openings.
import logging
import ./openings { Change, Channel, Id, Opening }
import ./report { Report }

pub fn log_duplicate(report: Report) {
  logging.info("duplicate dropped", [
    ("listener", "{report.listener}"),
    ("beacon", "{report.beacon}"),
    ("band", "{report.band}"),
    ("time", "{Moment.from_seconds(report.time)}"),
  ])
}

pub fn log_change(change: Change) {
  match change.kind {
    :opened => log_opening("opening opened", change.id, change.opening)
    :revised => log_opening("opening revised", change.id, change.opening)
    :continued => {}
  }
}

fn log_opening(message: LogLine, id: Id, opening: Opening) {
  (Channel { from, to, band }, first_heard) = id
  logging.info(message, [
    ("from", "{from}"),
    ("to", "{to}"),
    ("band", "{band}"),
    ("first_heard", "{Moment.from_seconds(first_heard)}"),
    ("last_heard", "{Moment.from_seconds(opening.last_heard)}"),
  ])
}
