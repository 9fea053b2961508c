// The band openings. A reception keeps its channel open from its time until two of its beacon's
// cycles have passed, and an opening is an unbroken run of such spans. So the openings don't depend
// on the order in which reports arrive.
import server/store
import ./beacons { Beacon }
import ./report { Band, Decibels, Report, Second, Square }

// A path, from a beacon's square to a listener's, and a band, as in "FN31 IO91 20m". It's one text
// so that proofs can follow the order of ids. No part has a space, so no two channels read alike.
pub type Channel = Text

pub fn channel_of(from: Square, to: Square, band: Band) -> Channel { "{from} {to} {band}" }

// An opening's channel, and when it was first heard.
pub type Id = (Channel, Second)

pub data Opening {
  last_heard: Second,
  open_until: Int,  // the last second in which a reception would continue it
  reports: Int,
  best_signal: Decibels,
  is_closed: Bool = false,  // Its end has been noticed and logged.
}

pub data OpeningIndexes {
  first_heard: store.Index<Second>,
  unclosed: store.Index<Channel>,
  ends: store.Due,
}

pub OpeningIndexes is store.Indexes<Id, Opening> {
  fn add_keys(edit self, id: Id, opening: Opening) {
    @first_heard.add(id.1)
    if opening.is_closed { return }
    @unclosed.add(id.0)
    @ends.add(Moment.from_seconds(opening.open_until + 1))
  }
}

pub type Openings {
  pub readonly rows: store.Table<Id, Opening, store.OnDisk, OpeningIndexes> = store.Table(),
}

pub Openings is store.Tables

pub fn Openings.new() -> Openings { Openings {} }

// What happened, and to which opening.
pub data Change { kind: ChangeKind, id: Id, opening: Opening }

pub type ChangeKind =
  | opened
  | continued
  | revised  // A report came late, and moved its start, joined it to another or found it closed.
  | closed

fn Opening.joined_with(self, other: Opening) -> Opening {
  Opening {
    last_heard: max(@last_heard, other.last_heard),
    open_until: max(@open_until, other.open_until),
    reports: @reports + other.reports,
    best_signal: max(@best_signal, other.best_signal),
  }
}

// Returns the channel's openings that share a second with `first..=last`.
fn Openings.touching(self, channel: Channel, first: Second, last: Int) -> List<(Id, Opening)> {
  var found = List<(Id, Opening)>()
  for row in @rows.all().under(channel).through((channel, last)).reversed() {
    // Openings don't overlap, so all the earlier ones have ended too.
    if row.value().open_until < first { break }
    found.push((row.key(), row.value()))
  }

  found
}

// Merges a report of this beacon with every opening that its span touches.
pub fn Openings.add(edit self, report: Report, beacon: Beacon) -> Change {
  channel = channel_of(beacon.square, report.listener, report.band)
  var first_heard = report.time
  var opening = Opening {
    last_heard: report.time,
    open_until: report.time + 2 * beacon.cycle_seconds,
    reports: 1,
    best_signal: report.signal,
  }

  touched = @touching(channel, report.time, opening.open_until)
  for (other_id, other) in touched {
    first_heard = min(first_heard, other_id.1)
    opening = opening.joined_with(other)
    @rows.remove(other_id)
  }

  id: Id = (channel, first_heard)
  @rows.insert(id, opening)
  kind: ChangeKind = match touched {
    [] => :opened
    [(only_id, only)] if only_id == id and not only.is_closed => :continued
    else => :revised
  }

  Change { kind, id, opening }
}

// Call this when the index `ends` says that the opening is due.
pub fn Openings.close(edit self, id: Id, now: Moment) -> Change {
  var opening = @rows.get(id) else panic("an opening that's due is there")
  if now.seconds() <= opening.open_until { panic("an opening is due only after its silence") }
  opening.is_closed = true
  @rows.put(id, opening)
  Change { kind: :closed, id, opening }
}
