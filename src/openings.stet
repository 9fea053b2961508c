// The band openings. A reception keeps its channel open from its time until two of its beacon's
// cycles have passed, and an opening is an unbroken run of such spans. So the openings don't depend
// on the order in which reports arrive.
import server/store
import ./beacons { Beacon }
import ./history { History }
import ./pattern { Pattern }
import ./report { Band, Decibels, Report, Second, Square }

// A path, from a beacon's square to a listener's, and a band, as in "FN31 IO91 20m". It's one text
// so that proofs can follow the order of ids. No part has a space, so no two channels read alike.
pub type Channel = Text

pub fn channel_of(from: Square, to: Square, band: Band) -> Channel { "{from} {to} {band}" }

// Returns the squares and the band that `channel_of` was given.
pub fn parts_of(channel: Str) -> (Str, Str, Str) { (channel[..4], channel[5..9], channel[10..]) }

pub proof fn channels_differ(a: (Square, Square, Band), b: (Square, Square, Band)) {
  claim (channel_of(a.0, a.1, a.2) == channel_of(b.0, b.1, b.2)) == (a == b)
}

// An opening's channel, and when it was first heard.
pub type Id = (Channel, Second)

pub data Opening {
  last_heard: Second,
  open_until: Int,  // the last second in which a reception would continue it
  reports: Int,
  best_signal: Decibels,
  is_closed: Bool = false,  // Its end has been noticed and logged.
}

// In seconds, from its first reception to its last.
pub fn Opening.lasted(self, id: Id) -> Int { @last_heard - id.1 }

// Whether this is the opening that was there `earlier`, which may have been closed since.
pub spec fn Opening.is_same_or_closed(self, earlier: Opening?) -> Bool {
  earlier is some(was) and (self == was or self == Opening { ..was, is_closed: true })
}

// A report, and the beacon that it names.
pub data Reception { report: Report, beacon: Beacon }

pub spec fn Reception.is_inside(self, id: Id, opening: Opening) -> Bool {
  id.0 == channel_of(@beacon.square, @report.listener, @report.band)
    and id.1 <= @report.time <= opening.last_heard
}

// The last second of the two cycles that follow it.
pub spec fn Reception.open_until(self) -> Int { @report.time + 2 * @beacon.cycle_seconds }

// The first three begin with the key of a pattern that the opening matches, so that a query needn't
// look at any other. They end with the whole id, so that a page can begin after any opening.
pub data OpeningIndexes {
  first_heard: store.Index<(Text, Second, Channel)>,
  closed: store.Index<(Text, Second, Channel)>,  // the closed openings, just under three stars
  unclosed: store.Index<(Text, Channel, Second)>,
  ends: store.Due,
}

pub OpeningIndexes is store.Indexes<Id, Opening> {
  // The keys are written out, and the claims hold them to `Pattern.key`. That's because after any
  // edit to this code, or to what it calls, the next start has to read every saved opening.
  //
  // Each key slows reports, so there's none for a pattern whose openings are side by side already.
  // Those of one channel are so in the table, and those from one square are so in `unclosed`.
  fn add_keys(edit self, id: Id, opening: Opening) {
    claim every pattern: Pattern {
      if pattern.matches(id.0) and pattern.channel() is none {
        @first_heard.has((pattern.key(), id.1, id.0))
      }
    }

    claim if opening.is_closed { @closed.has((Pattern {}.key(), id.1, id.0)) }
    claim every pattern: Pattern {
      if pattern.matches(id.0) and not opening.is_closed {
        @unclosed.has((pattern.from_anywhere().key(), id.0, id.1))
      }
    }

    (from, to, band) = parts_of(id.0)
    from_anywhere: [Text; 4] = ["* * *", "* {to} *", "* * {band}", "* {to} {band}"]
    for key in from_anywhere[..] + ["{from} * *", "{from} {to} *", "{from} * {band}"] {
      @first_heard.add((key, id.1, id.0))
    }

    if opening.is_closed {
      @closed.add(("* * *", id.1, id.0))
    } else {
      for key in from_anywhere { @unclosed.add((key, id.0, id.1)) }
      @ends.add(Moment.from_seconds(opening.open_until + 1))
    }
  }
}

pub type Openings {
  pub readonly rows: store.Table<Id, Opening, store.OnDisk, OpeningIndexes> = store.Table(),
}

pub Openings is store.Tables

pub fn Openings.new() -> Openings { Openings {} }

// No two openings on a channel share a second, even counting the silence that ends each.
pub spec fn Openings.is_valid(self) -> Bool {
  every id: Id {
    if @rows.row(id) is some(opening) {
      id.1 <= opening.last_heard <= opening.open_until and every later: Id {
        if later.0 == id.0 and later.1 > id.1 and @rows.row(later) is not none {
          opening.open_until < later.1
        }
      }
    }
  }
}

// Whether the opening with this id has `time` inside it, and can't end until `until` has passed.
pub spec fn Openings.holds_at(self, id: Id, time: Int, until: Int) -> Bool {
  @rows.row(id) is some(opening)
    and id.1 <= time <= opening.last_heard
    and until <= opening.open_until
}

pub proof fn no_time_is_in_two_openings(openings: Openings, a: Id, b: Id, time: Int) {
  require openings.is_valid(), a.0 == b.0
  require openings.holds_at(a, time, time), openings.holds_at(b, time, time)
  claim a == b
}

// Whether each of the `earlier` openings lies inside one of these, which ends no sooner.
pub spec fn Openings.includes(self, earlier: Openings) -> Bool {
  every id: Id {
    if earlier.rows.row(id) is some(opening) {
      any now: Id { now.0 == id.0 and now.1 <= id.1 and @encloses(now, opening) }
    }
  }
}

spec fn Openings.encloses(self, id: Id, inner: Opening) -> Bool {
  @rows.row(id) is some(outer)
    and inner.last_heard <= outer.last_heard
    and inner.open_until <= outer.open_until
}

// Whether every opening that was closed since `earlier` had finished its silence by `now`.
pub spec fn Openings.closed_in_time(self, earlier: Openings, now: Moment) -> Bool {
  every id: Id {
    if @rows.row(id) is some(opening) and opening.is_closed {
      earlier.rows.row(id) == opening or now.seconds() > opening.open_until
    }
  }
}

// What happened, and to which opening.
pub data Change { kind: ChangeKind, id: Id, opening: Opening }

pub type ChangeKind =
  | opened
  | continued
  | revised  // A report came late, and moved its start, joined it to another or found it closed.
  | closed

fn Opening.joined_with(self, other: Opening) -> Opening {
  Opening {
    last_heard: max(@last_heard, other.last_heard),
    open_until: max(@open_until, other.open_until),
    reports: @reports + other.reports,
    best_signal: max(@best_signal, other.best_signal),
  }
}

spec fn touches(id: Id, opening: Opening, channel: Channel, first: Int, last: Int) -> Bool {
  id.0 == channel and id.1 <= last and first <= opening.open_until
}

// Returns the channel's openings that share a second with `first..=last`.
fn Openings.touching(self, channel: Channel, first: Second, last: Int) -> List<(Id, Opening)> {
  claim every (id, opening) in result {
    @rows.row(id) == opening and touches(id, opening, channel, first, last)
  }

  claim if @is_valid() {
    every id: Id {
      if @rows.row(id) is some(opening) and touches(id, opening, channel, first, last) {
        result.has((id, opening))
      }
    }
  }

  claim every i in 0..result.size {
    every j in 0..i { result[i].0 != result[j].0 }
  }

  var found = List<(Id, Opening)>()
  for row in @rows.all().under(channel).through((channel, last)).reversed() {
    invariant every id: Id {
      if @rows.row(id) is some(opening) and id.0 == channel and id.1 <= last {
        found.has((id, opening)) or _rest.rows_left().has(id)
      }
    }

    invariant every (id, _) in found { not _rest.rows_left().has(id) }
    invariant every i in 0..found.size {
      every j in 0..i { found[i].0 != found[j].0 }
    }

    // Openings don't overlap, so all the earlier ones have ended too.
    if row.value().open_until < first { break }
    found.push((row.key(), row.value()))
  }

  found
}

// Merges a report of this beacon with every opening that its span touches.
pub fn Openings.add(edit self, report: Report, beacon: Beacon) -> Change {
  claim if (old self).is_valid() { @is_valid() }
  claim if (old self).is_valid() { @includes(old self) }
  claim result.id.0 == channel_of(beacon.square, report.listener, report.band)
  claim @holds_at(result.id, report.time, report.time + 2 * beacon.cycle_seconds)

  // The opening doesn't bridge a silence: in each of its seconds, some reception keeps it open.
  claim @rows.row(result.id) == result.opening
  claim every second in result.id.1..=result.opening.open_until {
    report.time <= second <= report.time + 2 * beacon.cycle_seconds or any id: Id {
      (old self).rows.row(id) is some(it) and touches(id, it, result.id.0, second, second)
    }
  }

  // It closes nothing, and makes no other opening.
  claim not result.opening.is_closed
  claim every id: Id {
    id == result.id or @rows.row(id) is none or @rows.row(id) == (old self).rows.row(id)
  }

  // Whatever was accepted before, the openings' figures are now those of that and this report.
  claim every past: History {
    if history.sums_up(old self, past.receptions) {
      history.sums_up(self, past.receptions + [Reception { report, beacon }])
    }
  }

  channel = channel_of(beacon.square, report.listener, report.band)
  var first_heard = report.time
  var opening = Opening {
    last_heard: report.time,
    open_until: report.time + 2 * beacon.cycle_seconds,
    reports: 1,
    best_signal: report.signal,
  }

  touched = @touching(channel, report.time, opening.open_until)
  spec alone = opening
  for done, (other_id, other) in touched {
    invariant first_heard <= report.time <= opening.last_heard
      and alone.open_until <= opening.open_until
    invariant if (old self).is_valid() { opening.last_heard <= opening.open_until }
    invariant first_heard == report.time or any (id, _) in touched { first_heard == id.1 }
    invariant opening.open_until == alone.open_until
      or any (_, it) in touched { opening.open_until == it.open_until }
    invariant opening.last_heard == report.time
      or any (_, it) in touched { opening.last_heard == it.last_heard }
    invariant opening.best_signal == report.signal
      or any (_, it) in touched { opening.best_signal == it.best_signal }
    invariant report.signal <= opening.best_signal
    invariant opening.reports == 1 + touched[..done].sum(it => it.1.reports)
    invariant every (id, it) in touched[..done] {
      @rows.row(id) is none
        and first_heard <= id.1
        and it.last_heard <= opening.last_heard
        and it.open_until <= opening.open_until
        and it.best_signal <= opening.best_signal
    }

    invariant every id: Id {
      @rows.row(id) == (old self).rows.row(id)
        or (@rows.row(id) is none and touched.any(it => it.0 == id))
    }

    first_heard = min(first_heard, other_id.1)
    opening = opening.joined_with(other)
    @rows.remove(other_id)
  }

  id: Id = (channel, first_heard)
  @rows.insert(id, opening)
  spec heard = Reception { report, beacon }
  prove history.joins(id, opening, heard, touched)
  prove if (old self).is_valid() { @is_valid() }
  prove if (old self).is_valid() { history.replaces(old self, self, id, opening, touched) }
  prove every past: History {
    if history.sums_up(old self, past.receptions) {
      history.sums_up(self, past.receptions + [heard])
    }
  } by {
    history.adding_keeps_the_sum(old self, self, past.receptions, heard, id, opening, touched)
  }

  kind: ChangeKind = match touched {
    [] => :opened
    [(only_id, only)] if only_id == id and not only.is_closed => :continued
    else => :revised
  }

  Change { kind, id, opening }
}

// Call this when the index `ends` says that the opening is due.
pub fn Openings.close(edit self, id: Id, now: Moment) -> Change {
  claim every past: History {
    if history.sums_up(old self, past.receptions) { history.sums_up(self, past.receptions) }
  }

  var opening = @rows.get(id) else panic("an opening that's due is there")
  if now.seconds() <= opening.open_until { panic("an opening is due only after its silence") }
  opening.is_closed = true
  @rows.put(id, opening)
  Change { kind: :closed, id, opening }
}
