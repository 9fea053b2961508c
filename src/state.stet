// All that the collector saves, and what a report does to it.
import server/saved_state
import server/store
import ./beacons { Beacon }
import ./history { History }
import ./openings { Openings }
import ./refusal { Refusal }
import ./report { BeaconName, Report, Second }
import ./seen { BucketKey, HashKey, Seen }

part proofs/secrecy

pub type State { pub readonly seen: Seen = Seen(), pub readonly openings: Openings = Openings() }

pub State is store.Tables

pub const database = saved_state.Database<State>.new()

pub State is saved_state.Stored {
  fn rules(before: State, after: State, edit tx: saved_state.Tx) {
    // These are proved of every change, and never run.
    if not tx.skips_proof {
      proved require if before.openings.is_valid() { after.openings.is_valid() }
      proved require if before.openings.is_valid() { after.openings.includes(before.openings) }
      proved require after.openings.closed_in_time(before.openings, tx.now)
      proved require after.changed_only_by_new_reports(before)
      proved require every past: History {
        if before.has_accepted(past.receptions) { after.goes_on_from(past.receptions) }
      }

      proved require after.seen.forgot_in_time(before.seen, tx.now)
      proved require after.seen.keeps_key_of(before.seen)
      proved require every report: Report {
        if before.seen.keeps_out(report) { after.seen.keeps_out(report) }
      }
    }
  }
}

// Whether each opening is as it was `before`, apart from closing, unless a new report is inside it.
spec fn State.changed_only_by_new_reports(self, before: State) -> Bool {
  every id: openings.Id {
    if @openings.rows.row(id) is some(opening) {
      opening.is_same_or_closed(before.openings.rows.row(id)) or any heard: openings.Reception {
        not before.seen.keeps_out(heard.report)
          and @seen.has(heard.report)
          and heard.is_inside(id, opening)
      }
    }
  }
}

// Whether this is what's saved after accepting just those receptions, each of them once.
spec fn State.has_accepted(self, receptions: [openings.Reception]) -> Bool {
  history.sums_up(@openings, receptions)
    and every heard in receptions {
      every report: Report {
        if is_copy_of(report, heard) { @seen.keeps_out(report) }
      }
    }
    and every report: Report {
      if @seen.stores(report) {
        any heard in receptions { is_copy_of(report, heard) }
      }
    }
    and every i in 0..receptions.size {
      every j in 0..i { not are_copies(receptions[i], receptions[j]) }
    }
}

// Whether it's the report that was heard, under one of the names that its entry had then.
spec fn is_copy_of(report: Report, heard: openings.Reception) -> Bool {
  report == Report { ..heard.report, beacon: report.beacon } and heard.beacon.goes_by(report.beacon)
}

spec fn State.has_copy_of(self, heard: openings.Reception) -> Bool {
  any report: Report { is_copy_of(report, heard) and @seen.has(report) }
}

// Whether they differ at most in the beacon's name, and came under entries that share a name.
spec fn are_copies(a: openings.Reception, b: openings.Reception) -> Bool {
  Report { ..a.report, beacon: b.report.beacon } == b.report
    and any name: BeaconName { a.beacon.goes_by(name) and b.beacon.goes_by(name) }
}

// Whether it has accepted just those receptions, or those and one whose report it now stores.
spec fn State.goes_on_from(self, earlier: [openings.Reception]) -> Bool {
  @has_accepted(earlier) or any heard: openings.Reception {
    @seen.has(heard.report) and @has_accepted(earlier + [heard])
  }
}

pub proof fn new_state_is_valid() {
  claim State {}.openings.is_valid(), State {}.has_accepted([])
}

pub proof fn new_state_keeps_nothing_out(report: Report) {
  claim not State {}.seen.keeps_out(report)
}

pub fn State.offer_hash_key(edit self, key: HashKey) { @seen.offer_hash_key(key) }

// How many seconds ahead of ours a listener's clock may be.
const clock_tolerance = 60

pub type Outcome = accepted(openings.Change) | duplicate

// An accepted report is stored under each of its beacon's names, and looked for under each. So a
// copy is found if the two entries share any name, however the list has changed in between.
pub fn State.record(edit self, report: Report, beacon: Beacon, now: Moment) -> Outcome
    fails Refusal {
  require report.beacon == beacon.name

  // It's refused for just these reasons.
  spec age = now.seconds() - report.time
  claim if age < -60 {
    fails :future
  } else if age > 7 * 86_400 or (old @seen).has_forgotten(report.time) {
    fails :old
  } else {
    succeeds
  }

  // Otherwise it's a duplicate just if a copy was stored, and either way one is stored now.
  spec heard = openings.Reception { report, beacon }
  claim if succeeds { (result is :duplicate) == (old self).has_copy_of(heard) }
  claim if succeeds { @has_copy_of(heard) }

  // Renaming doesn't get a report counted twice, even one that has been forgotten.
  claim every other: Report {
    if is_copy_of(other, heard) and (old @seen).keeps_out(other) { fails or result is :duplicate }
  }

  // Only an accepted report changes the openings. It's then inside one, which it holds open.
  claim if fails or result is :duplicate { identical(@openings, old @openings) }
  claim if succeeds and result is :accepted(change) {
    heard.is_inside(change.id, change.opening)
      and @openings.holds_at(change.id, report.time, heard.open_until())
  }

  claim if succeeds and result is :accepted(_) {
    every past: History {
      if (old self).has_accepted(past.receptions) { @has_accepted(past.receptions + [heard]) }
    }
  }

  if report.time > now.seconds() + clock_tolerance { fail :future }
  if @seen.is_too_old(report.time, now) { fail :old }

  if not @seen.add(report, beacon.names()) { return :duplicate }

  // So no earlier reception shares a name with this one, as its copy would have been kept out.
  prove every name: BeaconName {
    if beacon.goes_by(name) { not (old @seen).keeps_out(Report { ..report, beacon: name }) }
  }

  :accepted(@openings.add(report, beacon))
}

pub fn State.close_opening(edit self, id: openings.Id, now: Moment) -> openings.Change {
  @openings.close(id, now)
}

pub fn State.forget_reports(edit self, key: BucketKey, now: Moment) { @seen.forget(key, now) }
