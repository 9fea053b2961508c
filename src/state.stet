// All that the collector saves, and what a report does to it.
import server/saved_state
import server/store
import ./beacons { Beacon }
import ./openings { Openings }
import ./refusal { Refusal }
import ./report { Report }
import ./seen { BucketKey, HashKey, Seen }

pub type State { pub readonly seen: Seen = Seen(), pub readonly openings: Openings = Openings() }

pub State is store.Tables

pub const database = saved_state.Database<State>.new()

pub State is saved_state.Stored {
  fn rules(_before: State, _after: State, edit _tx: saved_state.Tx) {}
}

pub fn State.offer_hash_key(edit self, key: HashKey) { @seen.offer_hash_key(key) }

// How many seconds ahead of ours a listener's clock may be.
const clock_tolerance = 60

pub type Outcome = accepted(openings.Change) | duplicate

pub fn State.record(edit self, report: Report, beacon: Beacon, now: Moment) -> Outcome
    fails Refusal {
  if report.time > now.seconds() + clock_tolerance { fail :future }
  if @seen.is_too_old(report.time, now) { fail :old }
  if not @seen.add(report) { return :duplicate }
  :accepted(@openings.add(report, beacon))
}

pub fn State.close_opening(edit self, id: openings.Id, now: Moment) -> openings.Change {
  @openings.close(id, now)
}

pub fn State.forget_reports(edit self, key: BucketKey) { @seen.forget(key) }
