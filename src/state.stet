// All that the collector saves, and what a report does to it.
import server/saved_state
import server/store
import ./report { Report }
import ./seen { HashKey, Seen }

pub type State { seen: Seen = Seen() }

pub State is store.Tables

pub const database = saved_state.Database<State>.new()

pub State is saved_state.Stored {
  fn rules(_before: State, _after: State, edit _tx: saved_state.Tx) {}
}

pub fn State.offer_hash_key(edit self, key: HashKey) { @seen.offer_hash_key(key) }

pub type Outcome = accepted | duplicate

pub fn State.record(edit self, report: Report) -> Outcome {
  if @seen.add(report) { :accepted } else { :duplicate }
}
