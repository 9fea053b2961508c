// A sender can't learn anything about the hash key from what happens to its reports. The server
// never calls these functions, which take the same step in two states that may have different keys.
part of state

// All that a reply says about a report.
type Verdict = accepted | duplicate | refused(Refusal)

fn State.verdict(edit self, report: Report, beacon: Beacon, now: Moment) -> Verdict {
  match @record(report, beacon, now) catch refusal { return :refused(refusal) } {
    :accepted(_) => :accepted
    :duplicate => :duplicate
  }
}

// Whether the two remember the same reports, wherever their keys have put them.
pub spec fn are_alike(a: State, b: State) -> Bool {
  every time: Second { a.seen.has_forgotten(time) == b.seen.has_forgotten(time) }
    and every report: Report { a.seen.keeps_out(report) == b.seen.keeps_out(report) }
}

fn new_state_with(key: HashKey) -> State {
  var state = State {}
  state.offer_hash_key(key)
  state
}

pub fn new_states_are_alike(a_key: HashKey, b_key: HashKey) -> ProofOnly<Bool> fails nothing {
  claim result

  a = new_state_with(a_key)
  b = new_state_with(b_key)
  proof_only(are_alike(a, b))
}

pub fn a_report_hides_the_key(
  edit a: State,
  edit b: State,
  report: Report,
  beacon: Beacon,
  now: Moment,
) -> ProofOnly<Bool> fails nothing {
  claim result

  spec were_alike = are_alike(a, b)
  a_verdict = a.verdict(report, beacon, now)
  b_verdict = b.verdict(report, beacon, now)
  proof_only(if were_alike { a_verdict == b_verdict and are_alike(a, b) })
}

// The two remove different buckets of that time, as their hashes differ.
pub fn forgetting_hides_the_key(
  edit a: State,
  edit b: State,
  time: Second,
  hashes: (u64, u64),
  now: Moment,
) -> ProofOnly<Bool> fails nothing {
  claim result

  spec were_alike = are_alike(a, b)
  a.forget_reports((time, hashes.0), now)
  b.forget_reports((time, hashes.1), now)
  proof_only(if were_alike { are_alike(a, b) })
}
