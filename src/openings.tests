const alpha = Beacon { name: "ALPHA", square: "FN31", band: "20m", cycle_seconds: 60 }
const heard = Report { listener: "IO91", beacon: "ALPHA", band: "20m", time: 0, signal: -12 }

fn Openings.hear(edit self, time: Second, beacon: Beacon = alpha) -> ChangeKind {
  @add(Report { ..heard, time, band: beacon.band }, beacon).kind
}

// When each opening was first and last heard.
fn Openings.spans(self) -> List<(Int, Int)> {
  @rows.all().to_list().map(((id, opening)) => (Int(id.1), Int(opening.last_heard)))
}

test "an opening survives two silent cycles, and not a second more" {
  var openings = Openings()
  expect openings.hear(1_000) == :opened
  expect openings.hear(1_120) == :continued
  expect openings.hear(1_241) == :opened
  expect openings.spans() == [(1_000, 1_120), (1_241, 1_241)]
}

test "a late report can move an opening's start, or join two" {
  var openings = Openings()
  expect openings.hear(1_000) == :opened
  expect openings.hear(880) == :revised
  expect openings.hear(900) == :continued
  expect openings.hear(1_240) == :opened
  expect openings.spans() == [(880, 1_000), (1_240, 1_240)]
  expect openings.hear(1_120) == :revised
  expect openings.spans() == [(880, 1_240)]
}

test "beacons in one square share a path, and each is waited for by its own cycle" {
  var openings = Openings()
  expect openings.hear(1_000, Beacon { ..alpha, name: "SLOW", cycle_seconds: 600 }) == :opened
  expect openings.hear(1_010) == :continued
  expect openings.hear(2_200) == :continued
  expect openings.hear(2_321) == :opened
}

test "each path and band has openings of its own" {
  var openings = Openings()
  expect openings.hear(1_000) == :opened
  expect openings.hear(1_000, Beacon { ..alpha, square: "FN32" }) == :opened
  expect openings.hear(1_000, Beacon { ..alpha, band: "20" }) == :opened
  expect openings.add(Report { ..heard, time: 1_000, listener: "IO92" }, alpha).kind == :opened
}
