import ./beacons { Beacon }
import ./protocol
import ./report { Report, Second, Square }

const alpha = Beacon { name: "ALPHA", square: "FN31", band: "20m", cycle_seconds: 60 }

fn openings_of(receptions: [(Square, Second)], beacon: Beacon = alpha) -> Openings {
  var openings = Openings()
  for (listener, time) in receptions {
    report = Report { listener, beacon: beacon.name, band: beacon.band, time, signal: -999 }
    _ = openings.add(report, beacon)
  }

  openings
}

// Returns when each of the openings that are found was first heard.
fn starts(openings: Openings, tense: Tense, channel: Channel?, now: Int) -> List<Int> {
  page = find(openings, Query { tense, channel }, Moment.from_seconds(now))
  page.items.map(((id, _)) => Int(id.1))
}

test "an opening is current from its first reception until two silent cycles have passed" {
  openings = openings_of([("IO91", 1_000), ("IO91", 1_060)])
  channel: Channel? = each(none, some("FN31 IO91 20m"))
  (now, current, past) = each((999, 0, 0), (1_000, 1, 0), (1_180, 1, 0), (1_181, 0, 1))
  expect starts(openings, :current, channel, now).size == current
  expect starts(openings, :past, channel, now).size == past
}

test "past openings come latest first, for every channel or for one" {
  openings = openings_of([("IO91", 1_000), ("AA00", 2_000), ("IO91", 3_000), ("AA00", 4_000)])
  channel: Channel = "FN31 IO91 20m"
  expect starts(openings, :past, none, 4_000) == [3_000, 2_000, 1_000]
  expect starts(openings, :past, channel, 4_000) == [3_000, 1_000]
  expect starts(openings, :current, none, 4_000) == [4_000]
  expect starts(openings, :current, channel, 4_000) == []
}

test "a page of the longest lines fits in a datagram" {
  beacon = Beacon { ..alpha, band: "1234567890.12345" }
  start = 253_402_000_000
  openings = openings_of(List.filled_by(10, i => (Square("IO9{i}"), Second(start))), beacon)
  (tense, now) = each((Tense.current, start), (Tense.past, start + 121))
  reply = answer(openings, Query { tense, channel: none }, Moment.from_seconds(now))
  expect reply.contains("MORE")

  // These openings have one digit for how long they lasted, and one for their reports.
  other_digits = "{start}{Int.max_value()}".size - 2
  expect reply.size + page_size * other_digits <= protocol.max_datagram_size
}
