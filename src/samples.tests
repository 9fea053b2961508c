// The openings and queries that the tests of lists, totals and cursors share.
import ./beacons { Beacon }
import ./openings { Openings }
import ./pattern { Pattern }
import ./queries { Query }
import ./report { Report, Second, Square }

pub const alpha = Beacon { name: "ALPHA", square: "FN31", band: "20m", cycle_seconds: 60 }
pub const one_path = Pattern { from: "FN31", to: "IO91", band: "20m" }
pub const all_past = Query { tense: :past }
pub const later = Moment.from_seconds(9_000_000)

pub fn openings_of(receptions: [(Square, Second)], beacon: Beacon = alpha) -> Openings {
  var openings = Openings()
  for (listener, time) in receptions {
    report = Report { listener, beacon: beacon.name, band: beacon.band, time, signal: -999 }
    _ = openings.add(report, beacon)
  }

  openings
}

// They're a thousand seconds apart, and each lasted a minute.
pub fn openings_to_io91(count: Size) -> Openings {
  var openings = Openings()
  for i in 0..count {
    for time in [1_000 * i, 1_000 * i + 60] {
      _ = openings.add(
        Report { listener: "IO91", beacon: "ALPHA", band: "20m", time, signal: 0 },
        alpha,
      )
    }
  }

  openings
}

pub fn any_pattern_of_one_path() -> Pattern {
  Pattern {
    from: each(none, one_path.from),
    to: each(none, one_path.to),
    band: each(none, one_path.band),
  }
}

pub fn cursor_in(reply: Str) -> Text {
  some(cursor) = reply.strip_prefix("MORE ") else panic("{reply} should ask for more")
  cursor.trim_suffix("\n")
}
