// The text of requests. README.md describes it.
import ./pattern { Pattern }
import ./queries { Query, Tense }
import ./refusal { Refusal }
import ./report { Report }

// This fits in one packet on any ordinary network.
pub const max_datagram_size = 1_200

pub type Request = report(Report) | query(Query)

// Returns none for a datagram that isn't a request at all.
pub fn parse(datagram: [u8]) -> Request? fails Refusal {
  words = (try datagram.utf8()).words().list()
  match words {
    ["REPORT", ..] => :report(parse_report(words[1..]))
    ["CURRENT", ..] => :query(parse_query(:current, words[1..]))
    ["PAST", ..] => :query(parse_query(:past, words[1..]))
    else => none
  }
}

fn parse_report(words: [Str]) -> Report fails Refusal {
  [listener, beacon, band, time, signal] = words else fail :syntax
  Report {
    listener: report.parse_square(listener) else fail :square,
    beacon: report.parse_beacon_name(beacon) else fail :beacon,
    band: report.parse_band(band) else fail :band,
    time: report.parse_time(time) else fail :time,
    signal: report.parse_signal(signal) else fail :signal,
  }
}

fn parse_query(tense: Tense, words: [Str]) -> Query fails Refusal {
  match words {
    [] => Query { tense }
    ["AFTER", cursor] => Query { tense, cursor }
    [from, to, band] => Query { tense, pattern: parse_pattern(from, to, band) }
    [from, to, band, "AFTER", cursor] => Query {
      tense,
      pattern: parse_pattern(from, to, band),
      cursor,
    }
    else => fail :syntax
  }
}

fn parse_pattern(from: Str, to: Str, band: Str) -> Pattern fails Refusal {
  var pattern = Pattern {}
  if from != "*" {
    pattern.from = some(report.parse_square(from) else fail :square)
  }

  if to != "*" { pattern.to = some(report.parse_square(to) else fail :square) }
  if band != "*" { pattern.band = some(report.parse_band(band) else fail :band) }
  pattern
}
