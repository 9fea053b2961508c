// The text of requests. README.md describes it.
import ./pattern { Pattern }
import ./queries { Query, Tense, Window }
import ./refusal { Refusal }
import ./report { Report, Second }

// This fits in one packet on any ordinary network.
pub const max_datagram_size = 1_200

pub type Request = report(Report) | question(Question)

// It asks for a page of the query's list, or for the total of that list.
pub data Question {
  query: Query,
  form: Form = :list,
  cursor: Text = "",  // The first request's is empty.
}

pub type Form = list | total

// Returns none for a datagram that isn't a request at all.
pub fn parse(datagram: [u8]) -> Request? fails Refusal {
  words = (try datagram.utf8()).words().list()
  match words {
    ["REPORT", ..] => :report(parse_report(words[1..]))
    ["CURRENT", ..] => :question(parse_question(:list, :current, words[1..]))
    ["PAST", ..] => :question(parse_question(:list, :past, words[1..]))
    ["TOTAL", ..] => :question(parse_question(:total, :past, words[1..]))
    else => none
  }
}

fn parse_report(words: [Str]) -> Report fails Refusal {
  [listener, beacon, band, time, signal] = words else fail :syntax
  Report {
    listener: report.parse_square(listener) else fail :square,
    beacon: report.parse_beacon_name(beacon) else fail :beacon,
    band: report.parse_band(band) else fail :band,
    time: report.parse_time(time) else fail :time,
    signal: report.parse_signal(signal) else fail :signal,
  }
}

fn parse_question(form: Form, tense: Tense, words: [Str]) -> Question fails Refusal {
  (path, parts) = match words {
    [] | ["SINCE" | "UNTIL" | "AFTER", ..] => (("*", "*", "*"), words)
    [from, to, band, ..] => ((from, to, band), words[3..])
    else => fail :syntax
  }

  (since, after_since) = cut_part("SINCE", parts)
  (until, after_until) = cut_part("UNTIL", after_since)
  (cursor, rest) = cut_part("AFTER", after_until)
  has_window = since is not none or until is not none
  if not rest.is_empty() or (tense is :current and has_window) { fail :syntax }
  query = Query {
    tense,
    pattern: parse_pattern(path.0, path.1, path.2),
    window: parse_window(since, until),
  }

  Question { query, form, cursor: cursor else "" }
}

// Returns the keyword's value, if the words begin with those two, and the words that are left.
fn cut_part(keyword: Str, words: [Str]) -> (Str?, [Str]) {
  if words is [first, value, ..] and first == keyword { (value, words[2..]) } else { (none, words) }
}

fn parse_pattern(from: Str, to: Str, band: Str) -> Pattern fails Refusal {
  var pattern = Pattern {}
  if from != "*" {
    pattern.from = some(report.parse_square(from) else fail :square)
  }

  if to != "*" { pattern.to = some(report.parse_square(to) else fail :square) }
  if band != "*" { pattern.band = some(report.parse_band(band) else fail :band) }
  pattern
}

fn parse_window(since_word: Str?, until_word: Str?) -> Window fails Refusal {
  since = since_word.map(word => report.parse_any_time(word) else fail Refusal.time)
  until = until_word.map(word => report.parse_any_time(word) else fail Refusal.time)
  if (since, until) is (some(start), some(end)) and end < start { fail :time }

  // No opening began before 1970, so an earlier time keeps the same ones as that does.
  Window { since: Second(max(since else 0, 0)), until: until.map(end => Second(max(end, 0))) }
}
