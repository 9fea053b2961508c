import ./beacons { Beacon }
import ./openings { Openings }
import ./protocol
import ./queries { Window }
import ./report { Report }
import ./samples {
  all_past, alpha, any_pattern_of_one_path, cursor_in, later, one_path, openings_of,
  openings_to_io91,
}
import ./slips

test "a cursor gives back what was sealed" (body: Text) { expect unseal(seal(body)) == body[..] }

test "no slip goes unnoticed, even one that leaves the checksum as it was" {
  body = "past/all/FN31/IO52/20m/1809597865"
  expect crc.crc32(0, body) == crc.crc32(0, body[..body.size - 1])

  characters = List.filled_by(94, i => "{Char(u8(33 + i))}").join("") + "é"
  for miscopied in slips.of(seal(body), characters) { expect unseal(miscopied) is none }
}

type Verb = current | past | total
type Start = Int where 0 <= it <= 253_402_000_000
type Printable = u8 where '!' <= it <= '~'

// With this reach, each request gets through one opening.
fn reply_to(verb: Verb, openings: Openings, query: Query, cursor: Str, now: Moment) -> Text {
  if verb is :total { return totals.answer(openings, query, cursor, now, reach: 1) }
  queries.answer(openings, query, cursor, now, reach: 1)
}

test "any cursor with any one slip starts from the beginning" (
  verb: Verb,
  stars: (Bool, Bool, Bool),
  has_window: Bool,
  start: Start,
  character: Printable,
) {
  set_time_limit(120s)

  // There are three openings, and so two cursors.
  beacon = Beacon { ..alpha, cycle_seconds: 1 }
  heard = List.filled_by(3, i => (Square("IO91"), Second(start + 3 * i)))
  openings = openings_of(heard, beacon)
  now = Moment.from_seconds(start + 9)
  query = Query {
    tense: if verb is :current { :current } else { :past },
    pattern: Pattern {
      from: if stars.0 { none } else { one_path.from },
      to: if stars.1 { none } else { one_path.to },
      band: if stars.2 { none } else { one_path.band },
    },
    window: if has_window { Window { since: start, until: start + 9 } } else { Window {} },
  }

  first_reply = reply_to(verb, openings, query, "", now)
  var reply = first_reply
  for _ in 0..2 {
    some(cursor) = reply.trim().cut_text("MORE ").1.map(it => Text(it)) else panic("there's more")
    for miscopied in slips.of(cursor, "{Char(character)}") {
      expect reply_to(verb, openings, query, miscopied, now) == first_reply
    }

    reply = reply_to(verb, openings, query, cursor, now)
  }

  expect not reply.contains("MORE")
}

fn any_window() -> Window {
  Window { since: each(0, 1, 2), until: each(none, some(2_001), some(2_002)) }
}

test "a cursor of one window gives the first page of another" {
  openings = openings_of([("IO91", 1_000), ("IO91", 2_000)])
  (issuer, window) = (any_window(), any_window())
  cursor = for_list(Query { tense: :past, window: issuer }, ("FN31 IO91 20m", 2_000))
  reply =
    queries.answer(openings, Query { tense: :past, window }, cursor, Moment.from_seconds(3_000))
  expect reply.lines()[0] == if window == issuer { "OK 1" } else { "OK 2" }
}

test "a cursor of one pattern gives the first page of another" {
  openings = openings_of([("IO91", 1_000), ("IO91", 2_000)])
  (issuer, pattern) = (any_pattern_of_one_path(), any_pattern_of_one_path())
  cursor = for_list(Query { tense: :past, pattern: issuer }, ("FN31 IO91 20m", 2_000))
  reply =
    queries.answer(openings, Query { tense: :past, pattern }, cursor, Moment.from_seconds(3_000))
  expect reply.lines()[0] == if pattern == issuer { "OK 1" } else { "OK 2" }
}

test "a cursor that's been tampered with gives the first page" {
  openings = openings_of([("IO91", 1_000), ("IO91", 2_000)])
  query = Query { tense: :past, pattern: one_path }
  body = "past/one/FN31/IO91/20m/2000"
  now = Moment.from_seconds(3_000)
  expect queries.answer(openings, query, seal(body), now).starts_with("OK 1\n")

  (part, other) = each(
    ("past", "current"),
    ("one", "all"),
    ("IO91", "IO92"),
    ("2000", "-1"),
    ("2000", "9".repeat(18)),
    ("2000", "2000/"),
    ("/2000", ""),
  )
  tampered = seal(body.replace(part, other))
  expect queries.answer(openings, query, tampered, now).starts_with("OK 2\n")
}

test "a cursor still works after closing has caught up, or fallen behind" {
  var openings = openings_of(List.filled_by(10, i => (Square("IO9{i}"), Second(800))))
  now = Moment.from_seconds(1_100)
  query = Query { tense: :past }
  last = queries.find(openings, query, none, now).goes_on_after else panic("there's a second page")
  cursor = for_list(query, last)
  for id in openings.rows.all().keys() { _ = openings.close(id, now) }
  if each(false, true) {
    _ = openings.add(
      Report { listener: "RR99", beacon: "ALPHA", band: "20m", time: 900, signal: 0 },
      alpha,
    )
  }

  expect queries.find(openings, query, parse_list(query, cursor), now).items.map(((id, _)) => id.0)
    == ["FN31 IO91 20m", "FN31 IO90 20m"]
}

test "a total's cursor from a different query starts from the beginning" {
  openings = openings_to_io91(10)
  cursor = cursor_in(totals.answer(openings, all_past, "", later, reach: 2))
  other = each(
    Query { ..all_past, pattern: Pattern { to: "IO91" } },
    Query { ..all_past, pattern: Pattern { from: "FN31", to: "IO91", band: "20m" } },
    Query { ..all_past, window: Window { since: 1 } },
    Query { ..all_past, window: Window { until: 50_000 } },
  )
  expect totals.answer(openings, other, cursor, later) == totals.answer(openings, other, "", later)

  // Nor does a total share its cursors with its own list.
  first_page = queries.answer(openings, all_past, "", later)
  expect queries.answer(openings, all_past, cursor, later) == first_page
  of_list = cursor_in(first_page.lines()[9])
  expect totals.answer(openings, all_past, of_list, later)
    == totals.answer(openings, all_past, "", later)
}

// Clients hold cursors across an upgrade. scenes/pages.tests has the text of a list's.
test "a total's cursor keeps its text" {
  query = Query {
    ..all_past,
    pattern: Pattern { to: "IO91" },
    window: Window { since: 1, until: 9_000 },
  }

  place = "past/*,IO91,*,since1,until9000/FN31/IO91/20m/2000"
  total = "1:2:60{",0".repeat(23)}:FN31/IO91/20m/2000:2060:2180:2:0"
  expect cursor_in(totals.answer(openings_to_io91(3), query, "", later, reach: 1))
    == seal("{place}:{total}")
}

test "a cursor brings back the total that it was made from" (
  count: Sum,
  reports: Sum,
  hours: [Sum; 24],
  longest: (Second, Opening)?,
) {
  var total = Total {
    openings: count,
    reports,
    longest: longest.map(
      ((first, it)) => (("JO62 IO91 1.25m", first), Opening { ..it, is_closed: false })
    ),
  }

  for hour, seconds in hours { total.hours[hour] = seconds }
  last: Id = ("FN31 IO91 20m", 3_000)
  expect parse_total(all_past, for_total(all_past, last, total)) == (last, total)
}

test "a forged cursor gets a reply that fits in a datagram" {
  hours = each("0", "-1", "100000000000000000", "{Int.max_value()}", "")
  count = each("0", "100000000000000000", "{Int.max_value()}")
  longest = each(
    "",
    ":",
    ":FN31/IO91/1234567890.12345/0:253402300799:{Int.min_value()}:{Int.min_value()}:-999",
    ":FN31/IO91/20m/253402300799:0:0:0:0",
    ":FN31/IO91/{"m".repeat(900)}/0:9999:0:0:0",
    ":é/é/é/0:9999:0:0:0",
  )
  place = "past/all/FN31/IO91/20m/3000"
  body = "{place}:{count}:{count}:{List.filled(each(23, 24, 25), hours).join(",")}{longest}"
  reply = totals.answer(openings_to_io91(5), all_past, seal(body), later, reach: each(1, 100))
  expect reply.size <= protocol.max_datagram_size
}

test "the longest cursor fits in a request" {
  (band, last) = ("1234567890.12345", 253_402_300_799)
  id: Id = ("FN31 IO91 {band}", last)
  longest = Opening {
    last_heard: last,
    open_until: Int.max_value(),
    reports: Int.max_value(),
    best_signal: -999,
  }

  most = Int.max_value()
  total = Total { openings: most, reports: most, hours: [most; 24], longest: (id, longest) }
  query = Query {
    tense: :past,
    pattern: Pattern { from: "FN31", band },
    window: Window { since: last, until: last },
  }

  cursor = for_total(query, id, total)
  time = "9999-12-31T23:59:59.999999999+00:00"
  request = "TOTAL FN31pr * {band} SINCE {time} UNTIL {time} AFTER {cursor}"
  expect request.size <= protocol.max_datagram_size
}
