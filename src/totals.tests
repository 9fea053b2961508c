import ./beacons { Beacon }
import ./cursors { Sum }
import ./pattern { Pattern }
import ./protocol
import ./queries { Window }
import ./report { Report }

fn opening_until(last_heard: Second) -> Opening {
  Opening { last_heard, open_until: last_heard + 120, reports: 2, best_signal: 0 }
}

fn total_of(spans: [(Second, Second)]) -> Total {
  var total = Total {}
  for (first, last) in spans { total.add(("FN31 IO91 20m", first), opening_until(last)) }
  total
}

test "an opening's seconds are shared among the hours that they fell in, on any day" {
  // It's from 00:30 until 02:30 on the next day.
  total = total_of([(1_800, 86_400 + 9_000)])
  expect total.hours[..3] == [5_400, 7_200, 5_400] and total.hours[3..].all(it => it == 3_600)
  expect total.seconds() == 93_600
}

test "a single reception is counted, and adds no seconds" {
  total = total_of([(3_600, 3_600)])
  expect total.openings == 1 and total.seconds() == 0 and total.longest is not none
}

test "the hours are those of counting each second" {
  first = each(0, 3_599, 3_600, 86_399, 253_402_200_000)
  last = first + each(0, 1, 2, 3_600, 86_399, 86_400, 100_799)
  var hours = [0; 24]
  for second in first..last { hours[second / 3_600 % 24] += 1 }
  expect total_of([(first, last)]).hours == hours
}

test "a tie for the longest goes to the first" {
  total = total_of([(9_000, 9_010), (5_000, 5_060), (1_000, 1_060), (0, 59)])
  expect total.longest is some(((_, 5_000), _))
  expect (total.openings, total.seconds(), total.reports) == (4, 189, 8)
}

const alpha = Beacon { name: "ALPHA", square: "FN31", band: "20m", cycle_seconds: 60 }
const all_past = Query { tense: :past }
const later = Moment.from_seconds(9_000_000)

// They're a thousand seconds apart, and each lasted a minute.
fn openings_to_io91(count: Size) -> Openings {
  var openings = Openings()
  for i in 0..count {
    for time in [1_000 * i, 1_000 * i + 60] {
      _ = openings.add(
        Report { listener: "IO91", beacon: "ALPHA", band: "20m", time, signal: 0 },
        alpha,
      )
    }
  }

  openings
}

fn cursor_in(reply: Str) -> Text {
  some(cursor) = reply.strip_prefix("MORE ") else panic("{reply} should ask for more")
  cursor.trim_suffix("\n")
}

test "a request adds up a hundred openings" {
  (count, requests) = each((99, 1), (100, 1), (101, 2), (200, 2), (201, 3))
  openings = openings_to_io91(count)
  var cursor = ""
  for _ in 1..requests {
    cursor = cursor_in(answer(openings, all_past, cursor, later))
  }

  expect answer(openings, all_past, cursor, later)
    .starts_with("OK {count} {60 * count} {2 * count}\n")
}

test "a cursor from a different query starts from the beginning" {
  openings = openings_to_io91(10)
  cursor = cursor_in(answer(openings, all_past, "", later, reach: 2))
  other = each(
    Query { ..all_past, pattern: Pattern { to: "IO91" } },
    Query { ..all_past, pattern: Pattern { from: "FN31", to: "IO91", band: "20m" } },
    Query { ..all_past, window: Window { since: 1 } },
    Query { ..all_past, window: Window { until: 50_000 } },
  )
  expect answer(openings, other, cursor, later) == answer(openings, other, "", later)

  // Nor does a total share its cursors with its own list.
  first_page = queries.answer(openings, all_past, "", later)
  expect queries.answer(openings, all_past, cursor, later) == first_page
  of_list = cursor_in(first_page.lines()[9])
  expect answer(openings, all_past, of_list, later) == answer(openings, all_past, "", later)
}

test "a cursor that's cut short, or has a character wrong, starts from the beginning" {
  openings = openings_to_io91(5)
  first_reply = answer(openings, all_past, "", later, reach: 2)
  whole = cursor_in(first_reply)
  for at in 0..whole.size {
    for cursor in [
      Text(whole[..at]),
      "{whole[..at]}{if whole[at] == '1' { 2 } else { 1 }}{whole[at + 1..]}",
    ] {
      expect answer(openings, all_past, cursor, later, reach: 2) == first_reply
    }
  }
}

test "a cursor brings back the total that it was made from" (
  count: Sum,
  reports: Sum,
  hours: [Sum; 24],
  longest: (Second, Opening)?,
) {
  var total = Total {
    openings: count,
    reports,
    longest: longest.map(
      ((first, it)) => (("JO62 IO91 1.25m", first), Opening { ..it, is_closed: false })
    ),
  }

  for hour, seconds in hours { total.hours[hour] = seconds }
  last: Id = ("FN31 IO91 20m", 3_000)
  expect cursors.parse_total(all_past, cursors.for_total(all_past, last, total)) == (last, total)
}

test "a forged cursor gets a reply that fits in a datagram" {
  hours = each("0", "-1", "100000000000000000", "{Int.max_value()}", "")
  count = each("0", "100000000000000000", "{Int.max_value()}")
  longest = each(
    "",
    ":",
    ":FN31/IO91/1234567890.12345/0:253402300799:{Int.min_value()}:{Int.min_value()}:-999",
    ":FN31/IO91/20m/253402300799:0:0:0:0",
    ":FN31/IO91/{"m".repeat(900)}/0:9999:0:0:0",
    ":é/é/é/0:9999:0:0:0",
  )
  place = "past/all/FN31/IO91/20m/3000"
  body = "{place}:{count}:{count}:{List.filled(each(23, 24, 25), hours).join(",")}{longest}"
  reply = answer(openings_to_io91(5), all_past, cursors.seal(body), later, reach: each(1, 100))
  expect reply.size <= protocol.max_datagram_size
}

test "the longest cursor fits in a request" {
  (band, last) = ("1234567890.12345", 253_402_300_799)
  id: Id = ("FN31 IO91 {band}", last)
  longest = Opening {
    last_heard: last,
    open_until: Int.max_value(),
    reports: Int.max_value(),
    best_signal: -999,
  }

  most = Int.max_value()
  total = Total { openings: most, reports: most, hours: [most; 24], longest: (id, longest) }
  query = Query {
    tense: :past,
    pattern: Pattern { from: "FN31", band },
    window: Window { since: last, until: last },
  }

  cursor = cursors.for_total(query, id, total)
  time = "9999-12-31T23:59:59.999999999+00:00"
  request = "TOTAL FN31pr * {band} SINCE {time} UNTIL {time} AFTER {cursor}"
  expect request.size <= protocol.max_datagram_size
}
