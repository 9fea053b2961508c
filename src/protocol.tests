fn report_of(line: Str) -> Report {
  some(:report(parsed)) = parse(line) else panic("the line is a report")
  parsed
}

test "every spelling of a reception gives the same report" {
  line = each(
    "REPORT IO91 K1ABC/B 20m 2027-03-01T09:00:00Z -12",
    "REPORT io91wm k1abc/b 20M 2027-03-01T10:00:00+01:00 -012\r\n",
    " REPORT  IO91\tK1ABC/B 20m 2027-03-01T09:00:00.999Z -12   ",
  )
  expect report_of(line)
    == Report { listener: "IO91", beacon: "K1ABC/B", band: "20m", time: 1_803_891_600, signal: -12 }
}

test "a refusal names the part that's wrong" {
  square = each("IO9", "IS91", "IO91w", "IO91wy", "IO91wm00", "9191", "IOéwm")
  expect parse("REPORT {square} A 20m 2027-03-01T09:00:00Z 0") fails :square
  expect parse("REPORT IO91 A_B 20m 2027-03-01T09:00:00Z 0") fails :beacon
  expect parse("REPORT IO91 {"A".repeat(33)} 20m 2027-03-01T09:00:00Z 0") fails :beacon
  expect parse("REPORT IO91 A 20,m 2027-03-01T09:00:00Z 0") fails :band
  expect parse("REPORT IO91 A 20m 2027-02-30T09:00:00Z 0") fails :time
  expect parse("REPORT IO91 A 20m 1969-12-31T23:59:59.5Z 0") fails :time
  expect parse("REPORT IO91 A 20m 2027-03-01T09:00:00Z 1000") fails :signal
  expect parse("REPORT IO91 A 20m 2027-03-01T09:00:00Z") fails :syntax
  expect parse("REPORT IO91 A 20m 2027-03-01T09:00:00Z 0 0") fails :syntax
}

fn question_of(line: Str) -> Question {
  some(:question(parsed)) = parse(line) else panic("the line is a question")
  parsed
}

test "a query may name a channel and a cursor" {
  pattern = Pattern { from: "FN31", to: "IO91", band: "20m" }
  expect question_of("CURRENT   ") == Question { query: Query { tense: :current } }
  expect question_of("PAST AFTER x") == Question { query: Query { tense: :past }, cursor: "x" }
  expect question_of("PAST fn31 IO91wm 20M") == Question { query: Query { tense: :past, pattern } }
  expect question_of("PAST FN31 IO91 20m AFTER x")
    == Question { query: Query { tense: :past, pattern }, cursor: "x" }
  expect parse("PAST FN31 IO91") fails :syntax
  expect parse("PAST FN31 IO9 20m") fails :square
}

test "a star matches all in a query, and is refused in a report" {
  expect parse("PAST * * *") == parse("PAST")
  expect question_of("PAST * io91wm *")
    == Question { query: Query { tense: :past, pattern: Pattern { to: "IO91" } } }
  expect question_of("CURRENT FN31 * 20m AFTER x") == Question {
    query: Query { tense: :current, pattern: Pattern { from: "FN31", band: "20m" } },
    cursor: "x",
  }

  expect parse("PAST * IO* *") fails :square
  expect parse("PAST * * **") fails :band
  expect parse("PAST * IO91") fails :syntax
  expect parse("REPORT * A 20m 2027-03-04T12:00:00Z -3") fails :square
  expect parse("REPORT IO91 * 20m 2027-03-04T12:00:00Z -3") fails :beacon
  expect parse("REPORT IO91 A * 2027-03-04T12:00:00Z -3") fails :band
}

fn window_of(words: Str) -> Window { question_of("PAST {words}").query.window }

test "a window's times are read as in a report, and may be of any age" {
  path = each("", "* IO91 *", "FN31 IO91 since")
  (nine, ten) = ("2027-03-01T09:00:00.9Z", "2027-03-01T11:00:00+01:00")
  expect window_of("{path} SINCE {nine}") == Window { since: 1_803_891_600 }
  expect window_of("{path} UNTIL {ten} AFTER x") == Window { until: 1_803_895_200 }
  expect window_of("{path} SINCE {nine} UNTIL 2027-03-01T09:00:00.1Z AFTER x")
    == Window { since: 1_803_891_600, until: 1_803_891_600 }
  expect window_of("SINCE 0000-01-01T00:00:00Z UNTIL 9999-12-31T23:59:59Z")
    == Window { until: 253_402_300_799 }
  expect window_of("UNTIL 1969-12-31T23:59:59Z") == Window { until: 0 }
}

test "a window that can't be read, or runs backward, is refused" {
  words = each(
    "SINCE yesterday",
    "UNTIL 2027-02-30T00:00:00Z",
    "SINCE *",
    "SINCE 2027-03-01T00:00:01Z UNTIL 2027-03-01T00:00:00Z",
    "SINCE 1960-01-01T00:00:00Z UNTIL 1950-01-01T00:00:00Z",
  )
  expect parse("PAST {words}") fails :time
}

test "parts that are repeated, out of order or cut short are refused before their values are read" {
  line = each(
    "CURRENT SINCE @",
    "CURRENT * * * UNTIL @",
    "PAST UNTIL @ SINCE @",
    "PAST SINCE @ SINCE @",
    "PAST UNTIL @ UNTIL @",
    "PAST AFTER x AFTER x",
    "PAST AFTER x SINCE @",
    "PAST SINCE @ * * *",
    "PAST * * * * * *",
    "PAST * IO91 SINCE @",
    "PAST * IO* * SINCE",
    "PAST SINCE @ UNTIL",
    "PAST SINCE",
  )
  expect parse(line.replace("@", each("2027-03-01T00:00:00Z", "yesterday"))) fails :syntax
}

test "replies and noise aren't requests" {
  expect parse(each("", "OK\n", "DUPLICATE\n", "ERR syntax\n", "GET / HTTP/1.1")) is none
  expect parse([0xff, 0xfe]) is none
}

test "no datagram makes the parser panic" (rest: List<u8>) {
  _ = parse(concat([each("REPORT ", "PAST ", "PAST SINCE ", "TOTAL "), rest])) catch _ { none }
}
