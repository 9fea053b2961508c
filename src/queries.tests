import ./beacons { Beacon }
import ./protocol
import ./report { Band, Report, Second, Square }
import ./samples { alpha, any_pattern_of_one_path, one_path, openings_of }

// Returns when each of the openings that are found was first heard.
fn starts(openings: Openings, tense: Tense, pattern: Pattern, now: Int) -> List<Int> {
  page = find(openings, Query { tense, pattern }, none, Moment.from_seconds(now))
  page.items.map(((id, _)) => Int(id.1))
}

test "an opening is current from its first reception until two silent cycles have passed" {
  openings = openings_of([("IO91", 1_000), ("IO91", 1_060)])
  pattern = each(Pattern {}, one_path, Pattern { to: "IO91" })
  (now, current, past) = each((999, 0, 0), (1_000, 1, 0), (1_180, 1, 0), (1_181, 0, 1))
  expect starts(openings, :current, pattern, now).size == current
  expect starts(openings, :past, pattern, now).size == past
}

test "past openings come latest first, for every channel or for one" {
  openings = openings_of([("IO91", 1_000), ("AA00", 2_000), ("IO91", 3_000), ("AA00", 4_000)])
  expect starts(openings, :past, Pattern {}, 4_000) == [3_000, 2_000, 1_000]
  expect starts(openings, :past, one_path, 4_000) == [3_000, 1_000]
  expect starts(openings, :current, Pattern {}, 4_000) == [4_000]
  expect starts(openings, :current, one_path, 4_000) == []
}

// Each of 250 listeners hears the beacon at this time.
fn crowd(time: Second) -> List<(Square, Second)> {
  List.filled_by(250, i => (Square("A{Char(u8(65 + i / 100))}{(i % 100).zero_pad(2)}"), time))
}

// Returns how many openings each page has.
fn page_sizes(openings: Openings, query: Query, now: Int) -> List<Int> {
  var sizes = List<Int>(), after: Id? = none
  loop {
    page = find(openings, query, after, Moment.from_seconds(now))
    sizes.push(page.items.size)
    after = some(page.goes_on_after else return sizes)
  }
}

test "a page looks through a hundred openings at most, and the next goes on from there" {
  // The crowd comes first in both lists. It hasn't begun at 1,000, and is overdue at 1,200.
  openings = openings_of(crowd(1_030) + [("IO91", 800), ("IO91", 1_000), ("IO91", 1_100)])
  expect page_sizes(openings, Query { tense: :current }, each(1_000, 1_200)) == [0, 0, 1]
  expect page_sizes(openings, Query { tense: :past }, 1_100) == [0, 0, 1]
}

test "once the past openings are closed, current ones don't shorten a page of them" {
  var openings = openings_of(crowd(1_030) + [("IO91", 800)])
  _ = openings.close(("FN31 IO91 20m", 800), Moment.from_seconds(1_100))
  expect page_sizes(openings, Query { tense: :past }, 1_100) == [1]

  // A narrowed list passes over the current ones that match it, and no others.
  expect page_sizes(openings, Query { tense: :past, pattern: Pattern { to: "IO91" } }, 1_100) == [1]
  expect page_sizes(openings, Query { tense: :past, pattern: Pattern { band: "20m" } }, 1_100)
    == [0, 0, 1]
}

fn Openings.close_due(edit self, now: Int) {
  moment = Moment.from_seconds(now)
  for id in @rows.all_by(it => it.ends.index).through(moment).keys() { _ = @close(id, moment) }
}

test "a query doesn't look at the openings of other paths and bands" {
  // These sort on each side of the path, and one band begins as "20m" does.
  var openings = Openings()
  for square in [Square("FN30"), "FN31", "FN32"] {
    for listener in [Square("IO90"), "IO91", "IO92"] {
      for band in [Band("20"), "20m", "20mm"] {
        for time in [Second(500), 1_000] {
          report = Report { listener, beacon: "ALPHA", band, time, signal: 0 }
          _ = openings.add(report, Beacon { ..alpha, square, band })
        }
      }
    }
  }

  openings.close_due(1_000)
  query = Query { tense: each(Tense.all), pattern: any_pattern_of_one_path() }
  stars = query.pattern.key().count("*")
  seen = candidates(openings, query, none, Moment.from_seconds(1_000), 101)

  // A narrowed list of past openings also passes over the current one on each channel.
  expect seen.size == 3.pow(stars) * if stars < 3 and query.tense is :past { 2 } else { 1 }
  expect seen.all(((id, _)) => query.pattern.matches(id.0))
}

test "a query doesn't look at the openings of other times" {
  var openings = openings_of(List.filled_by(5, i => (Square("IO91"), Second(1_000 * i))))
  if each(false, true) { openings.close_due(9_000) }
  (window, expected): (Window, List<Int>) = each(
    (Window { since: 1_000, until: 3_000 }, [2_000, 1_000]),
    (Window { since: 1_001, until: 3_001 }, [3_000, 2_000]),
    (Window { since: 4_000 }, [4_000]),
    (Window { until: 1 }, [0]),
    (Window { until: 0 }, []),
    (Window { since: 2_000, until: 2_000 }, []),
  )
  query = Query { tense: :past, pattern: any_pattern_of_one_path(), window }
  seen = candidates(openings, query, none, Moment.from_seconds(9_000), 101)
  expect seen.map(((id, _)) => Int(id.1)) == expected
}

test "a page of the longest lines fits in a datagram" {
  beacon = Beacon { ..alpha, band: "1234567890.12345" }
  start = 253_402_000_000
  openings = openings_of(List.filled_by(10, i => (Square("IO9{i}"), Second(start))), beacon)
  (tense, now) = each((Tense.current, start), (Tense.past, start + 121))
  query = Query {
    tense,
    pattern: Pattern { from: "FN31", band: beacon.band },
    window: Window { since: start, until: start + 1 },
  }

  reply = answer(openings, query, "", Moment.from_seconds(now))
  expect reply.contains("MORE")

  // These openings have one digit for how long they lasted, and one for their reports.
  other_digits = "{start}{Int.max_value()}".size - 2
  expect reply.size + page_size * other_digits <= protocol.max_datagram_size
}
