import ./samples { all_past, cursor_in, later, openings_to_io91 }

fn opening_until(last_heard: Second) -> Opening {
  Opening { last_heard, open_until: last_heard + 120, reports: 2, best_signal: 0 }
}

fn total_of(spans: [(Second, Second)]) -> Total {
  var total = Total {}
  for (first, last) in spans { total.add(("FN31 IO91 20m", first), opening_until(last)) }
  total
}

test "an opening's seconds are shared among the hours that they fell in, on any day" {
  // It's from 00:30 until 02:30 on the next day.
  total = total_of([(1_800, 86_400 + 9_000)])
  expect total.hours[..3] == [5_400, 7_200, 5_400] and total.hours[3..].all(it => it == 3_600)
  expect total.seconds() == 93_600
}

test "a single reception is counted, and adds no seconds" {
  total = total_of([(3_600, 3_600)])
  expect total.openings == 1 and total.seconds() == 0 and total.longest is not none
}

test "the hours are those of counting each second" {
  first = each(0, 3_599, 3_600, 86_399, 253_402_200_000)
  last = first + each(0, 1, 2, 3_600, 86_399, 86_400, 100_799)
  var hours = [0; 24]
  for second in first..last { hours[second / 3_600 % 24] += 1 }
  expect total_of([(first, last)]).hours == hours
}

test "a tie for the longest goes to the first" {
  total = total_of([(9_000, 9_010), (5_000, 5_060), (1_000, 1_060), (0, 59)])
  expect total.longest is some(((_, 5_000), _))
  expect (total.openings, total.seconds(), total.reports) == (4, 189, 8)
}

test "a request adds up a hundred openings" {
  (count, requests) = each((99, 1), (100, 1), (101, 2), (200, 2), (201, 3))
  openings = openings_to_io91(count)
  var cursor = ""
  for _ in 1..requests {
    cursor = cursor_in(answer(openings, all_past, cursor, later))
  }

  expect answer(openings, all_past, cursor, later)
    .starts_with("OK {count} {60 * count} {2 * count}\n")
}
