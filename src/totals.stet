// What past openings add up to. A request adds one page of them, and the sum so far travels in the
// cursor. So the server keeps nothing between requests, and a repeated one counts nothing twice.
import server/store
import ./cursors
import ./openings { Id, Opening, Openings }
import ./queries { Query, Reach }
import ./report { Second }

pub data Total {
  openings: Int = 0,
  reports: Int = 0,
  hours: [Int; 24] = [0; 24],  // how many of their seconds fell in each UTC hour of the day
  longest: (Id, Opening)? = none,
}

pub fn Total.seconds(self) -> Int { @hours.sum() }

type Row = (Id, Opening)

// Whether it's the total of just these openings, in this order.
spec fn Total.is_of(self, rows: [Row]) -> Bool {
  @openings == rows.size
    and @reports == rows.sum(row => row.1.reports)
    and @hours.sum() == rows.sum(row => length(row))
    and every hour in 0..24 { @hours[hour] == rows.sum(row => seconds_in(row, hour)) }
    and match @longest {
      none => rows.is_empty()
      some(best) => any at in 0..rows.size { rows[at] == best and is_first_longest(rows, at) }
    }
}

spec fn length(row: Row) -> Int { row.1.last_heard - row.0.1 }

spec fn seconds_in(row: Row, hour: Hour) -> Int {
  seconds_before(row.1.last_heard, hour) - seconds_before(row.0.1, hour)
}

spec fn is_first_longest(rows: [Row], at: Int) -> Bool {
  0 <= at < rows.size and every i in 0..rows.size {
    if i < at { length(rows[i]) < length(rows[at]) } else { length(rows[i]) <= length(rows[at]) }
  }
}

// The openings that earlier requests added.
spec data Counted { rows: List<Row> }

pub proof fn new_total_is_of_nothing() { claim Total {}.is_of([]) }

type Hour = Int where 0 <= it < 24

// How many of the seconds from 1970 until `time` fell in this hour of the day.
fn seconds_before(time: Second, hour: Hour) -> Int {
  time / 86_400 * 3_600 + (time % 86_400 - hour * 3_600).clamp(0, 3_600)
}

// The same for the first `count` hours of the day together.
spec fn in_early_hours(time: Second, count: Int) -> Int {
  time / 86_400 * 3_600 * count + min(time % 86_400, count * 3_600)
}

// So an opening's share of an hour is how many of its seconds the clock showed that hour in.
pub proof fn each_second_counts_in_its_own_hour(time: Second, next: Second, hour: Hour) {
  require next == time + 1
  claim seconds_before(next, hour) - seconds_before(time, hour)
    == if time / 3_600 % 24 == hour { 1 } else { 0 }
}

// Of the openings that lasted longest, it keeps the one that was added first.
pub fn Total.add(edit self, id: Id, opening: Opening) {
  claim every counted: Counted {
    if (old self).is_of(counted.rows) { @is_of(counted.rows + [(id, opening)]) }
  }

  @openings += 1
  @reports += opening.reports
  for hour in 0..24 {
    invariant @hours.sum()
      == (old @hours).sum() + in_early_hours(opening.last_heard, hour) - in_early_hours(id.1, hour)
    invariant every other in 0..24 {
      @hours[other]
        == (old @hours)[other] + if other < hour { seconds_in((id, opening), other) } else { 0 }
    }

    @hours[hour] += seconds_before(opening.last_heard, hour) - seconds_before(id.1, hour)
  }

  if @longest is some((best_id, best)) and best.lasted(best_id) >= opening.lasted(id) { return }
  @longest = (id, opening)
}

// Returns the reply to a request for the total of this query's list. Only tests pass a `reach`.
pub fn answer(
  openings: Openings,
  query: Query,
  cursor: Str,
  now: Moment,
  reach: Reach = queries.max_reach,
) -> Text {
  // It reads just the one page.
  claim never uses store.DiskReads except [queries.find]
  claim queries.find.calls.size <= 1

  // What it adds is a page of this query's list.
  claim before queries.find(from, asked, _, at, _, _) {
    identical(from, openings) and asked == query and at == now
  }

  claim before Total.plus(_, rows) {
    any queries.find(_, _, _, _, _, _) returned page { rows == page.items }
  }

  (after, earlier): (Id?, Total) = cursors.parse_total(query, cursor) else (none, Total {})
  page = queries.find(openings, query, after, now, reach, size: reach)
  total = earlier.plus(page.items)
  last = page.goes_on_after else return total.reply()
  "MORE {cursors.for_total(query, last, total)}\n"
}

fn Total.plus(take self, rows: [Row]) -> Total {
  claim every counted: Counted {
    if (old self).is_of(counted.rows) { result.is_of(counted.rows + rows) }
  }

  for (id, opening) in rows { @add(id, opening) }
  self
}

fn Total.reply(self) -> Text {
  head = "OK {@openings} {@seconds()} {@reports}\n"
  (id, opening) = @longest else return head
  "{head}LONGEST {queries.line(id, opening)}HOURS {@hours.map(it => "{it}").join(" ")}\n"
}
