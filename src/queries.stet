// Which openings are current, and how long past ones lasted.
import time
import server/store
import ./cursors
import ./openings { Channel, Id, Opening, Openings }
import ./pattern { Pattern }
import ./report { Second }

pub type Tense = current | past

// It keeps the openings that were first heard at or after `since`, and before `until`.
pub data Window { since: Second = 0, until: Second? = none }

pub data Query {
  tense: Tense,
  pattern: Pattern = Pattern {},
  window: Window = Window {},  // Only a query about the past narrows this.
}

pub data Page {
  items: List<(Id, Opening)>,
  goes_on_after: Id? = none,  // If there may be more, this is the last opening that it looked at.
}

// This many of the longest lines fit in a datagram, along with a cursor.
const page_size = 8

// How many openings one page may look through. Anyone can make a great many that a list leaves
// out, and while a query reads those, reports wait and are lost.
pub const max_reach = 100

pub type Reach = Int where 1 <= it <= max_reach

// Returns none for an opening that hasn't begun, as when a listener's clock is a little ahead.
// This goes by the clock, so the answer is right even if closing runs late.
fn tense_of(id: Id, opening: Opening, now: Moment) -> Tense? {
  claim if not opening.is_closed {
    (result == Tense.past) == (now.seconds() > opening.open_until)
  }

  if opening.is_closed or now.seconds() > opening.open_until { return :past }
  if now.seconds() >= id.1 { :current } else { none }
}

fn Window.has(self, time: Second) -> Bool {
  @since <= time and (@until is not some(until) or time < until)
}

// Whether it asks about this opening's path, band and time.
pub fn Query.covers(self, id: Id) -> Bool { @pattern.matches(id.0) and @window.has(id.1) }

// Returns the reply to a request for a page of this query's list. Only tests pass a `reach`.
pub fn answer(
  openings: Openings,
  query: Query,
  cursor: Str,
  now: Moment,
  reach: Reach = max_reach,
) -> Text {
  // It reads just the one page.
  claim never uses store.DiskReads except [find]
  claim find.calls.size <= 1

  page = find(openings, query, cursors.parse_list(query, cursor), now, reach)
  var reply = "OK {page.items.size}\n"
  for (id, opening) in page.items { reply.add(line(id, opening)) }
  if page.goes_on_after is some(last) { reply.add("MORE {cursors.for_list(query, last)}\n") }
  reply
}

// Returns the page that follows the opening `after`, or the first page if that's none. A page ends
// when it has `size` openings, or when it has looked through `reach` of them.
pub fn find(
  openings: Openings,
  query: Query,
  after: Id?,
  now: Moment,
  reach: Reach = max_reach,
  size: Reach = page_size,
) -> Page {
  // However many openings there are, it reads just a few. The two other exceptions are the
  // library's own halves of `Iter.next`, which the second claim rules out.
  claim never uses store.DiskReads except [
    read_first,
    store.OnDisk.next_by_index,
    store.OnDisk.next_by_key,
  ]
  claim never uses store.Iter.next except [read_first]
  claim read_first.calls.size <= 2
  claim before read_first(_, count) { count <= 101 }

  claim every (id, opening) in result.items {
    openings.rows.row(id) == opening and match query.tense {
      :current => id.1 <= now.seconds() <= opening.open_until
      :past => opening.is_closed or now.seconds() > opening.open_until
    }
  }

  claim every (id, _) in result.items {
    query.pattern.matches(id.0)
      and query.window.since <= id.1
      and if query.window.until is some(until) { id.1 < until }
  }

  // The extra one shows whether there are more.
  rows = candidates(openings, query, after, now, reach + 1)
  var items = List<(Id, Opening)>()
  for at, (id, opening) in rows {
    is_listed = query.covers(id) and tense_of(id, opening, now) == query.tense
    if at == reach or (is_listed and items.size == size) {
      return Page { items, goes_on_after: rows[at - 1].0 }
    }

    if is_listed { items.push((id, opening)) }
  }

  Page { items }
}

// Returns the next openings that might be in the list. Current openings are in order of channel,
// and past ones have the latest to begin first.
fn candidates(
  openings: Openings,
  query: Query,
  after: Id?,
  now: Moment,
  count: Size,
) -> List<(Id, Opening)> {
  claim every (id, opening) in result { openings.rows.row(id) == opening }

  match (query.tense, query.pattern.channel()) {
    (:current, _) => read_unclosed(openings, query, after, count)
    (:past, none) => read_latest(openings, query, after, now, count)
    (:past, some(channel)) => read_latest_on(channel, openings, query, after, count)
  }
}

fn read_unclosed(openings: Openings, query: Query, after: Id?, count: Size) -> List<(Id, Opening)> {
  claim every (id, opening) in result { openings.rows.row(id) == opening }

  // This index only has keys with a star for `from`. But under each key its openings are in order
  // of channel, which begins with that square, so a prefix of the channel picks them out.
  key = query.pattern.from_anywhere().key()
  channel_prefix: Text = query.pattern.from else ""
  walk = openings.rows.all_by(it => it.unclosed).with_prefix((key, channel_prefix))
  read_first(walk.after(after.map(id => (key, id.0, id.1))), count)
}

fn read_latest(
  openings: Openings,
  query: Query,
  after: Id?,
  now: Moment,
  count: Size,
) -> List<(Id, Opening)> {
  claim every (id, opening) in result { openings.rows.row(id) == opening }

  // Usually every past opening has been closed, so the full list needn't look at current ones.
  rows = openings.rows
  can_skip_unclosed = query.pattern == Pattern {}
    and read_first(rows.all_by(it => it.ends.index).through(now), 1).is_empty()
  index = if can_skip_unclosed {
    rows.all_by(it => it.closed)
  } else {
    rows.all_by(it => it.first_heard)
  }

  key = query.pattern.key()
  Window { since, until } = query.window
  walk = index.under(key).from((key, since)).before(until.map(time => (key, time)))
  read_first(walk.before(after.map(id => (key, id.1, id.0))).reversed(), count)
}

fn read_latest_on(
  channel: Channel,
  openings: Openings,
  query: Query,
  after: Id?,
  count: Size,
) -> List<(Id, Opening)> {
  claim every (id, opening) in result { openings.rows.row(id) == opening }

  Window { since, until } = query.window
  walk = openings.rows.all()
    .under(channel)
    .from((channel, since))
    .before(until.map(time => (channel, time)))
  read_first(walk.before(after).reversed(), count)
}

fn read_first<O: store.Order<Id, Opening, store.OnDisk>>(
  take walk: store.Iter<Id, Opening, store.OnDisk, O>,
  count: Size,
) -> List<(Id, Opening)> {
  claim result.size <= count

  walk.limit(count).to_list()
}

pub fn line(id: Id, opening: Opening) -> Text {
  (channel, first_heard) = id
  first = time.Timestamp.of(Moment.from_seconds(first_heard))
  last = time.Timestamp.of(Moment.from_seconds(opening.last_heard))
  "{channel} {first} {last} {opening.lasted(id)} {opening.reports} {opening.best_signal}\n"
}
