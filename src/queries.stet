// Which openings are current, and how long past ones lasted.
import time
import server/store { Page }
import ./cursors
import ./openings { Channel, Id, Opening, Openings }
import ./pattern { Pattern }
import ./report { Band, Second, Square }

pub type Tense = current | past

// It keeps the openings that were first heard at or after `since`, and before `until`.
pub data Window { since: Second = 0, until: Second? = none }

pub data Query {
  tense: Tense,
  pattern: Pattern = Pattern {},
  window: Window = Window {},  // Only a query about the past narrows this.
  cursor: Text = "",           // The first page's is empty.
}

// This many of the longest lines fit in a datagram, along with a cursor.
const page_size = 8

// How many openings one page may look through. Anyone can make a great many that a list leaves
// out, and while a query reads those, reports wait and are lost.
pub const max_reach = 100

pub type Reach = Int where 1 <= it <= max_reach

// Returns none for an opening that hasn't begun, as when a listener's clock is a little ahead.
// This goes by the clock, so the answer is right even if closing runs late.
fn tense_of(id: Id, opening: Opening, now: Moment) -> Tense? {
  claim if not opening.is_closed {
    (result == Tense.past) == (now.seconds() > opening.open_until)
  }

  if opening.is_closed or now.seconds() > opening.open_until { return :past }
  if now.seconds() >= id.1 { :current } else { none }
}

fn Window.has(self, time: Second) -> Bool {
  @since <= time and (@until is not some(until) or time < until)
}

// Whether it asks about this opening's path, band and time.
fn Query.covers(self, id: Id) -> Bool { @pattern.matches(id.0) and @window.has(id.1) }

// Returns the reply to a query. Only tests pass a `reach`.
pub fn answer(openings: Openings, query: Query, now: Moment, reach: Reach = max_reach) -> Text {
  // It reads just the one page.
  claim never uses store.DiskReads except [find]
  claim find.calls.size <= 1

  rest = Query { ..query, cursor: cursors.unseal(query.cursor) else "" }
  page = find(openings, rest, now, reach)
  var reply = "OK {page.items.size}\n"
  for (id, opening) in page.items { reply.add(line(id, opening)) }
  if page.next is some(cursor) { reply.add("MORE {cursors.seal(cursor)}\n") }
  reply
}

// A page ends when it has `size` openings, or when it has looked through `reach` of them. The
// cursors that this takes and gives aren't sealed, so they mustn't come from a client or go to one.
pub fn find(
  openings: Openings,
  query: Query,
  now: Moment,
  reach: Reach = max_reach,
  size: Reach = page_size,
) -> Page<(Id, Opening)> {
  // However many openings there are, it reads just a few. The two other exceptions are the
  // library's own halves of `Iter.next`, which the second claim rules out.
  claim never uses store.DiskReads except [
    read_first,
    store.OnDisk.next_by_index,
    store.OnDisk.next_by_key,
  ]
  claim never uses store.Iter.next except [read_first]
  claim read_first.calls.size <= 2
  claim before read_first(_, count) { count <= 101 }

  claim every (id, opening) in result.items {
    openings.rows.row(id) == opening and match query.tense {
      :current => id.1 <= now.seconds() <= opening.open_until
      :past => opening.is_closed or now.seconds() > opening.open_until
    }
  }

  claim every (id, _) in result.items {
    query.pattern.matches(id.0)
      and query.window.since <= id.1
      and if query.window.until is some(until) { id.1 < until }
  }

  // The extra one shows whether there are more.
  rows = candidates(openings, query, now, reach + 1)
  var items = List<(Id, Opening)>()
  for at, (id, opening) in rows {
    is_listed = query.covers(id) and tense_of(id, opening, now) == query.tense
    if at == reach or (is_listed and items.size == size) {
      return Page { items, next: query.cursor_after(rows[at - 1].0) }
    }

    if is_listed { items.push((id, opening)) }
  }

  Page { items }
}

// Returns the next openings after the cursor that might be in the list. Current openings are in
// order of channel, and past ones have the latest to begin first.
fn candidates(openings: Openings, query: Query, now: Moment, count: Size) -> List<(Id, Opening)> {
  claim every (id, opening) in result { openings.rows.row(id) == opening }

  match (query.tense, query.pattern.channel()) {
    (:current, _) => read_unclosed(openings, query, count)
    (:past, none) => read_latest(openings, query, now, count)
    (:past, some(channel)) => read_latest_on(channel, openings, query, count)
  }
}

fn read_unclosed(openings: Openings, query: Query, count: Size) -> List<(Id, Opening)> {
  claim every (id, opening) in result { openings.rows.row(id) == opening }

  key = Pattern { ..query.pattern, from: none }.key()
  from: Text = query.pattern.from else ""
  walk = openings.rows.all_by(it => it.unclosed).with_prefix((key, from))
  read_first(walk.after(query.last_id().map(id => (key, id.0, id.1))), count)
}

fn read_latest(openings: Openings, query: Query, now: Moment, count: Size) -> List<(Id, Opening)> {
  claim every (id, opening) in result { openings.rows.row(id) == opening }

  // Usually every past opening has been closed, so the full list needn't look at current ones.
  rows = openings.rows
  can_skip_unclosed = query.pattern == Pattern {}
    and read_first(rows.all_by(it => it.ends.index).through(now), 1).is_empty()
  index = if can_skip_unclosed {
    rows.all_by(it => it.closed)
  } else {
    rows.all_by(it => it.first_heard)
  }

  key = query.pattern.key()
  Window { since, until } = query.window
  walk = index.under(key).from((key, since)).before(until.map(time => (key, time)))
  read_first(walk.before(query.last_id().map(id => (key, id.1, id.0))).reversed(), count)
}

fn read_latest_on(
  channel: Channel,
  openings: Openings,
  query: Query,
  count: Size,
) -> List<(Id, Opening)> {
  claim every (id, opening) in result { openings.rows.row(id) == opening }

  Window { since, until } = query.window
  walk = openings.rows.all()
    .under(channel)
    .from((channel, since))
    .before(until.map(time => (channel, time)))
  read_first(walk.before(query.last_id()).reversed(), count)
}

fn read_first<O: store.Order<Id, Opening, store.OnDisk>>(
  take walk: store.Iter<Id, Opening, store.OnDisk, O>,
  count: Size,
) -> List<(Id, Opening)> {
  claim result.size <= count

  walk.limit(count).to_list()
}

// A cursor names its list, and the last opening that the page looked at.
fn Query.cursor_after(self, id: Id) -> Text {
  var scope: Text = match (@pattern.from, @pattern.to, @pattern.band) {
    (none, none, none) => "all"
    (some(_), some(_), some(_)) => "one"
    else => @pattern.key().replace(" ", ",")
  }

  if @window.since > 0 { scope.add(",since{@window.since}") }
  if @window.until is some(until) { scope.add(",until{until}") }
  "{@tense.name}/{scope}/{id_text(id)}"
}

// Returns the id in the cursor, or none if it isn't a cursor of this list.
pub fn Query.last_id(self) -> Id? {
  (_, after_tense) = @cursor.cut('/')
  (_, after_scope) = (try after_tense).cut('/')
  id = try parse_id(try after_scope)
  if @covers(id) and @cursor_after(id) == @cursor { id } else { none }
}

// As it's written in a cursor.
pub fn id_text(id: Id) -> Text { "{id.0.replace(" ", "/")}/{id.1}" }

pub fn parse_id(text: Str) -> Id? {
  [from, to, band, first_heard] = text.split('/').list() else return none
  channel = openings.channel_of(try Square.of(from), try Square.of(to), try Band.of(band))
  (channel, try Second.of(try first_heard.to_int()))
}

pub fn line(id: Id, opening: Opening) -> Text {
  (channel, first_heard) = id
  first = time.Timestamp.of(Moment.from_seconds(first_heard))
  last = time.Timestamp.of(Moment.from_seconds(opening.last_heard))
  "{channel} {first} {last} {opening.lasted(id)} {opening.reports} {opening.best_signal}\n"
}
