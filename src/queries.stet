// Which openings are current, and how long past ones lasted.
import time
import server/store { Page }
import ./openings { Channel, Id, Opening, Openings }
import ./report { Second }

pub type Tense = current | past

// With no channel, it asks about them all. The first page's cursor is empty.
pub data Query { tense: Tense, channel: Channel?, cursor: Text = "" }

// This many of the longest lines fit in a datagram, along with a cursor.
const page_size = 8

// How many openings one page may look through. Anyone can make a great many that a list leaves
// out, and while a query reads those, reports wait and are lost.
const max_reach = 100

pub type Reach = Int where 1 <= it <= max_reach

// Returns none for an opening that hasn't begun, as when a listener's clock is a little ahead.
// This goes by the clock, so the answer is right even if closing runs late.
fn tense_of(id: Id, opening: Opening, now: Moment) -> Tense? {
  claim if not opening.is_closed {
    (result == Tense.past) == (now.seconds() > opening.open_until)
  }

  if opening.is_closed or now.seconds() > opening.open_until { return :past }
  if now.seconds() >= id.1 { :current } else { none }
}

// Returns the reply to a query. Only tests pass a `reach`.
pub fn answer(openings: Openings, query: Query, now: Moment, reach: Reach = max_reach) -> Text {
  // However many openings there are, it reads just a few. The two other exceptions are the
  // library's own halves of `Iter.next`, which the second claim rules out.
  claim never uses store.DiskReads except [
    read_first,
    store.OnDisk.next_by_index,
    store.OnDisk.next_by_key,
  ]
  claim never uses store.Iter.next except [read_first]
  claim read_first.calls.size <= 2
  claim before read_first(_, count) { count <= 101 }

  page = find(openings, query, now, reach)
  var reply = "OK {page.items.size}\n"
  for (id, opening) in page.items { reply.add(line(id, opening)) }
  if page.next is some(cursor) { reply.add("MORE {cursor}\n") }
  reply
}

// A page ends when it's full, or when it has looked through `reach` openings.
fn find(
  openings: Openings,
  query: Query,
  now: Moment,
  reach: Reach = max_reach,
) -> Page<(Id, Opening)> {
  claim every (id, opening) in result.items {
    openings.rows.row(id) == opening and match query.tense {
      :current => id.1 <= now.seconds() <= opening.open_until
      :past => opening.is_closed or now.seconds() > opening.open_until
    }
  }

  // The extra one shows whether there are more.
  rows = candidates(openings, query, now, reach + 1)
  var items = List<(Id, Opening)>()
  for at, (id, opening) in rows {
    is_listed = tense_of(id, opening, now) == query.tense
    if at == reach or (is_listed and items.size == page_size) {
      return Page { items, next: query.cursor_after(rows[at - 1].0) }
    }

    if is_listed { items.push((id, opening)) }
  }

  Page { items }
}

// Returns the next openings after the cursor that might be in the list. Current openings are in
// order of channel, and past ones have the latest to begin first.
fn candidates(openings: Openings, query: Query, now: Moment, count: Size) -> List<(Id, Opening)> {
  claim every (id, opening) in result { openings.rows.row(id) == opening }

  rows = openings.rows
  last = query.last_id()
  match (query.tense, query.channel) {
    (:current, none) => read_first(rows.all_by(it => it.unclosed).after(last), count)
    (:current, some(channel)) =>
      read_first(rows.all_by(it => it.unclosed).under(channel).after(last), count)
    (:past, none) => {
      // Usually every past opening has been closed, so there's no need to look at current ones.
      is_closing_late = not read_first(rows.all_by(it => it.ends.index).through(now), 1).is_empty()
      walk = if is_closing_late {
        rows.all_by(it => it.first_heard)
      } else {
        rows.all_by(it => it.closed)
      }

      read_first(walk.before(last.map(id => (id.1, id.0))).reversed(), count)
    }
    (:past, some(channel)) => read_first(rows.all().under(channel).before(last).reversed(), count)
  }
}

fn read_first<O: store.Order<Id, Opening, store.OnDisk>>(
  take walk: store.Iter<Id, Opening, store.OnDisk, O>,
  count: Size,
) -> List<(Id, Opening)> {
  claim result.size <= count

  walk.limit(count).to_list()
}

// A cursor names its list, and the last opening that the page looked at.
fn Query.cursor_after(self, id: Id) -> Text {
  scope = if @channel is none { "all" } else { "one" }
  "{@tense.name}/{scope}/{id.0.replace(" ", "/")}/{id.1}"
}

// Returns the id in the cursor, or none if it isn't a cursor of this list.
fn Query.last_id(self) -> Id? {
  [_, _, from, to, band, first_heard] = @cursor.split('/').list() else return none
  id: Id = (@channel else "{from} {to} {band}", try Second.of(try first_heard.to_int()))
  if @cursor_after(id) == @cursor { id } else { none }
}

fn line(id: Id, opening: Opening) -> Text {
  (channel, first_heard) = id
  first = time.Timestamp.of(Moment.from_seconds(first_heard))
  last = time.Timestamp.of(Moment.from_seconds(opening.last_heard))
  lasted = opening.last_heard - first_heard
  "{channel} {first} {last} {lasted} {opening.reports} {opening.best_signal}\n"
}
