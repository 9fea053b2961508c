// Which openings are current, and how long past ones lasted.
import time
import server/store { Page }
import ./openings { Channel, Id, Opening, Openings }

pub type Tense = current | past

// With no channel, it asks about them all. The first page's cursor is empty.
pub data Query { tense: Tense, channel: Channel?, cursor: Text = "" }

// This many of the longest lines fit in a datagram, along with a cursor.
const page_size = 8

// Returns none for an opening that hasn't begun, as when a listener's clock is a little ahead.
// This goes by the clock, so the answer is right even if closing runs late.
fn tense_of(id: Id, opening: Opening, now: Moment) -> Tense? {
  claim if not opening.is_closed {
    (result == Tense.past) == (now.seconds() > opening.open_until)
  }

  if opening.is_closed or now.seconds() > opening.open_until { return :past }
  if now.seconds() >= id.1 { :current } else { none }
}

// Returns the reply to a query.
pub fn answer(openings: Openings, query: Query, now: Moment) -> Text {
  // However many openings there are, it reads just a few. The two other exceptions are the
  // library's own halves of `Iter.next`, which the second claim rules out.
  claim never uses store.DiskReads except [
    read_first,
    store.OnDisk.next_by_index,
    store.OnDisk.next_by_key,
  ]
  claim never uses store.Iter.next except [read_first]
  claim read_first.calls.size <= 2
  claim before read_first(_, count) { count <= 101 }

  page = find(openings, query, now)
  var reply = "OK {page.items.size}\n"
  for (id, opening) in page.items { reply.add(line(id, opening)) }
  if page.next is some(cursor) { reply.add("MORE {cursor}\n") }
  reply
}

// Current openings are in order of channel, and past ones have the latest to begin first.
fn find(openings: Openings, query: Query, now: Moment) -> Page<(Id, Opening)> {
  claim every (id, opening) in result.items {
    openings.rows.row(id) == opening and match query.tense {
      :current => id.1 <= now.seconds() <= opening.open_until
      :past => opening.is_closed or now.seconds() > opening.open_until
    }
  }

  rows = openings.rows
  match (query.tense, query.channel) {
    (:current, none) => page_of(rows.all_by(it => it.unclosed), query, now)
    (:current, some(channel)) => page_of(rows.all_with_key(it => it.unclosed, channel), query, now)
    (:past, none) => page_of(rows.all_by(it => it.first_heard).reversed(), query, now)
    (:past, some(channel)) => page_of(rows.all().under(channel).reversed(), query, now)
  }
}

fn page_of<O: store.Order<Id, Opening, store.OnDisk>>(
  take walk: store.Iter<Id, Opening, store.OnDisk, O>,
  query: Query,
  now: Moment,
) -> Page<(Id, Opening)> {
  walk.page(query.cursor, page_size, (id, opening) => {
    if tense_of(id, opening, now) == query.tense { some((id, opening)) } else { none }
  })
}

fn read_first<O: store.Order<Id, Opening, store.OnDisk>>(
  take walk: store.Iter<Id, Opening, store.OnDisk, O>,
  count: Size,
) -> List<(Id, Opening)> {
  claim result.size <= count

  walk.limit(count).to_list()
}

fn line(id: Id, opening: Opening) -> Text {
  (channel, first_heard) = id
  first = time.Timestamp.of(Moment.from_seconds(first_heard))
  last = time.Timestamp.of(Moment.from_seconds(opening.last_heard))
  lasted = opening.last_heard - first_heard
  "{channel} {first} {last} {lasted} {opening.reports} {opening.best_signal}\n"
}
