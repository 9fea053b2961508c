// What a client is given to ask for the rest of a list or a total. No other module reads or writes
// a cursor's text, so every cursor outside this one is sealed.
import crc
import ./openings { Id, Opening }
import ./pattern { Pattern }
import ./queries { Query }
import ./report { Band, Decibels, Second, Square }
import ./totals { Total }

// `last` is the last opening that the page looked at.
pub fn for_list(query: Query, last: Id) -> Text { seal(place_text(query, last)) }

// Returns what `for_list` was given, or none if it isn't a cursor of this query's list.
pub fn parse_list(query: Query, cursor: Str) -> Id? { parse_place(query, try unseal(cursor)) }

// It also carries the total so far.
pub fn for_total(query: Query, last: Id, total: Total) -> Text {
  seal("{place_text(query, last)}:{total_text(total)}")
}

// Returns what `for_total` was given, or none if it isn't a cursor of this query's total.
pub fn parse_total(query: Query, cursor: Str) -> (Id, Total)? {
  (place, total) = (try unseal(cursor)).cut(':')
  (try parse_place(query, place), try parse_total_text(try total))
}

// A cursor is sealed so that one that's miscopied is never believed. The seal is no secret, as a
// forged cursor changes only the answer to its request.
//
// The size shows any character that's added or dropped, and it comes first so that it shows any cut
// too. A CRC might miss those, but it never misses a change within two neighboring characters.
fn seal(body: Str) -> Text { "{body.size}:{crc.crc32(0, body)}:{body}" }

// Returns what was sealed, or none if the cursor isn't exactly as `seal` wrote it.
fn unseal(cursor: Str) -> Str? {
  (_, after_size) = cursor.cut(':')
  (_, after_checksum) = (try after_size).cut(':')
  body = try after_checksum
  if seal(body) == cursor { body } else { none }
}

// A place is a list and an opening in it, as in "past/*,EM10,*/FN31/EM10/20m/1804125600".
fn place_text(query: Query, last: Id) -> Text {
  var scope = scope_of(query.pattern)
  if query.window.since > 0 { scope.add(",since{query.window.since}") }
  if query.window.until is some(until) { scope.add(",until{until}") }
  "{query.tense.name}/{scope}/{id_text(last)}"
}

// "all" and "one" date from when a query had three stars or none, and stay so that the cursors that
// clients hold go on working. "one" needn't say which channel, as the id that follows it does.
fn scope_of(pattern: Pattern) -> Text {
  match (pattern.from, pattern.to, pattern.band) {
    (none, none, none) => "all"
    (some(_), some(_), some(_)) => "one"
    else => pattern.key().replace(" ", ",")
  }
}

fn parse_place(query: Query, text: Str) -> Id? {
  (_, after_tense) = text.cut('/')
  (_, after_scope) = (try after_tense).cut('/')
  last = try parse_id(try after_scope)
  if query.covers(last) and place_text(query, last) == text { last } else { none }
}

fn id_text(id: Id) -> Text { "{id.0.replace(" ", "/")}/{id.1}" }

fn parse_id(text: Str) -> Id? {
  [from, to, band, first_heard] = text.split('/').list() else return none
  channel = openings.channel_of(try Square.of(from), try Square.of(to), try Band.of(band))
  (channel, try Second.of(try first_heard.to_int()))
}

fn total_text(total: Total) -> Text {
  var text = "{total.openings}:{total.reports}:{total.hours.map(it => "{it}").join(",")}"
  if total.longest is some((id, it)) {
    text.add(":{id_text(id)}:{it.last_heard}:{it.open_until}:{it.reports}:{it.best_signal}")
  }

  text
}

fn parse_total_text(text: Str) -> Total? {
  fields = text.split(':').list()
  [count, reports, hours_text, ..] = fields else return none
  var total = Total { openings: try parse_sum(count), reports: try parse_sum(reports) }
  hours = hours_text.split(',').list()
  if hours.size != 24 { return none }
  for hour, seconds in hours { total.hours[hour] = try parse_sum(seconds) }
  if fields.size > 3 { total.longest = some(try parse_longest(fields[3..])) }
  total
}

// No real sum comes near this. It keeps a forged one from overflowing when the hours are added up.
type Sum = Int where 0 <= it <= 100_000_000_000_000_000

fn parse_sum(text: Str) -> Sum? { Sum.of(try text.to_int()) }

fn parse_longest(fields: [Str]) -> (Id, Opening)? {
  [id, last_heard, open_until, reports, best_signal] = fields else return none
  opening = Opening {
    last_heard: try Second.of(try last_heard.to_int()),
    open_until: try open_until.to_int(),
    reports: try reports.to_int(),
    best_signal: try Decibels.of(try best_signal.to_int()),
  }

  (try parse_id(id), opening)
}
