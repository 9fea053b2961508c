// Long lists, and the cursors that lead through them.
import server/scenarios { kill, start }
import ../slips
import ./helpers { ask, hear, with_server }

with scenarios

test "a long list comes in pages" {
  with_server(() => {
    for minute in 30..60 by 3 { expect hear("00:{minute}:00") == "OK\n" }
    query = each("PAST", "PAST FN31 IO91 20m")
    first = ask(query)
    some(cursor) = first.lines().last()?.strip_prefix("MORE ") else panic("there's a second page")
    expect first.starts_with("OK 8\nFN31 IO91 20m 2027-03-04T00:57:00Z")
    expect ask("{query} AFTER {cursor}") == """
      OK 2
      FN31 IO91 20m 2027-03-04T00:33:00Z 2027-03-04T00:33:00Z 0 1 -12
      FN31 IO91 20m 2027-03-04T00:30:00Z 2027-03-04T00:30:00Z 0 1 -12

      """
  })
}

test "a cursor that's unknown, or is from another list, gives the first page" {
  with_server(() => {
    for minute in 30..60 by 3 { expect hear("00:{minute}:00") == "OK\n" }
    expect hear("11:00:00", listener: "IO92") == "OK\n"
    expect hear("12:00:00", listener: "IO92") == "OK\n"
    some(other) = ask("PAST FN31 IO91 20m")
        .lines()
        .last()
        ?.strip_prefix("MORE ")
        .map(it => Text(it))
      else panic("there's a second page")
    for query in ["PAST", "PAST FN31 IO92 20m", "CURRENT", "CURRENT FN31 IO92 20m"] {
      first = ask(query)
      expect first.contains("FN31 IO92 20m")
      for cursor in [other, "x", "é", "A".repeat(1_100)] {
        expect ask("{query} AFTER {cursor}") == first
      }
    }
  })
}

// Has EM10 hear A at each hour up to 09:00, and returns those openings as PAST lists them.
fn hear_ten_openings() -> List<Text> {
  hours = List.filled_by(10, hour => "0{hour}:00:00")
  for time in hours { expect hear(time, listener: "EM10") == "OK\n" }
  hours.reversed().map(time => "FN31 EM10 20m 2027-03-04T{time}Z 2027-03-04T{time}Z 0 1 -12\n")
}

test "a cursor keeps its text, and works after a kill and in another spelling of its query" {
  with_server(() => {
    openings = hear_ten_openings()
    (query, respelled, cursor) = each(
      ("PAST", "PAST * * *", "33:3876904462:past/all/FN31/EM10/20m/1804125600"),
      ("PAST * EM10 *", "PAST * em10xx *", "38:649930228:past/*,EM10,*/FN31/EM10/20m/1804125600"),
      (
        "PAST FN31 EM10 20m",
        "PAST fn31 em10 20M",
        "33:2150335745:past/one/FN31/EM10/20m/1804125600",
      ),
    )
    expect ask(query) == "OK 8\n{openings[..8].join("")}MORE {cursor}\n"

    kill()
    start([])
    expect ask("{respelled} AFTER {cursor}") == "OK 2\n{openings[8..].join("")}"
  })
}

test "a cursor that has a space in it, or is left out, is refused" {
  with_server(() => {
    expect ask("PAST AFTER 33:3876904462:past all/FN31/EM10/20m/1804125600") == "ERR syntax\n"
    expect ask("PAST AFTER") == "ERR syntax\n"
  })
}

// Expects these ten openings on two pages, and the first page again if its cursor is miscopied.
fn expect_two_pages(query: Str, openings: [Text]) {
  first = ask(query)
  some(rest) = first.strip_prefix("OK 8\n{openings[..8].join("")}MORE ") else panic("{first}")
  cursor = rest.trim_suffix("\n")
  expect ask("{query} AFTER {cursor}") == "OK 2\n{openings[8..].join("")}"
  expect ask("{query} AFTER {cursor[..cursor.size - 1]}") == first
  for miscopied in slips.of(cursor, "8A") { expect ask("{query} AFTER {miscopied}") == first }
}

test "a miscopied cursor gives the first page of past openings again" {
  with_server(() => {
    openings = hear_ten_openings()
    expect_two_pages(each("PAST * EM10 *", "PAST FN31 EM10 20m"), openings)
  })
}

test "a miscopied cursor gives the first page of current openings again" {
  with_server(() => {
    noon = "2027-03-04T12:00:00Z"
    for n in 0..10 { expect hear("12:00:00", listener: "JO6{n}") == "OK\n" }
    expect_two_pages("CURRENT", List.filled_by(10, n => "FN31 JO6{n} 20m {noon} {noon} 0 1 -12\n"))
  })
}
