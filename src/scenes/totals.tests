// What TOTAL adds up.
import tasks
import server/scenarios { kill, start }
import ./helpers { ask, hear, on_40m, overnight, send, with_four_openings, with_server }

with scenarios

test "a total sums up the past openings that match, and a tie goes to the first listed" {
  with_four_openings(() => {
    hours = "HOURS 2700{" 0".repeat(7)} 1800 3600 900{" 0".repeat(12)} 3600\n"
    expect ask("TOTAL * IO91 *") == "OK 3 12600 5\nLONGEST {overnight}{hours}"
    expect ask("TOTAL JO62 * * UNTIL 2027-03-02T00:00:00Z")
      == "OK 1 6300 2\nLONGEST {overnight}HOURS 2700{" 0".repeat(22)} 3600\n"

    expect hear("12:00:00", "B", band: "40m", signal: -9) == "OK\n"  // This one is current.
    expect ask("TOTAL * * 40m").starts_with("OK 1 600 2\nLONGEST {on_40m}")
  })
}

test "a total follows a late report that joins two openings, even after a kill" {
  with_four_openings(() => {
    expect send("REPORT IO91 A 20m 2027-03-01T11:30:00Z -20") == "OK\n"
    expect send("REPORT IO91 A 20m 2027-03-01T11:30:00Z -20") == "DUPLICATE\n"
    kill()
    start([])
    path = each("FN31 IO91 20m", "FN31 IO91 *", "FN31 * 20m")
    expect ask("TOTAL {path} SINCE 2027-03-01T12:00:00Z") == "OK 0 0 0\n"
    expect ask("TOTAL {path}") == """
      OK 1 16200 4
      LONGEST FN31 IO91 20m 2027-03-01T08:30:00Z 2027-03-01T13:00:00Z 16200 4 -4
      HOURS 0 0 0 0 0 0 0 0 1800 3600 3600 3600 3600 0 0 0 0 0 0 0 0 0 0 0

      """
  })
}

test "an opening of over a day adds to some hours twice" {
  with_four_openings(() => {
    for hour in 0..=26 by 2 {
      time = "2027-03-0{1 + hour / 24}T{(hour % 24).zero_pad(2)}:30:00Z"
      expect send("REPORT KP20 C 20m {time} -8") == "OK\n"
    }

    [head, _, hours] = ask("TOTAL * KP20 *").lines() else panic("a total has three lines")
    expect head == "OK 1 93600 14" and hours == "HOURS 5400 7200 5400{" 3600".repeat(21)}"
  })
}

// Follows the cursors, and returns the last reply.
fn total(query: Str, client: Str) -> Text {
  var request: Text = query
  loop {
    reply = ask(request, client)
    cursor = reply.strip_prefix("MORE ") else return reply
    request = "{query} AFTER {cursor}"
  }
}

test "totals that take turns with each other, and with new reports, don't disturb each other" {
  with_server(() => {
    for i in 0..110 {
      expect hear("{(i / 20).zero_pad(2)}:{(i % 20 * 3).zero_pad(2)}:00") == "OK\n"
    }

    replies = simulate(only: [], () => tasks.map_index(3, i => match i {
      0 => total("TOTAL * IO91 *", "first")
      1 => total("TOTAL SINCE 2027-03-04T00:10:00Z", "second")
      else => hear("12:00:00", client: "relay")
    }))

    expect replies.map(it => Text(it.lines()[0])) == ["OK 110 0 110", "OK 106 0 106", "OK"]
  })
}
