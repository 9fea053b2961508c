// Which reports are accepted, dropped as duplicates or refused, and how long they're remembered.
import tasks
import server/scenarios { checkpoint, day, move_clock, power_loss, start, wait }
import ./helpers { ask, hear, send, stop_and_list_buckets, with_server }

with scenarios

test "a report has to name a listed beacon, on that beacon's band" {
  with_server(() => {
    expect hear("12:00:00", "ZULU") == "ERR beacon\n"
    expect hear("12:00:00", "B") == "ERR band\n"
    expect hear("12:00:00", "B", band: "40m") == "OK\n"
  })
}

test "a report from the future is refused, and can be sent when its time comes" {
  with_server(() => {
    expect hear("12:01:00") == "OK\n"
    expect hear("12:02:00") == "ERR future\n"
    expect send("REPORT IO91 A 20m 9999-12-31T23:59:59Z -12") == "ERR future\n"
    wait(1m)
    expect hear("12:02:00") == "OK\n"
  })
}

test "a duplicate is dropped and logged, whoever relays it" {
  with_server(() => {
    since = checkpoint()
    expect hear("12:00:00") == "OK\n"
    expect not since.was_logged("duplicate dropped")
    expect send("REPORT io91wm a 20M 2027-03-04T13:00:00+01:00 -12\n", "relay") == "DUPLICATE\n"
    expect since.was_logged(`"msg":"duplicate dropped","listener":"IO91","beacon":"A"`)
  })
}

test "of the copies that arrive at once, just one is accepted" {
  with_server(() => {
    replies =
      simulate(only: [], () => tasks.map_index(3, i => hear("12:00:00", client: "relay-{i}")))
    expect replies.sorted() == ["DUPLICATE\n", "DUPLICATE\n", "OK\n"]
  })
}

test "a duplicate is still known after a power failure" {
  with_server(() => {
    expect hear("12:00:00") == "OK\n"
    power_loss()
    start([])
    expect hear("12:00:00") == "DUPLICATE\n"
  })
}

test "a report is remembered, and a new one accepted, until it's a whole week old" {
  with_server(() => {
    expect hear("12:00:30") == "OK\n"
    move_clock(day * 7)
    wait(30s)  // It's now a week after that report.
    expect hear("12:00:30") == "DUPLICATE\n"
    expect hear("12:00:30", listener: "IO92") == "OK\n"
    expect hear("12:00:29") == "ERR old\n"
  })
}

test "a forgotten report is refused, even if the clock is set back, and its opening is kept" {
  with_server(() => {
    expect hear("11:59:00") == "OK\n"
    move_clock(day * 7 - 2m)
    expect hear("11:59:00") == "DUPLICATE\n"
    past = ask("PAST")
    expect past.starts_with("OK 1\n")

    wait(2m)
    expect hear("11:59:00") == "ERR old\n" and hear("11:59:30") == "ERR old\n"
    move_clock(day * -7)
    expect hear("11:59:00") == "ERR old\n"
    expect ask("PAST") == past
    expect hear("12:00:00") == "OK\n"
  })
}

test "a report is removed from the disk once it's over a week old" {
  with_server(() => {
    expect hear("11:59:00") == "OK\n" and hear("12:01:00") == "OK\n"
    move_clock(day * 7)
    wait(5s)
    times = stop_and_list_buckets("data").map(key => "{Moment.from_seconds(key.0)}")
    expect times == ["2027-03-04T12:01:00.000Z"]
  })
}
