// Reports of a beacon that has former names.
import tasks
import server/scenarios { checkpoint, kill, start }
import ./helpers {
  ask, beacon, hear, list_beacons, restart_with, send, with_four_openings, with_server,
}

with scenarios

test "a renamed beacon's reports are taken under its former names, until those are taken out" {
  with_four_openings(() => {
    expect hear("10:00:00", "A", listener: "EM10") == "OK\n"
    expect hear("10:10:00", "D", listener: "EM10", signal: -1) == "ERR beacon\n"

    saved = (ask("CURRENT"), ask("PAST"))
    restart_with([beacon("D", `["A", "A/B"]`, cycle_seconds: 3_600)])
    expect (ask("CURRENT"), ask("PAST")) == saved
    expect hear("10:30:00", "D", listener: "EM10", signal: -5) == "OK\n"
    expect hear("11:00:00", "A", listener: "EM10", signal: -9) == "OK\n"
    expect send("REPORT em10 a/b 20m 2027-03-04T11:45:00Z -7") == "OK\n"
    opening = "OK 1\nFN31 EM10 20m 2027-03-04T10:00:00Z 2027-03-04T11:45:00Z 6300 4 -5\n"
    expect ask("CURRENT * EM10 *") == opening

    expect hear("11:50:00", "A", listener: "EM10", band: "40m", signal: -3) == "ERR band\n"
    expect hear("11:50:00", "E", listener: "EM10", signal: -3) == "ERR beacon\n"
    expect hear("12:05:00", "A", listener: "EM10", signal: -3) == "ERR future\n"

    restart_with([beacon("D", `["A", "A/B"]`, square: "QF56", cycle_seconds: 60)])
    expect hear("11:00:00", "A", listener: "EM11", signal: -6) == "OK\n"
    expect hear("11:02:01", "A", listener: "EM11", signal: -8) == "OK\n"
    expect ask("PAST * EM11 *") == """
      OK 2
      QF56 EM11 20m 2027-03-04T11:02:01Z 2027-03-04T11:02:01Z 0 1 -8
      QF56 EM11 20m 2027-03-04T11:00:00Z 2027-03-04T11:00:00Z 0 1 -6

      """

    restart_with([beacon("D", "[]", square: "QF56", cycle_seconds: 60)])
    expect hear("11:55:00", "A", listener: "EM10", signal: -2) == "ERR beacon\n"
    expect ask("CURRENT * EM10 *") == opening
  })
}

test "a report from before a renaming is a duplicate under each name, even if the beacon moved" {
  with_four_openings(() => {
    expect hear("08:00:00", "A", listener: "EM10") == "OK\n"
    restart_with([beacon("D", `["A"]`)])
    expect hear("08:30:00", each("A", "D"), listener: "EM10") == "OK\n"
    past = ask("PAST")

    restart_with([beacon("E", `["D", "A"]`, square: "QF56"), beacon("C", square: "JO62")])
    since = checkpoint()
    name = each("A", "D", "E")
    for time in ["08:00:00", "08:30:00"] {
      expect hear(time, name, listener: "EM10") == "DUPLICATE\n"
    }

    expect since.log_lines().count(it => it.contains(`"listener":"EM10","beacon":"E"`)) == 2
    expect ask("PAST") == past

    expect hear("08:00:00", name, listener: "EM10", signal: -11) == "OK\n"
    expect hear("08:00:00", "C", listener: "EM10") == "OK\n"
  })
}

test "a report that gave a former name is still known once that name is taken out" {
  with_four_openings(() => {
    restart_with([beacon("D", `["A"]`)])
    expect hear("11:00:00", "A", listener: "EM10", signal: -9) == "OK\n"
    restart_with([beacon("D", "[]")])
    expect hear("11:00:00", "D", listener: "EM10", signal: -9) == "DUPLICATE\n"
  })
}

test "a report is a duplicate under any entry that shares a name with the one that it came under" {
  with_server([beacon("D", `["A"]`)], () => {
    expect hear("11:00:00", "A") == "OK\n"
    expect hear("11:01:00", "D", signal: -7) == "OK\n"
    past = "OK 1\nFN31 IO91 20m 2027-03-04T11:00:00Z 2027-03-04T11:01:00Z 60 2 -7\n"

    restart_with([beacon("A")])
    expect hear("11:00:00", "A") == "DUPLICATE\n"
    expect hear("11:01:00", "A", signal: -7) == "DUPLICATE\n"
    expect hear("11:00:00", "D") == "ERR beacon\n"
    expect hear("11:01:00", "D", signal: -7) == "ERR beacon\n"
    expect ask("PAST") == past

    kill()
    list_beacons([beacon("E", `["A"]`, square: "QF56")])
    start([])
    expect hear("11:00:00", "E") == "DUPLICATE\n"
    expect hear("11:01:00", "E", signal: -7) == "DUPLICATE\n"
    expect ask("PAST") == past
    expect hear("11:01:00", "E", signal: -8) == "OK\n"
    expect ask("PAST QF56 * *")
      == "OK 1\nQF56 IO91 20m 2027-03-04T11:01:00Z 2027-03-04T11:01:00Z 0 1 -8\n"

    restart_with([beacon("A"), beacon("F", square: "JO62")])
    expect hear("11:01:00", "A", signal: -8) == "DUPLICATE\n"
    expect hear("11:00:00", "F") == "OK\n"
    expect ask("PAST JO62 * *")
      == "OK 1\nJO62 IO91 20m 2027-03-04T11:00:00Z 2027-03-04T11:00:00Z 0 1 -12\n"
  })
}

test "of the copies that arrive at once under different names, just one is accepted" {
  with_server([beacon("D", `["A", "A/B"]`)], () => {
    replies = simulate(only: [], () => tasks.map(["D", "A", "A/B"], name => {
      hear("12:00:00", name, client: "relay-{name}")
    }))

    expect replies.sorted() == ["DUPLICATE\n", "DUPLICATE\n", "OK\n"]
    expect ask("CURRENT")
      == "OK 1\nFN31 IO91 20m 2027-03-04T12:00:00Z 2027-03-04T12:00:00Z 0 1 -12\n"
  })
}
