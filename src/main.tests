// How the server starts and stops. The other scenes are in scenes/, by topic.
import tasks
import server/scenarios { checkpoint, send_sigterm, set_disk_fault, start, start_command }
import ./scenes/helpers {
  arguments, ask, beacon, hear, logged_errors, restart_with, with_four_openings, with_server,
}

with scenarios

fn expect_no_start(beacons: [Text], complaint: Str) {
  with_server(beacons, autostart: false, () => {
    since = checkpoint()
    command = start_command(arguments.join(" "))
    expect command.wait_for_exit(1s) == 2
    expect since.was_logged(complaint)
  })
}

test "the server doesn't start with a bad list of beacons" {
  (beacons, complaint): (List<Text>, Str) = each(
    ([beacon("A"), beacon("A", square: "JO62", band: "40m")], "A is listed twice"),
    ([beacon("A", square: "ZZ31"), beacon("B")], "must be a grid square"),
    ([beacon("A"), beacon("B", cycle_seconds: 0)], "cycle_seconds"),
  )
  expect_no_start(beacons, complaint)
}

const eight_names = `["N1", "N2", "N3", "N4", "N5", "N6", "N7", "N8"]`

test "a beacon may have eight former names" {
  with_four_openings(() => {
    restart_with([beacon("D", eight_names)])
    expect hear("11:00:00", "N8", listener: "EM10", signal: -9) == "OK\n"
  })
}

test "the server doesn't start with bad former names" {
  (beacons, complaint): (List<Text>, Str) = each(
    ([beacon("D", `["B"]`), beacon("B")], "beacon B is listed twice"),
    ([beacon("D", `["D"]`)], "beacon D is listed twice"),
    ([beacon("D", `["A", "A"]`)], "beacon A is listed twice"),
    ([beacon("D", `["A"]`), beacon("B"), beacon("C", `["A"]`)], "beacon A is listed twice"),
    ([beacon("A"), beacon("B"), beacon("C", `["B"]`)], "beacon B is listed twice"),
    ([beacon("D", `["a"]`)], "must be 1 to 32 of A-Z"),
    ([beacon("D", `[""]`)], "must be 1 to 32 of A-Z"),
    ([beacon("D", eight_names.replace("]", `, "N9"]`))], "eight names at most"),
    ([beacon("D", `"A"`)], "former_names"),
    ([beacon("D", "null")], "former_names"),
  )
  expect_no_start(beacons, complaint)
}

test "a second server can't take the first one's data or its port" {
  with_four_openings(() => {
    past = ask("PAST")
    (flags, exit_code) =
      each(("--listen 0.0.0.0:8091", 3), ("--listen 0.0.0.0:8090 --data other", 1))
    expect start_command("--beacons beacons.json {flags}").wait_for_exit(1m) == exit_code
    expect ask("PAST") == past
  })
}

test "SIGTERM stops the server cleanly" {
  with_server(() => {
    expect hear("12:00:00") == "OK\n"
    since = checkpoint()
    send_sigterm()
    expect since.exit_codes() == [0]
  })
}

test "a stop in the middle of a burst logs no error, and each report still counts once" {
  with_server(() => {
    times = List.filled_by(10, minute => "11:0{minute}:00")
    since = checkpoint()
    (replies, _) = simulate(
      only: [],
      () => tasks.all(
        () => tasks.map_index(10, n => hear(times[n], client: "relay-{n}")),
        () => send_sigterm(),
      ),
    )
    expect since.exit_codes() == [0] and logged_errors(since) == []

    start([])
    for n, time in times {
      again = hear(time)
      expect again == "DUPLICATE\n" or (again == "OK\n" and replies[n] != "OK\n")
    }

    expect ask("PAST")
      == "OK 1\nFN31 IO91 20m 2027-03-04T11:00:00Z 2027-03-04T11:09:00Z 540 10 -12\n"
  })
}

test "whatever a stop catches, an error is logged only for a failure of the disk" {
  with_server(() => {
    expect hear("11:00:00") == "OK\n"
    requests = [
      "REPORT IO91 A 20m 2027-03-04T11:00:00Z -12",
      "REPORT IO91 A 20m 2027-03-04T11:01:00Z -12",
      "REPORT IO92 A 20m 2027-03-04T12:00:00Z -12",
      "CURRENT",
      "PAST",
      "TOTAL",
    ]
    is_full = each(false, true)
    since = checkpoint()
    if is_full { set_disk_fault(:full, optional: true) }
    (replies, _) = simulate(
      only: [],
      () => tasks.all(
        () => tasks.map_index(requests.size, n => ask(requests[n], "client-{n}")),
        () => send_sigterm(),
      ),
    )

    if not is_full {
      expect since.exit_codes() == [0] and logged_errors(since) == []
    }

    expect logged_errors(since).count(it => it.contains("the store failed"))
      >= replies.count(it => it == "ERR down\n")
  })
}
