// These tests run the real main on a simulated network, disk and clock.
import file_details
import io
import tasks
import server/store
import server/scenarios {
  becomes_true, checkpoint, day, host, kill, main_host, move_clock, power_loss, send_sigterm,
  set_disk_fault, start, start_command, udp_connect_to, wait, write_bytes, write_file,
}
import ./scenes/helpers {
  arguments, ask, beacon, with_four_openings, hear, send, list_beacons, restart_with, with_server,
}

with scenarios

test "a duplicate is dropped and logged, whoever relays it" {
  with_server(() => {
    since = checkpoint()
    expect hear("12:00:00") == "OK\n"
    expect not since.was_logged("duplicate dropped")
    expect send("REPORT io91wm a 20M 2027-03-04T13:00:00+01:00 -12\n", "relay") == "DUPLICATE\n"
    expect since.was_logged(`"msg":"duplicate dropped","listener":"IO91","beacon":"A"`)
  })
}

test "of the copies that arrive at once, just one is accepted" {
  with_server(() => {
    replies =
      simulate(only: [], () => tasks.map_index(3, i => hear("12:00:00", client: "relay-{i}")))
    expect replies.sorted() == ["DUPLICATE\n", "DUPLICATE\n", "OK\n"]
  })
}

test "a duplicate is still known after a power failure" {
  with_server(() => {
    expect hear("12:00:00") == "OK\n"
    power_loss()
    start([])
    expect hear("12:00:00") == "DUPLICATE\n"
  })
}

// Stops the server, and returns where it has stored each report that it remembers.
fn stop_and_list_buckets(folder: Path) -> List<seen.BucketKey> {
  send_sigterm()
  main_host().run_function(() => {
    with saved_state.Store = saved_state_disk.open_in(database, folder) {
      store.read_state(database.state(), saved => saved.seen.buckets.all().keys())
    }
  })
}

test "each new server hashes reports with a key of its own" {
  with_server(() => {
    expect hear("12:00:00") == "OK\n"
    [first] = stop_and_list_buckets("data") else panic("one report is stored")

    start(arguments + ["--data", "other"])
    expect hear("12:00:00") == "OK\n"
    [second] = stop_and_list_buckets("other") else panic("one report is stored")
    expect first != second
  })
}

// Runs a new server, and returns all that it replied, printed and logged, less the log's times.
fn transcript_of_new_server() -> List<Text> {
  began = Clock.now()
  since = checkpoint()
  start([])
  var replies = List<Text>()
  for n in 0..10 { replies.push(hear("12:00:00", listener: "IO9{n}")) }

  replies += [hear("12:00:00"), hear("12:05:00"), ask("CURRENT"), send("PAST")]
  replies.push(send("REPORT IO91 A 20m 2027-02-01T12:00:00Z -12"))
  wait(3m)
  replies += [ask("PAST"), ask("TOTAL")]
  send_sigterm()

  main_host().run_function(() => io.remove_tree("data"))
  move_clock(began - Clock.now())
  replies + [since.output()] + since.log_lines().map(line => Text(line.cut(',').1 else line))
}

test "nothing that a server replies or logs depends on its hash key" {
  with_server(autostart: false, () => {
    first = transcript_of_new_server()
    for word in ["DUPLICATE", "ERR future", "ERR old", "MORE", "listening", "opening closed"] {
      expect first.any(it => it.contains(word))
    }

    expect transcript_of_new_server() == first
  })
}

test "no other user can read the data, which holds the hash key" {
  // A scene makes the default folder itself, so this leaves one for the server to make.
  with_server(flags: ["--data", "fresh"], () => {
    expect hear("12:00:00") == "OK\n"
    send_sigterm()
    main_host().run_function(() => {
      folder: Path = "fresh"
      inside = io.walk(folder, enter: _ => true).map(it => it.path)
      expect not inside.is_empty()
      for path in inside + [folder] {
        mode = file_details.metadata(path, follow: false)?.mode else panic("it was just listed")
        expect (mode & 0o077) == 0
      }
    })
  })
}

// The setting belongs to the server's process, so this asks from inside it.
fn main_then_print_modes() -> u8 {
  exit_code = main()
  Console.line("new files are private: {FileInfo.are_new_files_private()}")
  exit_code
}

// The store makes its own files private either way, so their modes don't show this.
test "any other file that the server might make is private too" {
  with_server(program: main_then_print_modes, () => {
    since = checkpoint()
    send_sigterm()
    expect since.output().contains("new files are private: true")
  })
}

test "whatever fails, an accepted report is in exactly one opening" {
  with_server(() => {
    times = ["11:50:00", "11:54:00", "11:52:00"]
    replies = simulate(() => tasks.map_index(3, i => hear(times[i], client: "relay-{i}")))
    for i, time in times {
      again = hear(time)
      expect again == "DUPLICATE\n" or (again == "OK\n" and replies[i] != "OK\n")
    }

    power_loss()
    start([])
    expect ask("PAST")
      == "OK 1\nFN31 IO91 20m 2027-03-04T11:50:00Z 2027-03-04T11:54:00Z 240 3 -12\n"
  })
}

test "whatever fails, a report that was called a duplicate is on the disk" {
  with_server(() => {
    replies = simulate(() => tasks.map_index(2, i => hear("11:50:00", client: "relay-{i}")))
    expect replies.count(it => it == "OK\n") <= 1

    power_loss()
    start([])
    again = hear("11:50:00")
    is_known = replies.has("OK\n") or replies.has("DUPLICATE\n")
    expect again == "DUPLICATE\n" or (again == "OK\n" and not is_known)
    expect ask("PAST") == "OK 1\nFN31 IO91 20m 2027-03-04T11:50:00Z 2027-03-04T11:50:00Z 0 1 -12\n"
  })
}

test "a report that can't be saved is logged as an error, and can be sent again" {
  with_server(() => {
    since = checkpoint()
    set_disk_fault(:full)
    expect hear("12:00:00") == "ERR down\n"
    expect logged_errors(since).any(line => line.contains("the store failed"))
    set_disk_fault(:ok)
    expect hear("12:00:00") == "OK\n"
  })
}

// Runs the server on a store that can't read any key that has the text in UNREADABLE.
fn main_with_failing_reads() -> u8 {
  start_up(opened => if Env.get("UNREADABLE") is some(text) { opened.fail_reads(text) }) catch _ {
    return 1
  }

  0
}

test "any request that needs a row that can't be read is refused, and the rest are answered" {
  with_server(program: main_with_failing_reads, () => {
    expect hear("11:00:00") == "OK\n" and hear("12:00:00") == "OK\n"
    wait(1s)
    start(["UNREADABLE=FN31"])
    since = checkpoint()
    request = each(
      "REPORT IO91 A 20m 2027-03-04T11:01:00Z -12",
      "REPORT IO91 A 20m 2027-03-04T12:00:00Z -7",
      "CURRENT",
      "PAST",
      "PAST FN31 IO91 20m",
      "TOTAL",
    )
    expect ask(request) == "ERR down\n"
    expect logged_errors(since).any(line => line.contains("the store failed"))
    expect hear("12:00:00") == "DUPLICATE\n"
    expect hear("12:00:00", "B", band: "40m") == "OK\n"

    start(["UNREADABLE=nothing"])
    expect ask(request).starts_with("OK")
  })
}

test "an opening is logged once, and again if a late report revises it" {
  with_server(() => {
    since = checkpoint()
    expect hear("11:59:00") == "OK\n"
    expect hear("12:00:00") == "OK\n"
    expect hear("11:58:00") == "OK\n"
    [opened, revised] = since.log_lines() else panic("two lines are logged")
    expect opened.contains("opening opened: FN31/IO91/20m, heard 2027-03-04T11:59:00")
    expect revised.contains("opening revised: FN31/IO91/20m, heard 2027-03-04T11:58:00")
  })
}

test "an opening is closed after two silent cycles, and a duplicate doesn't put that off" {
  with_server(() => {
    expect hear("12:00:00") == "OK\n"
    since = checkpoint()
    wait(1m)
    expect hear("12:00:00") == "DUPLICATE\n"
    wait(58s)
    expect not since.was_logged("opening")
    wait(3s)
    expect since.was_logged("opening closed: FN31/IO91/20m")

    since_closed = checkpoint()
    expect hear("12:00:00") == "DUPLICATE\n"
    wait(5m)
    expect not since_closed.was_logged("opening")
  })
}

test "an opening that ended while the server was down is closed when it starts" {
  with_server(() => {
    expect hear("12:00:00") == "OK\n"
    power_loss()
    wait(10m)
    since = checkpoint()
    start([])
    expect becomes_true(5s, () => since.was_logged("opening closed"))
  })
}

test "a late report that shows there was no silence revises a closed opening" {
  with_server(() => {
    expect hear("12:00:00") == "OK\n"
    wait(3m)
    since = checkpoint()
    expect hear("12:02:00") == "OK\n"
    wait(2m)
    [revised, closed] = since.log_lines() else panic("two lines are logged")
    expect revised.contains("opening revised")
    expect closed.contains("opening closed") and closed.contains("to 2027-03-04T12:02:00")
  })
}

test "a forgotten report is refused, even if the clock is set back, and its opening is kept" {
  with_server(() => {
    expect hear("11:59:00") == "OK\n"
    move_clock(day * 7 - 2m)
    expect hear("11:59:00") == "DUPLICATE\n"
    past = ask("PAST")
    expect past.starts_with("OK 1\n")

    wait(2m)
    expect hear("11:59:00") == "ERR old\n" and hear("11:59:30") == "ERR old\n"
    move_clock(day * -7)
    expect hear("11:59:00") == "ERR old\n"
    expect ask("PAST") == past
    expect hear("12:00:00") == "OK\n"
  })
}

test "a report is remembered, and a new one accepted, until it's a whole week old" {
  with_server(() => {
    expect hear("12:00:30") == "OK\n"
    move_clock(day * 7)
    wait(30s)  // It's now a week after that report.
    expect hear("12:00:30") == "DUPLICATE\n"
    expect hear("12:00:30", listener: "IO92") == "OK\n"
    expect hear("12:00:29") == "ERR old\n"
  })
}

test "a report is removed from the disk once it's over a week old" {
  with_server(() => {
    expect hear("11:59:00") == "OK\n" and hear("12:01:00") == "OK\n"
    move_clock(day * 7)
    wait(5s)
    times = stop_and_list_buckets("data").map(key => "{Moment.from_seconds(key.0)}")
    expect times == ["2027-03-04T12:01:00.000Z"]
  })
}

test "a report from the future is refused, and can be sent when its time comes" {
  with_server(() => {
    expect hear("12:01:00") == "OK\n"
    expect hear("12:02:00") == "ERR future\n"
    expect send("REPORT IO91 A 20m 9999-12-31T23:59:59Z -12") == "ERR future\n"
    wait(1m)
    expect hear("12:02:00") == "OK\n"
  })
}

test "a report has to name a listed beacon, on that beacon's band" {
  with_server(() => {
    expect hear("12:00:00", "ZULU") == "ERR beacon\n"
    expect hear("12:00:00", "B") == "ERR band\n"
    expect hear("12:00:00", "B", band: "40m") == "OK\n"
  })
}

fn expect_no_start(beacons: [Text], complaint: Str) {
  with_server(beacons, autostart: false, () => {
    since = checkpoint()
    command = start_command(arguments.join(" "))
    expect command.wait_for_exit(1s) == 2
    expect since.was_logged(complaint)
  })
}

test "the server doesn't start with a bad list of beacons" {
  (beacons, complaint): (List<Text>, Str) = each(
    ([beacon("A"), beacon("A", square: "JO62", band: "40m")], "A is listed twice"),
    ([beacon("A", square: "ZZ31"), beacon("B")], "must be a grid square"),
    ([beacon("A"), beacon("B", cycle_seconds: 0)], "cycle_seconds"),
  )
  expect_no_start(beacons, complaint)
}

test "a renamed beacon's reports are taken under its former names, until those are taken out" {
  with_four_openings(() => {
    expect hear("10:00:00", "A", listener: "EM10") == "OK\n"
    expect hear("10:10:00", "D", listener: "EM10", signal: -1) == "ERR beacon\n"

    saved = (ask("CURRENT"), ask("PAST"))
    restart_with([beacon("D", `["A", "A/B"]`, cycle_seconds: 3_600)])
    expect (ask("CURRENT"), ask("PAST")) == saved
    expect hear("10:30:00", "D", listener: "EM10", signal: -5) == "OK\n"
    expect hear("11:00:00", "A", listener: "EM10", signal: -9) == "OK\n"
    expect send("REPORT em10 a/b 20m 2027-03-04T11:45:00Z -7") == "OK\n"
    opening = "OK 1\nFN31 EM10 20m 2027-03-04T10:00:00Z 2027-03-04T11:45:00Z 6300 4 -5\n"
    expect ask("CURRENT * EM10 *") == opening

    expect hear("11:50:00", "A", listener: "EM10", band: "40m", signal: -3) == "ERR band\n"
    expect hear("11:50:00", "E", listener: "EM10", signal: -3) == "ERR beacon\n"
    expect hear("12:05:00", "A", listener: "EM10", signal: -3) == "ERR future\n"

    restart_with([beacon("D", `["A", "A/B"]`, square: "QF56", cycle_seconds: 60)])
    expect hear("11:00:00", "A", listener: "EM11", signal: -6) == "OK\n"
    expect hear("11:02:01", "A", listener: "EM11", signal: -8) == "OK\n"
    expect ask("PAST * EM11 *") == """
      OK 2
      QF56 EM11 20m 2027-03-04T11:02:01Z 2027-03-04T11:02:01Z 0 1 -8
      QF56 EM11 20m 2027-03-04T11:00:00Z 2027-03-04T11:00:00Z 0 1 -6

      """

    restart_with([beacon("D", "[]", square: "QF56", cycle_seconds: 60)])
    expect hear("11:55:00", "A", listener: "EM10", signal: -2) == "ERR beacon\n"
    expect ask("CURRENT * EM10 *") == opening
  })
}

test "a report from before a renaming is a duplicate under each name, even if the beacon moved" {
  with_four_openings(() => {
    expect hear("08:00:00", "A", listener: "EM10") == "OK\n"
    restart_with([beacon("D", `["A"]`)])
    expect hear("08:30:00", each("A", "D"), listener: "EM10") == "OK\n"
    past = ask("PAST")

    restart_with([beacon("E", `["D", "A"]`, square: "QF56"), beacon("C", square: "JO62")])
    since = checkpoint()
    name = each("A", "D", "E")
    for time in ["08:00:00", "08:30:00"] {
      expect hear(time, name, listener: "EM10") == "DUPLICATE\n"
    }

    expect since.log_lines().count(it => it.contains(`"listener":"EM10","beacon":"E"`)) == 2
    expect ask("PAST") == past

    expect hear("08:00:00", name, listener: "EM10", signal: -11) == "OK\n"
    expect hear("08:00:00", "C", listener: "EM10") == "OK\n"
  })
}

test "a report that gave a former name is still known once that name is taken out" {
  with_four_openings(() => {
    restart_with([beacon("D", `["A"]`)])
    expect hear("11:00:00", "A", listener: "EM10", signal: -9) == "OK\n"
    restart_with([beacon("D", "[]")])
    expect hear("11:00:00", "D", listener: "EM10", signal: -9) == "DUPLICATE\n"
  })
}

test "a report is a duplicate under any entry that shares a name with the one that it came under" {
  with_server([beacon("D", `["A"]`)], () => {
    expect hear("11:00:00", "A") == "OK\n"
    expect hear("11:01:00", "D", signal: -7) == "OK\n"
    past = "OK 1\nFN31 IO91 20m 2027-03-04T11:00:00Z 2027-03-04T11:01:00Z 60 2 -7\n"

    restart_with([beacon("A")])
    expect hear("11:00:00", "A") == "DUPLICATE\n"
    expect hear("11:01:00", "A", signal: -7) == "DUPLICATE\n"
    expect hear("11:00:00", "D") == "ERR beacon\n"
    expect hear("11:01:00", "D", signal: -7) == "ERR beacon\n"
    expect ask("PAST") == past

    kill()
    list_beacons([beacon("E", `["A"]`, square: "QF56")])
    start([])
    expect hear("11:00:00", "E") == "DUPLICATE\n"
    expect hear("11:01:00", "E", signal: -7) == "DUPLICATE\n"
    expect ask("PAST") == past
    expect hear("11:01:00", "E", signal: -8) == "OK\n"
    expect ask("PAST QF56 * *")
      == "OK 1\nQF56 IO91 20m 2027-03-04T11:01:00Z 2027-03-04T11:01:00Z 0 1 -8\n"

    restart_with([beacon("A"), beacon("F", square: "JO62")])
    expect hear("11:01:00", "A", signal: -8) == "DUPLICATE\n"
    expect hear("11:00:00", "F") == "OK\n"
    expect ask("PAST JO62 * *")
      == "OK 1\nJO62 IO91 20m 2027-03-04T11:00:00Z 2027-03-04T11:00:00Z 0 1 -12\n"
  })
}

test "of the copies that arrive at once under different names, just one is accepted" {
  with_server([beacon("D", `["A", "A/B"]`)], () => {
    replies = simulate(only: [], () => tasks.map(["D", "A", "A/B"], name => {
      hear("12:00:00", name, client: "relay-{name}")
    }))

    expect replies.sorted() == ["DUPLICATE\n", "DUPLICATE\n", "OK\n"]
    expect ask("CURRENT")
      == "OK 1\nFN31 IO91 20m 2027-03-04T12:00:00Z 2027-03-04T12:00:00Z 0 1 -12\n"
  })
}

const eight_names = `["N1", "N2", "N3", "N4", "N5", "N6", "N7", "N8"]`

test "a beacon may have eight former names" {
  with_four_openings(() => {
    restart_with([beacon("D", eight_names)])
    expect hear("11:00:00", "N8", listener: "EM10", signal: -9) == "OK\n"
  })
}

test "the server doesn't start with bad former names" {
  (beacons, complaint): (List<Text>, Str) = each(
    ([beacon("D", `["B"]`), beacon("B")], "beacon B is listed twice"),
    ([beacon("D", `["D"]`)], "beacon D is listed twice"),
    ([beacon("D", `["A", "A"]`)], "beacon A is listed twice"),
    ([beacon("D", `["A"]`), beacon("B"), beacon("C", `["A"]`)], "beacon A is listed twice"),
    ([beacon("A"), beacon("B"), beacon("C", `["B"]`)], "beacon B is listed twice"),
    ([beacon("D", `["a"]`)], "must be 1 to 32 of A-Z"),
    ([beacon("D", `[""]`)], "must be 1 to 32 of A-Z"),
    ([beacon("D", eight_names.replace("]", `, "N9"]`))], "eight names at most"),
    ([beacon("D", `"A"`)], "former_names"),
    ([beacon("D", "null")], "former_names"),
  )
  expect_no_start(beacons, complaint)
}

test "a reply goes only to a request, and only if it's no longer" {
  with_server(() => {
    expect send("REPORT IO91 A") == "ERR syntax\n"
    expect send("REPORT") == ""
    expect send("CURRENT\n") == "ERR pad\n"
    expect send("PAST".pad_end(1_199)) == "ERR pad\n"
    expect send("ERR syntax, said another server") == ""
  })
}

test "a datagram that's empty or too long gets no reply, and the server carries on" {
  with_server(() => {
    expect send("PAST".pad_end(1_201)) == ""
    expect send("REPORT IO91 A 20m 2027-03-04T12:00:00Z -12".pad_end(1_201)) == ""
    main_host().run_function(() => {
      :ok(socket) = Udp.connect("127.0.0.1", 8090) else panic("it's an address")
      expect Udp.write(socket, []) is :sent
    })

    expect hear("12:00:00") == "OK\n"
  })
}

test "a sender who is over its quota is refused for a while" {
  with_server(flags: ["--per-minute", "2"], () => {
    expect hear("12:00:00") == "OK\n" and ask("PAST") == "OK 0\n"
    expect hear("12:00:01") == "ERR busy\n" and ask("PAST") == "ERR busy\n"
    wait(2m)
    expect hear("12:00:01") == "OK\n"
  })
}

test "a total counts toward the quota" {
  with_server(flags: ["--per-minute", "2"], () => {
    expect List.filled_by(3, _ => ask("TOTAL")) == ["OK 0 0 0\n", "OK 0 0 0\n", "ERR busy\n"]
  })
}

// Asks from a new port of this machine.
fn ask_from(machine: Str, query: Str) -> Text {
  host(machine).run_function(() => {
    :ok(socket) = Udp.connect("server", 8090) else panic("the server has a name")
    expect Udp.write(socket, query.pad_end(1_200)) is :sent
    var reply = List<u8>()
    expect Udp.receive(socket, edit reply, 1_200) is :ok(_, _)
    reply.utf8_lossy()
  })
}

test "one sender can't use up another's quota, or renew its own by changing ports" {
  with_server(flags: ["--per-minute", "2"], () => {
    for machine in ["flooder", "listener"] {
      replies = List.filled_by(4, _ => ask_from(machine, "PAST"))
      expect replies == ["OK 0\n", "OK 0\n", "ERR busy\n", "ERR busy\n"]
    }
  })
}

test "SIGTERM stops the server cleanly" {
  with_server(() => {
    expect hear("12:00:00") == "OK\n"
    since = checkpoint()
    send_sigterm()
    expect since.exit_codes() == [0]
  })
}

fn logged_errors(since: scenarios.Checkpoint) -> List<Text> {
  since.log_lines().filter(line => line.contains(`"level":"error"`))
}

test "a stop in the middle of a burst logs no error, and each report still counts once" {
  with_server(() => {
    times = List.filled_by(10, minute => "11:0{minute}:00")
    since = checkpoint()
    (replies, _) = simulate(
      only: [],
      () => tasks.all(
        () => tasks.map_index(10, n => hear(times[n], client: "relay-{n}")),
        () => send_sigterm(),
      ),
    )
    expect since.exit_codes() == [0] and logged_errors(since) == []

    start([])
    for n, time in times {
      again = hear(time)
      expect again == "DUPLICATE\n" or (again == "OK\n" and replies[n] != "OK\n")
    }

    expect ask("PAST")
      == "OK 1\nFN31 IO91 20m 2027-03-04T11:00:00Z 2027-03-04T11:09:00Z 540 10 -12\n"
  })
}

test "whatever a stop catches, an error is logged only for a failure of the disk" {
  with_server(() => {
    expect hear("11:00:00") == "OK\n"
    requests = [
      "REPORT IO91 A 20m 2027-03-04T11:00:00Z -12",
      "REPORT IO91 A 20m 2027-03-04T11:01:00Z -12",
      "REPORT IO92 A 20m 2027-03-04T12:00:00Z -12",
      "CURRENT",
      "PAST",
      "TOTAL",
    ]
    is_full = each(false, true)
    since = checkpoint()
    if is_full { set_disk_fault(:full, optional: true) }
    (replies, _) = simulate(
      only: [],
      () => tasks.all(
        () => tasks.map_index(requests.size, n => ask(requests[n], "client-{n}")),
        () => send_sigterm(),
      ),
    )

    if not is_full {
      expect since.exit_codes() == [0] and logged_errors(since) == []
    }

    expect logged_errors(since).count(it => it.contains("the store failed"))
      >= replies.count(it => it == "ERR down\n")
  })
}
