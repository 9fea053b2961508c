// These tests run the real main on a simulated network, disk and clock.
import file_details
import io
import tasks
import server/scenarios {
  becomes_true, checkpoint, day, host, kill, main_host, move_clock, power_loss, send_sigterm,
  set_disk_fault, start, start_command, udp_connect_to, wait, write_bytes, write_file,
}
import ./scenes/helpers {
  arguments, ask, beacon, stop_and_list_buckets, with_four_openings, hear, send, list_beacons,
  restart_with, with_server,
}

with scenarios

test "each new server hashes reports with a key of its own" {
  with_server(() => {
    expect hear("12:00:00") == "OK\n"
    [first] = stop_and_list_buckets("data") else panic("one report is stored")

    start(arguments + ["--data", "other"])
    expect hear("12:00:00") == "OK\n"
    [second] = stop_and_list_buckets("other") else panic("one report is stored")
    expect first != second
  })
}

// Runs a new server, and returns all that it replied, printed and logged, less the log's times.
fn transcript_of_new_server() -> List<Text> {
  began = Clock.now()
  since = checkpoint()
  start([])
  var replies = List<Text>()
  for n in 0..10 { replies.push(hear("12:00:00", listener: "IO9{n}")) }

  replies += [hear("12:00:00"), hear("12:05:00"), ask("CURRENT"), send("PAST")]
  replies.push(send("REPORT IO91 A 20m 2027-02-01T12:00:00Z -12"))
  wait(3m)
  replies += [ask("PAST"), ask("TOTAL")]
  send_sigterm()

  main_host().run_function(() => io.remove_tree("data"))
  move_clock(began - Clock.now())
  replies + [since.output()] + since.log_lines().map(line => Text(line.cut(',').1 else line))
}

test "nothing that a server replies or logs depends on its hash key" {
  with_server(autostart: false, () => {
    first = transcript_of_new_server()
    for word in ["DUPLICATE", "ERR future", "ERR old", "MORE", "listening", "opening closed"] {
      expect first.any(it => it.contains(word))
    }

    expect transcript_of_new_server() == first
  })
}

test "no other user can read the data, which holds the hash key" {
  // A scene makes the default folder itself, so this leaves one for the server to make.
  with_server(flags: ["--data", "fresh"], () => {
    expect hear("12:00:00") == "OK\n"
    send_sigterm()
    main_host().run_function(() => {
      folder: Path = "fresh"
      inside = io.walk(folder, enter: _ => true).map(it => it.path)
      expect not inside.is_empty()
      for path in inside + [folder] {
        mode = file_details.metadata(path, follow: false)?.mode else panic("it was just listed")
        expect (mode & 0o077) == 0
      }
    })
  })
}

// The setting belongs to the server's process, so this asks from inside it.
fn main_then_print_modes() -> u8 {
  exit_code = main()
  Console.line("new files are private: {FileInfo.are_new_files_private()}")
  exit_code
}

// The store makes its own files private either way, so their modes don't show this.
test "any other file that the server might make is private too" {
  with_server(program: main_then_print_modes, () => {
    since = checkpoint()
    send_sigterm()
    expect since.output().contains("new files are private: true")
  })
}

test "whatever fails, an accepted report is in exactly one opening" {
  with_server(() => {
    times = ["11:50:00", "11:54:00", "11:52:00"]
    replies = simulate(() => tasks.map_index(3, i => hear(times[i], client: "relay-{i}")))
    for i, time in times {
      again = hear(time)
      expect again == "DUPLICATE\n" or (again == "OK\n" and replies[i] != "OK\n")
    }

    power_loss()
    start([])
    expect ask("PAST")
      == "OK 1\nFN31 IO91 20m 2027-03-04T11:50:00Z 2027-03-04T11:54:00Z 240 3 -12\n"
  })
}

test "whatever fails, a report that was called a duplicate is on the disk" {
  with_server(() => {
    replies = simulate(() => tasks.map_index(2, i => hear("11:50:00", client: "relay-{i}")))
    expect replies.count(it => it == "OK\n") <= 1

    power_loss()
    start([])
    again = hear("11:50:00")
    is_known = replies.has("OK\n") or replies.has("DUPLICATE\n")
    expect again == "DUPLICATE\n" or (again == "OK\n" and not is_known)
    expect ask("PAST") == "OK 1\nFN31 IO91 20m 2027-03-04T11:50:00Z 2027-03-04T11:50:00Z 0 1 -12\n"
  })
}

test "a report that can't be saved is logged as an error, and can be sent again" {
  with_server(() => {
    since = checkpoint()
    set_disk_fault(:full)
    expect hear("12:00:00") == "ERR down\n"
    expect logged_errors(since).any(line => line.contains("the store failed"))
    set_disk_fault(:ok)
    expect hear("12:00:00") == "OK\n"
  })
}

// Runs the server on a store that can't read any key that has the text in UNREADABLE.
fn main_with_failing_reads() -> u8 {
  start_up(opened => if Env.get("UNREADABLE") is some(text) { opened.fail_reads(text) }) catch _ {
    return 1
  }

  0
}

test "any request that needs a row that can't be read is refused, and the rest are answered" {
  with_server(program: main_with_failing_reads, () => {
    expect hear("11:00:00") == "OK\n" and hear("12:00:00") == "OK\n"
    wait(1s)
    start(["UNREADABLE=FN31"])
    since = checkpoint()
    request = each(
      "REPORT IO91 A 20m 2027-03-04T11:01:00Z -12",
      "REPORT IO91 A 20m 2027-03-04T12:00:00Z -7",
      "CURRENT",
      "PAST",
      "PAST FN31 IO91 20m",
      "TOTAL",
    )
    expect ask(request) == "ERR down\n"
    expect logged_errors(since).any(line => line.contains("the store failed"))
    expect hear("12:00:00") == "DUPLICATE\n"
    expect hear("12:00:00", "B", band: "40m") == "OK\n"

    start(["UNREADABLE=nothing"])
    expect ask(request).starts_with("OK")
  })
}

fn expect_no_start(beacons: [Text], complaint: Str) {
  with_server(beacons, autostart: false, () => {
    since = checkpoint()
    command = start_command(arguments.join(" "))
    expect command.wait_for_exit(1s) == 2
    expect since.was_logged(complaint)
  })
}

test "the server doesn't start with a bad list of beacons" {
  (beacons, complaint): (List<Text>, Str) = each(
    ([beacon("A"), beacon("A", square: "JO62", band: "40m")], "A is listed twice"),
    ([beacon("A", square: "ZZ31"), beacon("B")], "must be a grid square"),
    ([beacon("A"), beacon("B", cycle_seconds: 0)], "cycle_seconds"),
  )
  expect_no_start(beacons, complaint)
}

const eight_names = `["N1", "N2", "N3", "N4", "N5", "N6", "N7", "N8"]`

test "a beacon may have eight former names" {
  with_four_openings(() => {
    restart_with([beacon("D", eight_names)])
    expect hear("11:00:00", "N8", listener: "EM10", signal: -9) == "OK\n"
  })
}

test "the server doesn't start with bad former names" {
  (beacons, complaint): (List<Text>, Str) = each(
    ([beacon("D", `["B"]`), beacon("B")], "beacon B is listed twice"),
    ([beacon("D", `["D"]`)], "beacon D is listed twice"),
    ([beacon("D", `["A", "A"]`)], "beacon A is listed twice"),
    ([beacon("D", `["A"]`), beacon("B"), beacon("C", `["A"]`)], "beacon A is listed twice"),
    ([beacon("A"), beacon("B"), beacon("C", `["B"]`)], "beacon B is listed twice"),
    ([beacon("D", `["a"]`)], "must be 1 to 32 of A-Z"),
    ([beacon("D", `[""]`)], "must be 1 to 32 of A-Z"),
    ([beacon("D", eight_names.replace("]", `, "N9"]`))], "eight names at most"),
    ([beacon("D", `"A"`)], "former_names"),
    ([beacon("D", "null")], "former_names"),
  )
  expect_no_start(beacons, complaint)
}

test "a reply goes only to a request, and only if it's no longer" {
  with_server(() => {
    expect send("REPORT IO91 A") == "ERR syntax\n"
    expect send("REPORT") == ""
    expect send("CURRENT\n") == "ERR pad\n"
    expect send("PAST".pad_end(1_199)) == "ERR pad\n"
    expect send("ERR syntax, said another server") == ""
  })
}

test "a datagram that's empty or too long gets no reply, and the server carries on" {
  with_server(() => {
    expect send("PAST".pad_end(1_201)) == ""
    expect send("REPORT IO91 A 20m 2027-03-04T12:00:00Z -12".pad_end(1_201)) == ""
    main_host().run_function(() => {
      :ok(socket) = Udp.connect("127.0.0.1", 8090) else panic("it's an address")
      expect Udp.write(socket, []) is :sent
    })

    expect hear("12:00:00") == "OK\n"
  })
}

test "a sender who is over its quota is refused for a while" {
  with_server(flags: ["--per-minute", "2"], () => {
    expect hear("12:00:00") == "OK\n" and ask("PAST") == "OK 0\n"
    expect hear("12:00:01") == "ERR busy\n" and ask("PAST") == "ERR busy\n"
    wait(2m)
    expect hear("12:00:01") == "OK\n"
  })
}

test "a total counts toward the quota" {
  with_server(flags: ["--per-minute", "2"], () => {
    expect List.filled_by(3, _ => ask("TOTAL")) == ["OK 0 0 0\n", "OK 0 0 0\n", "ERR busy\n"]
  })
}

// Asks from a new port of this machine.
fn ask_from(machine: Str, query: Str) -> Text {
  host(machine).run_function(() => {
    :ok(socket) = Udp.connect("server", 8090) else panic("the server has a name")
    expect Udp.write(socket, query.pad_end(1_200)) is :sent
    var reply = List<u8>()
    expect Udp.receive(socket, edit reply, 1_200) is :ok(_, _)
    reply.utf8_lossy()
  })
}

test "one sender can't use up another's quota, or renew its own by changing ports" {
  with_server(flags: ["--per-minute", "2"], () => {
    for machine in ["flooder", "listener"] {
      replies = List.filled_by(4, _ => ask_from(machine, "PAST"))
      expect replies == ["OK 0\n", "OK 0\n", "ERR busy\n", "ERR busy\n"]
    }
  })
}

test "SIGTERM stops the server cleanly" {
  with_server(() => {
    expect hear("12:00:00") == "OK\n"
    since = checkpoint()
    send_sigterm()
    expect since.exit_codes() == [0]
  })
}

fn logged_errors(since: scenarios.Checkpoint) -> List<Text> {
  since.log_lines().filter(line => line.contains(`"level":"error"`))
}

test "a stop in the middle of a burst logs no error, and each report still counts once" {
  with_server(() => {
    times = List.filled_by(10, minute => "11:0{minute}:00")
    since = checkpoint()
    (replies, _) = simulate(
      only: [],
      () => tasks.all(
        () => tasks.map_index(10, n => hear(times[n], client: "relay-{n}")),
        () => send_sigterm(),
      ),
    )
    expect since.exit_codes() == [0] and logged_errors(since) == []

    start([])
    for n, time in times {
      again = hear(time)
      expect again == "DUPLICATE\n" or (again == "OK\n" and replies[n] != "OK\n")
    }

    expect ask("PAST")
      == "OK 1\nFN31 IO91 20m 2027-03-04T11:00:00Z 2027-03-04T11:09:00Z 540 10 -12\n"
  })
}

test "whatever a stop catches, an error is logged only for a failure of the disk" {
  with_server(() => {
    expect hear("11:00:00") == "OK\n"
    requests = [
      "REPORT IO91 A 20m 2027-03-04T11:00:00Z -12",
      "REPORT IO91 A 20m 2027-03-04T11:01:00Z -12",
      "REPORT IO92 A 20m 2027-03-04T12:00:00Z -12",
      "CURRENT",
      "PAST",
      "TOTAL",
    ]
    is_full = each(false, true)
    since = checkpoint()
    if is_full { set_disk_fault(:full, optional: true) }
    (replies, _) = simulate(
      only: [],
      () => tasks.all(
        () => tasks.map_index(requests.size, n => ask(requests[n], "client-{n}")),
        () => send_sigterm(),
      ),
    )

    if not is_full {
      expect since.exit_codes() == [0] and logged_errors(since) == []
    }

    expect logged_errors(since).count(it => it.contains("the store failed"))
      >= replies.count(it => it == "ERR down\n")
  })
}
