// The hash key is random, and stays secret.
import file_details
import io
import server/scenarios { checkpoint, main_host, move_clock, send_sigterm, start, wait }
import ../main
import ./helpers { arguments, ask, hear, send, stop_and_list_buckets, with_server }

with scenarios

test "each new server hashes reports with a key of its own" {
  with_server(() => {
    expect hear("12:00:00") == "OK\n"
    [first] = stop_and_list_buckets("data") else panic("one report is stored")

    start(arguments + ["--data", "other"])
    expect hear("12:00:00") == "OK\n"
    [second] = stop_and_list_buckets("other") else panic("one report is stored")
    expect first != second
  })
}

// Runs a new server, and returns all that it replied, printed and logged, less the log's times.
fn transcript_of_new_server() -> List<Text> {
  began = Clock.now()
  since = checkpoint()
  start([])
  var replies = List<Text>()
  for n in 0..10 { replies.push(hear("12:00:00", listener: "IO9{n}")) }

  replies += [hear("12:00:00"), hear("12:05:00"), ask("CURRENT"), send("PAST")]
  replies.push(send("REPORT IO91 A 20m 2027-02-01T12:00:00Z -12"))
  wait(3m)
  replies += [ask("PAST"), ask("TOTAL")]
  send_sigterm()

  main_host().run_function(() => io.remove_tree("data"))
  move_clock(began - Clock.now())
  replies + [since.output()] + since.log_lines().map(line => Text(line.cut(',').1 else line))
}

test "nothing that a server replies or logs depends on its hash key" {
  with_server(autostart: false, () => {
    first = transcript_of_new_server()
    for word in ["DUPLICATE", "ERR future", "ERR old", "MORE", "listening", "opening closed"] {
      expect first.any(it => it.contains(word))
    }

    expect transcript_of_new_server() == first
  })
}

test "no other user can read the data, which holds the hash key" {
  // A scene makes the default folder itself, so this leaves one for the server to make.
  with_server(flags: ["--data", "fresh"], () => {
    expect hear("12:00:00") == "OK\n"
    send_sigterm()
    main_host().run_function(() => {
      folder: Path = "fresh"
      inside = io.walk(folder, enter: _ => true).map(it => it.path)
      expect not inside.is_empty()
      for path in inside + [folder] {
        mode = file_details.metadata(path, follow: false)?.mode else panic("it was just listed")
        expect (mode & 0o077) == 0
      }
    })
  })
}

// The setting belongs to the server's process, so this asks from inside it.
fn main_then_print_modes() -> u8 {
  exit_code = main.main()
  Console.line("new files are private: {FileInfo.are_new_files_private()}")
  exit_code
}

// The store makes its own files private either way, so their modes don't show this.
test "any other file that the server might make is private too" {
  with_server(program: main_then_print_modes, () => {
    since = checkpoint()
    send_sigterm()
    expect since.output().contains("new files are private: true")
  })
}
