// What the scenes share. A scene runs the real main on a simulated network, disk and clock.
import server/saved_state
import server/saved_state_disk
import server/store
import server/scenarios {
  day, main_host, move_clock, send_sigterm, start, udp_connect_to, write_bytes, write_file,
}
import ../main
import ../seen
import ../state { database }

// Returns an entry for the list of beacons. `former_names` is in JSON, and no value is checked, so
// that a test can write a bad entry.
pub fn beacon(
  name: Str,
  former_names: Str? = none,
  square: Str = "FN31",
  band: Str = "20m",
  cycle_seconds: Int = 60,
) -> Text {
  var fields = "\"name\": \"{name}\", \"square\": \"{square}\", \"band\": \"{band}\""
  if former_names is some(names) { fields.add(", \"former_names\": {names}") }
  "\{ {fields}, \"cycle_seconds\": {cycle_seconds} }"
}

fn list_of(beacons: [Text]) -> Text { "[{beacons.join(", ")}]" }

const usual_beacons: List<Text> = [
  beacon("A"),
  beacon("B", square: "JO62", band: "40m", cycle_seconds: 180),
]

pub const arguments: List<Text> = ["--listen", "0.0.0.0:8090", "--beacons", "beacons.json"]

// Every scene begins just after 12:00 on 2027-03-04, with no data.
pub fn with_server(
  beacons: [Text] = usual_beacons,
  flags: List<Text> = [],
  autostart: Bool = true,
  program: concurrent fn() -> u8 = main.main,
  scene: fn(),
) {
  list = list_of(beacons)
  scenarios.run(program, autostart, arguments + flags, files: [("beacons.json", list)], () => {
    move_clock(day * 3 + 3h)
    scene()
  })
}

// The server reads this list when it next starts.
pub fn list_beacons(beacons: [Text]) { write_file("beacons.json", list_of(beacons)) }

pub fn restart_with(beacons: [Text]) {
  send_sigterm()
  list_beacons(beacons)
  start([])
}

// Returns the reply, which is empty if none arrives within a second.
pub fn send(request: Str, client: Str = "client") -> Text {
  udp_connect_to(client, 8090)
  write_bytes(client, request, 1s).bytes().utf8_lossy()
}

// Sends a report of this time on the scene's first day.
pub fn hear(
  time: Str,
  name: Str = "A",
  listener: Str = "IO91",
  band: Str = "20m",
  signal: Int = -12,
  client: Str = "client",
) -> Text {
  send("REPORT {listener} {name} {band} 2027-03-04T{time}Z {signal}", client)
}

// Pads the query, and sends it.
pub fn ask(query: Str, client: Str = "client") -> Text {
  send(query + " ".repeat(1_200 - query.size), client)
}

// The past openings of `with_four_openings`, in the order that they're listed.
pub const overnight = "JO62 IO91 20m 2027-03-01T23:00:00Z 2027-03-02T00:45:00Z 6300 2 -12\n"
pub const afternoon = "FN31 IO91 20m 2027-03-01T13:00:00Z 2027-03-01T13:00:00Z 0 1 -7\n"
pub const on_40m = "FN31 JN58 40m 2027-03-01T09:00:00Z 2027-03-01T09:10:00Z 600 2 -1\n"
pub const morning = "FN31 IO91 20m 2027-03-01T08:30:00Z 2027-03-01T10:15:00Z 6300 2 -4\n"

pub fn with_four_openings(scene: fn()) {
  beacons = [
    beacon("A", cycle_seconds: 3_600),
    beacon("B", band: "40m", cycle_seconds: 3_600),
    beacon("C", square: "JO62", cycle_seconds: 3_600),
  ]
  with_server(beacons, () => {
    for report in [
      "IO91 A 20m 2027-03-01T08:30:00Z -10",
      "IO91 A 20m 2027-03-01T10:15:00Z -4",
      "IO91 A 20m 2027-03-01T13:00:00Z -7",
      "IO91 C 20m 2027-03-01T23:00:00Z -15",
      "IO91 C 20m 2027-03-02T00:45:00Z -12",
      "JN58 B 40m 2027-03-01T09:00:00Z -3",
      "JN58 B 40m 2027-03-01T09:10:00Z -1",
    ] {
      expect send("REPORT {report}") == "OK\n"
    }

    scene()
  })
}

// Stops the server, and returns where it has stored each report that it remembers.
pub fn stop_and_list_buckets(folder: Path) -> List<seen.BucketKey> {
  send_sigterm()
  main_host().run_function(() => {
    with saved_state.Store = saved_state_disk.open_in(database, folder) {
      store.read_state(database.state(), saved => saved.seen.buckets.all().keys())
    }
  })
}

pub fn logged_errors(since: scenarios.Checkpoint) -> List<Text> {
  since.log_lines().filter(line => line.contains(`"level":"error"`))
}
