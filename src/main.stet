// collector --listen HOST:PORT --beacons FILE [--data FOLDER] [--per-minute N]
//
// Collects reports of beacons over UDP, and merges them into band openings.
import cli
import logging
import net
import serving
import system
import tasks
import server/config
import server/rules
import server/saved_state
import server/saved_state_disk
import ./beacons
import ./openings
import ./quota { PerMinute }
import ./seen
import ./state { State, database }
import ./talk
import ./timers

data Options is cli.Cli {
  listen: net.Address,             // where reports and queries arrive, by UDP
  beacons: cli.File,               // the list of beacons, in JSON
  data: cli.File?,                 // the folder that holds the openings (data by default)
  per_minute: PerMinute = 60_000,  // how many requests one address may make in a minute
}

// No other code can send a datagram, so its claim that replies are short covers them all.
claim never uses Udp except [Udp.listen, Udp.receive, Udp.close, talk.handle_datagram]

// Reports come only from datagrams, so no other change can make one up.
claim never uses openings.Openings.add except [talk.record]

// No other code can choose the key.
claim never uses seen.Seen.offer_hash_key except [choose_hash_key]

fn choose_hash_key() {
  claim before seen.Seen.offer_hash_key(_, offered) {
    any Random.bytes(_) returned drawn { drawn == offered[..] }
  }

  var key = [u8(0); 16]
  key.copy_from(Random.bytes(16))
  database.change(rules.no_caller(), (state, _) => state.offer_hash_key(key))
}

fn run(address: net.Address, settings: talk.Settings) {
  choose_hash_key()
  _serving = serving.begin()
  socket = net.listen_udp(address.host, address.port)
  Console.line("listening on {address}")
  tasks.cancel_when(
    () => tasks.cancel_when(() => talk.serve(socket, settings), timers.run),
    () => { _ = Signal.wait_for_term() },
  )

  // The timers may notice a stop before the signal's task does, so which ended first shows nothing.
  if not serving.is_shutting_down() { fail config.exit_error(1, "the socket failed") }
}

// The exit code is 2 for a bad setting, or a journal that's missing or older than the store's
// files. It's 3 if the data is in use, 4 for other damage that the start finds, and 1 for any other
// failure. README.md also has the codes that the runtime gives, as for a panic.
pub fn main() {
  start_up(_ => {})
}

// Tests use `prepare_store` to make reads fail.
pub fn start_up(prepare_store: fn(edit saved_state_disk.OpenStore<State>)) {
  system.private_file_modes()  // The data holds the hash key, which other users mustn't read.
  options = cli.read<Options>("collector")
  network = beacons.load(options.beacons.path())
  settings = talk.Settings { network, per_minute: options.per_minute }
  data: Path = options.data?.path() else "data"

  // One report of a slow beacon can join a week of a quick one's openings. That's some 200,000 at
  // most, whose index keys are more than the store's usual limit.
  store_options = saved_state.Options { max_change_bytes: system.no_limit }
  with Log = logging.JsonLogger.new() {
    var opened = saved_state_disk.open_in(database, data, store_options)
    prepare_store(edit opened)
    with saved_state.Store = take opened {
      database.upkeep().run(() => run(options.listen, settings))
    }
  }
}
