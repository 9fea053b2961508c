// Relays, timers and the store at work together, in many orders and with a failing disk.
import sim
import system { FakeDisk }
import server/rules
import server/saved_state_disk
import ./beacons { Beacon }
import ./openings { Opening }
import ./report { Report, Second }

// The condition of an `always` can't read a table on disk, so each change shows it the openings.
shared port Shown = Snapshot { show }

type Snapshot { rows: List<(Id, Opening)> = [] }

fn Snapshot.show(edit self, take rows: List<(Id, Opening)>) { @rows = rows }

with Fs, Disk, FileInfo, FileControl = FakeDisk.new(), Shown = Snapshot {}

const beacon = Beacon { name: "ALPHA", square: "FN31", band: "20m", cycle_seconds: 1 }

// All the reports are for one path and band, so in order of id each ends before the next begins.
fn has_no_overlap() -> Bool {
  rows = Shown.rows
  every i in 1..rows.size { rows[i - 1].1.open_until < rows[i].0.1 }
}

fn save_and_show(time: Second) {
  heard = Report { listener: "IO91", beacon: "ALPHA", band: "20m", time, signal: 0 }
  Shown.show(database.change(rules.no_caller(), (state, tx) => {
    _ = state.record(heard, beacon, tx.now)
    state.openings.rows.all().to_list()
  }))
}

// As in the server, a failed read or write ends the work on just one report.
fn relay(start: Int, offsets: [Int]) {
  for offset in offsets {
    tasks.isolated(() => save_and_show(Second(start + offset))) catch _ {}
    _ = tasks.sleep(2s)
  }
}

fn run_relays(start: Int) {
  _ = tasks.map([[0, 4, 2], [9, 0, 7]], it => relay(start, it))
}

test "openings on one path never overlap, at any step" {
  start = Clock.now().seconds()
  with saved_state.Store = saved_state_disk.open_in(database, "data") {
    database.change(rules.no_caller(), (state, _) => state.offer_hash_key([7; 16]))
    always(has_no_overlap, () => simulate(() => {
      tasks.cancel_when(() => run_relays(start), run)
    }))

    // If the clock was set back, the reports are from the future until it catches up.
    while Clock.now().seconds() < start { _ = tasks.sleep(1m) }

    // Whatever was lost is sent again, and then every report is counted once.
    for offset in [0, 2, 4, 7, 9] { save_and_show(Second(start + offset)) }
    expect Shown.rows.map(((_, opening)) => opening.reports) == [3, 2]
  }
}
