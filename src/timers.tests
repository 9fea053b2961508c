// Relays, timers and the store at work together, in many orders and with a failing disk.
import sim
import system { FakeDisk }
import server/rules
import server/saved_state_disk
import ./beacons { Beacon }
import ./openings { Opening, Reception }
import ./report { Report, Second, Square }

// The condition of an `always` can't read a table on disk, so each change shows it the openings.
shared port Shown = Snapshot { show }

type Snapshot { rows: List<(Id, Opening)> = [], saved: List<Reception> = [] }

fn total_reports(rows: [(Id, Opening)]) -> Int { rows.sum(it => it.1.reports) }

// Tasks may resume in any order, so this keeps the later of the two tables.
fn Snapshot.show(edit self, take heard: Reception, take rows: List<(Id, Opening)>) {
  if total_reports(rows) >= total_reports(@rows) { @rows = rows }
  @saved.push(heard)
}

with Fs, Disk, FileInfo, FileControl = FakeDisk.new(), Shown = Snapshot {}

// The first two share a path and a band.
const quick = Beacon { name: "QUICK", square: "FN31", band: "20m", cycle_seconds: 1 }
const slow = Beacon { name: "SLOW", square: "FN31", band: "20m", cycle_seconds: 2 }
const low = Beacon { name: "LOW", square: "FN31", band: "40m", cycle_seconds: 1 }

// An offset is in seconds from the start of the test.
data Spot { beacon: Beacon, listener: Square = "IO91", offset: Int }

fn has_no_overlap() -> Bool {
  rows = Shown.rows
  every i in 0..rows.size {
    every j in 0..i {
      (a_id, a) = rows[i]
      (b_id, b) = rows[j]
      a_id.0 != b_id.0 or a.open_until < b_id.1 or b.open_until < a_id.1
    }
  }
}

fn has_each_report_once() -> Bool {
  rows = Shown.rows
  Shown.saved.all(heard => {
    channel = "{heard.beacon.square} {heard.report.listener} {heard.report.band}"
    rows.count(((id, it)) => id.0 == channel and id.1 <= heard.report.time <= it.last_heard) == 1
  })
}

fn save_and_show(start: Int, spot: Spot) {
  Spot { beacon, listener, offset } = spot
  time = Second(start + offset)
  report = Report { listener, beacon: beacon.name, band: beacon.band, time, signal: 0 }
  Shown.show(Reception { report, beacon }, database.change(rules.no_caller(), (state, tx) => {
    _ = state.record(report, beacon, tx.now)
    state.openings.rows.all().to_list()
  }))
}

// As in the server, a failed read or write ends the work on just one report.
fn relay(start: Int, spots: [Spot]) {
  for spot in spots {
    tasks.isolated(() => save_and_show(start, spot)) catch _ {}
    _ = tasks.sleep(2s)
  }
}

// Runs the relays side by side, and returns each opening's channel, span and count at the end.
fn openings_after(relays: [List<Spot>]) -> List<(Text, Int, Int, Int)> {
  start = Clock.now().seconds()
  with saved_state.Store = saved_state_disk.open_in(database, "data") {
    database.change(rules.no_caller(), (state, _) => state.offer_hash_key([7; 16]))
    always(
      () => has_no_overlap() and has_each_report_once(),
      () => simulate(() => {
        tasks.cancel_when(() => { _ = tasks.map(relays, it => relay(start, it)) }, run)
      }),
    )

    // If the clock was set back, the reports are from the future until it catches up.
    while Clock.now().seconds() < start { _ = tasks.sleep(1m) }

    // Whatever was lost is sent again, and then every report is counted once.
    for spots in relays {
      for spot in spots { save_and_show(start, spot) }
    }
  }

  Shown.rows.map(((id, it)) => (id.0, id.1 - start, it.last_heard - start, it.reports))
}

fn quick_spots(offsets: [Int]) -> List<Spot> {
  offsets.map(offset => Spot { beacon: quick, offset })
}

test "openings on one path never overlap, at any step" {
  expect openings_after([quick_spots([0, 4, 2]), quick_spots([9, 0, 7])])
    == [("FN31 IO91 20m", 0, 4, 3), ("FN31 IO91 20m", 7, 9, 2)]
}

test "a slow beacon joins a quick one's openings, and none on another path or band" {
  expect openings_after([
    [Spot { beacon: quick, offset: 0 }, Spot { beacon: slow, offset: 1 }],
    [Spot { beacon: quick, offset: 5 }, Spot { beacon: low, offset: 3 }],
    [Spot { beacon: slow, listener: "IO92", offset: 2 }],
  ]) == [("FN31 IO91 20m", 0, 5, 3), ("FN31 IO91 40m", 3, 3, 1), ("FN31 IO92 20m", 2, 2, 1)]
}
