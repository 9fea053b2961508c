// A model of the spec, which keeps every report and works the openings out afresh.
import ./queries { Query, Tense }
import ./report { Decibels, Second, Square }

// The first two share a path and a band.
const network = [
  Beacon { name: "QUICK", square: "FN31", band: "20m", cycle_seconds: 1 },
  Beacon { name: "SLOW", square: "FN31", band: "20m", cycle_seconds: 3 },
  Beacon { name: "LOW", square: "FN31", band: "40m", cycle_seconds: 2 },
]

data Channel { from: Text, to: Text, band: Text }

data Reception { beacon: Beacon, listener: Square, time: Second, signal: Decibels }

data Summary { channel: Channel, first: Int, last: Int, reports: Int, best_signal: Int }

fn Reception.channel(self) -> Channel {
  Channel { from: @beacon.square, to: @listener, band: @beacon.band }
}

fn is_silent(receptions: [Reception], time: Int) -> Bool {
  receptions.all(it => time - it.time > 2 * it.beacon.cycle_seconds)
}

// Returns each opening's receptions, in order of time.
fn model_openings(receptions: [Reception]) -> List<List<Reception>> {
  var found = List<List<Reception>>()
  for next in receptions.sorted_by(it => it.time) {
    match found.find_where(
      it => it[0].channel() == next.channel() and not is_silent(it, next.time)
    ) {
      some(at) => found[at].push(next)
      none => found.push([next])
    }
  }

  found
}

fn model_answer(receptions: [Reception], tense: Tense, now: Int) -> Set<Summary> {
  begun = model_openings(receptions).filter(it => it[0].time <= now)
  Set.of(begun.filter(it => is_silent(it, now) == (tense == :past)).map(run => Summary {
    channel: run[0].channel(),
    first: run[0].time,
    last: run[run.size - 1].time,
    reports: run.size,
    best_signal: run.map(it => Int(it.signal)).max() else panic("it has a reception"),
  }))
}

fn parse_summary(line: Str) -> Summary? {
  [from, to, band, first, last, lasted, reports, best_signal] = line.words().list() else return none
  summary = Summary {
    channel: Channel { from, to, band },
    first: try report.parse_time(first),
    last: try report.parse_time(last),
    reports: try reports.to_int(),
    best_signal: try best_signal.to_int(),
  }

  expect lasted.to_int() == summary.last - summary.first
  summary
}

// Reads every page of the reply.
fn State.answer(self, tense: Tense, now: Int) -> Set<Summary> {
  var found = Set<Summary>(), query = Query { tense, channel: none }
  loop {
    lines = queries.answer(@openings, query, Moment.from_seconds(now)).lines().map(it => Text(it))
    for summary in lines.filter_map(it => parse_summary(it)) { expect found.add(summary) }
    query.cursor = lines.last()?.strip_prefix("MORE ") else return found
  }
}

fn State.hear(edit self, reception: Reception, now: Int) -> Outcome {
  Reception { beacon, listener, time, signal } = reception
  heard = Report { listener, beacon: beacon.name, band: beacon.band, time, signal }
  @record(heard, beacon, Moment.from_seconds(now))
}

fn State.close_due(edit self, now: Int) {
  moment = Moment.from_seconds(now)
  for id in @openings.rows.all_by(it => it.ends.index).through(moment).keys() {
    _ = @close_opening(id, moment)
  }
}

fn new_state() -> State {
  var state = State {}
  state.offer_hash_key([7; 16])
  state
}

// These are small, so that reports often tie, repeat and just touch.
type BeaconIndex = Int where 0 <= it <= 2
type Offset = Int where 0 <= it <= 30

type Step = hear(BeaconIndex, Bool, Offset, Bool) | repeat(Offset) | tick | close_due

test "the openings agree with the model, in any order and however late closing is" (
  steps: List<Step>,
) {
  var state = new_state(), accepted = List<Reception>(), now = 1_010
  for step in steps {
    match step {
      :hear(at, is_near, offset, is_loud) => {
        reception = Reception {
          beacon: network[at],
          listener: if is_near { "FN32" } else { "IO91" },
          time: 1_000 + offset,
          signal: if is_loud { 5 } else { -20 },
        }

        expect (state.hear(reception, now) is :duplicate) == accepted.has(reception)
        accepted.push_unique(reception)
      }
      :repeat(at) => if accepted.get(at) is some(again) {
        expect state.hear(again, now) is :duplicate
      }
      :tick => now += 3
      :close_due => state.close_due(now)
    }

    for tense in Tense.all {
      expect state.answer(tense, now) == model_answer(accepted, tense, now)
    }
  }
}
