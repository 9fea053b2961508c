// A model of the spec, which keeps every report and works the openings out afresh.
import time
import ./pattern { Pattern }
import ./queries { Query, Reach, Tense, Window }
import ./report { BeaconName, Decibels, Square }
import ./totals

// The first two share a path and a band.
const network = [
  Beacon { name: "QUICK", square: "FN31", band: "20m", cycle_seconds: 1 },
  Beacon { name: "SLOW", square: "FN31", band: "20m", cycle_seconds: 3 },
  Beacon { name: "LOW", square: "FN31", band: "40m", cycle_seconds: 2 },
  Beacon { name: "FAR", square: "JO62", band: "20m", cycle_seconds: 2 },
]

const week = 7 * 24 * 60 * 60

// Its beacon is one of `network`, whatever that has been renamed to.
data Reception { beacon: Beacon, listener: Square, time: Second, signal: Decibels }

fn Reception.channel(self) -> Text { [@beacon.square[..], @listener, @beacon.band].join(" ") }

fn Reception.apart_from_beacon(self) -> (Text, Text, Int, Int) {
  (@listener, @beacon.band, @time, @signal)
}

// An opening's receptions, in order of time.
type Run = List<Reception>

fn is_silent(run: Run, time: Int) -> Bool {
  run.all(it => time - it.time > 2 * it.beacon.cycle_seconds)
}

fn stamp(second: Int) -> Text { "{time.Timestamp.of(Moment.from_seconds(second))}" }

fn model_line(run: Run) -> Text {
  (first, last) = (run[0].time, run[run.size - 1].time)
  best_signal = run.map(it => Int(it.signal)).max() else panic("it has a reception")
  "{run[0].channel()} {stamp(first)} {stamp(last)} {last - first} {run.size} {best_signal}"
}

type Model {
  now: Int = 1_010,
  accepted: List<Arrival> = [],
  forgotten: List<Reception> = [],
  window: Window = Window { since: 1_003, until: 1_020 },  // The past is asked about in this too.
  closed: List<Run> = [],  // These stay past if the clock is set back, until a report revises them.
  relisted: Map<BeaconName, Names> = Map(),  // The keys are the names in `network`.
}

// An entry's present name, and then its former ones.
type Names = List<BeaconName>

// A reception, and the names that its beacon's entry had when it came.
data Arrival { heard: Reception, names: Names }

fn Arrival.is_copy_of(self, other: Arrival) -> Bool {
  @heard.apart_from_beacon() == other.heard.apart_from_beacon()
    and @names.any(name => other.names.has(name))
}

fn Model.receptions(self) -> List<Reception> { @accepted.map(it => it.heard) }

fn Model.names_of(self, beacon: Beacon) -> Names { @relisted.get(beacon.name) else [beacon.name] }

// Returns the beacon's entry in the list as it is now.
fn Model.entry_of(self, beacon: Beacon) -> Beacon {
  names = @names_of(beacon)
  Beacon { ..beacon, name: names[0], former_names: copy names[1..] }
}

// The beacon keeps its earlier names. Once it has nine, the oldest becomes its name again.
fn Model.rename(edit self, beacon: Beacon) {
  var names = @names_of(beacon)
  name = if names.size == 9 { names.remove(8) } else { BeaconName("{beacon.name}-{names.size}") }
  names.insert(0, name)
  @relisted[beacon.name] = names
}

fn Model.runs(self) -> List<Run> {
  var found = List<Run>()
  for next in @receptions().sorted_by(it => it.time) {
    match found.find_where(
      it => it[0].channel() == next.channel() and not is_silent(it, next.time)
    ) {
      some(at) => found[at].push(next)
      none => found.push([next])
    }
  }

  found
}

fn Model.hear(edit self, heard: Reception) -> Verdict {
  if heard.time - @now > 60 { return :refused(:future) }
  if @now - heard.time > week or @forgotten.any(it => it.time >= heard.time) {
    return :refused(:old)
  }

  arrival = Arrival { heard, names: @names_of(heard.beacon) }
  if @accepted.any(earlier => arrival.is_copy_of(earlier)) { return :duplicate }
  @accepted.push(arrival)
  :accepted
}

fn Model.close_due(edit self) { @closed += @runs().filter(run => is_silent(run, @now)) }

fn Model.forget_due(edit self) {
  @forgotten += @receptions().filter(it => @now - it.time > week)
}

// Returns the openings in the order that they're listed.
fn Model.listed(self, tense: Tense) -> List<Run> {
  runs = @runs()
  past = runs.filter(run => is_silent(run, @now) or @closed.has(run))
  match tense {
    :current => runs
      .filter(run => run[0].time <= @now and not past.has(run))
      .sorted_by(run => run[0].channel())
    :past => past.sorted_by(run => (run[0].time, run[0].channel())).reversed()
  }
}

// Follows the cursors, and expects each page to have the next eight of these openings.
fn State.expect_pages(self, query: Query, now: Int, runs: [Run]) {
  var left = runs.map(run => model_line(run)), cursor = ""
  loop {
    page = copy left.first_items(8)
    left.remove_range(0, page.size)
    expected = "OK {page.size}\n" + page.map(line => "{line}\n").join("")
    reply = queries.answer(@openings, query, cursor, Moment.from_seconds(now))
    if left.is_empty() {
      expect reply == expected
      return
    }

    some(next) = reply.strip_prefix("{expected}MORE ") else panic("{reply} isn't {expected}")
    cursor = next.trim_suffix("\n")
  }
}

// With a small reach, a page may end early. Each one still gets further, and all the pages together
// have just these openings.
fn State.expect_short_pages(self, query: Query, now: Int, reach: Reach, runs: [Run]) {
  var found = List<Text>(), cursor = ""
  for _ in 0..=@openings.rows.size() {
    reply = queries.answer(@openings, query, cursor, Moment.from_seconds(now), reach)
    (page, next) = reply.cut_text("MORE ")
    lines = page.lines()
    expect lines[0] == "OK {lines.size - 1}" and lines.size - 1 <= 8
    for line in lines[1..] { found.push(line) }
    cursor = next?.trim_suffix("\n") else {
      expect found == runs.map(run => model_line(run))
      return
    }
  }

  panic("there are more pages than openings")
}

fn lasted(run: Run) -> Int { run[run.size - 1].time - run[0].time }

fn model_total(runs: [Run]) -> Text {
  head = "OK {runs.size} {runs.sum(run => lasted(run))} {runs.sum(run => run.size)}\n"
  longest =
    runs.first_where(run => runs.all(other => lasted(other) <= lasted(run))) else return head
  var hours = [0; 24]
  for run in runs {
    for second in run[0].time..run[run.size - 1].time { hours[second / 3_600 % 24] += 1 }
  }

  "{head}LONGEST {model_line(longest)}\nHOURS{hours.map(it => " {it}").join("")}\n"
}

// Sends each request twice, and expects the total of these openings within this many requests.
fn State.expect_total(self, query: Query, now: Int, reach: Reach, runs: [Run], requests: Int) {
  var cursor = ""
  for _ in 0..requests {
    reply = totals.answer(@openings, query, cursor, Moment.from_seconds(now), reach)
    expect totals.answer(@openings, query, cursor, Moment.from_seconds(now), reach) == reply
    cursor = reply.strip_prefix("MORE ")?.trim_suffix("\n") else {
      expect reply == model_total(runs)
      return
    }
  }

  panic("the total takes too many requests")
}

// There's each mix of stars. One has no openings, and "20" begins as "20m" does.
const asked_patterns = [
  Pattern {},
  Pattern { from: "FN31", to: "FN32", band: "20m" },
  Pattern { from: "FN31", to: "IO91", band: "20m" },
  Pattern { from: "FN31", to: "IO91", band: "40m" },
  Pattern { from: "JO62", to: "IO91", band: "20m" },
  Pattern { from: "FN31", to: "IO91", band: "20" },
  Pattern { from: "FN31" },
  Pattern { to: "IO91" },
  Pattern { band: "20m" },
  Pattern { from: "FN31", to: "IO91" },
  Pattern { from: "FN31", band: "20m" },
  Pattern { to: "IO91", band: "20m" },
]

fn is_asked_for(run: Run, query: Query) -> Bool {
  Reception { beacon, listener, time: first_heard, .. } = run[0]
  (query.pattern.from else beacon.square) == beacon.square
    and (query.pattern.to else listener) == listener
    and (query.pattern.band else beacon.band) == beacon.band
    and first_heard >= query.window.since
    and first_heard < (query.window.until else Int.max_value())
}

fn State.expect_answers(self, model: Model, reach: Reach) {
  all_runs = model.runs()
  for tense in Tense.all {
    runs = model.listed(tense)
    var asked = asked_patterns.map(pattern => Query { tense, pattern })
    if tense is :past {
      asked += asked.map(it => Query { ..it, window: model.window })
    }

    for query in asked {
      matching = runs.filter(run => is_asked_for(run, query))
      @expect_list(query, model.now, reach, matching)
      if tense is :past {
        with_current = all_runs.count(run => is_asked_for(run, query))
        @expect_total(query, model.now, reach, matching, requests: 1 + with_current / reach)
      }
    }
  }
}

fn State.expect_list(self, query: Query, now: Int, reach: Reach, runs: [Run]) {
  if @openings.rows.size() <= 100 { @expect_pages(query, now, runs) }
  @expect_short_pages(query, now, reach, runs)
}

fn State.expect_verdict(edit self, edit model: Model, reception: Reception) {
  Reception { beacon, listener, time: second, signal } = reception
  entry = model.entry_of(beacon)
  heard = Report { listener, beacon: entry.name, band: beacon.band, time: second, signal }
  expect @verdict(heard, entry, Moment.from_seconds(model.now)) == model.hear(reception)
}

fn State.close_due(edit self, now: Moment) {
  for id in @openings.rows.all_by(it => it.ends.index).through(now).keys() {
    _ = @close_opening(id, now)
  }
}

fn State.forget_due(edit self, now: Moment) {
  for key in @seen.buckets.all_by(it => it.expires.index).through(now).keys() {
    @forget_reports(key, now)
  }
}

// These are small, so that reports often tie, repeat and just touch.
type BeaconIndex = Int where 0 <= it <= 3
type Offset = Int where 0 <= it <= 30
type SmallReach = Int where 1 <= it <= 12

// Any beacon may be given any of these sets of names. QUICK is also a name in `network`.
type NameChoice = Int where 0 <= it < 12

const name_choices: List<Names> = [
  ["A"],
  ["B"],
  ["QUICK"],
  ["A", "B"],
  ["B", "A"],
  ["A", "QUICK"],
  ["QUICK", "A"],
  ["B", "QUICK"],
  ["QUICK", "B"],
  ["A", "B", "QUICK"],
  ["B", "QUICK", "A"],
  ["QUICK", "A", "B"],
]

// In the first era some reports are from the future, and in the last some are too old.
table Era | start: Int {
  early   | 940
  timely  | 1_000
  late    | 1_000 + week
}

type Step =
  | hear(BeaconIndex, Bool, Offset, Bool)
  | repeat(Offset)
  | crowd(Offset)  // This and the next make more openings than fit on a page.
  | flicker
  | rename(BeaconIndex)
  | relist(BeaconIndex, NameChoice)
  | tick
  | set_clock(Era, Offset)
  | set_window(Offset, Offset?)
  | close_due
  | forget_due

fn receptions_in(step: Step, model: Model) -> List<Reception> {
  usual = Reception { beacon: network[0], listener: "IO91", time: 1_000, signal: -20 }
  match step {
    :hear(at, is_near, offset, is_loud) => [
      Reception {
        beacon: network[at],
        listener: if is_near { "FN32" } else { "IO91" },
        time: 1_000 + offset,
        signal: if is_loud { 5 } else { -20 },
      },
    ]
    :repeat(at) => if model.accepted.get(at) is some(again) { [again.heard] } else { [] }
    :crowd(offset) =>
      List.filled_by(9, i => Reception { ..usual, listener: "IO9{i}", time: 1_000 + offset })
    :flicker => List.filled_by(10, i => Reception { ..usual, time: 1_000 + 3 * i })
    else => []
  }
}

fn compare_with_model(key: HashKey, reach: SmallReach, steps: [Step]) {
  var state = new_state_with(key), model = Model {}
  for step in steps {
    for reception in receptions_in(step, model) { state.expect_verdict(edit model, reception) }
    match step {
      :rename(at) => model.rename(network[at])
      :relist(at, choice) => model.relisted[network[at].name] = name_choices[choice]
      :tick => model.now += 3
      :set_clock(era, offset) => model.now = era.start + offset
      :set_window(offset, span) => model.window = Window {
        since: 1_000 + offset,
        until: span.map(seconds => Second(1_000 + offset + seconds)),
      }
      :close_due => {
        state.close_due(Moment.from_seconds(model.now))
        model.close_due()
      }
      :forget_due => {
        state.forget_due(Moment.from_seconds(model.now))
        model.forget_due()
      }
      else => {}
    }

    state.expect_answers(model, reach)
  }
}

test "every reply agrees with the model, in any order, with any key and however late timers are" (
  key: HashKey,
  reach: SmallReach,
  steps: List<Step>,
) {
  set_time_limit(120s)
  compare_with_model(key, reach, steps)
}

test "replies agree with the model at each second in which some reports are forgotten" {
  compare_with_model([7; 16], 3, [
    :flicker,
    :crowd(10),
    :set_clock(:late, each(0..=30)),
    :close_due,
    :forget_due,
    :flicker,
    :set_clock(:timely, 10),
    :flicker,
    :crowd(11),
  ])
}

test "replies agree with the model while a beacon goes through nine names, and back to its first" {
  var steps = List<Step>()
  for n in 0..=10 {
    steps.push(:hear(0, false, n, false))
    steps.push(:rename(0))
    for earlier in 0..=n { steps.push(:repeat(earlier)) }
    steps.push(:hear(1, false, n, false))  // This differs from the first only in its beacon.
  }

  compare_with_model([7; 16], 3, steps)
}

test "replies agree with the model when one report comes under any three entries in turn" {
  var state = new_state_with([7; 16]), model = Model {}
  for beacon in [network[0], network[3], network[0]] {  // They're in different squares.
    model.relisted[beacon.name] = each(name_choices)
    state.expect_verdict(edit model, Reception { beacon, listener: "IO91", time: 1_000, signal: 0 })
  }

  state.expect_list(Query { tense: :past }, model.now, 3, model.listed(:past))
}

test "a report that an earlier build stored under just one name is still known by that name" {
  var state = new_state_with([7; 16])
  heard = Report { listener: "IO91", beacon: "A", band: "20m", time: 1_000, signal: 0 }
  expect state.seen.add(heard, ["A"])

  names = each(name_choices)
  entry = Beacon { ..network[0], name: names[0], former_names: copy names[1..] }
  verdict = state.verdict(heard.under(entry.name), entry, Moment.from_seconds(1_000))
  expect verdict == if names.has("A") { Verdict.duplicate } else { Verdict.accepted }
}
