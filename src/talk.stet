// Receives datagrams, carries out their requests and sends the replies.
import error
import logging
import net
import serving
import tasks
import server/rules
import server/saved_state
import server/store
import ./beacons { Beacons }
import ./events
import ./protocol { Question, Request }
import ./queries
import ./quota { PerMinute }
import ./refusal { Refusal }
import ./report { Report }
import ./state { State, database }
import ./totals

pub data Settings { network: Beacons, per_minute: PerMinute }

data Datagram { sender: net.Peer, bytes: List<u8> }

// Gives each datagram a task of its own, so that many reports can share one sync of the disk.
// Returns when it's canceled, or if the socket fails.
pub fn serve(socket: net.Socket, settings: Settings) {
  tasks.workers<Datagram>(
    limits: tasks.request_limits,
    () => next_datagram(socket),
    datagram => handle_datagram(socket, settings, datagram),
  )
}

fn next_datagram(socket: net.Socket) -> tasks.Next<Datagram> {
  // A reply is measured against these bytes, and sent to this sender.
  claim before Udp.receive(_, into, _) { into.is_empty() }
  claim if result is :ok(datagram) {
    any Udp.receive(_, received, _) returned :ok(_, from) {
      datagram.bytes == received and datagram.sender == from
    }
  }

  var bytes = List<u8>()
  match Udp.receive(socket, edit bytes, protocol.max_datagram_size) {
    :ok(_, sender) => :ok(Datagram { sender, bytes })
    :refused | :timed_out => :not_yet
    :closed | :canceled | :malformed => :done
  }
}

fn handle_datagram(socket: net.Socket, settings: Settings, datagram: Datagram) {
  claim never uses Udp except [Udp.reply]
  claim Udp.reply.calls.size <= 1
  claim before Udp.reply(_, to, bytes) {
    to == datagram.sender and bytes.size <= datagram.bytes.size
  }

  reply = reply_to(settings, datagram) else return

  // The sender's address may be forged, so a longer reply would help to flood someone else.
  if reply.size > datagram.bytes.size { return }

  // If the reply is lost, the sender can ask again.
  _ = Udp.reply(socket, datagram.sender, reply)
}

// Only requests get a reply, since two servers that answered each other's errors would never stop.
fn reply_to(settings: Settings, datagram: Datagram) -> Text? {
  {
    request = try protocol.parse(datagram.bytes)
    admit(request, datagram, settings.per_minute)
    some(carry_out(request, settings.network))
  } catch e {
    match e {
      Refusal(refusal) => some(refusal.reply())
      StoreFailure(failure) if failure.is_from_shutdown() => none
      StoreFailure(failure) => {
        logging.error("the store failed: {failure.reason}")
        some(Refusal.down.reply())
      }
    }
  }
}

// The quota comes first, so that a query that isn't padded counts toward it.
fn admit(request: Request, datagram: Datagram, per_minute: PerMinute) fails Refusal {
  if not quota.admits(datagram.sender, per_minute) { fail :busy }
  if request is :question(_) and datagram.bytes.size < protocol.max_datagram_size { fail :pad }
}

fn carry_out(request: Request, network: Beacons) -> Text fails Refusal | StoreFailure {
  {
    match request {
      // A change that reads a damaged row doesn't fail, but stops its task. So it has its own.
      :report(report) => tasks.isolated(() => record(network, report))
      :question(question) => answer(question)
    }
  } catch e {
    match e {
      Refusal(refusal) => fail refusal
      error.Error(failure) => fail StoreFailure.of_error(failure)
      tasks.StopReport(stop) => fail StoreFailure.of_stop(stop)
    }
  }
}

data StoreFailure { reason: LogLine, was_canceled: Bool }

fn StoreFailure.of_error(failure: error.Error) -> StoreFailure {
  StoreFailure { reason: "{failure}", was_canceled: failure.cause is :stopped }
}

fn StoreFailure.of_stop(stop: tasks.StopReport) -> StoreFailure {
  StoreFailure {
    reason: "a report was given up ({stop.code else stop.text()})",
    was_canceled: stop.reason is :canceled | :shutdown,
  }
}

// Whether the server's own stop canceled the work. Nothing is wrong then, and the sender can ask
// again.
fn StoreFailure.is_from_shutdown(self) -> Bool { @was_canceled and serving.is_shutting_down() }

// Returns the reply, once the report is on disk.
fn record(network: Beacons, report: Report) -> Text {
  // What's recorded is this report, with the listed beacon that it names. It's under that beacon's
  // present name, so which name it gave can make no difference.
  claim before State.record(_, heard, beacon, _) {
    heard == Report { ..report, beacon: beacon.name }
      and network.get(report.beacon) == beacon
      and beacon.band == report.band
  }

  // A report of a listed beacon is put to the store, and the reply says what was saved.
  claim if network.get(report.beacon)?.band == report.band { saved_state.Database.change called }

  claim if succeeds {
    any State.record(_, _, _, _) returned outcome {
      result == if outcome is :duplicate { "DUPLICATE\n" } else { "OK\n" }
    }
  }

  claim if succeeds { saved_state.Database.change returned _ }

  // Nothing else refuses it.
  claim if saved_state.Database.change returned _ { succeeds }

  beacon = beacons.sender_of(network, report)
  renamed = report.under(beacon.name)
  outcome = database.change(rules.no_caller(), (state, tx) => {
    claim before State.record(_, _, _, now) { now == old tx.now }
    claim if fails { State.record failed _ }

    recorded = state.record(renamed, beacon, tx.now)
    if recorded is :accepted(change) { events.log_change(edit tx, change) }
    recorded
  })

  match outcome {
    :accepted(_) => "OK\n"
    :duplicate => {
      events.log_duplicate(renamed)
      "DUPLICATE\n"
    }
  }
}

fn answer(question: Question) -> Text {
  // It's this question that's answered, and by the clock.
  claim before queries.answer(_, query, cursor, at, _) {
    question == Question { query, form: :list, cursor } and Clock.now returned at
  }

  claim before totals.answer(_, query, cursor, at, _) {
    question == Question { query, form: :total, cursor } and Clock.now returned at
  }

  Question { query, form, cursor } = question
  now = Clock.now()
  store.read_state(database.state(), state => match form {
    :list => queries.answer(state.openings, query, cursor, now)
    :total => totals.answer(state.openings, query, cursor, now)
  })
}
