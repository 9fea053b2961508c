// What the openings mean, in terms of all the reports that were ever accepted. The server forgets
// those after a week, so this is only for proofs.
import ./openings { Id, Opening, Openings, Reception }

part proofs/history

// The receptions, in the order that they were accepted.
pub spec data History { receptions: List<Reception> }

// Whether these are the openings of just those receptions.
pub spec fn sums_up(openings: Openings, receptions: [Reception]) -> Bool {
  opaque
  openings.is_valid()
    and every heard in receptions { is_in_an_opening(openings, heard) }
    and every id: Id {
      if openings.rows.row(id) is some(opening) { is_summary(id, opening, receptions) }
    }
}

spec fn is_summary(id: Id, opening: Opening, receptions: [Reception]) -> Bool {
  has_real_times(id, opening, receptions)
    and lasts_while_heard(id, opening, receptions)
    and has_best_signal(id, opening, receptions)
    and opening.reports == count_inside(id, opening, receptions)
}

spec fn is_in_an_opening(openings: Openings, heard: Reception) -> Bool {
  any id: Id {
    openings.rows.row(id) is some(opening) and heard.is_inside(id, opening)
  }
}

// It was first heard, and last heard, at the times of receptions on its own path and band.
spec fn has_real_times(id: Id, opening: Opening, receptions: [Reception]) -> Bool {
  any heard in receptions { heard.is_inside(id, opening) and heard.report.time == id.1 }
    and any heard in receptions {
      heard.is_inside(id, opening) and heard.report.time == opening.last_heard
    }
}

// It's open for two cycles after each of its receptions, and in no other second.
spec fn lasts_while_heard(id: Id, opening: Opening, receptions: [Reception]) -> Bool {
  every heard in receptions {
    if heard.is_inside(id, opening) { heard.open_until() <= opening.open_until }
  } and every second in id.1..=opening.open_until { is_heard_at(id, opening, receptions, second) }
}

spec fn is_heard_at(id: Id, opening: Opening, receptions: [Reception], second: Int) -> Bool {
  any heard in receptions {
    heard.is_inside(id, opening) and heard.report.time <= second <= heard.open_until()
  }
}

spec fn has_best_signal(id: Id, opening: Opening, receptions: [Reception]) -> Bool {
  every heard in receptions {
    if heard.is_inside(id, opening) { heard.report.signal <= opening.best_signal }
  }
    and any heard in receptions {
      heard.is_inside(id, opening) and heard.report.signal == opening.best_signal
    }
}

spec fn count_inside(id: Id, opening: Opening, receptions: [Reception]) -> Int {
  receptions.count(heard => heard.is_inside(id, opening))
}
