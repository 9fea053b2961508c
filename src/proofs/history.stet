// Why the openings still sum up their receptions after each kind of change.
part of history

// An opening that was merged into another.
type Part = (Id, Opening)

// What `Openings.add` does to the table: it puts one opening in the place of the `parts`.
pub spec fn replaces(
  before: Openings,
  after: Openings,
  id: Id,
  opening: Opening,
  parts: [Part],
) -> Bool {
  after.rows.row(id) == opening
    and are_stored_once(before, parts)
    and every other: Id {
      if before.rows.row(other) is some(row) {
        parts.has((other, row)) or (other != id and after.rows.row(other) == row)
      }
    }
    and every other: Id {
      if other != id and after.rows.row(other) is some(row) { before.rows.row(other) == row }
    }
}

spec fn are_stored_once(openings: Openings, parts: [Part]) -> Bool {
  every (id, opening) in parts { openings.rows.row(id) == opening } and every i in 0..parts.size {
    every j in 0..i { parts[i].0 != parts[j].0 }
  }
}

// How that opening's figures follow from those of the new reception and of the `parts`.
pub spec fn joins(id: Id, opening: Opening, heard: Reception, parts: [Part]) -> Bool {
  heard.is_inside(id, opening)
    and heard.open_until() <= opening.open_until
    and heard.report.signal <= opening.best_signal
    and every (at, it) in parts {
      at.0 == id.0
        and id.1 <= at.1 <= heard.open_until()
        and heard.report.time <= it.open_until <= opening.open_until
        and it.last_heard <= opening.last_heard
        and it.best_signal <= opening.best_signal
    }
    and (id.1 == heard.report.time or any (at, _) in parts { id.1 == at.1 })
    and (opening.last_heard == heard.report.time
      or any (_, it) in parts { opening.last_heard == it.last_heard })
    and (opening.open_until == heard.open_until()
      or any (_, it) in parts { opening.open_until == it.open_until })
    and (opening.best_signal == heard.report.signal
      or any (_, it) in parts { opening.best_signal == it.best_signal })
    and opening.reports == 1 + parts.sum(it => it.1.reports)
}

spec fn is_in_a_part(heard: Reception, parts: [Part]) -> Bool {
  any (id, opening) in parts { heard.is_inside(id, opening) }
}

pub proof fn adding_keeps_the_sum(
  before: Openings,
  after: Openings,
  earlier: [Reception],
  heard: Reception,
  id: Id,
  opening: Opening,
  parts: [Part],
) {
  require sums_up(before, earlier), after.is_valid()
  require replaces(before, after, id, opening, parts), joins(id, opening, heard, parts)
  claim sums_up(after, earlier + [heard])

  all = earlier + [heard]
  prove every it in earlier { is_in_an_opening(before, it) }
  prove every it in all { is_in_an_opening(after, it) }

  // The new opening has just the earlier receptions of its parts, as no two openings overlap.
  prove every it in earlier { it.is_inside(id, opening) == is_in_a_part(it, parts) }
  counts_add_up(before, earlier, parts)
  joined_is_summary(earlier, heard, id, opening, parts)
  prove every other: Id {
    if other != id and after.rows.row(other) is some(row) { is_summary(other, row, all) }
  } by {
    if after.rows.row(other) is some(row) { others_are_unmoved(other, row, earlier, heard) }
  }
}

proof fn others_are_unmoved(id: Id, opening: Opening, earlier: [Reception], heard: Reception) {
  require is_summary(id, opening, earlier), not heard.is_inside(id, opening)
  claim is_summary(id, opening, earlier + [heard])
}

proof fn joined_is_summary(
  earlier: [Reception],
  heard: Reception,
  id: Id,
  opening: Opening,
  parts: [Part],
) {
  require joins(id, opening, heard, parts)
  require every (at, it) in parts { is_summary(at, it, earlier) }
  require every it in earlier { it.is_inside(id, opening) == is_in_a_part(it, parts) }
  require parts.sum(it => it.1.reports) == earlier.count(it => is_in_a_part(it, parts))
  claim is_summary(id, opening, earlier + [heard])

  all = earlier + [heard]
  prove has_best_signal(id, opening, all)
  prove every second in id.1..=opening.open_until { is_heard_at(id, opening, all, second) }
  prove lasts_while_heard(id, opening, all)
}

// No reception is in two of the parts, so their counts add up.
proof fn counts_add_up(openings: Openings, receptions: [Reception], parts: [Part]) {
  require openings.is_valid(), are_stored_once(openings, parts)
  require every (id, opening) in parts { opening.reports == count_inside(id, opening, receptions) }
  claim parts.sum(it => it.1.reports) == receptions.count(it => is_in_a_part(it, parts))

  (id, opening) = parts.last() else return
  rest = parts[..parts.size - 1]
  counts_add_up(openings, receptions, rest)
  prove every it in receptions { not (it.is_inside(id, opening) and is_in_a_part(it, rest)) }
}
