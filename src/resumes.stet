// Finds the rows that a resume covers, and those that it has to skip from the start.
import ./fixes { max_rows, Reach, Resumed }
import ./handovers { Handover, needed_for, unhindered }
import ./rejection { Rejection }
import ./rows { Change, FixNumber, RowId }
import ./skips { max_skipped, Skip }
import ./state { State }
import ./statements { Statement }

// `RESUME fix`, or `RESUME fix ALL`.
pub type Form = plain | all

pub fn check_exists(state: State, fix: FixNumber, form: Form) {
  match form {
    :plain => if state.waiting_count(fix) == 0 {
      fail Rejection(:missing, "no rows of fix {fix} are waiting")
    }
    :all => if not state.can_resume(fix) {
      fail Rejection(:missing, "there's no fix {fix} that can be resumed")
    }
  }
}

pub fn reach_of(state: State, fix: FixNumber, form: Form) -> Reach {
  match form {
    :plain => :waiting(state.waiting_rows(fix) else panic("that fix can be resumed"))
    :all => :all_but(state.rows_changed_in_chain(fix))
  }
}

// Returns a skip for each row whose new key is held outside the preview, and so on. Those don't
// count toward a fix's text, so this comes before the plan, and holds one row at a time.
pub fn hindered_rows(
  state: State,
  statements: [Statement],
  resumed: Resumed,
  number: FixNumber,
) -> List<Skip> {
  claim if succeeds {
    every skip in result { resumed.reaches(skip.id) }
  }

  var matched = Set<RowId>(), needed = List<Handover>()
  ids = candidates(state, statements, resumed)
  for id in ids {
    invariant ids.has_all(matched)

    before = state.version(id)
    :live(cells) = before else continue
    after = fixes.outcome(statements, id.0, cells, number) else continue
    matched.add(id)
    needed.append(needed_for(state, [Change { id, before, after }]))
  }

  hindered = matched.difference(unhindered(matched, needed))
  skips.check_count(hindered.size)
  hindered.map(id => {
    name = state.version(id).primary_key() else panic("a row that matches is live")
    Skip { id, name, reason: :key }
  })
}

// Returns some of the rows that the resume reaches, including all that match.
fn candidates(state: State, statements: [Statement], resumed: Resumed) -> Set<RowId> {
  claim if succeeds {
    every id in result { resumed.reaches(id) }
  }

  if resumed.reach is :waiting(ids) { return ids }

  var found = Set<RowId>()
  for table_name in fixes.tables_of(statements) {
    for row in state.rows.all().under(table_name) {
      :live(cells) = row.value() else continue
      is_match = statements.any(statement => statement.matches(table_name, cells))
      if not is_match or not resumed.reaches(row.key()) { continue }
      found.add(row.key())

      // Any number of rows may match by now.
      if found.size > max_rows + max_skipped {
        fail Rejection(:limit, "a fix can have {max_rows} rows, and skip {max_skipped}")
      }
    }
  }

  found
}
