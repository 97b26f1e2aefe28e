// Finds the waiting rows that a resume has to skip from the start.
import ./fixes
import ./handovers { Handover, needed_for, unhindered }
import ./rows { Change, FixNumber, RowId }
import ./skips { Skip }
import ./state { State }
import ./statements { Statement }

// Returns a skip for each row whose new key is held outside the preview, and so on. Those don't
// count toward a fix's text, so this comes before the plan, and holds one row at a time.
pub fn hindered_rows(
  state: State,
  statements: [Statement],
  waiting: Set<RowId>,
  number: FixNumber,
) -> List<Skip> {
  claim if succeeds {
    every skip in result { waiting.has(skip.id) }
  }

  var matched = Set<RowId>(), needed = List<Handover>()
  for id in waiting {
    invariant waiting.has_all(matched)

    before = state.version(id)
    :live(cells) = before else continue
    after = fixes.outcome(statements, id.0, cells, number) else continue
    matched.add(id)
    needed.append(needed_for(state, [Change { id, before, after }]))
  }

  matched.difference(unhindered(matched, needed)).map(id => {
    name = state.version(id).primary_key() else panic("a row that matches is live")
    Skip { id, name, reason: :key }
  })
}
