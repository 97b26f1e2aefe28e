// Finds the rows that stand in the way of a preview's commit, for SKIP STALE. Those that have been
// written since may have grown to any size, so they're read one at a time.
import ./fixes { Scope }
import ./handovers { needed_for, unhindered }
import ./rejection { Rejection }
import ./reversals { Reversal }
import ./rows { Change, RowId }
import ./skips { Entry, Skip }
import ./spans { Span }
import ./state { State }
import ./undos
import ./statements { Statement }

pub fn of_fix(
  state: State,
  statements: [Statement],
  scope: Scope,
  changes: [Change],
) -> List<Skip> {
  if not scope.is_current(state) {
    fail Rejection(:stale, "another resume of that fix has been committed")
  }

  var stale = List<Skip>(), unchanged = Set<RowId>()
  for change in changes {
    if state.version(change.id) == change.before {
      unchanged.add(change.id)
    } else {
      stale.push(Skip { id: change.id, name: change.name(), reason: :changed })
    }
  }

  previewed = Set.of(changes.map(change => change.id))
  fixes.each_match(state, statements, scope, (id, name) => if not previewed.has(id) {
    stale.push(Skip { id, name, reason: :new })
    skips.check_count(stale.size)  // Any number of rows may match by now.
  })

  remaining = unhindered(unchanged, changes.flat_map(change => needed_for(state, change)))
  for change in changes {
    if unchanged.has(change.id) and not remaining.has(change.id) {
      stale.push(Skip { id: change.id, name: change.name(), reason: :key })
    }
  }

  stale
}

pub fn of_undo(state: State, undone: Span, reversals: [Reversal]) -> List<Skip> {
  var stale = List<Skip>(), unchanged = List<read Reversal>(), rest = copy undone
  for reversal in reversals {
    id = reversal.change.id
    if state.version(id) == reversal.current {
      unchanged.push(reversal)
    } else {
      stale.push(Skip { id, name: reversal.name(), reason: :changed })
      rest.skipped.add(id)
    }
  }

  // These rows are as they were previewed, so they're still within the limit on text.
  for at, fresh in undos.plan(state, rest) {
    if fresh.obstacles != unchanged[at].obstacles {
      stale.push(Skip { id: fresh.change.id, name: fresh.name(), reason: :key })
    }
  }

  stale + skips.knock_on(unchanged.map(reversal => Entry.of_reversal(reversal)), stale)
}
