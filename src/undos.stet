// Works out what undoing a fix would do to the rows as they are now.
import ./reversals { Reversal }
import ./rows { Change, FixNumber }
import ./state { State }

// Returns a reversal for each row that the fix changed.
pub fn plan(state: State, number: FixNumber) -> List<Reversal> {
  state.changes_of(number, 0, state.fix(number).row_count)
    .map(change => Reversal { change, current: state.version(change.id) })
}

// Leaves out the rows in which nothing can be restored.
pub fn changes_for(reversals: [Reversal]) -> List<Change> {
  reversals
    .map(reversal => Change {
      id: reversal.change.id,
      before: reversal.current,
      after: reversal.restored(),
    })
    .filter(change => change.after != change.before)
}
