// A preview holds the changes that a session reviews. Only this module can make or alter one.
import ./fixes { Statement }
import ./rejection { Rejection }
import ./rows { Change, FixNumber }
import ./state { State }

pub type Preview {
  pub readonly number: FixNumber,
  pub readonly statements: List<Statement>,
  pub readonly changes: List<Change>,
}

pub fn of_fix(state: State, statements: [Statement], number: FixNumber) -> Preview {
  changes = fixes.plan(state, statements, number)
  state.check_keys(changes)
  Preview { number, statements, changes }
}

// Writes the preview's changes, if working them out again would give the same ones.
pub fn Preview.commit(self, edit state: State, now: Moment, note: Str) {
  if not @is_current(state) {
    fail Rejection(:stale, "the rows differ from those that were previewed")
  }

  if @changes.is_empty() { fail Rejection(:empty, "there's nothing to change") }
  state.apply_fix(@number, @changes, now, note)
}

fn Preview.is_current(self, state: State) -> Bool {
  // The statements worked on the previewed rows, so they can only fail on different ones.
  changes = fixes.plan(state, @statements, @number) catch Rejection(_) { return false }
  changes == @changes
}
