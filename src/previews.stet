// A preview holds the changes that a session reviews. Only this module can make or alter one.
import ./fixes { Statement }
import ./rows { Change, FixNumber }
import ./state { State }

pub type Preview {
  pub readonly number: FixNumber,
  pub readonly statements: List<Statement>,
  pub readonly changes: List<Change>,
}

pub fn of_fix(state: State, statements: [Statement], number: FixNumber) -> Preview {
  changes = fixes.plan(state, statements, number)
  state.check_keys(changes)
  Preview { number, statements, changes }
}
