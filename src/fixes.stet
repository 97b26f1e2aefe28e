// Works out what a fix's statements would do to the rows.
import ./assignments { assign, Assignment }
import ./conditions { all_hold, Condition }
import ./rejection { Rejection }
import ./rows { Cell, Change, FixNumber, Version }
import ./schema { Name }
import ./state { State }

// A fix is saved in one step, and other writers wait for it.
const max_rows = 50_000
const max_text_bytes = 64 << 20  // of its rows, before and after

pub type Action = update(List<Assignment>) | delete

pub data Statement { table_name: Name, conditions: List<Condition>, action: Action }

// Returns a change for each row that a statement matches, even if its values stay the same.
pub fn plan(state: State, statements: [Statement], number: FixNumber) -> List<Change> {
  var changes = List<Change>(), text_bytes = 0
  for table_name in Set.of(statements.map(statement => statement.table_name)) {
    for row in state.rows.all().under(table_name) {
      before = row.value()
      :live(cells) = before else continue
      after = outcome(statements, table_name, cells, number) else continue
      text_bytes += before.text_size() + after.text_size()
      if changes.size == max_rows or text_bytes > max_text_bytes {
        fail Rejection(:limit, "a fix can have {max_rows} rows and {max_text_bytes} bytes of text")
      }

      changes.push(Change { id: row.key(), before, after })
    }
  }

  changes
}

// Runs the statements on one row, each seeing what the earlier ones did. Returns none if none of
// them matches it.
fn outcome(
  statements: [Statement],
  table_name: Name,
  cells: [Cell],
  number: FixNumber,
) -> Version? {
  var updated: List<Cell>? = none
  for statement in statements {
    latest = if updated is some(new_cells) { new_cells[..] } else { cells }
    if statement.table_name != table_name or not all_hold(statement.conditions, latest) { continue }
    match statement.action {
      :update(assignments) => updated = assign(assignments, latest, :fix(number))
      :delete => return :deleted(number)
    }
  }

  :live(try updated)
}
