// Works out what a fix's statements would do to the rows.
import ./assignments { assign }
import ./rejection { Rejection }
import ./resumes { Resume }
import ./rows { Cell, Change, FixNumber, is_marked, RowId, Version }
import ./schema { Name }
import ./state { State }
import ./statements { Statement }
import ./text_limits { count_row_text, max_bytes_per_fix, undo_text_of_changes }

// A fix is saved in one step, and other writers wait for it.
pub const max_rows = 50_000

// The rows that a fix's statements apply to. Any other counts as outside their conditions.
pub data Scope { resume: Resume? = none, skipped: Set<RowId> = Set() }

pub fn Scope.has(self, id: RowId) -> Bool {
  not @skipped.has(id) and (@resume?.reaches(id) else true)
}

// A scan asks this first. Getting a row's id copies its table's name, which is much of its cost.
fn Scope.has_every_row(self) -> Bool { @resume is none and @skipped.is_empty() }

// Returns the statements' tables, in the order that a preview lists them.
pub fn tables_of(statements: [Statement]) -> Set<Name> {
  Set.of(statements.map(statement => statement.table_name))
}

spec fn any_matches(statements: [Statement], table_name: Name, cells: [Cell]) -> Bool {
  any statement in statements {
    statement.table_name == table_name
      and every condition in statement.conditions { condition.is_met_by(cells) }
  }
}

pub spec fn is_matched(state: State, statements: [Statement], scope: Scope, id: RowId) -> Bool {
  scope.has(id) and state.stored(id) is :live(cells) and any_matches(statements, id.0, cells)
}

spec fn starts_from_match(
  state: State,
  statements: [Statement],
  scope: Scope,
  change: Change,
) -> Bool {
  is_matched(state, statements, scope, change.id) and change.before == state.stored(change.id)
}

pub spec fn includes(changes: [Change], id: RowId) -> Bool {
  any change in changes { change.id == id }
}

// Whether the changes start from just the rows that match the statements, exactly as those are.
pub spec fn start_from_matches(
  state: State,
  statements: [Statement],
  scope: Scope,
  changes: [Change],
) -> Bool {
  every change in changes { starts_from_match(state, statements, scope, change) }
    and every id: RowId {
      not is_matched(state, statements, scope, id) or includes(changes, id)
    }
}

// Returns the rows that match the statements, apart from those in `known`, or none if there are
// over `max_count`. It only tests the conditions, since running a statement could fail. The rows
// may be of any size, so `keep` takes just what the caller needs of each.
pub fn find_matches<T: Owned>(
  state: State,
  statements: [Statement],
  scope: Scope,
  known: Set<RowId>,
  max_count: Size,
  keep: fn([Cell]) -> T,
) -> Map<RowId, T>? {
  claim if result is some(found) {
    every id: RowId {
      found.has(id) == (is_matched(state, statements, scope, id) and not known.has(id))
    }
  }

  claim result is not none or any id: RowId {
    is_matched(state, statements, scope, id) and not known.has(id)
  }

  table_names = tables_of(statements).keys()
  var found = Map<RowId, T>()
  for done, table_name in table_names {
    invariant every id: RowId {
      if is_matched(state, statements, scope, id) and not known.has(id) {
        found.has(id) or table_names[done..].has(id.0)
      }
    }

    for row in state.rows.all().under(table_name) {
      invariant every id, _ in found {
        is_matched(state, statements, scope, id) and not known.has(id)
      }

      invariant every id: RowId {
        if is_matched(state, statements, scope, id) and not known.has(id) {
          found.has(id) or _rest.rows_left().has(id) or table_names[done + 1..].has(id.0)
        }
      }

      if not scope.has_every_row() and not scope.has(row.key()) { continue }
      :live(cells) = row.value() else continue
      is_match = statements.any(statement => statement.matches(table_name, cells))
      if not is_match or known.has(row.key()) { continue }
      if found.size == max_count { return none }
      found[row.key()] = keep(cells)
    }
  }

  found
}

// Returns a change for each row that a statement matches, even if its values stay the same.
//
// This walks the tables itself, since it finds its matches by running the statements. After
// `find_matches` it would read and test each of them twice, while other writers wait for a commit.
pub fn plan(
  state: State,
  statements: [Statement],
  scope: Scope,
  number: FixNumber,
) -> List<Change> {
  claim if succeeds { start_from_matches(state, statements, scope, result) }
  claim if succeeds {
    every change in result { is_marked(change.before.cells(), change.after, number) }
  }

  claim if succeeds { undo_text_of_changes(result) <= max_bytes_per_fix }

  var changes = List<Change>(), text_bytes = 0
  table_names = tables_of(statements).keys()
  for done, table_name in table_names {
    invariant every id: RowId {
      if is_matched(state, statements, scope, id) {
        includes(changes, id) or table_names[done..].has(id.0)
      }
    }

    for row in state.rows.all().under(table_name) {
      invariant undo_text_of_changes(changes) <= text_bytes <= max_bytes_per_fix
      invariant every change in changes { starts_from_match(state, statements, scope, change) }
      invariant every id: RowId {
        if is_matched(state, statements, scope, id) {
          includes(changes, id) or _rest.rows_left().has(id) or table_names[done + 1..].has(id.0)
        }
      }

      if not scope.has_every_row() and not scope.has(row.key()) { continue }
      before = row.value()
      :live(cells) = before else continue
      after = outcome(statements, table_name, cells, number) else continue
      proof text_limits.undo_text_bounds(before, after)
      text_bytes += count_row_text(before) + count_row_text(after)
      if changes.size == max_rows or text_bytes > max_bytes_per_fix {
        fail Rejection(
          :limit,
          "a fix can have {max_rows} rows and {max_bytes_per_fix} bytes of text",
        )
      }

      changes.push(Change { id: row.key(), before, after })
    }
  }

  changes
}

// Runs the statements on one row, each seeing what the earlier ones did. Returns none if none of
// them matches it.
pub fn outcome(
  statements: [Statement],
  table_name: Name,
  cells: [Cell],
  number: FixNumber,
) -> Version? {
  claim if succeeds {
    (result is not none) == any_matches(statements, table_name, cells)
  }

  claim if succeeds and result is some(after) { is_marked(cells, after, number) }

  var updated: List<Cell>? = none
  for statement in statements {
    latest = if updated is some(new_cells) { new_cells[..] } else { cells }
    if not statement.matches(table_name, latest) { continue }
    match statement.action {
      :update(assignments) => updated = assign(assignments, latest, :fix(number))
      :delete => return :deleted(number)
    }
  }

  :live(try updated)
}
