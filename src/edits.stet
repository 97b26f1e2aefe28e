// An application's everyday writes. They take effect at once, and can't be undone.
import ./assignments { assign, Assignment }
import ./protocol { RowName }
import ./rejection { Rejection }
import ./rows { Cell, Change, key_of, RowId }
import ./schema { Name }
import ./state { State }
import ./values { Value }

pub fn insert(edit state: State, table_name: Name, new_rows: [List<Value>]) {
  // An insert only adds rows, which no fix has had, and no fix has left their marks.
  claim if succeeds and (old state).is_valid() {
    state.is_valid() and every id: RowId {
      state.stored(id) == (old state).stored(id)
        or ((old state).is_new_id(id)
          and every cell in state.stored(id).cells() { (old state).is_new_mark(cell.writer) })
    }
  }

  columns = state.schema(table_name).columns
  var changes = List<Change>()
  for values in new_rows {
    invariant every change in changes {
      state.could_hold(change.id, change.after)
        and not (old state).has_issued(:inserted(change.id.1))
        and every cell in change.after.cells() { cell.writer == :inserted(change.id.1) }
    }

    number = state.next_write_number()
    cells = List.filled_by(columns.size, column => Cell {
      value: values[column],
      writer: :inserted(number),
      is_key: columns[column].is_key,
    })

    changes.push(Change { id: (table_name, number), before: :absent, after: :live(cells) })
  }

  state.apply(changes)
}

pub fn edit_row(edit state: State, row_name: RowName, assignments: [Assignment]) {
  // An edit gives each field that it names a mark that no fix has left, even if the value is the
  // same.
  claim if succeeds and (old state).is_valid() {
    state.is_valid() and every id: RowId {
      if is_named(old state, row_name, id) {
        every assignment in assignments {
          state.stored(id).cells().get(assignment.column) is some(cell)
            and (old state).is_new_mark(cell.writer)
        }
      } else {
        state.stored(id) == (old state).stored(id)
      }
    }
  }

  id = find_row(state, row_name)
  before = state.version(id)
  cells = assign(assignments, before.cells(), :edited(state.next_write_number()))
  state.apply([Change { id, before, after: :live(cells) }])
}

pub fn remove_row(edit state: State, row_name: RowName) {
  claim if succeeds and (old state).is_valid() {
    state.is_valid() and every id: RowId {
      state.stored(id)
        == if is_named(old state, row_name, id) { :absent } else { (old state).stored(id) }
    }
  }

  id = find_row(state, row_name)
  state.apply([Change { id, before: state.version(id), after: :absent }])
}

spec fn is_named(state: State, row_name: RowName, id: RowId) -> Bool {
  key_of(row_name.table_name, 0, row_name.primary_key) is some(key) and state.holds(id, key)
}

fn find_row(state: State, row_name: RowName) -> RowId {
  claim every id: RowId { is_named(state, row_name, id) == (succeeds and result == id) }

  RowName { table_name, primary_key } = row_name
  key = key_of(table_name, 0, primary_key) else panic("the parser refuses NULL here")
  state.holder_of(key)
    else fail Rejection(:missing, "{table_name} has no row {primary_key.literal()}")
}
