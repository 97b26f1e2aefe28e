// An application's everyday writes. They take effect at once, and can't be undone.
import ./assignments { assign, Assignment }
import ./protocol { RowName }
import ./rejection { Rejection }
import ./rows { Cell, Change, key_of, RowId }
import ./schema { Schema }
import ./state { State }
import ./values { Value }

pub fn insert(edit state: State, schema: Schema, new_rows: [List<Value>]) {
  var changes = List<Change>()
  for values in new_rows {
    number = state.next_write_number()
    cells = List.filled_by(values.size, column => Cell {
      value: values[column],
      writer: :inserted(number),
      is_key: schema.columns[column].is_key,
    })

    changes.push(Change { id: (schema.name, number), before: :absent, after: :live(cells) })
  }

  state.apply(changes)
}

pub fn edit_row(edit state: State, row_name: RowName, assignments: [Assignment]) {
  id = find_row(state, row_name)
  before = state.version(id)
  cells = assign(assignments, before.cells(), :edited(state.next_write_number()))
  state.apply([Change { id, before, after: :live(cells) }])
}

pub fn remove_row(edit state: State, row_name: RowName) {
  id = find_row(state, row_name)
  state.apply([Change { id, before: state.version(id), after: :absent }])
}

fn find_row(state: State, row_name: RowName) -> RowId {
  RowName { table_name, primary_key } = row_name
  key = key_of(table_name, 0, primary_key) else panic("the parser refuses NULL here")
  state.holder_of(key)
    else fail Rejection(:missing, "{table_name} has no row {primary_key.literal()}")
}
