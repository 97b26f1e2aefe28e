// An application's everyday writes. They take effect at once, and can't be undone.
import ./rows { Cell, Change }
import ./schema { Schema }
import ./state { State }
import ./values { Value }

pub fn insert(edit state: State, schema: Schema, new_rows: [List<Value>]) {
  var changes = List<Change>()
  for values in new_rows {
    number = state.next_write_number()
    cells = List.filled_by(values.size, column => Cell {
      value: values[column],
      writer: :inserted(number),
      is_key: schema.columns[column].is_key,
    })

    changes.push(Change { id: (schema.name, number), before: :absent, after: :live(cells) })
  }

  state.apply(changes)
}
