// The stored data, and the only ways to change it.
import server/saved_state
import server/store
import ./rejection { Rejection }
import ./schema { Name, Schema }

const max_tables = 1_000

pub type State { pub readonly schemas: store.Table<Name, Schema> = store.Table() }

pub State is store.Tables

pub const database = saved_state.Database<State>.new()

pub State is saved_state.Stored {
  // This runs after every change, and nothing is saved if a rule is broken.
  fn rules(before: State, after: State, edit tx: saved_state.Tx) {
    // Requests and previews refer to columns by their positions.
    schemas_are_fixed = after.schemas.all_old_rows(before.schemas, _ => false)
    tx.guard_rule("a table's columns never change", schemas_are_fixed)
  }
}

// ## Tables

pub fn State.create_table(edit self, schema: Schema) {
  if @schemas.has(schema.name) {
    fail Rejection(:exists, "there's already a table {schema.name}")
  }

  if @schemas.size() >= max_tables { fail Rejection(:limit, "there can be {max_tables} tables") }
  @schemas.insert(schema.name, schema)
}
