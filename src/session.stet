// Carries out one client's requests. A write gets its reply only once it's on disk.
import server/rules
import ./edits
import ./protocol
import ./queries
import ./rejection { Rejection }
import ./state { database, State }

pub type Session {}

pub fn Session.new() -> Session { Session {} }

// Returns the reply, whose last line begins with OK.
pub fn Session.respond(edit self, line: [u8]) -> Text {
  match protocol.parse(line, database.state()) {
    :create_table(schema) => write(state => state.create_table(schema))
    :list_tables => queries.list_tables(database.state())
    :insert(schema, new_rows) => write(state => edits.insert(edit state, schema, new_rows))
    :edit_row(row_name, assignments) =>
      write(state => edits.edit_row(edit state, row_name, assignments))
    :remove_row(row_name) => write(state => edits.remove_row(edit state, row_name))
    :select(selection) => queries.select(database.state(), selection)
  }
}

// Runs `change` on a draft of the State, which is discarded if it fails.
fn write(change: pure fn(edit State) fails Rejection uses nothing) -> Text {
  database.change(rules.no_caller(), (state, _) => change(edit state))
  "OK"
}
