// Carries out one client's requests. A write gets its reply only once it's on disk.
import server/rules
import ./protocol
import ./state { database }

pub type Session {}

pub fn Session.new() -> Session { Session {} }

// Returns the reply, whose last line begins with OK.
pub fn Session.respond(edit self, line: [u8]) -> Text {
  match protocol.parse(line) {
    :create_table(schema) => {
      database.change(rules.no_caller(), (state, _) => state.create_table(schema))
      "OK"
    }
    :list_tables => {
      lines = database.state().schemas.all().map(row => row.value().definition())
      listing(lines, "tables={lines.size}")
    }
  }
}

fn listing(lines: [Text], summary: Str) -> Text {
  var reply = ""
  for line in lines { reply.add("{line}\n") }
  reply + "OK {summary}"
}
