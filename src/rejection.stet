// Why a request was rejected. The client gets "ERR", the code's name and the detail. README.md
// lists the codes for users.
pub data Rejection { code: Code, detail: Text }

pub type Code =
  | unknown    // There's no such command.
  | syntax     // The command is malformed.
  | missing    // What the command names doesn't exist.
  | exists     // A table already has that name.
  | kind       // A value is of the wrong kind for its column.
  | range      // A sum doesn't fit in 64 bits.
  | duplicate  // Two rows would have the same key.
  | order      // The session has to do something else first, such as preview again.
  | stale      // The rows have changed since the preview.
  | empty      // The preview has no changes to commit.
  | committed  // The preview has been committed already.
  | limit      // Something is over one of the server's limits.

pub fn Rejection.new(code: Code, take detail: Text) -> Rejection { Rejection { code, detail } }
