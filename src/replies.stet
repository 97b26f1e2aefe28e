// Writes replies. Each is some lines of data and then a line that begins with OK, which no line of
// data does.
import ./rows { Cell }

pub fn listing(lines: [Text], summary: Str) -> Text {
  claim every line in lines { result.contains(line) }

  var reply = ""
  for done, line in lines {
    invariant every earlier in lines[..done] { reply.contains(earlier) }

    reply.add("{line}\n")
  }

  reply + "OK {summary}"
}

// Returns the row as INSERT takes it.
pub fn row_literal(cells: [Cell]) -> Text {
  "({cells.map(cell => cell.value.literal()).join(", ")})"
}
