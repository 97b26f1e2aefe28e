// Parses a line into a request. README.md has the grammar.
import ./rejection { Rejection }
import ./scanner { Scanner }
import ./schema { Column, Kind, Schema }

pub type Request = create_table(Schema) | list_tables

pub fn parse(line: [u8]) -> Request {
  var input = Scanner(line.utf8() else fail Rejection(:unknown, "a request has to be UTF-8"))
  request: Request = match input.keyword() {
    "CREATE" => :create_table(parse_schema(edit input))
    "TABLES" => :list_tables
    else => fail Rejection(:unknown, "there's no such command")
  }

  input.demand_end()
  request
}

fn parse_schema(edit input: Scanner) -> Schema {
  input.demand("TABLE")
  name = input.name()
  input.demand("(")
  var columns: List<Column> = [
    Column { name: input.name(), kind: parse_kind(edit input), is_key: true },
  ]
  input.demand("KEY")
  while input.accept(",") {
    columns.push(Column {
      name: input.name(),
      kind: parse_kind(edit input),
      is_key: input.accept("UNIQUE"),
    })
  }

  input.demand(")")
  Schema(name, columns)
}

fn parse_kind(edit input: Scanner) -> Kind {
  if input.accept("INT") { return :int }
  if input.accept("TEXT") { return :text }
  fail input.expected("INT or TEXT")
}
