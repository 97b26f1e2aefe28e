// Parses a line into a request. README.md has the grammar. Tables and columns are looked up as
// they're read, so a request only has ones that exist, and values of the right kinds.
import ./rejection { Rejection }
import ./scanner { Scanner }
import ./schema { Column, Name, Schema }
import ./state { State }
import ./values { Kind, Value }

pub type Request =
  | create_table(Schema)
  | list_tables
  | insert(schema: Schema, new_rows: List<List<Value>>)
  | select(Selection)

// `after` is a primary key.
pub data Selection { table_name: Name, after: Value? }

pub fn parse(line: [u8], state: State) -> Request {
  var input = Scanner(line.utf8() else fail Rejection(:unknown, "a request has to be UTF-8"))
  request: Request = match input.keyword() {
    "CREATE" => :create_table(parse_schema(edit input))
    "TABLES" => :list_tables
    "INSERT" => parse_insert(edit input, state)
    "SELECT" => :select(parse_selection(edit input, state))
    else => fail Rejection(:unknown, "there's no such command")
  }

  input.demand_end()
  request
}

fn parse_schema(edit input: Scanner) -> Schema {
  input.demand("TABLE")
  name = input.name()
  input.demand("(")
  var columns: List<Column> = [
    Column { name: input.name(), kind: parse_kind(edit input), is_key: true },
  ]
  input.demand("KEY")
  while input.accept(",") {
    columns.push(Column {
      name: input.name(),
      kind: parse_kind(edit input),
      is_key: input.accept("UNIQUE"),
    })
  }

  input.demand(")")
  Schema(name, columns)
}

fn parse_kind(edit input: Scanner) -> Kind {
  if input.accept("INT") { return :int }
  if input.accept("TEXT") { return :text }
  fail input.expected("INT or TEXT")
}

fn parse_insert(edit input: Scanner, state: State) -> Request {
  input.demand("INTO")
  schema = state.schema(input.name())
  input.demand("VALUES")
  var new_rows: List<List<Value>> = [parse_row(edit input, schema)]
  while input.accept(",") { new_rows.push(parse_row(edit input, schema)) }

  :insert(schema, new_rows)
}

fn parse_row(edit input: Scanner, schema: Schema) -> List<Value> {
  var values = List<Value>()
  for at, column in schema.columns {
    input.demand(if at == 0 { "(" } else { "," })
    values.push(parse_value(edit input, column))
  }

  input.demand(")")
  values
}

fn parse_selection(edit input: Scanner, state: State) -> Selection {
  for word in ["*", "FROM"] { input.demand(word) }
  schema = state.schema(input.name())
  var after: Value? = none
  if input.accept("AFTER") { after = parse_non_null(edit input, schema.columns[0]) }
  Selection { table_name: schema.name, after }
}

fn parse_value(edit input: Scanner, column: Column) -> Value {
  value = input.value()
  if not value.fits(column.kind) { fail wrong_kind(column) }
  value
}

fn parse_non_null(edit input: Scanner, column: Column) -> Value {
  value = parse_value(edit input, column)
  if value is :null {
    fail Rejection(:kind, "{column.name} can't be compared with NULL")
  }

  value
}

fn wrong_kind(column: Column) -> Rejection {
  Rejection(:kind, "{column.name} is {column.kind.name.upper_ascii()}")
}
