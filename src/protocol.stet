// Parses a line into a request. README.md has the grammar. Tables and columns are looked up as
// they're read, so a request only has ones that exist, and values of the right kinds.
import ./assignments { Assignment, Formula }
import ./conditions { Comparison, Condition, Test }
import ./rejection { Rejection }
import ./resumes { Form }
import ./rows { FixNumber }
import ./scanner { Scanner }
import ./schema { Column, Name, Schema }
import ./spans { Span }
import ./state { State }
import ./values { Kind, Value }
import ./statements { Action, Statement }

const max_conditions = 16

pub type Request =
  | create_table(Schema)
  | list_tables
  | insert(table_name: Name, new_rows: List<List<Value>>)
  | edit_row(RowName, List<Assignment>)
  | remove_row(RowName)
  | select(Selection)
  | add_statement(Statement)
  | preview
  | undo(Span)
  | resume(FixNumber, Form)
  | page(Int)
  | skip_from(table_name: Name, names: Set<Value>)
  | skip_stale
  | skipped(page: Int)
  | commit(number: FixNumber, if_stale: IfStale, note: Text)
  | cancel(FixNumber)
  | discard
  | list_fixes(before: FixNumber?)
  | show(number: FixNumber, page: Int)

// What a commit does about stale rows: `COMMIT fix`, or `COMMIT fix SKIP STALE`.
pub type IfStale = refuse | skip

pub data RowName { table_name: Name, primary_key: Value }

// `after` is a primary key.
pub data Selection { table_name: Name, conditions: List<Condition>, after: Value? }

pub fn parse(line: [u8], state: State) -> Request {
  var input = Scanner(line.utf8() else fail Rejection(:unknown, "a request has to be UTF-8"))
  request: Request = match input.keyword() {
    "CREATE" => :create_table(parse_schema(edit input))
    "TABLES" => :list_tables
    "INSERT" => parse_insert(edit input, state)
    "EDIT" => {
      schema = state.schema(input.name())
      row_name = parse_row_name(edit input, schema)
      :edit_row(row_name, parse_set(edit input, schema))
    }
    "REMOVE" => {
      schema = state.schema(input.name())
      :remove_row(parse_row_name(edit input, schema))
    }
    "SELECT" => :select(parse_selection(edit input, state))
    "UPDATE" => {
      schema = state.schema(input.name())
      action: Action = :update(parse_set(edit input, schema))
      :add_statement(Statement {
        table_name: schema.name,
        conditions: parse_where(edit input, schema),
        action,
      })
    }
    "DELETE" => {
      input.demand("FROM")
      schema = state.schema(input.name())
      :add_statement(Statement {
        table_name: schema.name,
        conditions: parse_where(edit input, schema),
        action: :delete,
      })
    }
    "PREVIEW" => :preview
    "UNDO" => :undo(parse_span(edit input))
    "RESUME" => {
      number = FixNumber(input.integer())
      :resume(number, if input.accept("ALL") { :all } else { :plain })
    }
    "PAGE" => :page(input.integer())
    "SKIP" => parse_skip(edit input, state)
    "SKIPPED" => :skipped(input.integer())
    "COMMIT" => parse_commit(edit input)
    "CANCEL" => :cancel(FixNumber(input.integer()))
    "DISCARD" => :discard
    "FIXES" => :list_fixes(if input.accept("BEFORE") { FixNumber(input.integer()) } else { none })
    "SHOW" => {
      number = FixNumber(input.integer())
      :show(number, if input.accept("PAGE") { input.integer() } else { 1 })
    }
    else => fail Rejection(:unknown, "there's no such command")
  }

  input.demand_end()
  request
}

fn parse_schema(edit input: Scanner) -> Schema {
  input.demand("TABLE")
  name = input.name()
  input.demand("(")
  var columns: List<Column> = [
    Column { name: input.name(), kind: parse_kind(edit input), is_key: true },
  ]
  input.demand("KEY")
  while input.accept(",") {
    columns.push(Column {
      name: input.name(),
      kind: parse_kind(edit input),
      is_key: input.accept("UNIQUE"),
    })
  }

  input.demand(")")
  Schema(name, columns)
}

fn parse_kind(edit input: Scanner) -> Kind {
  if input.accept("INT") { return :int }
  if input.accept("TEXT") { return :text }
  fail input.expected("INT or TEXT")
}

fn parse_insert(edit input: Scanner, state: State) -> Request {
  input.demand("INTO")
  schema = state.schema(input.name())
  input.demand("VALUES")
  var new_rows: List<List<Value>> = [parse_row(edit input, schema)]
  while input.accept(",") { new_rows.push(parse_row(edit input, schema)) }

  :insert(schema.name, new_rows)
}

fn parse_row(edit input: Scanner, schema: Schema) -> List<Value> {
  var values = List<Value>()
  for at, column in schema.columns {
    input.demand(if at == 0 { "(" } else { "," })
    values.push(parse_value(edit input, column))
  }

  input.demand(")")
  values
}

fn parse_row_name(edit input: Scanner, schema: Schema) -> RowName {
  RowName { table_name: schema.name, primary_key: parse_non_null(edit input, schema.columns[0]) }
}

fn parse_set(edit input: Scanner, schema: Schema) -> List<Assignment> {
  input.demand("SET")
  var assignments = List<Assignment>()
  loop {
    name = input.name()
    column = schema.position_of(name)
    if assignments.any(earlier => earlier.column == column) {
      fail Rejection(:syntax, "{name} is set twice")
    }

    input.demand("=")
    formula = parse_formula(edit input, schema, schema.columns[column])
    assignments.push(Assignment { column, formula })
    if not input.accept(",") { return assignments }
  }
}

fn parse_formula(edit input: Scanner, schema: Schema, target: Column) -> Formula {
  if not input.is_at_name() { return :constant(parse_value(edit input, target)) }

  source = schema.position_of(input.name())
  if schema.columns[source].kind != target.kind { fail wrong_kind(target) }
  sign: i128 = if input.accept("+") {
    1
  } else if input.accept("-") {
    -1
  } else {
    return :field(source)
  }

  if target.kind is not :int { fail wrong_kind(target) }
  :sum(source, sign * input.integer())
}

fn parse_selection(edit input: Scanner, state: State) -> Selection {
  for word in ["*", "FROM"] { input.demand(word) }
  schema = state.schema(input.name())
  conditions = parse_where(edit input, schema)
  var after: Value? = none
  if input.accept("AFTER") { after = parse_non_null(edit input, schema.columns[0]) }
  Selection { table_name: schema.name, conditions, after }
}

fn parse_span(edit input: Scanner) -> Span {
  fix = FixNumber(input.integer())
  if not input.accept("PAGES") { return Span { fix } }

  first_page = input.integer()
  input.demand("TO")
  Span { fix, first_page, last_page: input.integer() }
}

fn parse_skip(edit input: Scanner, state: State) -> Request {
  if input.accept("STALE") { return :skip_stale }
  if not input.accept("FROM") { fail input.expected("FROM or STALE") }
  schema = state.schema(input.name())
  :skip_from(schema.name, parse_choices(edit input, schema.columns[0]))
}

fn parse_commit(edit input: Scanner) -> Request {
  number = FixNumber(input.integer())
  if_stale: IfStale = if input.accept("SKIP") { :skip } else { :refuse }
  if if_stale is :skip { input.demand("STALE") }
  :commit(number, if_stale, if input.accept("NOTE") { input.quoted_text() } else { "" })
}

// Without a WHERE there are no conditions, so every row matches.
fn parse_where(edit input: Scanner, schema: Schema) -> List<Condition> {
  var conditions = List<Condition>()
  while input.accept(if conditions.is_empty() { "WHERE" } else { "AND" }) {
    if conditions.size == max_conditions {
      fail Rejection(:limit, "a WHERE can have {max_conditions} conditions")
    }

    column = schema.position_of(input.name())
    conditions.push(Condition { column, test: parse_test(edit input, schema.columns[column]) })
  }

  conditions
}

fn parse_test(edit input: Scanner, column: Column) -> Test {
  if input.accept("IS") {
    is_negated = input.accept("NOT")
    input.demand("NULL")
    return if is_negated { :is_not_null } else { :is_null }
  }

  if input.accept("IN") { return :one_of(Frozen.of(parse_choices(edit input, column))) }

  for comparison in Comparison.all {
    if input.accept(comparison.symbol) {
      return :compare(comparison, parse_non_null(edit input, column))
    }
  }

  fail input.expected("a comparison, IN or IS")
}

fn parse_choices(edit input: Scanner, column: Column) -> Set<Value> {
  input.demand("(")
  var choices = Set.of([parse_non_null(edit input, column)])
  while input.accept(",") { choices.add(parse_non_null(edit input, column)) }
  input.demand(")")
  choices
}

fn parse_value(edit input: Scanner, column: Column) -> Value {
  value = input.value()
  if not value.fits(column.kind) { fail wrong_kind(column) }
  value
}

fn parse_non_null(edit input: Scanner, column: Column) -> Value {
  value = parse_value(edit input, column)
  if value is :null {
    fail Rejection(:kind, "{column.name} can't be compared with NULL")
  }

  value
}

fn wrong_kind(column: Column) -> Rejection {
  Rejection(:kind, "{column.name} is {column.kind.name.upper_ascii()}")
}
