// Makes up requests for the model's tables. Values come from a small range, so that keys often
// collide.
import random
import ./model { Column, Formula, Model, Setting, Statement, Table, tuple_of, Value }

// These could be confused with each other, with NULL, or with the rest of a reply. One would
// reverse the rest of its line.
const texts: [Str] = ["", "a", "A", "é\u{202e}", "NULL", "\" -> \"\nOK"]

fn nth_value(column: Column, n: Size) -> Value {
  if column.is_text { :text(texts[n]) } else { :int(n) }
}

fn random_value(edit rng: random.Rng, column: Column) -> Value {
  if rng.below(10) == 0 { :null } else { nth_value(column, rng.below(6)) }
}

fn random_table(edit rng: random.Rng) -> Table { Table.all[rng.below(2)] }

fn random_formula(edit rng: random.Rng, columns: [Column], at: Size) -> Formula {
  other = rng.below(columns.size)
  match rng.below(4) {
    0 | 1 if not columns[at].is_text => :sum(at, rng.below(3) - 1)
    0 | 2 if columns[other].is_text == columns[at].is_text => :field(other)
    else => :constant(random_value(edit rng, columns[at]))
  }
}

fn random_statement(edit rng: random.Rng) -> Statement {
  target = random_table(edit rng)
  columns = target.columns()
  var settings = List<Setting>()
  for _ in 0..[0, 1, 1, 2][rng.below(4)] {
    column = rng.below(columns.size)
    if settings.any(earlier => earlier.column == column) { continue }
    settings.push(Setting { column, formula: random_formula(edit rng, columns, column) })
  }

  (tested, first) = (rng.below(columns.size), rng.below(6))
  choices = List.filled_by(1 + rng.below(4), i => nth_value(columns[tested], (first + i) % 6))
  Statement { target, tested, choices, settings }
}

pub fn random_fix(edit rng: random.Rng) -> List<Statement> {
  List.filled_by(1 + rng.below(3), _ => random_statement(edit rng))
}

// Moves all of an integer column's keys by one, so that rows take each other's.
pub fn random_shift(edit rng: random.Rng) -> Statement {
  target = random_table(edit rng)
  column = if target is :t { rng.below(2) } else { 1 }
  setting = Setting { column, formula: :sum(column, 2 * rng.below(2) - 1) }
  choices = List.filled_by(12, n => Value.int(n - 3))
  Statement { target, tested: column, choices, settings: [setting] }
}

fn set_clause(statement: Statement) -> Text {
  names = statement.target.columns().map(column => column.name)
  parts = statement.settings.map(
    setting => names[setting.column] + match setting.formula {
      :constant(value) => " = {value.literal()}"
      :field(column) => " = {names[column]}"
      :sum(column, amount) => " = {names[column]} + {amount}"
    }
  )

  "SET {parts.join(", ")}"
}

pub fn request_for(statement: Statement) -> Text {
  Statement { target, tested, choices, settings } = statement
  condition = "WHERE {target.columns()[tested].name} IN {tuple_of(choices)}"
  if settings.is_empty() { return "DELETE FROM {target.name} {condition}" }
  "UPDATE {target.name} {set_clause(statement)} {condition}"
}

// Returns an everyday write, and the codes of the rules that it breaks. If there are none, it's
// made on the model.
pub fn random_write(edit rng: random.Rng, edit expected: Model, step: Int) -> (Text, List<Text>) {
  var next = copy expected, request = ""
  if rng.below(2) == 0 {
    home = random_table(edit rng)
    rows = List.filled_by(1 + rng.below(4) / 3, _ => {
      home.columns().map(column => random_value(edit rng, column))
    })

    for values in rows { next.insert(:insert(step), home, values) }
    request = "INSERT INTO {home.name} VALUES {rows.map(values => tuple_of(values)).join(", ")}"
  } else {
    statement = random_statement(edit rng)
    key = nth_value(statement.target.columns()[0], rng.below(6))
    row = "{statement.target.name} {key.literal()}"
    request = if statement.settings.is_empty() {
      "REMOVE {row}"
    } else {
      "EDIT {row} {set_clause(statement)}"
    }

    changes = next.run(:editor(step), [Statement { ..statement, tested: 0, choices: [key] }])
    if changes.is_empty() { return (request, ["missing"]) }
  }

  codes = next.violations()
  if codes.is_empty() { expected = next }
  (request, codes)
}
