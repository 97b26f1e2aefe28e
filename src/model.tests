// A slow, obvious model of the spec, which shares no code with the server. Each field keeps every
// write that it has had. An undo takes a field back only if its writes are just as the fix left
// them, and finds the most that it can take back by trying every choice.
import json

pub type Value = int(Int) | text(Text) | null

pub fn Value.literal(self) -> Text {
  match self {
    :int(number) => "{number}"
    :text(text) => json.quote(text).replace("\u{202e}", `\u202e`)
    :null => "NULL"
  }
}

pub fn tuple_of(values: [Value]) -> Text { "({values.map(value => value.literal()).join(", ")})" }

pub data Column { name: Text, is_text: Bool = false, is_key: Bool = false }

// Both tables have a unique `code` in the same position, so their keys mustn't be confused.
pub table Table | definition: Str {
  t             | "(id INT KEY, code INT UNIQUE, amount INT)"
  u             | "(name TEXT KEY, code INT UNIQUE, note TEXT, alias TEXT UNIQUE)"
}

pub fn Table.columns(self) -> List<Column> {
  @definition.trim_chars(ascii_set("()")).split_text(", ").map(part => Column {
    name: part.cut(' ').0,
    is_text: part.contains("TEXT"),
    is_key: part.contains("KEY") or part.contains("UNIQUE"),
  })
}

// Applies to the rows whose `tested` column is one of `choices`. With no settings, it deletes them.
pub data Statement { target: Table, tested: Size, choices: List<Value>, settings: List<Setting> }
pub data Setting { column: Size, formula: Formula }
pub type Formula = constant(Value) | field(column: Size) | sum(column: Size, amount: Int)

pub type Author = insert(step: Int) | editor(step: Int) | fix(number: Int)
pub data Write { author: Author, value: Value }
pub data Row { home: Table, fields: List<List<Write>>, deleted_by: Author? = none }

pub fn Row.latest(self, column: Size) -> Write { @fields[column][@fields[column].size - 1] }
pub fn Row.value(self, column: Size) -> Value { @latest(column).value }
pub fn Row.values(self) -> List<Value> { List.filled_by(@fields.size, column => @value(column)) }
pub fn Row.exists(self) -> Bool { @deleted_by is none }

pub fn Row.shares_key(self, other: Row) -> Bool {
  @home == other.home and @exists() and other.exists() and any at, column in @home.columns() {
    column.is_key and @value(at) is not :null and @value(at) == other.value(at)
  }
}

// The row at position `at`, before and after a fix.
pub data Change { at: Size, before: Row, after: Row }

// Returns the fields that differ, or just none if the row was deleted or brought back.
pub fn Change.parts(self) -> List<Size?> {
  if @before.exists() != @after.exists() { return [none] }
  List
    .filled_by(@before.fields.size, column => Size.of(column))
    .filter(part => not has_same_part(@before, @after, part))
}

pub fn has_same_part(a: Row, b: Row, part: Size?) -> Bool {
  if part is some(column) { a.fields[column] == b.fields[column] } else { a == b }
}

// Rows are never taken out of the list, so a position names one for good.
pub data Model { rows: List<Row> = [] }

pub fn Model.listing(self, home: Table) -> List<Text> {
  @rows
    .filter(row => row.home == home and row.exists())
    .sorted_by(row => match row.value(0) {
      :int(number) => (number, "")
      :text(text) => (0, text)
      :null => panic("a primary key isn't NULL")
    })
    .map(row => tuple_of(row.values()))
}

// Returns the codes of the rules that the rows break.
pub fn Model.violations(self) -> List<Text> {
  var codes = List<Text>(), seen = Set<(Table, Size, Value)>()
  for home in Table.all {
    for at, column in home.columns() {
      for row in @rows {
        if row.home != home or not row.exists() or not column.is_key { continue }
        if row.value(at) is :null {
          if at == 0 { codes.push_unique("kind") }
        } else if not seen.add((home, at, row.value(at))) {
          codes.push_unique("duplicate")
        }
      }
    }
  }

  codes
}

pub fn Model.insert(edit self, author: Author, home: Table, values: [Value]) {
  var fields = List<List<Write>>()
  for value in values { fields.push([Write { author, value }]) }
  @rows.push(Row { home, fields })
}

// Runs each statement over its whole table in turn.
pub fn Model.run(edit self, author: Author, statements: [Statement]) -> List<Change> {
  original = copy self
  for statement in statements {
    for at, edit row in @rows {
      if row.home != statement.target or not row.exists() { continue }
      if not statement.choices.has(row.value(statement.tested)) { continue }

      values = row.values()
      for Setting { column, formula } in statement.settings {
        row.fields[column].push(Write { author, value: formula.value_in(values) })
      }

      // A row that's updated and then deleted is simply deleted.
      if statement.settings.is_empty() { row = Row { ..original.rows[at], deleted_by: author } }
    }
  }

  var tables = List<Table>()
  for statement in statements { tables.push_unique(statement.target) }
  tables.flat_map(home => @changes_since(original).filter(change => change.before.home == home))
}

fn Formula.value_in(self, values: [Value]) -> Value {
  match self {
    :constant(value) => value
    :field(column) => values[column]
    :sum(column, amount) => if values[column] is :int(n) { :int(n + amount) } else { :null }
  }
}

fn Model.changes_since(self, original: Model) -> List<Change> {
  List
    .filled_by(@rows.size, at => Change { at, before: original.rows[at], after: @rows[at] })
    .filter(change => change.before != change.after)
}

// A field, or a whole row, that nobody has written since the fix.
data Candidate { change: Change, part: Size? }

// Takes back as much as it can without repeating a key. Returns the changes that it made, and how
// many parts were restored and how many were blocked.
pub fn Model.undo(edit self, fix: [Change]) -> (List<Change>, Size, Size) {
  var candidates = List<Candidate>()
  for change in fix {
    row = @rows[change.at]
    for part in change.parts() {
      if has_same_part(row, change.after, part) and (part is none or row.exists()) {
        candidates.push(Candidate { change, part })
      }
    }
  }

  original = copy self
  for blocked in 0..=candidates.size {
    self = original.restoring(candidates, blocked) else continue
    changes = fix.map(it => Change { ..it, before: original.rows[it.at], after: @rows[it.at] })
    return (changes.filter(it => it.before != it.after), candidates.size - blocked, blocked)
  }

  panic("restoring nothing repeats no key")
}

// Looks for a way to restore all but `skipped` of the candidates.
fn Model.restoring(self, candidates: [Candidate], skipped: Size) -> Model? {
  var trial = copy self
  for done, Candidate { change, part } in candidates {
    could_block = if part is some(at) { change.before.home.columns()[at].is_key } else { true }
    if skipped > 0 and could_block {
      if trial.restoring(candidates[done + 1..], skipped - 1) is some(found) { return found }
    }

    if part is some(column) {
      trial.rows[change.at].fields[column] = change.before.fields[column]
    } else {
      trial.rows[change.at] = change.before
    }
  }

  if skipped == 0 and trial.violations().is_empty() { trial } else { none }
}
