// Runs random histories on the real State, without a disk. Keys come from a small range, so that
// they often collide.
import random
import ./edits
import ./model { column_names, Model, Statement, Values }
import ./previews { Preview }
import ./protocol

fn new_state() -> State {
  var state = State {}
  expect write(edit state, "CREATE TABLE t (id INT KEY, code INT UNIQUE, amount INT)")
  state
}

// Makes an everyday write, and returns false if it's rejected.
fn write(edit state: State, line: Str) -> Bool {
  var draft = copy state
  {
    match protocol.parse(line, state) {
      :create_table(schema) => draft.create_table(schema)
      :insert(schema, new_rows) => edits.insert(edit draft, schema, new_rows)
      :edit_row(row_name, assignments) => edits.edit_row(edit draft, row_name, assignments)
      :remove_row(row_name) => edits.remove_row(edit draft, row_name)
      else => panic("that isn't a write")
    }
  } catch _ {
    return false
  }

  state = draft
  true
}

fn listing(state: State) -> List<Values> {
  state.rows_by_primary_key("t", none).values().map(version => {
    version.cells().map(cell => if cell.value is :int(n) { some(n) } else { none })
  })
}

fn random_statement(edit rng: random.Rng) -> Statement {
  low = rng.below(6)
  effect: model.Effect = match rng.below(4) {
    0 => :delete
    1 => :set(rng.below(3), rng.below(6))
    else => :add(rng.below(3), rng.below(3) - 1)
  }

  Statement { tested: rng.below(3), low, high: low + rng.below(4), effect }
}

fn set_clause(effect: model.Effect) -> Text? {
  match effect {
    :set(column, value) => "SET {column_names[column]} = {value}"
    :add(column, amount) => "SET {column_names[column]} = {column_names[column]} + {amount}"
    :delete => none
  }
}

// Returns none if the preview is refused.
fn preview_fix(edit state: State, statements: [Statement]) -> Preview? {
  parsed = statements.map(statement => {
    start = if set_clause(statement.effect) is some(set) {
      "UPDATE t {set}"
    } else {
      "DELETE FROM t"
    }

    tested = column_names[statement.tested]
    line = "{start} WHERE {tested} >= {statement.low} AND {tested} <= {statement.high}"
    :add_statement(real) = protocol.parse(line, state) else panic("it's a statement")
    real
  })

  number = state.next_fix_number()
  previews.of_fix(state, parsed, number) catch _ { none }
}

// Returns "OK", or the code of the rejection.
fn commit(edit state: State, preview: Preview) -> Text {
  var draft = copy state
  preview.commit(edit draft, Moment.epoch(), "") catch rejection { return rejection.code.name }
  state = draft
  "OK"
}

// An undo's preview is never refused, and nor is a commit that follows it at once.
fn undo(edit state: State, undone: FixNumber) -> Preview {
  number = state.next_fix_number()
  preview = previews.of_undo(state, undone, number)
  expect commit(edit state, preview) == if preview.changes.is_empty() { "empty" } else { "OK" }
  preview
}

// Returns an everyday write, and makes it on the model. The flag is false if it names no row.
fn random_write(edit rng: random.Rng, edit expected: Model, author: Int) -> (Text, Bool) {
  id = rng.below(6)
  if rng.below(2) == 0 {
    (code, amount) = (Size.of(rng.below(7) - 1).map(n => Int(n)), rng.below(6))
    expected.insert(author, [id, code, amount])
    return ("INSERT INTO t VALUES ({id}, {code.map(n => "{n}") else "NULL"}, {amount})", true)
  }

  effect = random_statement(edit rng).effect
  matched = expected.run(author, [Statement { tested: 0, low: id, high: id, effect }])
  line = if set_clause(effect) is some(set) { "EDIT t {id} {set}" } else { "REMOVE t {id}" }
  (line, not matched.is_empty())
}

// A fix that's been previewed. `matched` is the model's rows that it matched then.
type Pending { preview: Preview, statements: List<Statement>, matched: List<(Size, model.Row)> }

test "the server agrees with the model" (seed: u64) {
  var rng = random.new(seed), state = new_state(), expected = Model()
  var pending = List<Pending>(), committed = List<FixNumber>()
  for step in 1..=200 {
    var next = copy expected
    match rng.below(8) {
      0..=2 => {
        (line, names_a_row) = random_write(edit rng, edit next, -step)
        is_valid = names_a_row and not next.has_duplicate()
        expect write(edit state, line) == is_valid
        if is_valid { expected = next }
      }
      3 | 4 => {
        statements = List.filled_by(1 + rng.below(3), _ => random_statement(edit rng))
        matched = next.run(0, statements)
        preview = preview_fix(edit state, statements)
        expect (preview is none) == next.has_duplicate()
        if preview is some(shown) {
          pending.push(Pending { preview: shown, statements, matched })
        }
      }
      5 | 6 => if pending.pop() is some(fix) {
        matched = next.run(Int(fix.preview.number), fix.statements)
        outcome = commit(edit state, fix.preview)
        expect outcome
          == if matched != fix.matched {
            "stale"
          } else if matched.is_empty() {
            "empty"
          } else if next.has_duplicate() {
            "duplicate"
          } else {
            "OK"
          }

        if outcome == "OK" {
          expected = next
          committed.push(fix.preview.number)
        }
      }
      else => if rng.choice(committed.last_items(4)) is some(undone) {
        preview = undo(edit state, undone)
        :undo(_, reversals) = preview.source else panic("it's an undo")
        findings = reversals.flat_map(reversal => reversal.findings())
        counts = (
          findings.count(it => it.verdict is :restore),
          findings.count(it => it.verdict is :blocked),
        )
        expect counts == expected.undo(Int(undone))
      }
    }

    expect listing(state) == expected.listing()
  }
}

// The model doesn't cover undoing an undo.
test "among undos of undos, each commit can be taken back exactly" (seed: u64) {
  var rng = random.new(seed), state = new_state(), unused = Model()
  for step in 1..=200 {
    before = state.rows.all().to_list()
    var preview: Preview? = none
    match rng.below(3) {
      0 => _ = write(edit state, random_write(edit rng, edit unused, -step).0)
      1 => if preview_fix(edit state, [random_statement(edit rng)]) is some(shown) {
        _ = commit(edit state, shown)
        preview = shown
      }
      else => if rng.choice(state.fixes.all().reversed().limit(6).keys()) is some(undone) {
        preview = undo(edit state, undone)
      }
    }

    if preview is some(done) and state.fixes.has(done.number) {
      var taken_back = copy state
      _ = undo(edit taken_back, done.number)
      expect taken_back.rows.all().to_list() == before
    }
  }
}

test "the number of tables and of columns is limited" {
  var state = State {}
  columns = List.filled_by(31, i => ", c{i} INT").join("")
  expect not write(edit state, "CREATE TABLE t (id INT KEY{columns}, extra INT)")
  for i in 0..1_000 {
    expect write(edit state, "CREATE TABLE t{i} (id INT KEY{columns})")
  }

  expect not write(edit state, "CREATE TABLE t (id INT KEY)")
}

test "the store's rules refuse to lose a table or the record of a fix" {
  var before = new_state()
  expect write(edit before, "INSERT INTO t VALUES (1, 1, 1)")
  preview = preview_fix(edit before, [Statement { tested: 0, low: 1, high: 1, effect: :delete }])
    else panic("it's valid")
  expect commit(edit before, preview) == "OK"

  var after = copy before, tx = saved_state.fake_tx("", Moment.epoch())
  match each(0..3) {
    0 => after.schemas.remove("t")
    1 => after.fixes.remove(preview.number)
    else => after.history.remove((preview.number, 0))
  }

  saved_state.run_rules(before, after, edit tx)
  expect tx.broken_rule is not none
}
