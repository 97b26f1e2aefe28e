// Runs random histories on the real State, without a disk.
import random
import sim
import ./edits
import ./model { Model, Table }
import ./previews { Preview }
import ./protocol
import ./replies
import ./requests { random_fix, random_write, request_for }
import ./resumes
import ./spans { Span }

fn new_state() -> State {
  var state = State {}
  for home in Table.all {
    expect write(edit state, "CREATE TABLE {home.name} {home.definition}")
  }

  state
}

// Makes an everyday write, and returns false if it's rejected.
fn write(edit state: State, line: Str) -> Bool {
  var draft = copy state
  {
    match protocol.parse(line, state) {
      :create_table(schema) => draft.create_table(schema)
      :insert(table_name, new_rows) => edits.insert(edit draft, table_name, new_rows)
      :edit_row(row_name, assignments) => edits.edit_row(edit draft, row_name, assignments)
      :remove_row(row_name) => edits.remove_row(edit draft, row_name)
      else => panic("that isn't a write")
    }
  } catch _ {
    return false
  }

  state = draft
  true
}

fn listing(state: State, home: Table) -> List<Text> {
  state.rows_by_primary_key(Name(home.name), none)
    .values()
    .map(row => replies.row_literal(row.cells()))
}

// Returns none if the preview is refused.
fn preview_fix(edit state: State, lines: [Text]) -> Preview? {
  statements = lines.map(line => {
    :add_statement(statement) = protocol.parse(line, state) else panic("it's a statement")
    statement
  })

  number = state.next_fix_number()
  previews.of_fix(state, statements, number) catch _ { none }
}

// Returns "OK", or the code of the rejection.
fn commit(edit state: State, preview: Preview) -> Text {
  var draft = copy state
  _ = preview.commit(edit draft, Moment.epoch(), "") catch rejection { return rejection.code.name }
  state = draft
  "OK"
}

// An undo's preview is never refused, and nor is a commit that follows it at once.
fn undo(edit state: State, undone: FixNumber) -> Preview {
  number = state.next_fix_number()
  preview = previews.of_undo(state, Span { fix: undone }, number)
  expect commit(edit state, preview) == if preview.changes().is_empty() { "empty" } else { "OK" }
  preview
}

// A fix that's been previewed, and the model's changes for it then.
type Pending { preview: Preview, statements: List<model.Statement>, changes: List<model.Change> }

test "the server agrees with the model" (seed: u64) {
  var rng = random.new(seed), state = new_state(), expected = Model {}
  var pending = List<Pending>(), committed = List<(FixNumber, List<model.Change>)>()
  for step in 1..=300 {
    var next = copy expected
    match rng.below(8) {
      0..=2 => {
        (line, codes) = random_write(edit rng, edit expected, step)
        expect write(edit state, line) == codes.is_empty()
      }
      3 | 4 => {
        statements = random_fix(edit rng)
        preview = preview_fix(edit state, statements.map(request_for))
        changes = next.run(:fix(state.last_fix_number), statements)
        expect (preview is not none) == next.violations().is_empty()
        if preview is some(shown) {
          pending.push(Pending { preview: shown, statements, changes })
        }
      }
      5 | 6 => if pending.pop() is some(fix) {
        changes = next.run(:fix(Int(fix.preview.number)), fix.statements)
        outcome = commit(edit state, fix.preview)
        expect outcome
          == if changes != fix.changes {
            "stale"
          } else if changes.is_empty() {
            "empty"
          } else {
            next.violations().first() else "OK"
          }

        if outcome == "OK" {
          expected = next
          committed.push((fix.preview.number, changes))
        }
      }
      else => if rng.choice(committed.last_items(6)) is some((undone, record)) {
        preview = undo(edit state, undone)
        :undo(_, reversals) = preview.source else panic("it's an undo")
        findings = reversals.flat_map(reversal => reversal.findings())
        (changes, restored, blocked) = expected.undo(record)
        expect findings.count(it => it.verdict is :restore) == restored
        expect findings.count(it => it.verdict is :blocked) == blocked
        if not changes.is_empty() { committed.push((preview.number, changes)) }
      }
    }

    for home in Table.all { expect listing(state, home) == expected.listing(home) }
  }
}

test "among undos of undos, each commit can be taken back exactly" (seed: u64) {
  var rng = random.new(seed), state = new_state(), unused = Model {}
  for step in 1..=200 {
    before = state.rows.all().to_list()
    var preview: Preview? = none
    match rng.below(3) {
      0 => _ = write(edit state, random_write(edit rng, edit unused, step).0)
      1 => if preview_fix(edit state, random_fix(edit rng).map(request_for)) is some(shown) {
        _ = commit(edit state, shown)
        preview = shown
      }
      else => if rng.choice(state.fixes.all().reversed().limit(6).keys()) is some(undone) {
        preview = undo(edit state, undone)
      }
    }

    if preview is some(done) and state.fixes.has(done.number) {
      var taken_back = copy state
      _ = undo(edit taken_back, done.number)
      expect taken_back.rows.all().to_list() == before
    }
  }
}

// Returns a State whose table w has 50 rows of up to 32 columns, and the number of its columns.
fn random_wide_state(edit rng: random.Rng) -> (State, Size) {
  var state = State {}
  kinds = List.filled_by(1 + rng.below(31), _ => ["INT", "TEXT", "TEXT UNIQUE"][rng.below(3)])
  columns = List.filled_by(kinds.size, at => "c{at} {kinds[at]}")
  expect write(edit state, "CREATE TABLE w (id INT KEY, {columns.join(", ")})")
  width = [2, 21, 300][rng.below(3)]
  for id in 0..50 {
    fields = kinds.map(kind => if kind == "INT" { "{id}" } else { "\"{id.zero_pad(width)}\"" })
    expect write(edit state, "INSERT INTO w VALUES ({id}, {fields.join(", ")})")
  }

  (state, kinds.size)
}

fn bytes_in<T: Copy + Owned>(value: T) -> Int {
  var copies = List<T>()
  sim.bytes_allocated(() => copies.push(value))
}

test "with no edits in between, an undo holds no more of its rows than its fix did" (seed: u64) {
  var rng = random.new(seed)
  (loaded, column_count) = random_wide_state(edit rng)
  var state = loaded
  settings = List.filled_by(
    1 + rng.below(column_count),
    at => "c{at} = {if rng.below(2) == 0 { "NULL" } else { "c{at}" }}",
  )
  statement = if rng.below(5) == 0 { "DELETE FROM w" } else { "UPDATE w SET {settings.join(", ")}" }
  fix = preview_fix(edit state, [statement]) else panic("it's valid")
  expect commit(edit state, fix) == "OK"

  // Each row may have 100 bytes more, for its obstacles, however wide it is.
  room = bytes_in(fix) + 50 * 100
  undone = undo(edit state, fix.number)
  expect bytes_in(undone) <= room
  expect sim.bytes_allocated(() => { _ = undone.changes() }) <= room
  expect bytes_in(undo(edit state, undone.number)) <= room
}

test "a fix keeps its statements even with no rows waiting, and an undo has none" {
  var state = new_state()
  expect write(edit state, "INSERT INTO t VALUES (1, 1, 1)")
  preview =
    preview_fix(edit state, ["UPDATE t SET amount = 2", "DELETE FROM u"]) else panic("it's valid")
  :fix(statements, _, _) = preview.source else panic("it's a fix")
  expect commit(edit state, preview) == "OK"
  expect state.can_resume(preview.number) and state.waiting_count(preview.number) == 0
  expect state.statements_of(preview.number) == statements

  undone = undo(edit state, preview.number)
  expect not state.can_resume(undone.number)
}

test "a fix from older data can only be resumed if it has rows waiting" {
  var state = new_state()
  expect write(edit state, "INSERT INTO t VALUES (1, 1, 1)")
  preview = preview_fix(edit state, ["DELETE FROM t"]) else panic("it's valid")

  // This is all that used to be saved of a fix that left none.
  fix = Fix { committed_at: Moment.epoch(), row_count: 1, undoes: none, note: "" }
  state.apply_fix(preview.number, fix, preview.changes())
  expect resumes.check_possible(state, preview.number, each(:plain, :all)) fails Rejection {
    code: :missing,
    ..,
  }
}

test "the number of tables and of columns is limited" {
  var state = State {}
  columns = List.filled_by(31, i => ", c{i} INT").join("")
  expect not write(edit state, "CREATE TABLE t (id INT KEY{columns}, extra INT)")
  for i in 0..1_000 {
    expect write(edit state, "CREATE TABLE t{i} (id INT KEY{columns})")
  }

  expect not write(edit state, "CREATE TABLE t (id INT KEY)")
}

test "the store's rules refuse to lose a table or the record of a fix" {
  var before = new_state()
  expect write(edit before, "INSERT INTO t VALUES (1, 1, 1)")
  var preview = preview_fix(edit before, ["DELETE FROM t"]) else panic("it's valid")
  expect write(edit before, "INSERT INTO t VALUES (2, 2, 2)")
  preview.skip(preview.stale_rows(before))
  expect commit(edit before, preview) == "OK"

  var after = copy before, tx = saved_state.fake_tx("", Moment.epoch())
  match each(0..5) {
    0 => after.schemas.remove("t")
    1 => after.fixes.remove(preview.number)
    2 => after.leftovers.remove(preview.number)
    3 => after.statements.remove((preview.number, 0))
    else => after.history.remove((preview.number, 0))
  }

  saved_state.run_rules(before, after, edit tx)
  expect tx.broken_rule is not none
}

test "the store's rules refuse to commit a canceled fix, or to take back either decision" {
  var before = new_state()
  expect write(edit before, "INSERT INTO t VALUES (1, 1, 1)")
  saved = preview_fix(edit before, ["UPDATE t SET amount = 2"]) else panic("it's valid")
  expect commit(edit before, saved) == "OK"
  canceled = preview_fix(edit before, ["DELETE FROM t"]) else panic("it's valid")
  before.cancel(canceled.number)

  var after = copy before, tx = saved_state.fake_tx("", Moment.epoch())
  match each(0..3) {
    0 => expect commit(edit after, canceled) == "OK"
    1 => after.canceled.remove(canceled.number)
    else => after.canceled.insert(saved.number, ())
  }

  saved_state.run_rules(before, after, edit tx)
  expect tx.broken_rule is not none
}

test "the store's rules refuse a row that doesn't fit its table's columns" {
  before = new_state()
  var table_name: Name = "t"
  var cells =
    List.filled_by(3, at => rows.Cell { value: :int(1), writer: :inserted(1), is_key: at < 2 })

  fault = each(0..=7)
  match fault {
    0 => {}
    1 => cells[1].is_key = false
    2 => cells[2].is_key = true
    3 => cells[1].value = :text("")
    4 => cells[0].value = :null
    5 => cells.truncate(2)
    6 => cells.push(cells[2])
    else => table_name = "other"
  }

  var after = copy before, tx = saved_state.fake_tx("", Moment.epoch())
  after.rows.put((table_name, 1), :live(cells))
  saved_state.run_rules(before, after, edit tx)
  expect (tx.broken_rule is none) == (fault == 0)
}
