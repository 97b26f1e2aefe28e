// A slow, obvious model of the spec, which shares no code with the server. It has one table of
// integers, whose first two columns are keys. Each field keeps a stack of its writes, and an undo
// pops those of its fix that are on top.

pub const column_names: [Str] = ["id", "code", "amount"]

// A row's existence is one more field, which is 1 or 0.
const existence = 3

pub type Values = List<Int?>

// Applies to the rows whose `tested` column is from `low` to `high`.
pub data Statement { tested: Size, low: Int, high: Int, effect: Effect }
pub type Effect = set(column: Size, value: Int) | add(column: Size, amount: Int) | delete

data Write { author: Int, value: Int? }
pub data Row { fields: List<List<Write>> }

fn Row.value(self, column: Size) -> Int? { @fields[column][@fields[column].size - 1].value }
fn Row.author(self, column: Size) -> Int { @fields[column][@fields[column].size - 1].author }
fn Row.exists(self) -> Bool { @value(existence) == 1 }

// An author that writes a field twice leaves one write.
fn Row.write(edit self, column: Size, author: Int, value: Int?) {
  if @author(column) == author { _ = @fields[column].pop() }
  @fields[column].push(Write { author, value })
}

pub type Model { rows: List<Row> = [] }

pub fn Model.new() -> Model { Model {} }

pub fn Model.listing(self) -> List<Values> {
  @rows
    .filter(row => row.exists())
    .sorted_by(row => row.value(0) else panic("an id isn't NULL"))
    .map(row => List.filled_by(3, column => row.value(column)))
}

pub fn Model.has_duplicate(self) -> Bool {
  [0, 1].any(column => {
    keys = @rows.filter(row => row.exists()).filter_map(row => row.value(column))
    keys.any(key => keys.count(other => other == key) > 1)
  })
}

pub fn Model.insert(edit self, author: Int, values: Values) {
  var fields = List<List<Write>>()
  for value in values { fields.push([Write { author, value }]) }
  fields.push([Write { author, value: 1 }])
  @rows.push(Row { fields })
}

// Runs each statement over the whole table in turn. Returns the rows that matched, as they were.
pub fn Model.run(edit self, author: Int, statements: [Statement]) -> List<(Size, Row)> {
  original = copy @rows
  for statement in statements {
    for edit row in @rows {
      tested = row.value(statement.tested) else continue
      if not row.exists() or not statement.low <= tested <= statement.high { continue }
      match statement.effect {
        :set(column, value) => row.write(column, author, value)
        :add(column, amount) => row.write(column, author, row.value(column).map(n => n + amount))
        :delete => row.write(existence, author, 0)
      }
    }
  }

  var matched = List<(Size, Row)>()
  for at, row in original {
    if @rows[at] == row { continue }
    matched.push((at, row))

    // A row that's updated and then deleted is simply deleted.
    if not @rows[at].exists() {
      @rows[at] = row
      @rows[at].write(existence, author, 0)
    }
  }

  matched
}

// Tries every subset of the writes that could be taken back, and picks the largest that leaves no
// duplicate. Returns how many that is, and how many others were blocked.
pub fn Model.undo(edit self, author: Int) -> (Size, Size) {
  var candidates = List<(Size, Size)>(), count = 0
  for at, edit row in @rows {
    for column in 0..=existence {
      if row.author(column) != author or not (row.exists() or column == existence) { continue }
      if column == 2 {
        _ = row.fields[column].pop()  // It isn't a key, so there's no choice to make.
        count += 1
      } else {
        candidates.push((at, column))
      }
    }
  }

  var best = copy self, best_size = 0
  for subset in 0..(1 << candidates.size) {
    var trial = copy self, size = 0
    for bit, (at, column) in candidates {
      if ((subset >> bit) & 1) == 0 { continue }
      _ = trial.rows[at].fields[column].pop()
      size += 1
    }

    if size > best_size and not trial.has_duplicate() {
      best = trial
      best_size = size
    }
  }

  self = best
  (count + best_size, candidates.size - best_size)
}
