// Rows, and changes to them. Each field remembers which write gave it its value, so that a later
// edit can be recognized whatever value it wrote.
import ./schema { Name, Schema }
import ./values { Kind, Value }

// A table's name and a number that's never used again. A row keeps its id when its primary key
// changes, and a new row with an old key gets a new one.
pub type RowId = (Name, Int)

// A preview is given a number, which names the fix if it's committed.
pub type FixNumber = distinct Int

// The number makes each write different from every other.
pub type Writer = inserted(Int) | edited(Int) | fix(FixNumber)

// `is_key` repeats the column's setting, since the store's index can only see the row.
pub data Cell { value: Value, writer: Writer, is_key: Bool }

// What a row is at one time. A fix that deletes a row leaves its number behind, so that it isn't
// mistaken for a later deletion of the same row.
pub type Version = absent | live(List<Cell>) | deleted(FixNumber)

pub data Change { id: RowId, before: Version, after: Version }
  where not (before is :live(old_cells)
    and after is :live(new_cells)
    and old_cells.size != new_cells.size)

// A table, a column and a value in it, which only one row may have. The value is an integer and
// "", or 0 and a text, so that a column's keys sort as its values do.
pub type Key = (Name, Int, Int, Text)

pub fn key_of(table_name: Name, column: Size, value: Value) -> Key? {
  match value {
    :null => none
    :int(number) => (table_name, column, number, "")
    :text(text) => (table_name, column, 0, text)
  }
}

// Returns the key that the row has in this column, if it has one.
pub fn Version.key(self, table_name: Name, column: Size) -> Key? {
  cell = try @cells().get(column)
  if cell.is_key { key_of(table_name, column, cell.value) } else { none }
}

// Returns the keys that this version of a row has, and the other doesn't.
pub fn Version.keys_not_in(self, other: Version, table_name: Name) -> List<Key> {
  claim every key: Key {
    result.has(key) == (@holds(table_name, key) and not other.holds(table_name, key))
  }

  var keys = List<Key>()
  for column in 0..@cells().size {
    invariant every key: Key {
      keys.has(key)
        == (key.1 < column and @holds(table_name, key) and not other.holds(table_name, key))
    }

    key = @key(table_name, column) else continue
    if other.key(table_name, column) != some(key) { keys.push(key) }
  }

  keys
}

// The claims about keys share `key` with the code. This shows that it takes only a real repeat for
// one, and `no_key_is_repeated` that it misses none.
pub proof fn only_repeats_collide(
  a: Version,
  a_table: Name,
  a_column: Size,
  b: Version,
  b_table: Name,
  b_column: Size,
  kind: Kind,
) {
  claim if a.key(a_table, a_column) is some(key) and b.key(b_table, b_column) == some(key) {
    a_table == b_table
      and a_column == b_column
      and a.cells().get(a_column) is some(first)
      and b.cells().get(b_column) is some(second)
      and first.is_key
      and first.value is not :null
      and if first.value.fits(kind) and second.value.fits(kind) { first.value == second.value }
  }
}

pub spec fn Version.holds(self, table_name: Name, key: Key) -> Bool {
  0 <= key.1 < @cells().size and @key(table_name, key.1) == some(key)
}

// A row that isn't live doesn't need one.
pub spec fn Version.has_primary_key(self) -> Bool { @cells().first()?.value != some(:null) }

pub spec fn Version.has_mark(self, writer: Writer) -> Bool {
  match self {
    :absent => false
    :live(cells) => any cell in cells { cell.writer == writer }
    :deleted(number) => writer == :fix(number)
  }
}

pub fn Version.is_live(self) -> Bool { self is :live(_) }

// A row that isn't live has no cells.
pub fn Version.cells(self) -> [Cell] {
  if self is :live(cells) { cells[..] } else { [] }
}

pub fn Version.primary_key(self) -> Value? { @cells().first()?.value }

// The primary key by which a page names the row.
pub fn Change.name(self) -> Value {
  @before.primary_key() else @after.primary_key() else panic("a change has a live version")
}

// Whether the row has a primary key, and a cell for each column that agrees with that column.
pub fn Version.fits(self, schema: Schema) -> Bool {
  :live(cells) = self else return true
  cells.size == schema.columns.size and cells[0].value is not :null and every at, cell in cells {
    cell.is_key == schema.columns[at].is_key and cell.value.fits(schema.columns[at].kind)
  }
}

// Whether all that differs in `after` has this fix's mark.
pub spec fn is_marked(before: [Cell], after: Version, number: FixNumber) -> Bool {
  :live(cells) = after else return after == :deleted(number)
  cells.size == before.size and every at, cell in cells {
    cell == before[at] or (cell.writer == :fix(number) and cell.is_key == before[at].is_key)
  }
}
