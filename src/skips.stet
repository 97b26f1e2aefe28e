// The rows that are left out of a preview, and why.
import ./entries { Entry }
import ./handovers { unhindered }
import ./rejection { Rejection }
import ./rows { RowId }
import ./schema { Name }
import ./values { Value }

pub const max_skipped = 50_000

pub fn too_many() -> Rejection { Rejection(:limit, "a preview can skip {max_skipped} rows") }

pub fn check_count(count: Int) {
  if count > max_skipped { fail too_many() }
}

pub type Reason =
  | asked    // The reviewer named it.
  | changed  // It differs from the row that was previewed.
  | new      // It matches the fix, but wasn't previewed.
  | key      // Another row's key is in its way.

// `name` is the primary key that the reviewer knows the row by. A skip holds nothing else of its
// row, which may have grown to any size.
pub data Skip { id: RowId, name: Value, reason: Reason }

pub spec fn is_among(skipped: [Skip], id: RowId) -> Bool {
  any skip in skipped { skip.id == id }
}

// Returns the rows that will be waiting once a fix with these skips is committed.
pub fn left_waiting(skipped: [Skip]) -> Set<RowId> {
  claim every id: RowId {
    result.has(id) == any skip in skipped { skip.id == id and skip.reason is not :asked }
  }

  var waiting = Set<RowId>()
  for skip in skipped {
    if skip.reason is not :asked { waiting.add(skip.id) }
  }

  waiting
}

// A preview lists rows by table, and then in the order that they were inserted.
pub fn put_in_order(edit skipped: List<Skip>, table_order: Set<Name>) {
  skipped.sort_by(skip => {
    (table_order.position(skip.id.0) else panic("a skip is from one of the tables"), skip.id.1)
  })
}

fn skip_of(entry: Entry, reason: Reason) -> Skip { Skip { id: entry.id, name: entry.name, reason } }

// Returns a skip for each row that has one of these names, and for those that need their keys. An
// undo may have several rows by one name.
pub fn by_name(entries: [Entry], table_name: Name, names: Set<Value>) -> List<Skip> {
  asked = entries
    .filter(entry => entry.id.0 == table_name and names.has(entry.name))
    .map(entry => skip_of(entry, :asked))
  found = Set.of(asked.map(skip => skip.name))
  for name in names {
    if not found.has(name) {
      fail Rejection(:missing, "the preview has no row {table_name} {name.literal()}")
    }
  }

  asked + knock_on(entries, asked)
}

// Returns a skip for each other row that gains an obstacle if these ones keep their keys, and so
// on.
pub fn knock_on(entries: [Entry], chosen: [Skip]) -> List<Skip> {
  var others = Set.of(entries.map(entry => entry.id))
  for skip in chosen { others.swap_remove(skip.id) }
  remaining = unhindered(others, handovers.as_previewed(entries))
  entries
    .filter(entry => others.has(entry.id) and not remaining.has(entry.id))
    .map(entry => skip_of(entry, :key))
}
