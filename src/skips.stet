// The rows that are left out of a preview, and why.
import ./rejection { Rejection }
import ./rows { RowId }
import ./schema { Name }
import ./values { Value }

pub type Reason =
  | asked  // The reviewer named it.

// `name` is the primary key that the reviewer knows the row by. A skip holds nothing else of its
// row, which may have grown to any size.
pub data Skip { id: RowId, name: Value, reason: Reason }

// What skipping has to know about a row of either kind of preview.
pub data Entry { id: RowId, name: Value }

pub fn Entry.skip(self, reason: Reason) -> Skip { Skip { id: @id, name: @name, reason } }

// Returns a skip for each row that has one of these names. An undo may have several by one name.
pub fn by_name(entries: [Entry], table_name: Name, names: Set<Value>) -> List<Skip> {
  asked = entries
    .filter(entry => entry.id.0 == table_name and names.has(entry.name))
    .map(entry => entry.skip(:asked))
  found = Set.of(asked.map(skip => skip.name))
  for name in names {
    if not found.has(name) {
      fail Rejection(:missing, "the preview has no row {table_name} {name.literal()}")
    }
  }

  asked
}
