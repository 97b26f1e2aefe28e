// How a fix's record keeps a change. The store holds several copies of a record while it saves it,
// so an update keeps only those of its new fields that differ from the old ones.
import server/store
import ./rows { Cell, Change, RowId, Version }

pub type Outcome = whole(Version) | updated(List<(Size, Cell)>)

pub data Packed { id: RowId, before: Version, after: Outcome }
  where not (before.is_live() and after is :whole(:live(_)))

// Older data has each Change whole.
pub Packed is store.Row {
  version = 2
  fn upgrade(take old: Change) -> Packed { pack(old) }
}

pub fn pack(change: Change) -> Packed {
  claim result.unpack() == change

  Change { id, before, after } = change
  if not (before.is_live() and after.is_live()) {
    return Packed { id, before, after: :whole(after) }
  }

  var updates = List<(Size, Cell)>()
  for column, cell in after.cells() {
    invariant every (at, written) in updates { at < column and written == after.cells()[at] }
    invariant every at in 0..column {
      after.cells()[at] == before.cells()[at] or any update in updates { update.0 == at }
    }

    if cell != before.cells()[column] { updates.push((column, cell)) }
  }

  Packed { id, before, after: :updated(updates) }
}

pub fn Packed.unpack(self) -> Change {
  after: Version = match @after {
    :whole(version) => version
    :updated(updates) => :live(List.filled_by(@before.cells().size, column => {
      updates.first_where(((at, _)) => at == column)?.1 else @before.cells()[column]
    }))
  }

  Change { id: @id, before: @before, after }
}
