// What skipping has to know about a row of either kind of preview, as it was previewed.
import ./reversals { Reversal }
import ./rows { Change, Key, RowId }
import ./values { Value }

// Another row may be counting on the keys that this one gives up.
pub data Entry { id: RowId, name: Value, gives_up: List<Key>, needs: List<Key> }

pub fn Entry.of_change(change: Change) -> Entry {
  Entry {
    id: change.id,
    name: change.name(),
    gives_up: change.before.keys_not_in(change.after, change.id.0),
    needs: change.after.keys_not_in(change.before, change.id.0),
  }
}

// A row that's blocked still needs its other keys, since its page lists all of its obstacles.
pub fn Entry.of_reversal(reversal: Reversal) -> Entry {
  id = reversal.change.id
  unblocked = Reversal { ..reversal, obstacles: [] }.restored()
  Entry {
    id,
    name: reversal.name(),
    gives_up: reversal.current().keys_not_in(unblocked, id.0),
    needs: unblocked.keys_not_in(reversal.current(), id.0)
      .filter(key => not reversal.is_blocked_at(key.1)),
  }
}
