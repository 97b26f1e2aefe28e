// Works out what undoing a fix would do to the rows as they are now.
import ./reversals { Obstacle, only_takes_back, Reversal }
import ./rows { Change, FixNumber, Key, RowId }
import ./state { State }

// Whether going from `now` to `next` does nothing but take back some of what the fix did.
pub spec fn only_undoes(now: State, number: FixNumber, next: State) -> Bool {
  every id: RowId {
    next.stored(id) == now.stored(id) or any change: Change {
      now.is_recorded(number, change)
        and change.id == id
        and only_takes_back(change, now.stored(id), next.stored(id))
    }
  }
}

// A write whose mark is new at `earlier` outlasts the undo of any fix that had been committed by
// then. So does a removal.
pub proof fn later_writes_are_kept(
  earlier: State,
  number: FixNumber,
  now: State,
  next: State,
  id: RowId,
) {
  require earlier.is_valid(), only_undoes(now, number, next)
  require every position: Int {
    now.recorded(number, position) == earlier.recorded(number, position)
  }

  claim every at, cell in now.stored(id).cells() {
    if earlier.is_new_mark(cell.writer) { next.stored(id).cells().get(at) == some(cell) }
  }

  claim if now.stored(id) is :deleted(by) and earlier.is_new_mark(:fix(by)) {
    next.stored(id) == now.stored(id)
  }

  claim if now.stored(id) is :absent { next.stored(id) is :absent }
}

// Whether there's a reversal for each change in the fix's record, which starts from its row as it
// is.
pub spec fn cover_record(state: State, number: FixNumber, reversals: [Reversal]) -> Bool {
  state.fixes.row(number) is some(fix)
    and fix.row_count == reversals.size
    and every position, reversal in reversals {
      state.recorded(number, position) == some(reversal.change)
        and reversal.current == state.stored(reversal.change.id)
    }
}

// Returns a reversal for each row that the fix changed.
pub fn plan(state: State, number: FixNumber) -> List<Reversal> {
  claim if succeeds { cover_record(state, number, result) }

  var reversals = state.changes_of(number, 0, state.fix(number).row_count)
    .map(change => Reversal { change, current: state.version(change.id) })
  add_obstacles(state, edit reversals)
  reversals
}

// Starts by assuming that every key can be restored, so that rows can trade their keys back, and
// then blocks only those that can't. A field that's blocked keeps the key that it has, which may
// block another in turn.
fn add_obstacles(state: State, edit reversals: List<Reversal>) {
  claim reversals.size == old reversals.size
  claim every at, reversal in reversals {
    reversal.change == (old reversals)[at].change
      and reversal.current == (old reversals)[at].current
  }

  // No two rows want the same key, since they had these keys at the same time, before the fix.
  var wanted_by = Map<Key, Size>(), released = Set<Key>()
  for position, reversal in reversals {
    table_name = reversal.change.id.0
    restored = reversal.restored()
    for column in 0..max(restored.cells().size, reversal.current.cells().size) {
      current_key = reversal.current.key(table_name, column)
      restored_key = restored.key(table_name, column)
      if restored_key == current_key { continue }
      if restored_key is some(key) { wanted_by[key] = position }
      if current_key is some(key) { released.add(key) }
    }
  }

  var kept = wanted_by.keys().filter(key => not released.has(key))
  while kept.pop() is some(key) {
    holder = state.version(state.holder_of(key) else continue).cells()
    edit reversal = reversals[wanted_by.swap_remove(key) else continue]
    (table_name, column, _, _) = key
    reversal.obstacles.push(Obstacle {
      column,
      holder: holder[0].value,
      writer: holder[column].writer,
    })

    if reversal.current.key(table_name, column) is some(own_key) { kept.push(own_key) }
  }
}

pub spec fn come_from(changes: [Change], reversals: [Reversal]) -> Bool {
  every change in changes {
    any reversal in reversals {
      reversal.change.id == change.id
        and change.after != reversal.current
        and only_takes_back(reversal.change, reversal.current, change.after)
    }
  }
}

// Leaves out the rows in which nothing can be restored.
pub fn changes_for(reversals: [Reversal]) -> List<Change> {
  claim come_from(result, reversals)

  reversals
    .map(reversal => Change {
      id: reversal.change.id,
      before: reversal.current,
      after: reversal.restored(),
    })
    .filter(change => change.after != change.before)
}
