// Works out what undoing a fix would do to the rows as they are now.
part undo_proofs, undo_rules

import ./reversals { is_blocked, Obstacle, only_takes_back, Reversal }
import ./rows { Change, FixNumber, Key, RowId, Version }
import ./spans { Span }
import ./state { differ_by, has_each_row_once, State }
import ./text_limits {
  max_bytes_per_undo, row_text, undo_fits, undo_text_of_changes, undo_text_of_reversals,
}
import ./values { Value }

// Whether there's just one reversal for each of the span's changes, which starts from its row
// as it is.
pub spec fn cover_record(state: State, span: Span, reversals: [Reversal]) -> Bool {
  every reversal in reversals {
    span.includes(state, reversal.change) and reversal.current() == state.stored(reversal.change.id)
  }
    and if state.is_valid() {
      every a, first in reversals {
        every b, second in reversals { a == b or first.change.id != second.change.id }
      }
    }
    and every change: Change {
      if span.includes(state, change) {
        any reversal in reversals { reversal.change == change }
      }
    }
}

pub spec fn follow_record(state: State, span: Span, reversals: [Reversal]) -> Bool {
  reversals.map(reversal => reversal.change) == span.changes_before(state, span.end(state))
}

// Returns a reversal for each row that the span covers.
pub fn plan(state: State, span: Span) -> List<Reversal> {
  claim if succeeds {
    cover_record(state, span, result) and follow_record(state, span, result)
  }

  claim if succeeds and state.is_valid() {
    blocks_only_what_it_must(state, span, result) and blocks_enough(state, result)
  }

  // A preview and a commit both hold these, so they stay small however much the rows have grown.
  claim if succeeds {
    result.sum(reversal => row_text(reversal.current())) <= max_bytes_per_undo
      and result.sum(reversal => row_text(reversal.change.before)) <= max_bytes_per_undo
  }

  claim if succeeds { undo_text_of_reversals(result) <= max_bytes_per_undo }
  claim succeeds == (span.exists_in(state) and undo_fits(state, span))

  text_limits.check_undo_fits(state, span)
  var reversals = span.changes(state).map(change => Reversal(change, state.version(change.id)))
  add_obstacles(state, proof_only(span), edit reversals)
  proof text_limits.span_counts_its_rows(state, span, span.end(state), reversals)
  proof text_limits.all_text_is_counted(reversals)
  reversals
}

// Starts by assuming that every key can be restored, so that rows can trade their keys back, and
// then blocks only those that can't. A field that's blocked keeps the key that it has, which may
// block another in turn. So does a row outside the span, whatever the fix did to it.
fn add_obstacles(state: State, span: ProofOnly<Span>, edit reversals: List<Reversal>) {
  proved require cover_record(state, span, reversals)
  proved require every reversal in reversals { reversal.obstacles.is_empty() }
  claim if state.is_valid() {
    blocks_only_what_it_must(state, span, reversals) and blocks_enough(state, reversals)
  }

  claim reversals.size == old reversals.size
  claim every at, reversal in reversals {
    reversal.change == (old reversals)[at].change
      and reversal.current() == (old reversals)[at].current()
  }

  (wanted, released) = key_moves(reversals)
  var wanted_by = wanted
  var kept = wanted_by.keys().filter(key => not released.has(key))
  prove every key in kept { must_stay(state, span, key) } by {
    unreleased_key_stays(state, span, reversals, key)
  }

  prove if state.is_valid() {
    every key in released { will_be_free(state, reversals, key) }
  }

  // A row can be in the way once for each of its keys, so its obstacles share one copy of its name.
  var primary_keys = Map<RowId, Frozen<Value>>()
  while kept.pop() is some(key) {
    invariant reversals.size == old reversals.size and every at, reversal in reversals {
      reversal.change == (old reversals)[at].change
        and reversal.current() == (old reversals)[at].current()
    }

    invariant every other, at in wanted_by {
      at < reversals.size and wants(reversals[at].change, reversals[at].current(), other)
    }

    invariant if state.is_valid() {
      every staying in kept { must_stay(state, span, staying) }
    }

    // Each obstacle so far is one that no undo could avoid.
    invariant if state.is_valid() { blocks_only_what_it_must(state, span, reversals) }
    invariant if state.is_valid() {
      every at, reversal in reversals {
        every other: Key {
          if wants(reversal.change, reversal.current(), other) {
            wanted_by.get(other) == some(at) or is_blocked(reversal, other.1)
          }
        }
      }
    }

    invariant if state.is_valid() {
      every other: Key {
        if wanted_by.has(other) { kept.has(other) or will_be_free(state, reversals, other) }
      }
    }

    holder_id = state.holder_of(key) else continue
    holder = state.version(holder_id).cells()
    spec earlier = reversals
    position = wanted_by.swap_remove(key) else continue
    edit reversal = reversals[position]
    proof if state.is_valid() {
      blocked_key_stays(state, span, reversal.change, key, holder_id)
    }

    (table_name, column, _, _) = key
    reversal.block(Obstacle {
      column,
      holder: primary_keys.get_or_insert_by(holder_id, () => Frozen.of(holder[0].value)),
      writer: holder[column].writer,
    })

    if reversal.current().key(table_name, column) is some(own_key) { kept.push(own_key) }
    proof other_keys_stay_free(state, earlier, reversals, position, column)
    prove every at in 0..reversals.size {
      every other: Key {
        if is_blocked(earlier[at], other.1) { is_blocked(reversals[at], other.1) }
      }
    }
  }
}

// Returns the keys that rows would get back if nothing were blocked, each with its row's position,
// and the keys that they would give up. No two rows want the same key, since they had these keys at
// the same time, before the fix.
fn key_moves(reversals: [Reversal]) -> (Map<Key, Size>, Set<Key>) {
  proved require every reversal in reversals { reversal.obstacles.is_empty() }
  claim are_moves(reversals, reversals.size, 0, result.0, result.1)

  var wanted_by = Map<Key, Size>(), released = Set<Key>()
  for position, reversal in reversals {
    invariant are_moves(reversals, position, 0, wanted_by, released)

    table_name = reversal.change.id.0
    restored = reversal.restored()
    for column in 0..max(restored.cells().size, reversal.current().cells().size) {
      invariant are_moves(reversals, position, column, wanted_by, released)

      current_key = reversal.current().key(table_name, column)
      restored_key = restored.key(table_name, column)
      if restored_key == current_key { continue }
      if restored_key is some(key) { wanted_by[key] = position }
      if current_key is some(key) { released.add(key) }
    }
  }

  (wanted_by, released)
}

// Whether the changes carry out all of the reversals, and do nothing else.
pub spec fn come_from(changes: [Change], reversals: [Reversal]) -> Bool {
  every change in changes {
    any reversal in reversals { is_change_for(reversal, change) }
  }
    and every reversal in reversals {
      reversal.leaves(reversal.current())
        or any change in changes { is_change_for(reversal, change) }
    }
}

spec fn is_change_for(reversal: Reversal, change: Change) -> Bool {
  change.id == reversal.change.id
    and change.after != reversal.current()
    and reversal.leaves(change.after)
}

// Leaves out the rows in which nothing can be restored.
pub fn changes_for(reversals: [Reversal]) -> List<Change> {
  claim come_from(result, reversals)
  claim undo_text_of_changes(result) <= undo_text_of_reversals(reversals)
  claim if has_each_row_once(reversals.map(reversal => reversal.change)) {
    has_each_row_once(result)
  }

  var changes = reversals.map(reversal => Change {
    id: reversal.change.id,
    before: reversal.current(),
    after: reversal.restored(),
  })

  prove if has_each_row_once(reversals.map(reversal => reversal.change)) {
    has_each_row_once(changes)
  }

  proof text_limits.undo_adds_no_text(reversals, changes)
  changes.retain(change => change.after != change.before)  // A filter would copy every row.
  changes
}
