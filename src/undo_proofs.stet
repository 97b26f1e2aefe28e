// Why an undo blocks just what it has to. Every way of taking back the span that repeats no key has
// to leave certain keys where they are. Only those become obstacles, and each of them does.
part of undos

// ## Terms

// Whether no undo of the span could take this key from the row that has it.
spec fn must_stay(state: State, span: Span, key: Key) -> Bool {
  opaque
  every other: State {
    if is_allowed(state, span, other) {
      every id: RowId {
        if state.holds(id, key) { other.holds(id, key) }
      }
    }
  }
}

// Whether no undo of the span could give this row back the key that it had in this column.
spec fn must_block(state: State, span: Span, change: Change, column: Size) -> Bool {
  opaque
  change.before.key(change.id.0, column) is some(key)
    and wants(change, state.stored(change.id), key)
    and every other: State {
      if is_allowed(state, span, other) { not other.holds(change.id, key) }
    }
}

pub spec fn blocks_only_what_it_must(state: State, span: Span, reversals: [Reversal]) -> Bool {
  every reversal in reversals {
    every obstacle in reversal.obstacles {
      must_block(state, span, reversal.change, obstacle.column)
    }
  }
}

spec fn is_untouched(change: Change, current: Version, column: Int) -> Bool {
  if change.before is :live(_) and change.after is :live(after) and current is :live(now) {
    now.get(column) == after.get(column)
  } else {
    current == change.after
  }
}

// Whether taking back the change would give the row this key.
spec fn wants(change: Change, current: Version, key: Key) -> Bool {
  is_untouched(change, current, key.1)
    and change.before.holds(change.id.0, key)
    and not current.holds(change.id.0, key)
}

// Whether taking back the change would take this key from the row.
spec fn releases(change: Change, current: Version, key: Key) -> Bool {
  is_untouched(change, current, key.1)
    and current.holds(change.id.0, key)
    and not change.before.holds(change.id.0, key)
}

// Whether these are the keys that are wanted and released, up to this column of this reversal.
spec fn are_moves(
  reversals: [Reversal],
  position: Int,
  column: Int,
  wanted_by: Map<Key, Size>,
  released: Set<Key>,
) -> Bool {
  every key, at in wanted_by {
    at < reversals.size and wants(reversals[at].change, reversals[at].current(), key)
  }
    and every key in released {
      any reversal in reversals { releases(reversal.change, reversal.current(), key) }
    }
    and every at, reversal in reversals {
      every key: Key {
        if at < position or (at == position and key.1 < column) {
          (wanted_by.has(key) or not wants(reversal.change, reversal.current(), key))
            and (released.has(key) or not releases(reversal.change, reversal.current(), key))
        }
      }
    }
}

spec fn will_be_free(state: State, reversals: [Reversal], key: Key) -> Bool {
  every id: RowId {
    if state.holds(id, key) {
      any reversal in reversals {
        reversal.change.id == id
          and releases(reversal.change, reversal.current(), key)
          and not is_blocked(reversal, key.1)
      }
    }
  }
}

pub spec fn blocks_enough(state: State, reversals: [Reversal]) -> Bool {
  every reversal in reversals {
    every key: Key {
      if wants(reversal.change, reversal.current(), key) {
        is_blocked(reversal, key.1) or will_be_free(state, reversals, key)
      }
    }
  }
}

// ## Nothing is blocked that could be restored

proof fn unreleased_key_stays(state: State, span: Span, reversals: [Reversal], key: Key) {
  require cover_record(state, span, reversals)
  require every reversal in reversals { not releases(reversal.change, reversal.current(), key) }
  claim must_stay(state, span, key)
}

// A row that wants a key that must stay is blocked, and so the key that it has must stay too.
proof fn blocked_key_stays(state: State, span: Span, change: Change, key: Key, holder: RowId) {
  require state.is_valid(),
    span.includes(state, change),
    wants(change, state.stored(change.id), key)
  require must_stay(state, span, key), state.holds(holder, key)
  claim must_block(state, span, change, key.1)
  claim if state.stored(change.id).key(change.id.0, key.1) is some(own_key) {
    must_stay(state, span, own_key)
  }
}

proof fn row_is_restored_as_far(
  state: State,
  span: Span,
  reversal: Reversal,
  next: Version,
  other: State,
) {
  require state.is_valid(),
    span.includes(state, reversal.change),
    reversal.current() == state.stored(reversal.change.id)
  require every obstacle in reversal.obstacles {
    must_block(state, span, reversal.change, obstacle.column)
  }

  require reversal.leaves(next), is_allowed(state, span, other)
  claim goes_as_far(reversal.current(), next, other.stored(reversal.change.id))

  prove only_takes_back(reversal.change, reversal.current(), other.stored(reversal.change.id))
}

pub proof fn all_is_restored_as_far(
  now: State,
  span: Span,
  reversals: [Reversal],
  changes: [Change],
  next: State,
) {
  require now.is_valid(),
    cover_record(now, span, reversals),
    blocks_only_what_it_must(now, span, reversals)
  require come_from(changes, reversals), differ_by(now, next, changes)
  claim restores_most(now, span, next)

  prove every other: State {
    if is_allowed(now, span, other) {
      every reversal in reversals {
        goes_as_far(
          reversal.current(),
          next.stored(reversal.change.id),
          other.stored(reversal.change.id),
        )
      }
    }
  } by {
    prove every reversal in reversals {
      goes_as_far(
        reversal.current(),
        next.stored(reversal.change.id),
        other.stored(reversal.change.id),
      )
    } by {
      row_is_restored_as_far(now, span, reversal, next.stored(reversal.change.id), other)
    }
  }
}

// ## What isn't blocked repeats no key

// Blocking one field holds back no key but the one that's in it.
proof fn other_keys_stay_free(
  state: State,
  before: [Reversal],
  after: [Reversal],
  at: Size,
  column: Size,
) {
  require before.size == after.size, at < before.size
  require every other in 0..before.size { other == at or identical(after[other], before[other]) }
  require after[at].change == before[at].change, after[at].current() == before[at].current()
  require every other: Int {
    other == column or is_blocked(after[at], other) == is_blocked(before[at], other)
  }

  claim every key: Key {
    if will_be_free(state, before, key) {
      will_be_free(state, after, key)
        or before[at].current().key(before[at].change.id.0, column) == some(key)
    }
  }
}

proof fn keys_follow_cells(state: State, span: Span, reversal: Reversal, next: Version) {
  require reversal.leaves(next), reversal.current() == state.stored(reversal.change.id)
  require every obstacle in reversal.obstacles {
    must_block(state, span, reversal.change, obstacle.column)
  }

  claim every key: Key {
    if next.holds(reversal.change.id.0, key) {
      if reversal.current().holds(reversal.change.id.0, key) {
        is_blocked(reversal, key.1) or not releases(reversal.change, reversal.current(), key)
      } else {
        wants(reversal.change, reversal.current(), key) and not is_blocked(reversal, key.1)
      }
    }
  }
}

pub proof fn no_key_is_in_the_way(
  state: State,
  span: Span,
  reversals: [Reversal],
  changes: [Change],
) {
  require state.is_valid(), cover_record(state, span, reversals), come_from(changes, reversals)
  require blocks_only_what_it_must(state, span, reversals), blocks_enough(state, reversals)
  require has_each_row_once(changes)
  claim state.has_room_for(changes)

  prove every at, change in changes {
    every key: Key {
      if change.after.holds(change.id.0, key) { state.is_free(changes, at, key) }
    }
  } by {
    key_is_free(state, span, reversals, changes, at, key)
  }
}

proof fn key_is_free(
  state: State,
  span: Span,
  reversals: [Reversal],
  changes: [Change],
  at: Int,
  key: Key,
) {
  require state.is_valid(), cover_record(state, span, reversals), come_from(changes, reversals)
  require blocks_only_what_it_must(state, span, reversals), blocks_enough(state, reversals)
  require has_each_row_once(changes),
    0 <= at < changes.size,
    changes[at].after.holds(changes[at].id.0, key)
  claim state.is_free(changes, at, key)

  prove every a, first in reversals {
    every b, second in reversals {
      if first.change.id == second.change.id { a == b }
    }
  }

  prove every reversal in reversals {
    every next: Version {
      if reversal.leaves(next) and next.holds(reversal.change.id.0, key) {
        if state.holds(reversal.change.id, key) {
          not will_be_free(state, reversals, key)
        } else {
          reversal.change.before.holds(reversal.change.id.0, key)
            and will_be_free(state, reversals, key)
        }
      }
    }
  } by {
    keys_follow_cells(state, span, reversal, next)
  }
}
