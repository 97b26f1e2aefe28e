// What a committed undo is claimed to do, in terms of the stored rows alone, and what follows.
part of undos

// Whether going from `now` to `next` does nothing but take back some of what the fix did on the
// span's pages.
pub spec fn only_undoes(now: State, span: Span, next: State) -> Bool {
  every id: RowId {
    next.stored(id) == now.stored(id) or any change: Change {
      span.includes(now, change)
        and change.id == id
        and only_takes_back(change, now.stored(id), next.stored(id))
    }
  }
}

// Whether `next` is one of the outcomes that the rules allow an undo.
pub spec fn is_allowed(now: State, span: Span, next: State) -> Bool {
  only_undoes(now, span, next) and next.has_unique_keys()
}

// Whether `next` makes every change to `current` that `other` does.
spec fn goes_as_far(current: Version, next: Version, other: Version) -> Bool {
  if current is :live(now) and other is :live(cells) {
    every at, cell in cells {
      now.get(at) == some(cell) or next.cells().get(at) == some(cell)
    }
  } else {
    other == current or other == next
  }
}

// Whether no allowed outcome restores a field or a row that `next` doesn't.
pub spec fn restores_most(now: State, span: Span, next: State) -> Bool {
  every other: State {
    if is_allowed(now, span, other) {
      every id: RowId {
        goes_as_far(now.stored(id), next.stored(id), other.stored(id))
      }
    }
  }
}

// If the rows are as a fix left them, then its whole undo leaves every row as it was before the
// fix.
pub proof fn undo_is_exact(
  original: State,
  number: FixNumber,
  changes: [Change],
  fixed: State,
  undone: State,
) {
  require original.is_valid(),
    differ_by(original, fixed, changes),
    fixed.has_record(number, changes)
  require only_undoes(fixed, Span { fix: number }, undone),
    restores_most(fixed, Span { fix: number }, undone)
  claim every id: RowId { undone.stored(id) == original.stored(id) }

  prove every at, change in changes {
    fixed.recorded(number, at) == some(change) and Span { fix: number }.includes(fixed, change)
  }

  prove every change in changes { only_takes_back(change, change.after, change.before) }
  prove is_allowed(fixed, Span { fix: number }, original)
}

// An undo of some pages writes no row that isn't on one of them.
pub proof fn other_pages_are_kept(now: State, span: Span, next: State, id: RowId) {
  require only_undoes(now, span, next)
  claim next.stored(id) == now.stored(id) or any position: Int {
    now.recorded(span.fix, position)?.id == some(id)
      and span.first_page <= position / 50 + 1
      and if span.last_page is some(last) { position / 50 + 1 <= last }
  }
}

// A write whose mark is new at `earlier` outlasts the undo of any fix that had been committed by
// then. So does a removal.
pub proof fn later_writes_are_kept(earlier: State, span: Span, now: State, next: State, id: RowId) {
  require earlier.is_valid(), only_undoes(now, span, next)
  require every position: Int {
    now.recorded(span.fix, position) == earlier.recorded(span.fix, position)
  }

  claim every at, cell in now.stored(id).cells() {
    if earlier.is_new_mark(cell.writer) { next.stored(id).cells().get(at) == some(cell) }
  }

  claim if now.stored(id) is :deleted(by) and earlier.is_new_mark(:fix(by)) {
    next.stored(id) == now.stored(id)
  }

  claim if now.stored(id) is :absent { next.stored(id) is :absent }
}
