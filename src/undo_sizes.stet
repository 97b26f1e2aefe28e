// Why the limit on a span's text is a limit on what its undo holds, and why it never refuses
// to take back a commit whose rows are as it left them.
part of undos

// The text that these rows count against the limit.
pub spec fn text_in(reversals: [Reversal]) -> Int {
  reversals.sum(reversal => longer_text(reversal.change.before, reversal.current()))
}

proof fn span_counts_its_rows(state: State, changes: [Change], reversals: [Reversal]) {
  require changes.size == reversals.size
  require every at, reversal in reversals {
    reversal.change == changes[at] and reversal.current() == state.stored(reversal.change.id)
  }

  claim text_in(reversals) == text_now(state, changes)

  end = changes.size - 1
  if end >= 0 {
    span_counts_its_rows(state, changes[..end], reversals[..end])
  }
}

proof fn all_text_is_counted(reversals: [Reversal]) {
  claim reversals.sum(reversal => reversal.current().all_text()) <= text_in(reversals)
  claim reversals.sum(reversal => reversal.change.before.all_text()) <= text_in(reversals)

  last = reversals.last() else return
  longer_text_bounds(last.change.before, last.current())
  all_text_is_counted(reversals[..reversals.size - 1])
}

proof fn undo_adds_no_text(reversals: [Reversal], changes: [Change]) {
  require changes.size == reversals.size
  require every at, reversal in reversals {
    changes[at].before == reversal.current()
      and only_takes_back(reversal.change, reversal.current(), changes[at].after)
  }

  claim text_to_undo(changes.filter(change => change.after != change.before)) <= text_in(reversals)

  last = reversals.last() else return
  end = reversals.size - 1
  longer_text_bounds(last.change.before, last.current())
  mix_has_no_more_text(last.change.before, last.current(), changes[end].after)
  undo_adds_no_text(reversals[..end], changes[..end])
}

pub proof fn record_counts_its_changes(
  state: State,
  number: FixNumber,
  changes: [Change],
  count: Size,
) {
  require state.has_record(number, changes), count <= changes.size
  require every change in changes { state.stored(change.id) == change.after }
  claim Span { fix: number }.text_between(state, 0, count) == text_to_undo(changes[..count])

  if count > 0 { record_counts_its_changes(state, number, changes, count - 1) }
}
