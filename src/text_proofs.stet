// Why the limit on a span's text is a limit on what its undo holds, and why it never refuses to
// take back a commit whose rows are as it left them.
part of text_limits

// ## One row

pub proof fn undo_text_bounds(a: Version, b: Version) {
  claim 0 <= max(row_text(a), row_text(b)) <= undo_text(a, b) <= row_text(a) + row_text(b)

  bounds_of_columns(a, b, max(a.cells().size, b.cells().size))
}

proof fn bounds_of_columns(a: Version, b: Version, end: Size) {
  spec in_a = a.cells()[..min(end, a.cells().size)].sum(cell => cell.value.text_size())
  spec in_b = b.cells()[..min(end, b.cells().size)].sum(cell => cell.value.text_size())
  claim 0 <= max(in_a, in_b) <= undo_text_of_columns(a, b, end) <= in_a + in_b

  if end > 0 { bounds_of_columns(a, b, end - 1) }
}

// A version that has each of its fields from `a` or `b` adds no text to theirs.
proof fn mix_adds_no_text(a: Version, b: Version, mix: Version) {
  require every at, cell in mix.cells() {
    a.cells().get(at) == some(cell) or b.cells().get(at) == some(cell)
  }

  claim undo_text(b, mix) <= undo_text(a, b)

  mix_of_columns(a, b, mix, max(a.cells().size, b.cells().size))
}

proof fn mix_of_columns(a: Version, b: Version, mix: Version, end: Size) {
  require every at, cell in mix.cells() {
    a.cells().get(at) == some(cell) or b.cells().get(at) == some(cell)
  }

  claim undo_text_of_columns(b, mix, min(end, max(b.cells().size, mix.cells().size)))
    <= undo_text_of_columns(a, b, end)

  if end > 0 { mix_of_columns(a, b, mix, end - 1) }
}

// ## A whole undo

pub proof fn span_counts_its_rows(state: State, span: Span, end: Int, reversals: [Reversal]) {
  require reversals.map(reversal => reversal.change) == span.changes_before(state, end)
  require every reversal in reversals { reversal.current() == state.stored(reversal.change.id) }
  claim undo_text_of_reversals(reversals) == undo_text_of_span(state, span, end)
  decreases max(end - span.start(), 0)

  if end > span.start() {
    span_counts_its_rows(
      state,
      span,
      end - 1,
      reversals[..span.changes_before(state, end - 1).size],
    )
  }
}

pub proof fn all_text_is_counted(reversals: [Reversal]) {
  spec counted = undo_text_of_reversals(reversals)
  claim reversals.sum(reversal => row_text(reversal.current())) <= counted
  claim reversals.sum(reversal => row_text(reversal.change.before)) <= counted

  last = reversals.last() else return
  undo_text_bounds(last.change.before, last.current())
  all_text_is_counted(reversals[..reversals.size - 1])
}

pub proof fn undo_adds_no_text(reversals: [Reversal], changes: [Change]) {
  require changes.size == reversals.size
  require every at, reversal in reversals {
    changes[at].before == reversal.current()
      and only_takes_back(reversal.change, reversal.current(), changes[at].after)
  }

  claim undo_text_of_changes(changes.filter(change => change.after != change.before))
    <= undo_text_of_reversals(reversals)

  last = reversals.last() else return
  end = reversals.size - 1
  undo_text_bounds(last.change.before, last.current())
  mix_adds_no_text(last.change.before, last.current(), changes[end].after)
  undo_adds_no_text(reversals[..end], changes[..end])
}

pub proof fn record_counts_its_changes(
  state: State,
  number: FixNumber,
  changes: [Change],
  count: Size,
) {
  require state.has_record(number, changes), count <= changes.size
  require every change in changes { state.stored(change.id) == change.after }
  claim undo_text_of_span(state, Span { fix: number }, count)
    == undo_text_of_changes(changes[..count])

  if count > 0 { record_counts_its_changes(state, number, changes, count - 1) }
}
