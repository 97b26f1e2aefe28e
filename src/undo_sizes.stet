// Why the limit on a span's text is a limit on what its undo holds.
part of undos

// The text that these rows count against the limit.
pub spec fn text_in(reversals: [Reversal]) -> Int {
  reversals.sum(reversal => longer_text(reversal.change.before, reversal.current))
}

proof fn span_counts_its_rows(state: State, span: Span, reversals: [Reversal], count: Size) {
  require cover_record(state, span, reversals), count <= reversals.size
  claim text_in(reversals[..count]) == span.text_between(state, span.start(), span.start() + count)

  if count > 0 { span_counts_its_rows(state, span, reversals, count - 1) }
}

proof fn all_text_is_counted(reversals: [Reversal]) {
  claim reversals.sum(reversal => reversal.current.all_text()) <= text_in(reversals)
  claim reversals.sum(reversal => reversal.change.before.all_text()) <= text_in(reversals)

  last = reversals.last() else return
  longer_text_bounds(last.change.before, last.current)
  all_text_is_counted(reversals[..reversals.size - 1])
}
