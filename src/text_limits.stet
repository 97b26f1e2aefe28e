// How much text a fix and an undo can have, and how it's measured. All sizes are in bytes.
//
// A row's *text* is that of all its fields. Its *undo text* counts each field as the longer of the
// text that it had before a fix and the one that it has at the undo. The functions that begin with
// `count` measure these for the code. A claim can only add up sizes that can't overflow, so claims
// use the spec functions.
part text_proofs

import ./paging { page_of }
import ./rejection { Rejection }
import ./reversals { only_takes_back, Reversal }
import ./rows { Change, FixNumber, Version }
import ./spans { Span }
import ./state { State }

// The text of a fix's rows before it, plus their text after it.
pub const max_bytes_per_fix = 64 << 20

// The undo text of an undo's rows. It's saved in one step, with whole rows, which may have grown.
// This can't be less than `max_bytes_per_fix`, or a fix could commit that's too large to undo even
// with no edits in between. `Preview.commit` proves that none is.
pub const max_bytes_per_undo = 64 << 20

// ## One row

pub fn count_row_text(version: Version) -> Int {
  version.cells().sum(cell => cell.value.text_size())
}

fn count_undo_text(before: Version, now: Version) -> Int {
  claim result == undo_text(before, now)

  var total = 0
  for column in 0..max(before.cells().size, now.cells().size) {
    total += max(field_text(before, column), field_text(now, column))
  }

  total
}

fn field_text(version: Version, column: Int) -> Size {
  version.cells().get(column)?.value.text_size() else 0
}

pub spec fn row_text(version: Version) -> Int {
  version.cells().sum(cell => cell.value.text_size())
}

spec fn undo_text(before: Version, now: Version) -> Int {
  undo_text_of_columns(before, now, max(before.cells().size, now.cells().size))
}

spec fn undo_text_of_columns(before: Version, now: Version, end: Size) -> Int {
  range_list(0, end).sum(column => max(field_text(before, column), field_text(now, column)))
}

// ## A whole undo

// The rows are as these changes left them.
pub spec fn undo_text_of_changes(changes: [Change]) -> Int {
  changes.sum(change => undo_text(change.before, change.after))
}

// The rows are as an undo's preview holds them.
pub spec fn undo_text_of_reversals(reversals: [Reversal]) -> Int {
  reversals.sum(reversal => undo_text(reversal.change.before, reversal.current()))
}

// The rows are as they're stored, and are the span's up to this position in its fix's record.
spec fn undo_text_of_span(state: State, span: Span, end: Int) -> Int {
  range_list(span.start(), end)
    .sum(
      position => if state.recorded(span.fix, position) is some(change)
          and not span.skipped.has(change.id) {
        undo_text(change.before, state.stored(change.id))
      } else {
        0
      }
    )
}

pub spec fn undo_fits(state: State, span: Span) -> Bool {
  undo_text_of_span(state, span, span.end(state)) <= max_bytes_per_undo
}

// Fails if the rows have too much text for one undo. It holds one row at a time, so that it can
// refuse any amount.
pub fn check_undo_fits(state: State, span: Span) {
  claim succeeds == (span.exists_in(state) and undo_fits(state, span))

  (from, to) = span.positions(state)
  var text_bytes = 0
  for position in from..to {
    invariant text_bytes == undo_text_of_span(state, span, position) <= max_bytes_per_undo

    change = state.change_of(span.fix, position)
    if span.skipped.has(change.id) { continue }
    text_bytes += count_undo_text(change.before, state.version(change.id))
    if text_bytes > max_bytes_per_undo {
      fitting = "pages {span.first_page} to {page_of(position) - 1}"
      fail Rejection(:limit, "an undo can have {max_bytes_per_undo} bytes of text; {fitting} fit")
    }
  }
}
