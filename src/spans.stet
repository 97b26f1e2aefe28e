// Which of a fix's rows an undo covers.
import ./paging { page_count, page_of, rows_on, rows_per_page }
import ./rejection { Rejection }
import ./rows { Change, FixNumber, RowId }
import ./state { has_each_row_once, State }

// Some pages of a fix's record, with both ends included. With no last page, it runs to the end.
// A row that's skipped is outside it, whatever its page.
pub data Span {
  fix: FixNumber,
  first_page: Int = 1,
  last_page: Int? = none,
  skipped: Set<RowId> = Set(),
}

pub spec fn Span.exists_in(self, state: State) -> Bool {
  state.fixes.row(@fix) is some(fix)
    and 1 <= @first_page <= (@last_page else @first_page) <= page_count(fix.row_count)
}

// Whether the row at this position in the fix's record is on one of the pages.
pub spec fn Span.covers(self, position: Int) -> Bool {
  @first_page <= page_of(position) and if @last_page is some(last) { page_of(position) <= last }
}

pub spec fn Span.includes(self, state: State, change: Change) -> Bool {
  not @skipped.has(change.id) and any position: Int {
    @covers(position) and state.recorded(@fix, position) == some(change)
  }
}

pub spec fn Span.start(self) -> Int { (@first_page - 1) * rows_per_page }

pub spec fn Span.end(self, state: State) -> Int {
  row_count = state.fixes.row(@fix)?.row_count else 0
  if @last_page is some(last) { min(last * rows_per_page, row_count) } else { row_count }
}

// Returns the span's rows, from one position in the record up to, but not including, another.
pub fn Span.positions(self, state: State) -> (Size, Size) {
  claim succeeds == @exists_in(state)
  claim if succeeds and state.fixes.row(@fix) is some(fix) {
    @start() == result.0 <= result.1 == @end(state)
      and result.1 <= fix.row_count
      and every position in 0..fix.row_count {
        @covers(position) == (result.0 <= position < result.1)
      }
  }

  row_count = state.fix(@fix).row_count
  last_page = @last_page else page_count(row_count)
  (from, _) = rows_on(@first_page, row_count)
  (_, to) = rows_on(last_page, row_count)
  if last_page < @first_page {
    fail Rejection(:missing, "the first page comes after the last")
  }

  (from, to)
}

// What the fix did to the span's rows, in order, up to this position in its record.
pub spec fn Span.changes_before(self, state: State, end: Int) -> [Change] {
  decreases max(end - @start(), 0)

  if end <= @start() { return [] }
  earlier = @changes_before(state, end - 1)
  change = state.recorded(@fix, end - 1) else return earlier
  if @skipped.has(change.id) { earlier } else { earlier + [change] }
}

pub fn Span.changes(self, state: State) -> List<Change> {
  claim succeeds == @exists_in(state)
  claim if succeeds { result == @changes_before(state, @end(state)) }
  claim if succeeds {
    every change in result { @includes(state, change) }
  }

  claim if succeeds {
    every change: Change {
      if @includes(state, change) { result.has(change) }
    }
  }

  claim if succeeds and state.is_valid() { has_each_row_once(result) }

  (from, to) = @positions(state)
  var changes = List<Change>()
  for position in from..to {
    invariant changes == @changes_before(state, position)
    invariant every change in changes {
      any earlier in from..position { state.recorded(@fix, earlier) == some(change) }
    }

    invariant every earlier in from..position {
      state.recorded(@fix, earlier) is some(change)
        and (@skipped.has(change.id) or changes.has(change))
    }

    change = state.change_of(@fix, position)
    if not @skipped.has(change.id) { changes.push(change) }
  }

  changes
}
