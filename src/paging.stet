// Which rows are on which page, of a preview or of a fix's record.
import ./rejection { Rejection }

pub const rows_per_page = 50

// Even a preview with no rows has a page.
pub fn page_count(row_count: Size) -> Int {
  claim every position in 0..row_count { page_of(position) <= result }

  max(row_count.ceil_div(rows_per_page), 1)
}

pub fn page_of(position: Int) -> Int { position / rows_per_page + 1 }

// Returns the page's rows, from one position up to, but not including, another.
pub fn rows_on(page: Int, row_count: Size) -> (Size, Size) {
  claim every position in 0..row_count {
    (page_of(position) == page) == (succeeds and result.0 <= position < result.1)
  }

  count = page_count(row_count)
  if not 1 <= page <= count { fail Rejection(:missing, "the pages go from 1 to {count}") }
  ((page - 1) * rows_per_page, min(page * rows_per_page, row_count))
}
