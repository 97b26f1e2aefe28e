// Shows changes to a reviewer, a page at a time. A page has a line for each field that's written.
import ./previews { Preview }
import ./rejection { Rejection }
import ./replies { listing, row_literal }
import ./rows { Change, FixNumber }
import ./schema { Schema }
import ./state { State }

const rows_per_page = 50

// Even a preview with no rows has a page.
fn page_count(row_count: Size) -> Int { max(row_count.ceil_div(rows_per_page), 1) }

// Returns the position of the page's first row, and of the row after its last.
fn page_range(row_count: Size, page: Int) -> (Size, Size) {
  count = page_count(row_count)
  if not 1 <= page <= count { fail Rejection(:missing, "the pages go from 1 to {count}") }
  ((page - 1) * rows_per_page, min(page * rows_per_page, row_count))
}

pub fn summary(preview: Preview) -> Text {
  changes = preview.changes
  deletions = changes.count(change => change.after is not :live(_))
  "OK fix={preview.number} pages={page_count(changes.size)} updated={changes.size - deletions} deleted={deletions}"
}

pub fn of_preview(state: State, preview: Preview, page: Int) -> Text {
  (from, to) = page_range(preview.changes.size, page)
  lines =
    preview.changes[from..to].flat_map(change => change_lines(state.schema(change.id.0), change))
  listing(lines, "page={page} pages={page_count(preview.changes.size)}")
}

pub fn of_fix(state: State, number: FixNumber, page: Int) -> Text {
  row_count = state.fix(number).row_count
  (from, to) = page_range(row_count, page)
  lines = state.changes_of(number, from, to)
    .flat_map(change => change_lines(state.schema(change.id.0), change))
  listing(lines, "page={page} pages={page_count(row_count)}")
}

// Names a row by its table and the primary key that it had before the change.
fn row_label(change: Change) -> Text { "{change.id.0} {change.before.cells()[0].value.literal()}" }

fn change_lines(schema: Schema, change: Change) -> List<Text> {
  label = row_label(change)
  before = change.before.cells()
  :live(after) = change.after else return ["delete {label} {row_literal(before)}"]

  var lines = List<Text>()
  for at, column in schema.columns {
    if before[at] == after[at] { continue }
    lines.push(
      "update {label} {column.name} {before[at].value.literal()} -> {after[at].value.literal()}"
    )
  }

  lines
}
