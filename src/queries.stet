// The requests that only read. Each returns its reply.
import ./conditions
import ./protocol { Selection }
import ./replies { listing, row_literal }
import ./rows { FixNumber }
import ./state { State }
import ./values

const rows_per_select = 100
const fixes_per_listing = 100

pub fn list_tables(state: State) -> Text {
  lines = state.schemas.all().map(row => row.value().definition())
  listing(lines, "tables={lines.size}")
}

pub fn select(state: State, selection: Selection) -> Text {
  var lines = List<Text>()
  for row in state.rows_by_primary_key(selection.table_name, selection.after) {
    version = row.value()
    if not conditions.all_hold(selection.conditions, version.cells()) { continue }
    if lines.size == rows_per_select { return listing(lines, "rows={lines.size} more") }
    lines.push(row_literal(version.cells()))
  }

  listing(lines, "rows={lines.size}")
}

pub fn list_fixes(state: State, before: FixNumber?) -> Text {
  var lines = List<Text>()
  for row in state.fixes.all().before(before).reversed() {
    if lines.size == fixes_per_listing { return listing(lines, "fixes={lines.size} more") }
    fix = row.value()
    undoes = if fix.undoes is some(number) { " undoes={number}" } else { "" }
    resumes = if fix.resumes is some(number) { " resumes={number}" } else { "" }
    waiting = if state.waiting_count(row.key()) is some(count) and count > 0 {
      " waiting={count}"
    } else {
      ""
    }

    lines.push(
      "fix={row.key()} at={fix.committed_at} rows={fix.row_count}{undoes}{resumes}{waiting} note={values.quote(fix.note)}"
    )
  }

  listing(lines, "fixes={lines.size}")
}
