// The requests that only read. Each returns its reply.
import ./conditions
import ./protocol { Selection }
import ./replies { listing, row_literal }
import ./rows { FixNumber, Key, key_of, RowId, Version }
import ./state { State }
import ./values

const rows_per_select = 100
const fixes_per_listing = 100

// A scan stops once it has a page, so it may be quicker than looking up all of a longer IN list.
const max_lookups = 1_000

pub fn list_tables(state: State) -> Text {
  lines = state.schemas.all().map(row => row.value().definition())
  listing(lines, "tables={lines.size}")
}

pub fn select(state: State, selection: Selection) -> Text {
  count = rows_per_select + 1  // The extra row shows that there are more.
  found = if keys_to_look_up(state, selection) is some(keys) {
    look_up(state, selection, keys, count)
  } else {
    scan(state, selection, count)
  }

  lines = found.first_items(rows_per_select).map(version => row_literal(version.cells()))
  listing(lines, "rows={lines.size}{if found.size == count { " more" } else { "" }}")
}

// Returns a few keys of one column, if every row that matches has one of them.
fn keys_to_look_up(state: State, selection: Selection) -> List<Key>? {
  columns = state.schema(selection.table_name).columns
  selection.conditions
    .filter(condition => columns[condition.column].is_key)
    .filter_map(condition => {
      choices = try condition.test.choices(max_lookups)
      choices.filter_map(value => key_of(selection.table_name, condition.column, value))
    })
    .min_by(keys => keys.size)
}

// Returns the first rows that match, among those with these keys. Rows can be large, so it only
// keeps their primary keys and ids until it has sorted them.
fn look_up(state: State, selection: Selection, keys: [Key], count: Size) -> List<Version> {
  table_name = selection.table_name
  start = if selection.after is some(value) { key_of(table_name, 0, value) } else { none }
  var found = List<(Key, RowId)>()
  for key in keys {
    id = state.holder_of(key) else continue
    version = state.version(id)
    primary_key = version.key(table_name, 0) else panic("a live row has a primary key")
    if start is some(after) and primary_key <= after { continue }
    if conditions.all_hold(selection.conditions, version.cells()) { found.push((primary_key, id)) }
  }

  found.sort()
  found.first_items(count).map(((_, id)) => state.version(id))
}

fn scan(state: State, selection: Selection, count: Size) -> List<Version> {
  var found = List<Version>()
  for row in state.rows_by_primary_key(selection.table_name, selection.after) {
    version = row.value()
    if conditions.all_hold(selection.conditions, version.cells()) { found.push(version) }
    if found.size == count { break }
  }

  found
}

pub fn list_fixes(state: State, before: FixNumber?) -> Text {
  var lines = List<Text>()
  for row in state.fixes.all().before(before).reversed() {
    if lines.size == fixes_per_listing { return listing(lines, "fixes={lines.size} more") }
    fix = row.value()
    undoes = if fix.undoes is some(number) { " undoes={number}" } else { "" }
    resumes = if fix.resumes is some(number) { " resumes={number}" } else { "" }
    waiting_count = state.waiting_count(row.key())
    waiting = if waiting_count > 0 { " waiting={waiting_count}" } else { "" }
    lines.push(
      "fix={row.key()} at={fix.committed_at} rows={fix.row_count}{undoes}{resumes}{waiting} note={values.quote(fix.note)}"
    )
  }

  listing(lines, "fixes={lines.size}")
}
