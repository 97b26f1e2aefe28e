// Shows changes to a reviewer, a page at a time. A page has a line for each field that's written.
import ./previews { Preview }
import ./rejection { Rejection }
import ./replies { listing, row_literal }
import ./reversals { Finding, Reversal, Verdict }
import ./rows { Change, FixNumber, Version, Writer }
import ./schema { Schema }
import ./state { State }

const rows_per_page = 50

// Even a preview with no rows has a page.
fn page_count(row_count: Size) -> Int { max(row_count.ceil_div(rows_per_page), 1) }

// `lines_of` gives the lines for the rows from one position up to, but not including, another.
fn show_page(row_count: Size, page: Int, lines_of: fn(Size, Size) -> List<Text>) -> Text {
  count = page_count(row_count)
  if not 1 <= page <= count { fail Rejection(:missing, "the pages go from 1 to {count}") }
  lines = lines_of((page - 1) * rows_per_page, min(page * rows_per_page, row_count))
  listing(lines, "page={page} pages={count}")
}

pub fn summary(preview: Preview) -> Text {
  match preview.source {
    :fix(_) => {
      changes = preview.changes
      updated = changes.count(change => change.after.is_live())
      "OK fix={preview.number} pages={page_count(changes.size)} updated={updated} deleted={changes.size - updated}"
    }
    :undo(_, reversals) => {
      findings = reversals.flat_map(reversal => reversal.findings())
      counts =
        Verdict.all.map(verdict => "{verdict.name}={findings.count(it => it.verdict == verdict)}")
      "OK fix={preview.number} pages={page_count(reversals.size)} {counts.join(" ")}"
    }
  }
}

pub fn of_preview(state: State, preview: Preview, page: Int) -> Text {
  match preview.source {
    :fix(_) => show_page(preview.changes.size, page, (from, to) => {
      preview.changes[from..to].flat_map(change => change_lines(state, change))
    })
    :undo(_, reversals) => show_page(reversals.size, page, (from, to) => {
      reversals[from..to].flat_map(reversal => reversal_lines(state, reversal))
    })
  }
}

pub fn of_fix(state: State, number: FixNumber, page: Int) -> Text {
  show_page(state.fix(number).row_count, page, (from, to) => {
    state.changes_of(number, from, to).flat_map(change => change_lines(state, change))
  })
}

fn schema_of(state: State, change: Change) -> Schema {
  state.schemas.get(change.id.0) else panic("a table is never dropped")
}

// Names a row by its table and its primary key, in the first of these versions that's live.
fn row_label(schema: Schema, versions: [Version]) -> Text {
  version = versions.first_where(it => it.is_live()) else panic("a change has a live version")
  "{schema.name} {version.cells()[0].value.literal()}"
}

// ## A fix

fn change_lines(state: State, change: Change) -> List<Text> {
  schema = schema_of(state, change)
  label = row_label(schema, [change.before, change.after])
  :live(before) = change.before else return ["insert {label} {row_literal(change.after.cells())}"]
  :live(after) = change.after else return ["delete {label} {row_literal(before)}"]

  var lines = List<Text>()
  for at, column in schema.columns {
    if before[at] == after[at] { continue }
    lines.push(
      "update {label} {column.name} {before[at].value.literal()} -> {after[at].value.literal()}"
    )
  }

  lines
}

// ## An undo

fn reversal_lines(state: State, reversal: Reversal) -> List<Text> {
  change = reversal.change
  schema = schema_of(state, change)
  label = row_label(schema, [reversal.current, change.after, change.before])
  reversal.findings().map(finding => {
    column_name = if finding.column is some(at) { schema.columns[at].name[..] } else { "*" }
    step = "{part_of(change.after, finding.column)} -> {part_of(change.before, finding.column)}"
    "{finding.verdict.name} {label} {column_name} {step}{reason(schema, reversal, finding)}"
  })
}

// Shows one field, or the whole row.
fn part_of(version: Version, column: Size?) -> Text {
  :live(cells) = version else return "deleted"
  if column is some(at) { cells[at].value.literal() } else { row_literal(cells) }
}

fn reason(schema: Schema, reversal: Reversal, finding: Finding) -> Text {
  current = reversal.current
  match finding.verdict {
    :restore | :already => ""
    :overwritten => {
      origin = if finding.column is some(at) {
        " from {describe(current.cells()[at].writer)}"
      } else {
        ""
      }

      "; now {part_of(current, finding.column)}{origin}"
    }
    :blocked => reversal.obstacles
      .filter(obstacle => finding.column is none or finding.column == obstacle.column)
      .sorted_by(obstacle => obstacle.column)
      .map(
        obstacle => "; row {obstacle.holder.literal()} has that {schema.columns[obstacle.column].name} from {describe(obstacle.writer)}"
      )
      .join("")
    :gone => if current is :deleted(number) { "; deleted by fix {number}" } else { "; removed" }
  }
}

fn describe(writer: Writer) -> Text {
  match writer {
    :inserted(_) => "an insert"
    :edited(_) => "an edit"
    :fix(number) => "fix {number}"
  }
}
