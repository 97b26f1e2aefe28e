// Shows changes to a reviewer, a page at a time. A page has a line for each field that's written.
import ./paging { page_count, page_of, rows_on }
import ./previews { Preview }
import ./replies { listing, row_literal }
import ./reversals { Finding, Reversal, Verdict }
import ./rows { Change, FixNumber, RowId, Version, Writer }
import ./schema { Schema }
import ./state { State }
import ./values { Value }

fn show_page(lines: [Text], page: Int, row_count: Size) -> Text {
  listing(lines, "page={page} pages={page_count(row_count)}")
}

pub fn summary(preview: Preview) -> Text {
  match preview.source {
    :fix(_, _, changes) => {
      updated = changes.count(change => change.after.is_live())
      "OK fix={preview.number} pages={page_count(changes.size)} updated={updated} deleted={changes.size - updated}"
    }
    :undo(_, reversals) => {
      findings = reversals.flat_map(reversal => reversal.findings())
      counts =
        Verdict.all.map(verdict => "{verdict.name}={findings.count(it => it.verdict == verdict)}")
      "OK fix={preview.number} pages={page_count(reversals.size)} {counts.join(" ")}"
    }
  }
}

pub fn summary_with_skips(preview: Preview) -> Text {
  "{summary(preview)} skipped={preview.skipped.size}"
}

pub fn of_preview(state: State, preview: Preview, page: Int) -> Text {
  // Every row's lines are on its page.
  claim if preview.source is :fix(_, _, changes) {
    every position, change in changes {
      if page_of(position) == page {
        succeeds and every line in change_lines(state, change) { result.contains(line) }
      }
    }
  }

  claim if preview.source is :undo(_, reversals) {
    every position, reversal in reversals {
      if page_of(position) == page {
        succeeds and every line in reversal_lines(state, reversal) { result.contains(line) }
      }
    }
  }

  match preview.source {
    :fix(_, _, changes) => {
      (from, to) = rows_on(page, changes.size)
      lines = changes[from..to].flat_map(change => change_lines(state, change))
      show_page(lines, page, changes.size)
    }
    :undo(_, reversals) => {
      (from, to) = rows_on(page, reversals.size)
      lines = reversals[from..to].flat_map(reversal => reversal_lines(state, reversal))
      show_page(lines, page, reversals.size)
    }
  }
}

pub fn of_skipped(preview: Preview, page: Int) -> Text {
  (from, to) = rows_on(page, preview.skipped.size)
  lines =
    preview.skipped[from..to].map(skip => "{skip.reason.name} {row_label(skip.id, skip.name)}")
  show_page(lines, page, preview.skipped.size)
}

pub fn of_fix(state: State, number: FixNumber, page: Int) -> Text {
  row_count = state.fix(number).row_count
  (from, to) = rows_on(page, row_count)
  lines = state.changes_of(number, from, to).flat_map(change => change_lines(state, change))
  show_page(lines, page, row_count)
}

fn schema_of(state: State, change: Change) -> Schema {
  state.schemas.get(change.id.0) else panic("a table is never dropped")
}

fn row_label(id: RowId, name: Value) -> Text { "{id.0} {name.literal()}" }

// ## A fix

fn change_lines(state: State, change: Change) -> List<Text> {
  // A row always has a line if it's deleted or brought back, and so does each field that's written.
  claim if change.before is :live(before) and change.after is :live(after) {
    every at in 0..before.size {
      before[at] == after[at] or result.has(update_line(schema_of(state, change), change, at))
    }
  } else {
    result.size == 1
  }

  schema = schema_of(state, change)
  label = row_label(change.id, change.name())
  :live(before) = change.before else return ["insert {label} {row_literal(change.after.cells())}"]
  :live(after) = change.after else return ["delete {label} {row_literal(before)}"]

  var lines = List<Text>()
  for at in 0..before.size {
    if before[at] != after[at] { lines.push(update_line(schema, change, at)) }
  }

  lines
}

fn update_line(schema: Schema, change: Change, column: Size) -> Text {
  step = "{part_of(change.before, column)} -> {part_of(change.after, column)}"
  "update {row_label(change.id, change.name())} {schema.columns[column].name} {step}"
}

// ## An undo

fn reversal_lines(state: State, reversal: Reversal) -> List<Text> {
  claim result.size == reversal.findings().size

  change = reversal.change
  schema = schema_of(state, change)
  label = row_label(change.id, reversal.name())
  reversal.findings().map(finding => {
    column_name = if finding.column is some(at) { schema.columns[at].name[..] } else { "*" }
    step = "{part_of(change.after, finding.column)} -> {part_of(change.before, finding.column)}"
    "{finding.verdict.name} {label} {column_name} {step}{reason(schema, reversal, finding)}"
  })
}

// Shows one field, or the whole row.
fn part_of(version: Version, column: Size?) -> Text {
  :live(cells) = version else return "deleted"
  if column is some(at) { cells[at].value.literal() } else { row_literal(cells) }
}

fn reason(schema: Schema, reversal: Reversal, finding: Finding) -> Text {
  current = reversal.current()
  match finding.verdict {
    :restore | :already => ""
    :overwritten => {
      origin = if finding.column is some(at) {
        " from {describe(current.cells()[at].writer)}"
      } else {
        ""
      }

      "; now {part_of(current, finding.column)}{origin}"
    }
    :blocked => reversal.obstacles
      .filter(obstacle => finding.column is none or finding.column == obstacle.column)
      .map(
        obstacle => "; row {obstacle.holder.literal()} has that {schema.columns[obstacle.column].name} from {describe(obstacle.writer)}"
      )
      .join("")
    :gone => if current is :deleted(number) { "; deleted by fix {number}" } else { "; removed" }
  }
}

fn describe(writer: Writer) -> Text {
  match writer {
    :inserted(_) => "an insert"
    :edited(_) => "an edit"
    :fix(number) => "fix {number}"
  }
}
