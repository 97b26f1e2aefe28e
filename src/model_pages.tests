// The lines that README.md says a reviewer is shown, worked out from the model alone.
import ./model { Author, Change, has_same_part, Model, Row, tuple_of }

pub fn label(row: Row) -> Text { "{row.home.name} {row.value(0).literal()}" }

fn name_of(row: Row, part: Size?) -> Text {
  if part is some(column) { row.home.columns()[column].name } else { "*" }
}

fn show(row: Row, part: Size?) -> Text {
  if not row.exists() { return "deleted" }
  if part is some(column) { row.value(column).literal() } else { tuple_of(row.values()) }
}

fn describe(author: Author) -> Text {
  match author {
    :insert(_) => "an insert"
    :editor(_) => "an edit"
    :fix(number) => "fix {number}"
  }
}

pub fn change_lines(change: Change) -> List<Text> {
  Change { before, after, .. } = change
  change.parts().map(part => if not before.exists() {
    "insert {label(after)} {show(after, part)}"
  } else if not after.exists() {
    "delete {label(before)} {show(before, part)}"
  } else {
    "update {label(before)} {name_of(before, part)} {show(before, part)} -> {show(after, part)}"
  })
}

// Returns the version of the row whose key an undo's page names it by.
pub fn named_in_undo(change: Change, now: Model) -> Row {
  row = now.rows[change.at]
  if row.exists() { row } else if change.after.exists() { change.after } else { change.before }
}

// `now` and `undone` are the rows before and after the undo.
pub fn undo_lines(change: Change, now: Model, undone: Model) -> List<Text> {
  Change { at, before, after } = change
  row = now.rows[at]
  named = named_in_undo(change, now)
  change.parts().map(part => {
    line = "{label(named)} {name_of(row, part)} {show(after, part)} -> {show(before, part)}"
    if part is none and (row == before or (row.exists() and before.exists())) {
      return "already {line}"
    }

    if row.deleted_by is some(author) and not (part is none and row == after) {
      return "gone {line}; {if author is :fix(_) { "deleted by {describe(author)}" } else { "removed" }}"
    }

    if has_same_part(row, before, part) { return "already {line}" }
    if has_same_part(undone.rows[at], before, part) { return "restore {line}" }
    if has_same_part(row, after, part) {
      reasons = holders(change, part, now, undone).map(holder => {
        "; row {holder.primary_key} has that {name_of(row, holder.column)} from {describe(holder.author)}"
      })

      return "blocked {line}{reasons.join("")}"
    }

    origin = if part is some(column) { " from {describe(row.latest(column).author)}" } else { "" }
    "overwritten {line}; now {show(row, part)}{origin}"
  })
}

pub data Holder { primary_key: Text, column: Size, author: Author }

// Returns the other rows that are left with a key that this part had before the fix.
pub fn holders(change: Change, part: Size?, now: Model, undone: Model) -> List<Holder> {
  var found = List<Holder>()
  for column, definition in change.before.home.columns() {
    key = change.before.value(column)
    if not definition.is_key or key is :null or (part is not none and part != column) { continue }
    for at, row in undone.rows {
      if at == change.at or row.home != change.before.home or not row.exists() { continue }
      if row.value(column) != key { continue }
      primary_key = now.rows[at].value(0).literal()
      found.push(Holder { primary_key, column, author: row.latest(column).author })
    }
  }

  found
}
