// Decides, field by field, how much of one row's change can be taken back.
import ./rows { Cell, Change, Version, Writer }
import ./values { Value }

// An old change to a row, and what that row is now. `rewritten` is none if it's as the change left
// it, so that an undo holds no more than its fix did.
pub data Reversal { change: Change, rewritten: Version?, obstacles: List<Obstacle> = [] }

pub fn Reversal.new(take change: Change, take current: Version) -> Reversal {
  Reversal { rewritten: if current == change.after { none } else { current }, change }
}

pub fn Reversal.current(self) -> read Version {
  if @rewritten is some(version) { version } else { @change.after }
}

// Another row has the key that this one had in `column`, and is going to keep it. `holder` is that
// row's primary key, and `writer` gave it the key.
pub data Obstacle { column: Size, holder: Frozen<Value>, writer: Writer }

// The primary key by which a page names the row.
pub fn Reversal.name(self) -> Value {
  @current().primary_key() else @change.after.primary_key() else @change.name()
}

pub fn Reversal.is_blocked_at(self, column: Size) -> Bool {
  @obstacles.any(obstacle => obstacle.column == column)
}

pub spec fn is_blocked(reversal: Reversal, column: Int) -> Bool {
  opaque
  any obstacle in reversal.obstacles { obstacle.column == column }
}

// A commit compares the obstacles, and a skip can change the order that they're found in. So
// they're kept in the order of their columns.
pub fn Reversal.block(edit self, take obstacle: Obstacle) {
  claim every column: Int {
    is_blocked(self, column) == (is_blocked(old self, column) or column == old obstacle.column)
  }

  @obstacles.insert(@obstacles.count(other => other.column < obstacle.column), obstacle)
}

// Whether going from `current` to `next` does nothing but take back some of `change`. A field may
// only be altered if it still has the change's own value and writer, and only to what it was
// before. A row may only be deleted or brought back if it's wholly as the change left it.
pub spec fn only_takes_back(change: Change, current: Version, next: Version) -> Bool {
  if change.before is :live(before) and change.after is :live(after) and current is :live(now) {
    next is :live(cells) and cells.size == now.size and every at in 0..now.size {
      cells[at] == now[at] or (after.get(at) == some(now[at]) and before.get(at) == some(cells[at]))
    }
  } else {
    next == current or (current == change.after and next == change.before)
  }
}

// Whether `next` has all that's untouched and isn't blocked put back, and nothing else.
pub spec fn Reversal.leaves(self, next: Version) -> Bool {
  only_takes_back(@change, @current(), next)
    // What's blocked stays as it is.
    and every obstacle in @obstacles {
      next.cells().get(obstacle.column) == @current().cells().get(obstacle.column)
    }
    and (@obstacles.is_empty() or next.is_live() == @current().is_live())
    // A row that nobody has touched is restored exactly, unless one of its keys is taken.
    and if @current() == @change.after and @obstacles.is_empty() { next == @change.before }
    // In a row that has been edited, each field that's untouched and isn't blocked is still
    // restored.
    and if @change.before is :live(before)
        and @change.after is :live(after)
        and @current() is :live(now) {
          next is :live(cells) and every at in 0..now.size {
            if after.get(at) == some(now[at])
                and every obstacle in @obstacles { obstacle.column != at } {
              cells.get(at) == before.get(at)
            }
          }
        }
}

// Returns what the undo leaves in the row. A field gets back its old writer along with its old
// value, so the fix before this one can then be undone too.
pub fn Reversal.restored(self) -> Version {
  claim @leaves(result)

  if @change.before is :live(before)
      and @change.after is :live(after)
      and @current() is :live(now) {
    return :live(List.filled_by(now.size, at => if now[at] == after[at] and not @is_blocked_at(at) {
      before[at]
    } else {
      now[at]
    }))
  }

  // A row is brought back, or deleted again, only as a whole.
  if @current() == @change.after and @obstacles.is_empty() { @change.before } else { @current() }
}

pub type Verdict =
  | restore      // The undo puts it back.
  | overwritten  // It has been written since.
  | blocked      // Putting it back would repeat another row's key.
  | gone         // Its row has been deleted since.
  | already      // An earlier undo put it back.

// A column of none stands for the whole row.
pub data Finding { column: Size?, verdict: Verdict }

// Whether the row bears out what a verdict tells the reviewer about a field, or about all of it.
spec fn Reversal.bears_out(self, finding: Finding) -> Bool {
  is_as_left = agree(@current(), @change.after, finding.column)

  // Nothing but an undo can bring a deleted row back, so that one counts even if it's been edited.
  is_back = agree(@current(), @change.before, finding.column)
    or (@change.before.is_live() and not @change.after.is_live() and @current().is_live())
  match finding.verdict {
    :restore => is_as_left
    :overwritten => @current().is_live() and not is_as_left and not is_back
    :blocked => any obstacle in @obstacles {
      finding.column is none or finding.column == obstacle.column
    }
    :gone => not @current().is_live() and not is_as_left and not is_back
    :already => is_back
  }
}

// Whether two versions have the same field, or are wholly the same, down to their marks.
spec fn agree(a: Version, b: Version, column: Size?) -> Bool {
  if column is some(at) { a.cells().get(at) == b.cells().get(at) } else { a == b }
}

// Explains `restored`, with a finding for each field that the change wrote. If the change deleted
// the row or brought it back, there's just one.
pub fn Reversal.findings(self) -> List<Finding> {
  // What's reported as restored is just what the undo writes.
  claim if @change.before is :live(_) and @change.after is :live(_) and @current() is :live(now) {
    every at in 0..now.size {
      result.has(Finding { column: at, verdict: :restore })
        == (@restored().cells().get(at) != some(now[at]))
    }
  } else {
    result.filter(finding => finding.verdict is :restore)
      == if @restored() == @current() { [] } else { [Finding { column: none, verdict: :restore }] }
  }

  // Every verdict is true of the row.
  claim every finding in result { @bears_out(finding) }

  restored = @restored()
  if @change.before is :live(before) and @change.after is :live(after) {
    var findings = List<Finding>()
    for at in 0..before.size {
      invariant every finding in findings { finding.column is some(column) and column < at }
      invariant every column in 0..at {
        findings.has(Finding { column, verdict: :restore })
          == (@current() is :live(now) and restored.cells().get(column) != now.get(column))
      }

      if before[at] == after[at] { continue }
      findings.push(Finding { column: at, verdict: @field_verdict(at, before[at], restored) })
    }

    return findings
  }

  [Finding { column: none, verdict: @row_verdict(restored) }]
}

fn Reversal.field_verdict(self, column: Size, before: Cell, restored: Version) -> Verdict {
  :live(now) = @current() else return :gone
  if restored.cells()[column] != now[column] { return :restore }
  if @is_blocked_at(column) { return :blocked }
  if now[column] == before { :already } else { :overwritten }
}

fn Reversal.row_verdict(self, restored: Version) -> Verdict {
  if restored != @current() { return :restore }
  if not @obstacles.is_empty() { return :blocked }
  if @current() == @change.before { return :already }
  if not @current().is_live() { return :gone }
  if @change.before.is_live() { :already } else { :overwritten }
}
