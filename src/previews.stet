// A preview holds the changes that a session reviews. Only this module can make or alter one.
part commit_rules, commits

import ./entries { Entry }
import ./fixes { Scope }
import ./rejection { Rejection }
import ./resumes { Form, Resume }
import ./reversals { Reversal }
import ./rows { Change, FixNumber, is_marked, RowId }
import ./schema { Name }
import ./skips { Skip }
import ./spans { Span }
import ./staleness
import ./state { differ_by, Fix, keeps_records, share_other_records, State }
import ./statements { Statement }
import ./text_limits { max_bytes_per_undo, undo_fits, undo_text_of_changes }
import ./undos

// What was asked for, and what was worked out from it.
pub type Source =
  | fix(statements: List<Statement>, scope: Scope, changes: List<Change>)
  | undo(of: Span, reversals: List<Reversal>)

pub type Preview {
  pub readonly number: FixNumber,
  pub readonly source: Source,
  pub readonly skipped: List<Skip> = [],
  table_order: Set<Name>,  // This keeps a table's place once its rows have all been skipped.
}
  claim every skip in @skipped { @source.has_skipped(skip.id) }

// Whether the row would be covered, but for a skip.
spec fn Source.has_skipped(self, id: RowId) -> Bool {
  match self {
    :fix(_, scope, _) => scope.skipped.has(id) and (scope.resume?.reaches(id) else true)
    :undo(undone, _) => undone.skipped.has(id)
  }
}

fn Source.can_skip(self, id: RowId) -> Bool {
  match self {
    :fix(_, scope, _) => scope.has(id)
    :undo(undone, _) => not undone.skipped.has(id)
  }
}

// An undo doesn't keep these, since they'd be two more copies of its rows while it's being saved.
pub fn Preview.changes(self) -> List<Change> {
  claim if @source is :fix(_, _, shown) { result == shown }
  claim if @source is :undo(_, reversals) { undos.come_from(result, reversals) }

  match @source {
    :fix(_, _, changes) => changes
    :undo(_, reversals) => undos.changes_for(reversals)
  }
}

pub fn Preview.resumes(self) -> FixNumber? {
  if @source is :fix(_, scope, _) { scope.resume?.fix } else { none }
}

pub fn of_fix(state: State, statements: [Statement], number: FixNumber) -> Preview {
  claim if fixes.plan(state, statements, Scope {}, number) returns changes {
    succeeds == state.has_room_for(changes)
      and if succeeds { result.changes() == changes and result.number == number }
  }

  // The commit checks the statements that are kept here, including any that match nothing yet.
  claim if succeeds {
    result.source is :fix(kept, scope, _)
      and kept[..] == statements
      and every id: RowId { scope.has(id) }
  }

  changes = fixes.plan(state, statements, Scope {}, number)
  state.check_keys(changes)
  Preview {
    number,
    source: :fix(statements, Scope {}, changes),
    table_order: fixes.tables_of(statements),
  }
}

// Previews an earlier fix's statements again. It has to be one that can be resumed.
pub fn of_resume(state: State, fix: FixNumber, form: Form, number: FixNumber) -> Preview {
  claim if succeeds { result.number == number and result.resumes() == some(fix) }

  // A plain resume covers just the waiting rows, and RESUME ALL every row that its chain hasn't
  // changed, unless it lists them as skipped.
  claim if succeeds {
    result.source is :fix(_, scope, _) and every id: RowId {
      (scope.has(id) or skips.is_among(result.skipped, id)) == match form {
        :plain => state.waiting_on(fix)?.has(id) else false
        :all => not state.was_changed_in_chain(fix, id)
      }
    }
  }

  claim if succeeds {
    result.source is :fix(_, scope, _)
      and (scope.resume?.reach is some(:waiting(_))) == (form is :plain)
  }

  resume = Resume(state, fix, form)
  statements = state.statements_of(fix)
  var skipped = staleness.of_resume(state, statements, resume, number)
  scope = Scope { resume, skipped: Set.of(skipped.map(skip => skip.id)) }
  changes = fixes.plan(state, statements, scope, number)
  state.check_keys(changes)
  table_order = fixes.tables_of(statements)
  skips.put_in_order(edit skipped, table_order)
  Preview { number, source: :fix(statements, scope, changes), skipped, table_order }
}

pub fn of_undo(state: State, undone: Span, number: FixNumber) -> Preview {
  // Every obstacle is found, so an undo is never refused for a key.
  claim if state.is_valid() {
    succeeds == (undone.exists_in(state) and undo_fits(state, undone))
  }

  // It's an undo of the pages that were asked for, and shows each of their rows as it is.
  claim if succeeds {
    result.number == number
      and result.source is :undo(of, shown)
      and of == undone
      and undos.cover_record(state, undone, shown)
      and undos.follow_record(state, undone, shown)
  }

  reversals = undos.plan(state, undone)
  changes = undos.changes_for(reversals)
  proof if state.is_valid() {
    undos.no_key_is_in_the_way(state, undone, reversals, changes)
  }

  state.check_keys(changes)
  table_order = Set.of(reversals.map(reversal => reversal.change.id.0))
  Preview { number, source: :undo(undone, reversals), table_order }
}

// ## Skipping

// Describes the rows that haven't been skipped.
pub fn Preview.entries(self) -> List<Entry> {
  match @source {
    :fix(_, _, changes) => changes.map(Entry.of_change)
    :undo(_, reversals) => reversals.map(Entry.of_reversal)
  }
}

// Returns the rows that have to be skipped before this can be committed.
pub fn Preview.stale_rows(self, state: State) -> List<Skip> {
  match @source {
    :fix(statements, scope, changes) => staleness.of_fix(state, statements, scope, changes)
    :undo(undone, reversals) => staleness.of_undo(state, undone, reversals)
  }
}

// Takes these rows off the pages, and out of what a commit checks.
pub fn Preview.skip(edit self, take more: List<Skip>) {
  require more.all(skip => @source.can_skip(skip.id))
  spec chosen = Set.of((old more).map(skip => skip.id))
  claim fails == (old @skipped.size + old more.size > 50_000)
  claim if fails { identical(self, old self) }
  claim if succeeds { is_permutation(@skipped, old @skipped + old more) }

  // It only takes these rows away. The others stay just as they were shown, and are still checked.
  claim if succeeds and (old self).source is :fix(statements, scope, shown) {
    @source is :fix(kept, narrowed, remaining)
      and identical(kept, statements)
      and identical(narrowed.resume, scope.resume)
      and narrowed.skipped == scope.skipped.union(chosen)
      and remaining == shown.filter(change => not chosen.has(change.id))
  }

  claim if succeeds and (old self).source is :undo(undone, shown) {
    @source is :undo(narrowed, remaining)
      and identical(narrowed, Span { ..undone, skipped: narrowed.skipped })
      and narrowed.skipped == undone.skipped.union(chosen)
      and remaining == shown.filter(reversal => not chosen.has(reversal.change.id))
  }

  skips.check_count(@skipped.size + more.size)
  ids = Set.of(more.map(skip => skip.id))
  match edit @source {
    :fix(_, scope, changes) => {
      scope.skipped.add_all(ids)
      changes.retain(change => not ids.has(change.id))
    }
    :undo(undone, reversals) => {
      undone.skipped.add_all(ids)
      reversals.retain(reversal => not ids.has(reversal.change.id))
    }
  }

  @skipped.append(more)
  skips.put_in_order(edit @skipped, @table_order)
}

// Returns what SKIP STALE would make of this preview, for a request that has to leave it as it is
// if its commit is refused.
pub fn Preview.without_stale_rows(self, state: State) -> Preview {
  claim if succeeds { result.number == @number }

  // It has the rows that were shown, just as they were, less those that it lists as skipped.
  claim if succeeds and @source is :fix(statements, scope, shown) {
    result.source is :fix(kept, narrowed, remaining)
      and identical(kept, statements)
      and identical(narrowed.resume, scope.resume)
      and every change in remaining { shown.has(change) }
      and every change in shown {
        remaining.has(change) or skips.is_among(result.skipped, change.id)
      }
  }

  claim if succeeds and @source is :undo(undone, shown) {
    result.source is :undo(narrowed, remaining)
      and identical(narrowed, Span { ..undone, skipped: narrowed.skipped })
      and every reversal in remaining { shown.has(reversal) }
      and every reversal in shown {
        remaining.has(reversal) or skips.is_among(result.skipped, reversal.change.id)
      }
  }

  claim if succeeds {
    every skip in @skipped { result.skipped.has(skip) }
  }

  stale = @stale_rows(state)
  var rest = copy self

  // allow(slow-guard): it's one lookup for each stale row, which is less than finding it took.
  rest.skip(stale)
  rest
}
