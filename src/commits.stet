// Commits a preview. `Session.commit` gets here within one change to the store, once it has refused
// a number that was committed or canceled, and has done any SKIP STALE. src/commit_rules.stet
// spells out the terms in the claims.
part of previews

// How many rows a commit wrote, and how many its preview had skipped.
pub data Receipt { row_count: Size, skipped_count: Size }

// Writes the preview's changes, if working them out again would give the same ones.
pub fn Preview.commit(self, edit state: State, now: Moment, note: Str) -> Receipt {
  proved require state.is_undecided(@number)

  // It writes and records the previewed changes and no others. If it's refused, it writes nothing.
  claim if succeeds { @saves_just(@changes(), old state, state) }
  claim if succeeds { result.row_count == @changes().size }
  claim if fails { identical(state, old state) }

  // A fix only goes through if the rows that match it now are the ones that were previewed.
  claim if succeeds and @source is :fix(statements, scope, _) {
    fixes.start_from_matches(old state, statements, scope, @changes())
  }

  // Since its number hasn't been canceled, it does go through if it would still make the same
  // changes, their keys are free, and any fix that it resumes still can be.
  claim if @source is :fix(statements, scope, _)
      and fixes.plan(old state, statements, scope, @number) returns changes {
    succeeds
      == ((scope.resume?.is_current_in(old state) else true)
        and changes == @changes()
        and not changes.is_empty()
        and (old state).has_room_for(changes))
  }

  // A resume changes no row twice, and the right rows are left waiting.
  claim if succeeds { @keeps_resume_rules(@changes(), old state, state) }

  // An undo keeps later work and restores all else that it can, and any commit can be undone.
  claim if succeeds { @keeps_undo_rules(@changes(), old state, state) }

  // This one is only for the proof of `State.rules`.
  claim keeps_store_rules(@number, old state, state)

  if not @is_current(state) {
    fail Rejection(:stale, "the rows differ from those that were previewed")
  }

  changes = @changes()
  if changes.is_empty() { fail Rejection(:empty, "there's nothing to change") }
  prove every skip in @skipped {
    every change in changes { change.id != skip.id }
  }

  undoes = if @source is :undo(undone, _) { some(undone.fix) } else { none }
  state.apply_fix(
    @number,
    Fix { committed_at: now, row_count: changes.size, undoes, resumes: @resumes(), note },
    changes,
  )

  proof if (old state).is_valid() and @source is :undo(undone, planned) {
    undos.all_is_restored_as_far(old state, undone, planned, changes, state)
  }

  if @source is :fix(statements, _, _) {
    waiting = skips.left_waiting(@skipped)
    prove if (old state).is_valid() { state.could_leave_waiting(@number, waiting) }
    state.make_resumable(@number, statements, waiting)
  }

  proof text_limits.record_counts_its_changes(state, @number, changes, changes.size)
  Receipt { row_count: changes.size, skipped_count: @skipped.size }
}

fn Preview.is_current(self, state: State) -> Bool {
  claim if @source is :fix(statements, scope, _)
      and fixes.plan(state, statements, scope, @number) returns changes {
    succeeds
      and result == ((scope.resume?.is_current_in(state) else true) and changes == @changes())
  }

  claim if succeeds and result and @source is :fix(statements, scope, _) {
    (scope.resume?.is_current_in(state) else true)
      and fixes.start_from_matches(state, statements, scope, @changes())
      and every change in @changes() { is_marked(change.before.cells(), change.after, @number) }
  }

  claim if succeeds and result and @source is :undo(undone, reversals) {
    undos.cover_record(state, undone, reversals)
      and if state.is_valid() { undos.blocks_only_what_it_must(state, undone, reversals) }
  }

  claim if succeeds and result and state.is_valid() {
    every change in @changes() { state.could_record(@number, change) }
  }

  claim if succeeds and result and state.is_valid() {
    state.could_extend_chain(@resumes(), @changes())
  }

  claim if succeeds and result { undo_text_of_changes(@changes()) <= max_bytes_per_undo }

  match @source {
    :fix(statements, scope, previewed) => {
      if scope.resume is some(resume) and not resume.is_current(state) { return false }

      // The statements worked on the previewed rows, so they can only fail on different ones.
      changes = fixes.plan(state, statements, scope, @number) catch Rejection(_) { return false }
      changes == previewed
    }
    :undo(undone, reversals) => {
      // The previewed rows were within the limit on text, so only different ones can be over it.
      planned = undos.plan(state, undone) catch Rejection(_) { return false }
      planned == reversals
    }
  }
}
