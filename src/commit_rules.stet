// What `Preview.commit` is claimed to do, in going from one State to the next. In each rule,
// `changes` are the preview's own.
part of previews

pub spec fn Preview.saves_just(self, changes: [Change], before: State, after: State) -> Bool {
  differ_by(before, after, changes)
    // It writes no row that SKIPPED lists.
    and every skip in @skipped { after.stored(skip.id) == before.stored(skip.id) }
    // Those same changes are what's recorded, for an undo and for SHOW.
    and after.has_record(@number, changes)
    and share_other_records(before, after, @number)
}

// ## Resuming

pub spec fn Preview.keeps_resume_rules(
  self,
  changes: [Change],
  before: State,
  after: State,
) -> Bool {
  @changes_only_waiting_rows(changes, before)
    and @ends_just_its_own_wait(before, after)
    // A resume joins its fix's chain, and changes no row that the chain has.
    and after.parent_of(@number) == @resumes()
    and if before.is_valid() {
      before.could_extend_chain(@resumes(), changes) and @leaves_its_skips_waiting(after)
    }
}

// This only binds a plain resume.
spec fn Preview.changes_only_waiting_rows(self, changes: [Change], before: State) -> Bool {
  if @source is :fix(_, scope, _) and scope.resume is some(resume) and resume.reach is :waiting(_) {
    before.waiting_on(resume.fix) is some(ids) and every change in changes { ids.has(change.id) }
  }
}

// A resume ends the wait for all of its fix's rows. No other commit changes which of an earlier
// fix's rows are waiting.
spec fn Preview.ends_just_its_own_wait(self, before: State, after: State) -> Bool {
  every other: FixNumber {
    other == @number
      or if @resumes() == some(other) {
        after.waiting_on(other) is none
      } else {
        identical(after.waiting_on(other), before.waiting_on(other))
      }
  }
}

// Any fix can be resumed, and leaves its skipped rows waiting unless they were asked for. An undo
// can't be, and leaves none.
spec fn Preview.leaves_its_skips_waiting(self, after: State) -> Bool {
  is_fix = @source is :fix(_, _, _)
  after.can_resume(@number) == is_fix and every id: RowId {
    (after.waiting_on(@number)?.has(id) else false)
      == (is_fix and any skip in @skipped { skip.id == id and skip.reason is not :asked })
  }
}

// ## Undoing

pub spec fn Preview.keeps_undo_rules(self, changes: [Change], before: State, after: State) -> Bool {
  // With no edits in between, any commit can be undone whole, even an undo's.
  whole = Span { fix: @number }
  whole.exists_in(after) and undo_fits(after, whole) and match @source {
    // No earlier fix left the mark that this one leaves on what it writes.
    :fix(_, _, _) => if before.is_valid() {
      before.is_new_mark(:fix(@number))
        and every change in changes { is_marked(change.before.cells(), change.after, @number) }
    }
    // An undo only puts back what its fix replaced on its pages, and keeps what has been written
    // since. It puts back all on them that can be, without doing that or repeating a key.
    :undo(undone, _) => undos.only_undoes(before, undone, after)
      and if before.is_valid() { undos.restores_most(before, undone, after) }
  }
}

// ## Bookkeeping

// What the store's rules have to know of a commit, whether or not it goes through.
pub spec fn keeps_store_rules(number: FixNumber, before: State, after: State) -> Bool {
  identical(after.canceled, before.canceled)
    and every other: FixNumber {
      other == number or after.fixes.row(other) == before.fixes.row(other)
    }
    and keeps_records(before, after)
    and if before.is_valid() { after.is_valid() }
}
