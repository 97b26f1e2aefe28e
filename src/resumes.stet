// A resume runs a committed fix's statements again, on rows that the fix didn't get to. This says
// which rows it may change, and for how long. src/resumable.stet has what's saved for it.
import ./rejection { Rejection }
import ./rows { FixNumber, RowId }
import ./state { State }

// `RESUME fix`, or `RESUME fix ALL`.
pub type Form = plain | all

// The rows that a resume may change. A plain one has those that its fix left waiting. RESUME ALL
// has all but those that the chain has changed, which may well still match.
pub type Reach = waiting(Set<RowId>) | all_but(Set<RowId>)

pub data Resume { fix: FixNumber, reach: Reach }

pub fn check_possible(state: State, fix: FixNumber, form: Form) {
  match form {
    :plain => if state.waiting_count(fix) == 0 {
      fail Rejection(:missing, "no rows of fix {fix} are waiting")
    }
    :all => if not state.can_resume(fix) {
      fail Rejection(:missing, "there's no fix {fix} that can be resumed")
    }
  }
}

// The fix has to have passed `check_possible` in this State.
pub fn Resume.new(state: State, fix: FixNumber, form: Form) -> Resume {
  reach: Reach = match form {
    :plain => :waiting(state.waiting_rows(fix) else panic("that fix can be resumed"))
    :all => :all_but(state.rows_changed_in_chain(fix))
  }

  Resume { fix, reach }
}

pub fn Resume.reaches(self, id: RowId) -> Bool {
  match @reach {
    :waiting(ids) => ids.has(id)
    :all_but(ids) => not ids.has(id)
  }
}

// Whether the fix can still be resumed, on just these rows.
pub spec fn Resume.is_current_in(self, state: State) -> Bool {
  state.can_resume(@fix) and match @reach {
    :waiting(ids) => state.waiting_on(@fix) == some(ids)
    :all_but(ids) => every id: RowId { ids.has(id) == state.was_changed_in_chain(@fix, id) }
  }
}

// Only a rival resume's commit makes this false, since records never change. But a proof can't tell
// which State a preview came from, so a commit reads the reach again.
pub fn Resume.is_current(self, state: State) -> Bool {
  claim result == @is_current_in(state)

  state.can_resume(@fix) and match @reach {
    :waiting(ids) => state.waiting_rows(@fix) == some(ids)
    :all_but(ids) => state.rows_changed_in_chain(@fix) == ids
  }
}
