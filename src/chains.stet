// Why a fix and its chain of resumes never change a row twice. Each link is resumed at most once,
// and only hands on rows that it was given and didn't change.
part of state

pub spec fn State.was_changed_by(self, number: FixNumber, id: RowId) -> Bool {
  any position: Int { @recorded(number, position)?.id == some(id) }
}

// This stays true once the row's wait has ended.
pub spec fn State.was_left_by(self, number: FixNumber, id: RowId) -> Bool {
  @leftovers.row(number) is some(left) and left.rows.has(id)
}

// The fix that this one resumes.
pub spec fn State.parent_of(self, number: FixNumber) -> FixNumber? { @fixes.row(number)?.resumes }

spec fn State.has_sound_chains(self) -> Bool {
  every number: FixNumber {
    @leftovers.row(number) is none or @fixes.row(number) is not none
  }
    and every number: FixNumber {
      every id: RowId {
        not (@was_left_by(number, id) and @was_changed_by(number, id))
      }
    }
    and every number: FixNumber {
      if @parent_of(number) is some(parent) {
        @leftovers.row(parent) is not none
          and @waiting_counts.row(parent) is none
          and every other: FixNumber { other == number or @parent_of(other) != some(parent) }
          and every id: RowId {
            if @was_changed_by(number, id) or @was_left_by(number, id) { @was_left_by(parent, id) }
          }
      }
    }
}

pub spec fn State.could_resume(self, resumes: FixNumber?, changes: [Change]) -> Bool {
  if resumes is some(parent) {
    @waiting_on(parent) is not none and every change in changes { @was_left_by(parent, change.id) }
  }
}

pub spec fn State.could_leave(self, number: FixNumber, ids: Set<RowId>) -> Bool {
  @fixes.row(number) is not none and every id in ids {
    not @was_changed_by(number, id)
      and if @parent_of(number) is some(parent) { @was_left_by(parent, id) }
  }
}

proof fn fix_keeps_chains(before: State, after: State, number: FixNumber, changes: [Change]) {
  require before.fixes.row(number) is none, identical(after.leftovers, before.leftovers)
  require after.has_record(number, changes), share_other_records(before, after, number)
  require every other: FixNumber {
    (other == number or after.fixes.row(other) == before.fixes.row(other))
      and after.waiting_counts.row(other)
        == if after.parent_of(number) == some(other) {
          none
        } else {
          before.waiting_counts.row(other)
        }
  }

  claim if before.has_sound_chains() and before.could_resume(after.parent_of(number), changes) {
    after.has_sound_chains()
  }
}

// The fix that's this many links further up the chain.
pub spec fn State.ancestor_of(self, number: FixNumber, links: Size) -> FixNumber? {
  if links == 0 { number } else { @parent_of(try @ancestor_of(number, links - 1)) }
}

// Whether this fix, or one further up its chain, changed the row.
pub spec fn State.was_changed_in_chain(self, last: FixNumber, id: RowId) -> Bool {
  any links: Size {
    @ancestor_of(last, links) is some(number) and @was_changed_by(number, id)
  }
}

// If two fixes both come from `first`, or one of them is `first`, then no row is in both records.
pub proof fn no_row_is_changed_twice(
  state: State,
  first: FixNumber,
  a: FixNumber,
  a_links: Size,
  b: FixNumber,
  b_links: Size,
  id: RowId,
) {
  require state.is_valid(), a != b
  require state.ancestor_of(a, a_links) == some(first), state.ancestor_of(b, b_links) == some(first)
  claim not (state.was_changed_by(a, id) and state.was_changed_by(b, id))

  if a_links == 0 or b_links == 0 {
    // Whichever of them is `first` left the row, if the other changed it.
    ancestors_left_it(state, a, a_links, id)
    ancestors_left_it(state, b, b_links, id)  // It could be either.
  } else if state.ancestor_of(a, a_links - 1) is some(second) {
    no_row_is_changed_twice(state, second, a, a_links - 1, b, b_links - 1, id)
  }
}

proof fn ancestors_left_it(state: State, number: FixNumber, links: Size, id: RowId) {
  require state.has_sound_chains()
  claim if links > 0
      and state.was_changed_by(number, id)
      and state.ancestor_of(number, links) is some(ancestor) {
    state.was_left_by(ancestor, id)
  }

  if links > 0 { ancestors_left_it(state, number, links - 1, id) }
}
