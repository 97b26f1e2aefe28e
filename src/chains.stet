// Why a fix and its chain of resumes never change a row twice. Each link is resumed at most once,
// and neither changes nor leaves waiting a row that was changed further up.
part of state

pub spec fn State.was_changed_by(self, number: FixNumber, id: RowId) -> Bool {
  any position: Int { @recorded(number, position)?.id == some(id) }
}

// This stays true once the row's wait has ended.
pub spec fn State.was_left_by(self, number: FixNumber, id: RowId) -> Bool {
  @leftovers.row(number) is some(left) and left.rows.has(id)
}

// The fix that this one resumes.
pub spec fn State.parent_of(self, number: FixNumber) -> FixNumber? { @fixes.row(number)?.resumes }

// The fix that's this many links further up the chain.
pub spec fn State.ancestor_of(self, number: FixNumber, links: Int) -> FixNumber? {
  ancestor_in(@fixes, number, links)
}

// This only sees the fixes, so that a write to any other table plainly leaves it the same.
spec fn ancestor_in(
  fixes: store.Table<FixNumber, Fix>,
  number: FixNumber,
  links: Int,
) -> FixNumber? {
  if links <= 0 {
    number
  } else {
    fixes.row(try ancestor_in(fixes, number, links - 1))?.resumes
  }
}

// A chain's length has no limit, as a plain Int would.
spec data Links { count: Int }

// Whether this fix, or one further up its chain, changed the row.
pub spec fn State.was_changed_in_chain(self, last: FixNumber, id: RowId) -> Bool {
  any links: Links {
    @ancestor_of(last, links.count) is some(number) and @was_changed_by(number, id)
  }
}

spec fn State.has_sound_chains(self) -> Bool {
  every number: FixNumber {
    (@leftovers.row(number) is none and not @can_resume(number)) or @fixes.row(number) is not none
  }
    and every number: FixNumber {
      every id: RowId {
        not (@was_left_by(number, id) and @was_changed_in_chain(number, id))
      }
    }
    and every number: FixNumber {
      if @parent_of(number) is some(parent) {
        @fixes.row(parent) is not none
          and not @can_resume(parent)
          and every other: FixNumber { other == number or @parent_of(other) != some(parent) }
          and every id: RowId {
            not (@was_changed_by(number, id) and @was_changed_in_chain(parent, id))
          }
      }
    }
}

// Whether a fix with these changes could be the next link after the one that it resumes, if any.
pub spec fn State.could_extend_chain(self, resumes: FixNumber?, changes: [Change]) -> Bool {
  if resumes is some(parent) {
    @can_resume(parent) and every change in changes { not @was_changed_in_chain(parent, change.id) }
  }
}

// Whether this fix ends its chain, and the chain has changed none of these rows.
pub spec fn State.could_leave_waiting(self, number: FixNumber, ids: Set<RowId>) -> Bool {
  @fixes.row(number) is not none
    and every other: FixNumber { @parent_of(other) != some(number) }
    and every id in ids { not @was_changed_in_chain(number, id) }
}

// Whether this new fix ends its chain, and adds no changed rows to it but its own.
pub spec fn State.extends_chain(self, before: State, number: FixNumber) -> Bool {
  every other: FixNumber { @parent_of(other) != some(number) } and every id: RowId {
    if @was_changed_in_chain(number, id) {
      @was_changed_by(number, id)
        or (@parent_of(number) is some(parent) and before.was_changed_in_chain(parent, id))
    }
  }
}

// A chain can be followed from either end.
proof fn parent_has_the_rest(state: State, number: FixNumber, links: Int) {
  claim if links > 0 {
    state.ancestor_of(number, links)
      == if state.parent_of(number) is some(parent) {
        state.ancestor_of(parent, links - 1)
      } else {
        none
      }
  }

  if links > 1 { parent_has_the_rest(state, number, links - 1) }
}

proof fn chain_ends(state: State, number: FixNumber, end: Int, links: Int) {
  claim if state.ancestor_of(number, end) is none and links >= end {
    state.ancestor_of(number, links) is none
  }

  if links > end and links > 0 { chain_ends(state, number, end, links - 1) }
}

// A new fix is no other's ancestor.
proof fn old_chain_is_kept(
  before: State,
  after: State,
  new: FixNumber,
  number: FixNumber,
  links: Int,
) {
  require before.has_sound_chains(), before.fixes.row(new) is none, number != new
  require every other: FixNumber {
    other == new or after.fixes.row(other) == before.fixes.row(other)
  }

  claim after.ancestor_of(number, links) == before.ancestor_of(number, links)
  claim after.ancestor_of(number, links) != some(new)

  if links > 0 { old_chain_is_kept(before, after, new, number, links - 1) }
}

proof fn fix_keeps_chains(before: State, after: State, number: FixNumber, changes: [Change]) {
  require before.fixes.row(number) is none, identical(after.leftovers, before.leftovers)
  require after.has_record(number, changes), share_other_records(before, after, number)
  require every other: FixNumber {
    (other == number or after.fixes.row(other) == before.fixes.row(other))
      and after.can_resume(other)
        == (before.can_resume(other) and after.parent_of(number) != some(other))
  }

  claim if before.has_sound_chains()
      and before.could_extend_chain(after.parent_of(number), changes) {
    after.has_sound_chains() and after.extends_chain(before, number)
  }

  if not (before.has_sound_chains()
      and before.could_extend_chain(after.parent_of(number), changes)) {
    return
  }

  prove every other: FixNumber {
    every links: Links {
      if other != number {
        after.ancestor_of(other, links.count) == before.ancestor_of(other, links.count)
          and after.ancestor_of(other, links.count) != some(number)
      }
    }
  } by {
    if other != number { old_chain_is_kept(before, after, number, other, links.count) }
  }

  prove every other: FixNumber {
    every id: RowId {
      if other != number {
        after.was_changed_in_chain(other, id) == before.was_changed_in_chain(other, id)
      }
    }
  }

  prove every links: Links {
    if links.count > 0 {
      after.ancestor_of(number, links.count)
        == if after.parent_of(number) is some(parent) {
          after.ancestor_of(parent, links.count - 1)
        } else {
          none
        }
    }
  } by {
    parent_has_the_rest(after, number, links.count)
  }
}

// If two fixes both come from `first`, or one of them is `first`, then no row is in both records.
pub proof fn no_row_is_changed_twice(
  state: State,
  first: FixNumber,
  a: FixNumber,
  a_links: Size,
  b: FixNumber,
  b_links: Size,
  id: RowId,
) {
  require state.is_valid(), a != b
  require state.ancestor_of(a, a_links) == some(first), state.ancestor_of(b, b_links) == some(first)
  claim not (state.was_changed_by(a, id) and state.was_changed_by(b, id))

  if a_links == 0 or b_links == 0 {
    // Whichever of them is `first` is in the chain that the other resumed.
    parent_has_the_rest(state, a, a_links)
    parent_has_the_rest(state, b, b_links)  // It could be either.
  } else if state.ancestor_of(a, a_links - 1) is some(second) {
    no_row_is_changed_twice(state, second, a, a_links - 1, b, b_links - 1, id)
  }
}
