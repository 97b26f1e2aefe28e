// What's saved so that a fix can be resumed: its statements, and the rows that it left waiting.
part of state

// The statements themselves are in `State.statements`, numbered from 0, since together they may be
// too large for one row of the store.
data Leftovers { rows: Set<RowId>, statement_count: Size }

// A fix can be resumed, even with no rows waiting, until one of its resumes is committed. An undo
// can't be, and nor can a fix in older data that left no rows waiting.
pub fn State.can_resume(self, number: FixNumber) -> Bool {
  claim result == (@resumable.row(number) is not none)

  @resumable.has(number)
}

// Saves what it takes to resume a fix that has just been applied.
pub fn State.make_resumable(
  edit self,
  number: FixNumber,
  statements: [Statement],
  waiting: Set<RowId>,
) {
  claim keeps_records(old self, self)
  claim every other: FixNumber {
    identical(
      @waiting_on(other),
      if other == number { some(waiting) } else { (old self).waiting_on(other) },
    )
  }

  claim if (old self).is_valid() and (old self).could_leave_waiting(number, waiting) { @is_valid() }

  @resumable.insert(number, waiting.size)
  @leftovers.insert(number, Leftovers { rows: waiting, statement_count: statements.size })
  for position, statement in statements { @statements.insert((number, position), statement) }
}

// No rows wait for a fix that can't be resumed.
pub fn State.waiting_count(self, number: FixNumber) -> Size { @resumable.get(number) else 0 }

// This is none if the fix can't be resumed.
pub spec fn State.waiting_on(self, number: FixNumber) -> Set<RowId>? {
  if @can_resume(number) { @leftovers.row(number)?.rows } else { none }
}

pub fn State.waiting_rows(self, number: FixNumber) -> Set<RowId>? {
  claim result == @waiting_on(number)

  if @can_resume(number) { @leftovers_of(number).rows } else { none }
}

// These are only saved for a fix that was made resumable.
pub fn State.statements_of(self, number: FixNumber) -> List<Statement> {
  List.filled_by(@leftovers_of(number).statement_count, position => {
    @statements.get((number, position)) else panic("leftovers are saved with their statements")
  })
}

// Returns the rows that were changed by this fix, by the one that it resumes, and so on. It holds
// one change at a time, since a chain may have any amount of text.
pub fn State.rows_changed_in_chain(self, last: FixNumber) -> Set<RowId> {
  claim every id: RowId { result.has(id) == @was_changed_in_chain(last, id) }

  var ids = Set<RowId>(), link: FixNumber? = last
  spec var done = 0
  while link is some(number) {
    invariant done >= 0 and link == @ancestor_of(last, done)
    invariant every id: RowId {
      ids.has(id) == any links: Links {
        0 <= links.count < done
          and @ancestor_of(last, links.count) is some(later)
          and @was_changed_by(later, id)
      }
    }

    fix = @fixes.get(number) else panic("only a committed fix is resumed")
    spec earlier = ids
    for position in 0..fix.row_count {
      invariant every id: RowId {
        ids.has(id)
          == (earlier.has(id) or any at in 0..position { @recorded(number, at)?.id == some(id) })
      }

      ids.add(@change_of(number, position).id)
    }

    link = fix.resumes
    spec done += 1
  }

  prove every links: Links {
    links.count < done or @ancestor_of(last, links.count) is none
  } by {
    chain_ends(self, last, done, links.count)
  }

  ids
}

fn State.leftovers_of(self, number: FixNumber) -> Leftovers {
  @leftovers.get(number) else panic("a fix is saved with its leftovers")
}
