// What's true of every State that the server can reach. `State.rules` has every change prove it.
part of state

pub spec fn State.is_valid(self) -> Bool { @has_sound_rows() and @has_sound_records() }

pub proof fn new_state_is_valid() { claim State {}.is_valid() }

spec fn State.has_sound_rows(self) -> Bool {
  every id: RowId { @stored(id) is :absent or @could_hold(id, @stored(id)) }
}

spec fn State.has_sound_records(self) -> Bool {
  every number: FixNumber {
    every position: Int {
      if @recorded(number, position) is some(change) {
        @could_hold(change.id, change.before) and @could_hold(change.id, change.after)
      }
    }
  }
}

// Whether a row's id and all of its marks have been given out.
pub spec fn State.could_hold(self, id: RowId, version: Version) -> Bool {
  id.1 <= @last_write_number and match version {
    :absent => false
    :live(cells) => every cell in cells { @has_issued(cell.writer) }
    :deleted(number) => @has_issued(:fix(number))
  }
}

pub spec fn State.has_issued(self, writer: Writer) -> Bool {
  match writer {
    :inserted(number) | :edited(number) => number <= @last_write_number
    :fix(number) => @fixes.row(number) is not none
  }
}

// Whether no fix left this mark on a row. An undo can't mistake such a write for its fix's own.
pub spec fn State.is_new_mark(self, writer: Writer) -> Bool {
  every number: FixNumber {
    every position: Int {
      if @recorded(number, position) is some(change) { not change.after.has_mark(writer) }
    }
  }
}

// Whether no row has this id, and no fix has changed one that had it.
pub spec fn State.is_new_id(self, id: RowId) -> Bool {
  @stored(id) is :absent and every number: FixNumber {
    every position: Int { @recorded(number, position)?.id != some(id) }
  }
}

// Whether a fix's change starts from a stored row, and has no new marks but the fix's own.
pub spec fn State.could_record(self, number: FixNumber, change: Change) -> Bool {
  @stored(change.id) is not :absent
    and (@could_hold(change.id, change.after)
      or is_marked(change.before.cells(), change.after, number))
}

proof fn fix_keeps_valid(before: State, after: State, number: FixNumber, changes: [Change]) {
  require differ_by(before, after, changes), after.last_write_number == before.last_write_number
  require after.has_record(number, changes), share_other_records(before, after, number)
  require every other: FixNumber {
    other == number or after.fixes.row(other) == before.fixes.row(other)
  }

  claim if before.is_valid() and every change in changes { before.could_record(number, change) } {
    after.is_valid()
  }

  if not (before.is_valid() and every change in changes { before.could_record(number, change) }) {
    return
  }

  prove every writer: Writer {
    if before.has_issued(writer) { after.has_issued(writer) }
  }

  prove every id: RowId {
    every version: Version {
      if before.could_hold(id, version) { after.could_hold(id, version) }
    }
  }

  prove every change in changes { after.could_hold(change.id, change.before) }
  prove every change in changes { after.could_hold(change.id, change.after) }
  prove after.has_sound_rows()
  prove every position: Int {
    if after.recorded(number, position) is some(change) {
      0 <= position < changes.size and change == changes[position]
    }
  }
}
