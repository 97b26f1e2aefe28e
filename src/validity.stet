// What's true of every State that the server can reach. `State.rules` has every change prove it.
part of state

pub spec fn State.is_valid(self) -> Bool {
  @has_unique_keys()
    and @has_sound_rows()
    and @has_sound_records()
    and @records_each_row_once()
    and @has_sound_chains()
}

pub proof fn new_state_is_valid() { claim State {}.is_valid() }

// No two rows of a table have the same value in its primary key or a UNIQUE column, apart from
// NULL.
pub proof fn no_key_is_repeated(state: State, table_name: Name, a: Int, b: Int, column: Size) {
  require state.is_valid(), a != b

  claim if state.stored((table_name, a)) is :live(first)
      and state.stored((table_name, b)) is :live(second) {
    state.schemas.row(table_name) is some(schema)
      and if column < schema.columns.size and schema.columns[column].is_key {
        first[column].value != second[column].value or first[column].value is :null
      }
  }

  if state.stored((table_name, a)).key(table_name, column) is some(key) {
    prove state.holds((table_name, a), key) and not state.holds((table_name, b), key)
  }
}

pub spec fn State.has_unique_keys(self) -> Bool {
  every key: Key {
    every a: RowId {
      every b: RowId {
        if @holds(a, key) and @holds(b, key) { a == b }
      }
    }
  }
}

spec fn State.has_sound_rows(self) -> Bool {
  every id: RowId {
    @stored(id) is :absent or (@could_hold(id, @stored(id)) and @stored(id).has_primary_key())
  }
}

spec fn State.has_sound_records(self) -> Bool {
  every number: FixNumber {
    every position: Int {
      if @recorded(number, position) is some(change) {
        @could_hold(change.id, change.before)
          and @could_hold(change.id, change.after)
          and change.before.has_primary_key()
      }
    }
  }
}

// No two of a fix's changes are to the same row, or to rows that had the same key.
spec fn State.records_each_row_once(self) -> Bool {
  every number: FixNumber {
    every a: Int {
      every b: Int {
        if @recorded(number, a) is some(first)
            and @recorded(number, b) is some(second)
            and (first.id == second.id or any key: Key {
              first.before.holds(first.id.0, key) and second.before.holds(second.id.0, key)
            }) {
          a == b
        }
      }
    }
  }
}

pub spec fn has_each_row_once(changes: [Change]) -> Bool {
  every a in 0..changes.size {
    every b in 0..a { changes[a].id != changes[b].id }
  }
}

// Whether a row's id and all of its marks have been given out, and its cells agree with its
// table on which of them are keys.
pub spec fn State.could_hold(self, id: RowId, version: Version) -> Bool {
  id.1 <= @last_write_number and match version {
    :absent => false
    :live(cells) => @schemas.row(id.0) is some(schema)
      and cells.size == schema.columns.size
      and every at, cell in cells {
        @has_issued(cell.writer) and cell.is_key == schema.columns[at].is_key
      }
    :deleted(number) => @has_issued(:fix(number))
  }
}

pub spec fn State.has_issued(self, writer: Writer) -> Bool {
  match writer {
    :inserted(number) | :edited(number) => number <= @last_write_number
    :fix(number) => @fixes.row(number) is not none
  }
}

// Whether no fix or undo left this mark on a row. An undo can't mistake such a write for its fix's
// own.
pub spec fn State.is_new_mark(self, writer: Writer) -> Bool {
  every number: FixNumber {
    every position: Int {
      if @recorded(number, position) is some(change) { not change.after.has_mark(writer) }
    }
  }
}

// Whether no row has this id, and no fix has changed one that had it.
pub spec fn State.is_new_id(self, id: RowId) -> Bool {
  @stored(id) is :absent and every number: FixNumber {
    every position: Int { @recorded(number, position)?.id != some(id) }
  }
}

// Whether a fix's change starts from a stored row, and has no new marks but the fix's own.
pub spec fn State.could_record(self, number: FixNumber, change: Change) -> Bool {
  @stored(change.id) is not :absent
    and (@could_hold(change.id, change.after)
      or (change.before is :live(cells) and is_marked(cells, change.after, number)))
}

proof fn fix_keeps_valid(before: State, after: State, number: FixNumber, changes: [Change]) {
  require differ_by(before, after, changes), after.last_write_number == before.last_write_number
  require identical(after.schemas, before.schemas), has_each_row_once(changes)
  require every change in changes { change.after.has_primary_key() }
  require if before.has_unique_keys() { after.has_unique_keys() }
  require after.has_record(number, changes), share_other_records(before, after, number)
  require every other: FixNumber {
    other == number or after.fixes.row(other) == before.fixes.row(other)
  }

  claim if before.is_valid() and every change in changes { before.could_record(number, change) } {
    after.has_sound_rows() and after.has_sound_records() and after.records_each_row_once()
  }

  if not (before.is_valid() and every change in changes { before.could_record(number, change) }) {
    return
  }

  prove every id: RowId {
    every version: Version {
      if before.could_hold(id, version) { after.could_hold(id, version) }
    }
  }

  prove every change in changes { after.could_hold(change.id, change.before) }
  prove every change in changes { after.could_hold(change.id, change.after) }
  prove after.has_sound_rows()
  prove every position: Int {
    if after.recorded(number, position) is some(change) {
      0 <= position < changes.size and change == changes[position]
    }
  }
}
