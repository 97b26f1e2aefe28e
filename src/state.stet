// The stored data, and the only ways to change it.
part chains, resumable, validity

import server/saved_state
import server/store
import ./packing { pack, Packed }
import ./rejection { Rejection }
import ./rows { Change, FixNumber, is_marked, Key, key_of, RowId, Version, Writer }
import ./schema { Name, Schema }
import ./statements { Statement }
import ./values { Value }

const max_tables = 1_000

pub data RowIndexes { keys: store.Index<Key> }

pub RowIndexes is store.Indexes<RowId, Version> {
  // The store refuses to save two rows with the same key, whatever the rest of the code does.
  fn add_keys(edit self, id: RowId, version: Version) {
    claim every key: Key {
      @keys.has(key) == ((old @keys).has(key) or version.holds(id.0, key))
    }

    for column in 0..version.cells().size {
      invariant every key: Key {
        @keys.has(key) == ((old @keys).has(key) or (key.1 < column and version.holds(id.0, key)))
      }

      if version.key(id.0, column) is some(key) { @keys.add_unique(key) }
    }
  }
}

// A fix that was committed. Its changes are in `State.history`, numbered from 0.
pub data Fix {
  committed_at: Moment,
  row_count: Size,
  undoes: FixNumber?,
  resumes: FixNumber? = none,
  note: Text,
}

pub type State {
  pub readonly schemas: store.Table<Name, Schema> = store.Table(),
  pub readonly rows: store.Table<RowId, Version, store.InMemory, RowIndexes> = store.Table(),
  pub readonly fixes: store.Table<FixNumber, Fix> = store.Table(),
  pub readonly canceled: store.Table<FixNumber, ()> = store.Table(),
  history: store.Table<(FixNumber, Int), Packed, store.OnDisk> = store.Table(),

  // The fixes that can be resumed, each with how many of its rows are waiting, which may be 0.
  resumable: store.Table<FixNumber, Size> = store.Table(),
  leftovers: store.Table<FixNumber, Leftovers, store.OnDisk> = store.Table(),
  statements: store.Table<(FixNumber, Int), Statement, store.OnDisk> = store.Table(),
  last_write_number: Int = 0,
  last_fix_number: Int = 0,
}

pub State is store.Tables { resumable as "waiting_counts" }

pub const database = saved_state.Database<State>.new()

pub State is saved_state.Stored {
  // This runs after every change, and nothing is saved if a rule is broken.
  fn rules(before: State, after: State, edit tx: saved_state.Tx) {
    // Requests and previews refer to columns by their positions.
    schemas_are_fixed = after.schemas.all_old_rows(before.schemas, _ => false)
    kept_schemas = tx.keeps_rule("a table's columns never change", schemas_are_fixed)
    proved require kept_schemas

    history_is_fixed = after.fixes.all_old_rows(before.fixes, _ => false)
      and after.history.all_old_rows(before.history, _ => false)
      and after.leftovers.all_old_rows(before.leftovers, _ => false)
      and after.statements.all_old_rows(before.statements, _ => false)
    kept_history =
      tx.keeps_rule("the record of a fix is never changed or removed", history_is_fixed)
    proved require kept_history

    cancels_are_final = after.canceled.all_old_rows(before.canceled, _ => false)
      and after.canceled.all_changes(before.canceled, (number, _, _) => not after.fixes.has(number))
      and after.fixes.all_changes(before.fixes, (number, _, _) => not after.canceled.has(number))
    kept_cancels = tx.keeps_rule("a canceled fix is never committed", cancels_are_final)
    proved require kept_cancels

    // The index goes by a cell's `is_key`, and can't tell an integer 0 from an empty text.
    rows_fit = after.rows.all_changes(before.rows, (id, _, row) => {
      version = row else return true
      after.schemas.read(id.0, schema => version.fits(schema)) == true
    })

    tx.guard_rule("a row fits its table's columns", rows_fit)

    // Only tests skip this, to break a rule on purpose.
    if not tx.skips_proof {
      proved require if before.is_valid() { after.is_valid() }
    }
  }
}

// ## Tables

pub fn State.create_table(edit self, schema: Schema) {
  claim if (old self).is_valid() { @is_valid() }

  if @schemas.has(schema.name) {
    fail Rejection(:exists, "there's already a table {schema.name}")
  }

  if @schemas.size() >= max_tables { fail Rejection(:limit, "there can be {max_tables} tables") }
  @schemas.insert(schema.name, schema)
}

pub fn State.schema(self, name: Name) -> Schema {
  @schemas.get(name) else fail Rejection(:missing, "there's no table {name}")
}

// ## Reading rows

pub spec fn State.stored(self, id: RowId) -> Version { @rows.row(id) else :absent }

pub fn State.version(self, id: RowId) -> Version {
  claim result == @stored(id)

  @rows.get(id) else :absent
}

pub spec fn State.holds(self, id: RowId, key: Key) -> Bool { @stored(id).holds(id.0, key) }

pub fn State.holder_of(self, key: Key) -> RowId? {
  claim every id: RowId { @holds(id, key) == (result == some(id)) }

  (try @rows.find(it => it.keys, key)).0
}

// Walks a table's live rows, from the first or from after a primary key.
pub fn State.rows_by_primary_key(
  self,
  table_name: Name,
  after: Value?,
) -> store.Iter<RowId, Version, store.InMemory, store.ByIndex<Key>> {
  walk = @rows.all_by(it => it.keys).under((table_name, 0))
  if after is some(value) and key_of(table_name, 0, value) is some(key) { return walk.after(key) }

  walk
}

// ## Writing rows

pub fn State.next_write_number(edit self) -> Int {
  @last_write_number += 1
  @last_write_number
}

// Whether no other row would have the key that this change gives its own.
pub spec fn State.is_free(self, changes: [Change], at: Int, key: Key) -> Bool {
  every other, change in changes { other == at or not change.after.holds(change.id.0, key) }
    and every id: RowId {
      not @holds(id, key) or any change in changes { change.id == id }
    }
}

pub spec fn State.has_room_for(self, changes: [Change]) -> Bool {
  every at, change in changes {
    change.after.has_primary_key() and every key: Key {
      if change.after.holds(change.id.0, key) { @is_free(changes, at, key) }
    }
  }
}

// Whether `seen` has the keys that come before this column of this change, and none of those is
// repeated or kept by another row.
spec fn State.has_checked(self, changes: [Change], done: Int, column: Int, seen: Set<Key>) -> Bool {
  every at, change in changes {
    change.after.has_primary_key() or not comes_before(at, 0, done, column)
  }
    and every key: Key {
      seen.has(key) == any at, change in changes {
        comes_before(at, key.1, done, column) and change.after.holds(change.id.0, key)
      }
    }
    and every key in seen {
      every id: RowId {
        not @holds(id, key) or any change in changes { change.id == id }
      }
    }
    and every at, change in changes {
      every key: Key {
        if comes_before(at, key.1, done, column) and change.after.holds(change.id.0, key) {
          every earlier in changes[..at] { not earlier.after.holds(earlier.id.0, key) }
        }
      }
    }
}

spec fn comes_before(at: Int, column: Int, end: Int, end_column: Int) -> Bool {
  at < end or (at == end and column < end_column)
}

// Fails if these changes would leave a row with no primary key, or two rows with the same key. Only
// the outcome counts, so rows may trade keys.
pub fn State.check_keys(self, changes: [Change]) {
  claim succeeds == @has_room_for(changes)

  changed_ids = Set.of(changes.map(change => change.id))
  var new_keys = Set<Key>()
  for done, change in changes {
    invariant @has_checked(changes, done, 0, new_keys)

    table_name = change.id.0
    for column, cell in change.after.cells() {
      invariant @has_checked(changes, done, column, new_keys)

      if column == 0 and cell.value is :null {
        fail Rejection(:kind, "a primary key can't be NULL")
      }

      key = change.after.key(table_name, column) else continue
      is_kept_by_another = @holder_of(key) is some(holder) and not changed_ids.has(holder)
      if is_kept_by_another or not new_keys.add(key) {
        column_name = @schema(table_name).columns[column].name
        fail Rejection(
          :duplicate,
          "two rows of {table_name} would have {column_name} {cell.value.literal()}",
        )
      }
    }
  }
}

// Whether these changes, and no others, lead from one State's rows to the other's.
pub spec fn differ_by(before: State, after: State, changes: [Change]) -> Bool {
  every change in changes {
    before.stored(change.id) == change.before and after.stored(change.id) == change.after
  }
    and every id: RowId {
      after.stored(id) == before.stored(id) or any change in changes { change.id == id }
    }
}

// Every write to a row goes through here.
pub fn State.apply(edit self, changes: [Change]) {
  claim if succeeds {
    differ_by(old self, self, changes) and has_each_row_once(changes)
  }

  claim succeeds == (old self).has_room_for(changes)
  claim if (old self).has_unique_keys() { @has_unique_keys() }
  claim if fails { identical(self, old self) }

  if Set.of(changes.map(change => change.id)).size < changes.size { panic("a row has two changes") }
  @check_keys(changes)
  for done, change in changes {
    invariant differ_by(old self, self, changes[..done])

    if @version(change.id) != change.before { panic("a change was made from an outdated row") }
    if change.after is :absent {
      @rows.remove(change.id)
    } else {
      @rows.put(change.id, change.after)
    }
  }
}

// ## Fixes

pub fn State.next_fix_number(edit self) -> FixNumber {
  @last_fix_number += 1
  FixNumber(@last_fix_number)
}

fn State.check_not_committed(self, number: FixNumber) {
  if @fixes.has(number) {
    fail Rejection(:committed, "fix {number} was committed earlier")
  }
}

// Whether the number has been neither committed nor canceled, either of which is final.
pub spec fn State.is_undecided(self, number: FixNumber) -> Bool {
  @fixes.row(number) is none and @canceled.row(number) is none
}

pub fn State.check_undecided(self, number: FixNumber) {
  claim succeeds == @is_undecided(number)

  @check_not_committed(number)
  if @canceled.has(number) { fail Rejection(:order, "fix {number} was canceled") }
}

pub fn State.cancel(edit self, number: FixNumber) {
  claim succeeds == (1 <= Int(number) <= @last_fix_number and @fixes.row(number) is none)
  claim if succeeds { @canceled.row(number) is not none }
  claim identical(self, State { ..old self, canceled: @canceled })

  @check_not_committed(number)
  if not 1 <= Int(number) <= @last_fix_number {
    fail Rejection(:missing, "no preview has had the number {number}")
  }

  if not @canceled.has(number) { @canceled.insert(number, ()) }
}

// The change that an undo or SHOW finds at this position in a fix's record.
pub spec fn State.recorded(self, number: FixNumber, position: Int) -> Change? {
  fix = try @fixes.row(number)
  if 0 <= position < fix.row_count { @history.row((number, position))?.unpack() } else { none }
}

// Whether a fix's record has these changes and no others.
pub spec fn State.has_record(self, number: FixNumber, changes: [Change]) -> Bool {
  @fixes.row(number) is some(fix)
    and fix.row_count == changes.size
    and every position, change in changes { @recorded(number, position) == some(change) }
}

// Whether no record differs, apart from that of this fix.
pub spec fn share_other_records(before: State, after: State, number: FixNumber) -> Bool {
  every other: FixNumber {
    other == number or every position: Int {
      after.recorded(other, position) == before.recorded(other, position)
    }
  }
}

// Whether all that was saved about any fix is still there.
pub spec fn keeps_records(before: State, after: State) -> Bool {
  every number: FixNumber {
    is_kept(before.fixes.row(number), after.fixes.row(number))
      and is_kept(before.leftovers.row(number), after.leftovers.row(number))
  }
    and every key: (FixNumber, Int) {
      is_kept(before.history.row(key), after.history.row(key))
        and is_kept(before.statements.row(key), after.statements.row(key))
    }
}

spec fn is_kept<T: Exact>(before: T?, after: T?) -> Bool {
  before is none or identical(after, before)
}

pub fn State.apply_fix(edit self, number: FixNumber, fix: Fix, changes: [Change]) {
  proved require fix.row_count == changes.size
  claim keeps_records(old self, self)
  claim succeeds == (old self).has_room_for(changes)
  claim if succeeds {
    differ_by(old self, self, changes) and @has_record(number, changes)
  }

  claim if succeeds {
    (old self).fixes.row(number) is none and share_other_records(old self, self, number)
  }

  claim every other: FixNumber {
    other == number or @fixes.row(other) == (old self).fixes.row(other)
  }

  claim if fails { identical(self, old self) }
  claim if succeeds { @parent_of(number) == fix.resumes }
  claim if succeeds {
    every other: FixNumber {
      if fix.resumes == some(other) {
        @waiting_on(other) is none
      } else {
        identical(@waiting_on(other), (old self).waiting_on(other))
      }
    }
  }

  claim if (old self).is_valid()
      and (old self).could_extend_chain(fix.resumes, changes)
      and every change in changes { (old self).could_record(number, change) } {
    @is_valid()
  }

  claim if succeeds and (old self).is_valid() {
    not @can_resume(number)
      and if (old self).could_extend_chain(fix.resumes, changes) {
        @extends_chain(old self, number)
      }
  }

  @apply(changes)
  @fixes.insert(number, fix)
  for position, change in changes { @history.insert((number, position), pack(change)) }
  if fix.resumes is some(resumed) { @resumable.remove(resumed) }
  proof fix_keeps_valid(old self, self, number, changes)
  proof fix_keeps_chains(old self, self, number, changes)
}

pub fn State.fix(self, number: FixNumber) -> Fix {
  @fixes.get(number) else fail Rejection(:missing, "there's no fix {number}")
}

pub fn State.change_of(self, number: FixNumber, position: Size) -> Change {
  claim @history.row((number, position))?.unpack() == some(result)

  @history.get((number, position))?.unpack() else panic("a fix is saved with all of its changes")
}

// Returns a fix's changes from position `from` up to, but not including, `to`.
pub fn State.changes_of(self, number: FixNumber, from: Size, to: Size) -> List<Change> {
  claim result.size == max(to - from, 0)
  claim every at, change in result { @history.row((number, from + at))?.unpack() == some(change) }

  var changes = List<Change>()
  for position in from..to { changes.push(@change_of(number, position)) }
  changes
}
