// Carries out one client's requests. A write gets its reply only once it's on disk.
import server/marks
import server/rules
import server/store
import ./edits
import ./pages
import ./previews { Preview }
import ./protocol { IfStale }
import ./queries
import ./rejection { Rejection }
import ./resumes { Form }
import ./rows { FixNumber }
import ./skips { Skip }
import ./spans { Span }
import ./state { database, State }
import ./statements { Statement }

const max_statements = 100

// The fix that this client is preparing. It holds no lock, and ends with the connection.
pub type Session { statements: List<Statement> = [], preview: Preview? = none }

pub fn Session.new() -> Session { Session {} }

// Returns the reply, whose last line begins with OK.
pub fn Session.respond(edit self, line: [u8]) -> Text {
  match protocol.parse(line, database.state()) {
    :create_table(schema) => write(state => state.create_table(schema))
    :list_tables => queries.list_tables(database.state())
    :insert(table_name, new_rows) => write(state => edits.insert(edit state, table_name, new_rows))
    :edit_row(row_name, assignments) =>
      write(state => edits.edit_row(edit state, row_name, assignments))
    :remove_row(row_name) => write(state => edits.remove_row(edit state, row_name))
    :select(selection) => read(state => queries.select(state, selection))
    :add_statement(statement) => @add_statement(statement)
    :preview => @preview_fix()
    :undo(undone) => @preview_undo(undone)
    :resume(fix, form) => @preview_resume(fix, form)
    :page(page) => pages.of_preview(database.state(), @preview else fail no_preview(), page)
    :skip_from(table_name, names) =>
      @skip((preview, _) => skips.by_name(preview.entries(), table_name, names))
    :skip_stale => @skip((preview, state) => preview.stale_rows(state))
    :skipped(page) => pages.of_skipped(@preview else fail no_preview(), page)
    :commit(number, if_stale, note) => @commit(number, if_stale, note)
    :cancel(number) => cancel(number)
    :discard => {
      self = Session()
      "OK"
    }
    :list_fixes(before) => queries.list_fixes(database.state(), before)
    :show(number, page) => read(state => pages.of_fix(state, number, page))
  }
}

fn Session.add_statement(edit self, take statement: Statement) -> Text {
  if @statements.size == max_statements {
    fail Rejection(:limit, "a fix can have {max_statements} statements")
  }

  @statements.push(statement)
  @preview = none
  "OK statements={@statements.size}"
}

// ## Previewing

fn Session.preview_fix(edit self) -> Text {
  if @statements.is_empty() {
    fail Rejection(:order, "there's no UPDATE or DELETE to preview")
  }

  renew(edit @preview, number => read(state => previews.of_fix(state, @statements, number)))
}

fn Session.preview_undo(edit self, undone: Span) -> Text {
  @check_no_statements()
  _ = undone.positions(database.state())  // A mistyped request shouldn't use up a number.
  renew(edit @preview, number => read(state => previews.of_undo(state, undone, number)))
}

fn Session.preview_resume(edit self, fix: FixNumber, form: Form) -> Text {
  @check_no_statements()

  // Another resume may be committed while the number is being saved. So this one is worked out from
  // the moment at which its fix could be resumed, and is then just stale.
  snapshot = database.state()
  resumes.check_possible(snapshot, fix, form)
  renew(edit @preview, number => {
    store.read_state(snapshot, state => previews.of_resume(state, fix, form, number))
  })
}

fn Session.check_no_statements(self) {
  if not @statements.is_empty() {
    fail Rejection(:order, "commit or discard your statements first")
  }
}

// Replaces a session's preview with one that has a new number, and returns its summary. The old one
// ends even if the new one is refused.
fn renew<E>(edit current: Preview?, work_out: fn(FixNumber) -> Preview fails E) -> Text {
  current = none
  preview = work_out(reserve_fix_number())
  is_resume = preview.resumes() is not none
  reply = if is_resume { pages.summary_with_skips(preview) } else { pages.summary(preview) }
  current = preview
  reply
}

// The number is saved before a client sees it, so it never names two previews, even after a crash.
fn reserve_fix_number() -> FixNumber {
  database.change(rules.no_caller(), (state, _) => state.next_fix_number())
}

fn no_preview() -> Rejection { Rejection(:order, "there's no preview") }

fn Session.skip(
  edit self,
  choose: pure fn(Preview, State) -> List<Skip> fails Rejection allowing marks.Rows,
) -> Text {
  edit preview = @preview else fail no_preview()
  chosen = read(state => choose(preview, state))

  // allow(slow-guard): it's one lookup for each chosen row, which is less than choosing it took.
  preview.skip(chosen)
  pages.summary_with_skips(preview)
}

// ## Committing and canceling

fn Session.commit(edit self, number: FixNumber, if_stale: IfStale, note: Str) -> Text {
  // The checks and the writes are one change, so no other client's write can come between them.
  receipt = database.change(rules.no_caller(), (state, tx) => {
    // This comes first, so that a client that has lost its session still learns the outcome.
    state.check_undecided(number)
    preview = @preview_numbered(number)
    match if_stale {
      :refuse => preview.commit(edit state, tx.now, note)
      :skip => preview.without_stale_rows(state).commit(edit state, tx.now, note)
    }
  })

  self = Session()
  reply = "OK fix={number} rows={receipt.row_count}"
  if if_stale is :skip { "{reply} skipped={receipt.skipped_count}" } else { reply }
}

fn Session.preview_numbered(self, number: FixNumber) -> read Preview {
  if @preview is some(preview) and preview.number == number { return preview }
  fail Rejection(:order, "this session has no preview {number}")
}

// This is a change even if it's repeated, so it waits for any commit or cancel that's being saved.
fn cancel(number: FixNumber) -> Text {
  database.change(rules.no_caller(), (state, tx) => {
    tx.allow_when_full()  // A commit that ran out of room is a likely reason to ask.
    state.cancel(number)
  })

  "OK"
}

// ## Reaching the store

// Runs `query` on the State at one moment, while other clients carry on.
fn read<T: Copy + Owned>(query: pure fn(State) -> T fails Rejection allowing marks.Rows) -> T {
  store.read_state(database.state(), state => query(state))
}

// Runs `change` on a draft of the State, which is discarded if it fails.
fn write(change: pure fn(edit State) fails Rejection uses nothing) -> Text {
  database.change(rules.no_caller(), (state, _) => change(edit state))
  "OK"
}
