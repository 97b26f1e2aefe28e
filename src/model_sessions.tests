// A model of sessions, on top of src/model.tests. `Expected` sends requests to the real server,
// and checks its replies against what the model says. src/session.tests drives it.
import random
import server/scenarios { close, power_loss, start }
import ./client { listed, send }
import ./model { Change, has_same_part, Model, Table }
import ./model_pages { change_lines, Holder, holders, label, named_in_undo, undo_lines }
import ./requests { random_write, request_for }

with scenarios

pub type Work =
  | fix(statements: List<model.Statement>, resumes: Resume?)
  | undo(of: Int, pages: (Int, Int)?)

pub data Resume { fix: Int, is_all: Bool }

// What some work would do now. `lines` has each row's part of the pages, and `rows` and `obstacles`
// are what mustn't change between its preview and its commit. `named` has each row's position in
// the model, and the version of it that the pages name.
pub data Plan {
  outcome: Model,
  changes: List<Change>,
  lines: List<List<Text>>,
  counts: Text,
  rows: List<model.Row>,
  named: Map<Size, model.Row>,
  obstacles: List<List<Holder>> = [],
}

pub data Skipped { reason: Text, named: model.Row }

// `basis` has the rows as they were previewed, and `homes` has the tables in the pages' order.
pub data Pending {
  number: Int,
  work: Work,
  plan: Plan,
  basis: Model,
  homes: List<Table>,
  skipped: Map<Size, Skipped> = Map(),
}

// `rows` are waiting, and `done` were changed by this fix or by those that led to it.
pub data Unfinished { statements: List<model.Statement>, rows: List<Size>, done: List<Size> }

// What the server should have. Previews are kept under their connections' names.
pub data Expected {
  model: Model = Model {},
  fixes: Map<Int, List<Change>> = Map(),
  left: Map<Int, Unfinished> = Map(),
  resumed: Set<Int> = Set(),
  canceled: Set<Int> = Set(),
  last_number: Int = 0,
  previews: Map<Text, Pending> = Map(),
}

// ## Previews

fn Expected.covers(self, resume: Resume, at: Size) -> Bool {
  left = @left[resume.fix]
  if resume.is_all { not left.done.has(at) } else { left.rows.has(at) }
}

fn Expected.plan(self, now: Model, work: Work, number: Int, skipped: [Size]) -> Plan {
  var outcome = copy now
  match work {
    :fix(statements, resumes) => {
      var changes = List<Change>()
      for change in outcome.run(:fix(number), statements) {
        if skipped.has(change.at) or (resumes is some(resume) and not @covers(resume, change.at)) {
          outcome.rows[change.at] = change.before
        } else {
          changes.push(change)
        }
      }

      deleted = changes.count(change => not change.after.exists())
      Plan {
        outcome,
        changes,
        lines: changes.map(change_lines),
        counts: "updated={changes.size - deleted} deleted={deleted}",
        rows: changes.map(change => change.before),
        named: Map.of(changes, change => (change.at, change.before)),
      }
    }
    :undo(undone, pages) => {
      (first, last) = pages else (1, 1000)
      fix = @fixes[undone].first_items(last * 50)[(first - 1) * 50..]
        .filter(change => not skipped.has(change.at))
      (changes, _, _) = outcome.undo(fix)
      lines = fix.map(change => undo_lines(change, now, outcome))
      counts = ["restore", "overwritten", "blocked", "gone", "already"].map(verdict => {
        "{verdict}={lines.sum(row => row.count(line => line.starts_with(verdict)))}"
      })

      obstacles = fix.map(
        change => change.parts()
          .filter(part => has_same_part(outcome.rows[change.at], change.after, part))
          .filter(part => part is none or outcome.rows[change.at].exists())
          .flat_map(part => holders(change, part, now, outcome))
      )
      rows = fix.map(change => now.rows[change.at])
      named = Map.of(fix, change => (change.at, named_in_undo(change, now)))
      Plan { outcome, changes, lines, counts: counts.join(" "), rows, named, obstacles }
    }
  }
}

fn page_count(lines: [List<Text>]) -> Int { max((lines.size + 49) / 50, 1) }

// `request` only needs a page's number.
fn expect_pages(connection: Str, request: Str, lines: [List<Text>]) {
  count = page_count(lines)
  for page in 1..=count {
    shown = lines[(page - 1) * 50..].first_items(50).flat_map(row => row)
    expect send(connection, "{request} {page}")
      == (shown + ["OK page={page} pages={count}"]).join("\n")
  }

  expect send(connection, "{request} {count + 1}").starts_with("ERR missing ")
}

// A request that breaks two rules may be refused for either.
fn expect_refusal(reply: Str, codes: [Text]) {
  expect codes.any(code => reply.starts_with("ERR {code} "))
}

pub fn Expected.preview(edit self, connection: Str, work: Work) {
  _ = @previews.swap_remove(connection)
  expect send(connection, "DISCARD") == "OK"
  if work is :fix(statements, none) {
    for at, statement in statements {
      expect send(connection, request_for(statement)) == "OK statements={at + 1}"
    }
  }

  reply = send(connection, match work {
    :fix(_, none) => "PREVIEW"
    :fix(_, some(resume)) => "RESUME {resume.fix}{if resume.is_all { " ALL" } else { "" }}"
    :undo(undone, none) => "UNDO {undone}"
    :undo(undone, some((first, last))) => "UNDO {undone} PAGES {first} TO {last}"
  })

  has_no_rows =
    work is :fix(_, some(resume)) and not resume.is_all and @left[resume.fix].rows.is_empty()
  if @is_overtaken(work) or has_no_rows { return expect_refusal(reply, ["missing"]) }

  @last_number += 1
  plan = @plan(@model, work, @last_number, [])
  homes = match work {
    :fix(statements, _) => statements.map(statement => statement.target)
    :undo(_, _) => plan.rows.map(row => row.home)
  }

  var pending = Pending { number: @last_number, work, plan, basis: @model, homes }
  is_resume = work is :fix(_, some(_))
  if is_resume { @skip_for_keys(edit pending) }
  codes = pending.plan.outcome.violations()
  if not codes.is_empty() { return expect_refusal(reply, codes) }

  if is_resume {
    pending.expect_skips(connection, reply)
  } else {
    expect reply == pending.summary()
  }

  @previews[connection] = pending
}

fn Expected.is_overtaken(self, work: Work) -> Bool {
  work is :fix(_, some(resume)) and @resumed.has(resume.fix)
}

fn Pending.summary(self) -> Text {
  "OK fix={@number} pages={page_count(@plan.lines)} {@plan.counts}"
}

fn Pending.expect_skips(self, connection: Str, reply: Str) {
  expect reply == "{@summary()} skipped={@skipped.size}"
  var lines = List<List<Text>>()
  for at in @skipped.keys().sorted_by(it => (@homes.find(@skipped[it].named.home) else -1, it)) {
    lines.push(["{@skipped[at].reason} {label(@skipped[at].named)}"])
  }

  expect_pages(connection, "SKIPPED", lines)
}

// ## Skips

// Works the preview out again and again, until no row has an obstacle that wasn't shown.
fn Expected.skip_for_keys(self, edit pending: Pending) {
  shown = copy pending.plan
  loop {
    plan = @plan(pending.basis, pending.work, pending.number, pending.skipped.keys())
    count = pending.skipped.size
    for position, at in plan.named.keys() {
      was = shown.named.position(at) else panic("skipping only takes rows away")
      is_hindered = if pending.work is :undo(_, _) {
        plan.obstacles[position] != shown.obstacles[was]
      } else {
        any other, row in pending.basis.rows {
          not plan.named.has(other) and row.shares_key(plan.outcome.rows[at])
        }
      }

      if is_hindered {
        pending.skipped[at] = Skipped { reason: "key", named: shown.named[at] }
      } else {
        expect plan.lines[position] == shown.lines[was]
      }
    }

    pending.plan = plan
    if pending.skipped.size == count { return }
  }
}

pub fn Expected.skip_one(edit self, edit rng: random.Rng, connection: Str) {
  var pending = copy @previews[connection]
  candidates = pending.plan.named.values()
  chosen = rng.choice(candidates) else return
  reply = send(connection, "SKIP FROM {chosen.home.name} ({chosen.value(0).literal()})")
  for at, named in pending.plan.named {
    if label(named) == label(chosen) { pending.skipped[at] = Skipped { reason: "asked", named } }
  }

  @skip_for_keys(edit pending)
  pending.expect_skips(connection, reply)
  @previews[connection] = pending
}

fn Expected.without_stale_rows(self, previewed: Pending) -> Pending {
  var pending = copy previewed
  for at, named in @plan(@model, pending.work, pending.number, pending.skipped.keys()).named {
    if not pending.plan.named.has(at) { pending.skipped[at] = Skipped { reason: "new", named } }
  }

  for at, named in pending.plan.named {
    if @model.rows[at] != pending.basis.rows[at] {
      pending.skipped[at] = Skipped { reason: "changed", named }
    }
  }

  pending.basis = @model
  @skip_for_keys(edit pending)
  pending
}

pub fn Expected.skip_stale(edit self, connection: Str) {
  reply = send(connection, "SKIP STALE")
  if @is_overtaken(@previews[connection].work) { return expect_refusal(reply, ["stale"]) }

  pending = @without_stale_rows(@previews[connection])
  pending.expect_skips(connection, reply)

  // It skips enough for a commit, and nothing if there was no need to.
  expect @refusals(pending).all(code => code == "empty")
  if @refusals(@previews[connection]).is_empty() {
    expect pending.skipped == @previews[connection].skipped
  }

  @previews[connection] = pending
}

// ## Commits and cancels

// Returns the codes that a commit may be refused with.
fn Expected.refusals(self, pending: Pending) -> List<Text> {
  if @is_overtaken(pending.work) { return ["stale"] }
  plan = pending.plan
  fresh = @plan(@model, pending.work, pending.number, pending.skipped.keys())
  if fresh.rows != plan.rows or fresh.obstacles != plan.obstacles { return ["stale"] }
  if plan.changes.is_empty() { ["empty"] } else { fresh.outcome.violations() }
}

pub fn Expected.commit(edit self, connection: Str) {
  pending = @previews.swap_remove(connection) else return
  Pending { number, plan, .. } = pending

  // Whatever has been written since, the pages are still those of the preview.
  expect_pages(connection, "PAGE", plan.lines)
  reply = send(connection, "COMMIT {number}")
  if @canceled.has(number) { return expect_refusal(reply, ["order"]) }
  codes = @refusals(pending)
  if not codes.is_empty() { return expect_refusal(reply, codes) }
  expect reply == "OK fix={number} rows={plan.changes.size}"
  @save(pending)
}

// A refusal leaves the preview as it was, so the session goes on with it.
pub fn Expected.commit_skipping_stale(edit self, connection: Str) {
  shown = @previews[connection]
  reply = send(connection, "COMMIT {shown.number} SKIP STALE")
  if @canceled.has(shown.number) { return expect_refusal(reply, ["order"]) }
  if @is_overtaken(shown.work) { return expect_refusal(reply, ["stale"]) }

  rest = @without_stale_rows(shown)
  if rest.plan.changes.is_empty() {
    expect_refusal(reply, ["empty"])
    return expect_pages(connection, "PAGE", shown.plan.lines)
  }

  expect rest.plan.changes.all(change => shown.plan.changes.has(change))
  expect reply == "OK fix={rest.number} rows={rest.plan.changes.size} skipped={rest.skipped.size}"
  _ = @previews.swap_remove(connection)
  @save(rest)
}

fn Expected.save(edit self, pending: Pending) {
  Pending { number, work, plan, skipped, .. } = pending
  for change in plan.changes { @model.rows[change.at] = change.after }
  @fixes[number] = plan.changes
  if work is :fix(statements, resumes) {
    rows = skipped.keys().filter(at => skipped[at].reason != "asked")
    var done = plan.changes.map(change => change.at)
    if resumes is some(resume) {
      @resumed.add(resume.fix)
      done.extend(@left[resume.fix].done)
    }

    expect Set.of(done).size == done.size
    @left[number] = Unfinished { statements, rows, done }
  }
}

pub fn Expected.cancel(edit self, number: Int) {
  reply = send("app", "CANCEL {number}")
  if @fixes.has(number) { return expect_refusal(reply, ["committed"]) }
  if not 1 <= number <= @last_number { return expect_refusal(reply, ["missing"]) }
  expect reply == "OK"
  @canceled.add(number)
}

// ## Rows, records and restarts

pub fn Expected.write(edit self, edit rng: random.Rng, step: Int) {
  (request, codes) = random_write(edit rng, edit @model, step)
  reply = send("app", request)
  if codes.is_empty() { expect reply == "OK" } else { expect_refusal(reply, codes) }
}

// Adds rows that no random request matches, to put the ones before and after them on different
// pages. Returns a statement that matches them.
pub fn Expected.pad(edit self, home: Table, step: Int) -> model.Statement {
  mark: model.Value = if home is :t { :int(99) } else { :text("padding") }
  var rows = List<Text>()
  for id in step * 100..step * 100 + 35 {
    values: List<model.Value> = match home {
      :t => [:int(id), :null, mark]
      :u => [:text("{id}"), :null, mark, :null]
    }

    @model.insert(:insert(step), home, values)
    rows.push(model.tuple_of(values))
  }

  expect send("app", "INSERT INTO {home.name} VALUES {rows.join(", ")}") == "OK"
  setting = model.Setting { column: 2, formula: :field(2) }
  model.Statement { target: home, tested: 2, choices: [mark], settings: [setting] }
}

pub fn Expected.check_rows(self) {
  for home in Table.all {
    var shown = List<Text>(), after = ""
    loop {
      var lines = send("app", "SELECT * FROM {home.name}{after}").lines().map(line => Text(line))
      has_more = lines.pop() == "OK rows=100 more"
      shown.append(lines)
      if not has_more { break }
      after = " AFTER {shown[shown.size - 1][1..].cut(',').0}"
    }

    expect shown == @model.listing(home)
  }
}

fn Expected.with_rows_left(self) -> List<Int> {
  @left.keys().filter(fix => not @left[fix].rows.is_empty())
}

// Picks a recent fix. Unless `may_be_all`, it's one that left rows waiting, and the resume is
// plain.
pub fn Expected.random_resume(self, edit rng: random.Rng, may_be_all: Bool) -> Resume? {
  fixes = if may_be_all { @left.keys() } else { @with_rows_left() }
  Resume { fix: try rng.choice(fixes.last_items(2)), is_all: may_be_all and rng.below(4) > 0 }
}

pub fn Expected.check_records(self) {
  for number, changes in @fixes {
    expect_pages("app", "SHOW {number} PAGE", changes.map(change_lines))
    if @with_rows_left().has(number) and not @resumed.has(number) {
      expect listed(number).contains(" waiting={@left[number].rows.size} ")
    } else {
      expect not listed(number).contains("waiting")
    }
  }
}

pub fn Expected.restart(edit self) {
  names = ["app", "engineer-0", "engineer-1"]
  for name in names { _ = send(name, "TABLES") }  // Only an open one can be closed.
  power_loss()
  for name in names { close(name) }
  start([])
  @previews.clear()
}

pub fn create_tables() {
  for home in Table.all {
    expect send("app", "CREATE TABLE {home.name} {home.definition}") == "OK"
  }
}
