// Helpers for tests that run the real main on a simulated network, disk and clock.
import server/scenarios { write_bytes_until }
import ./main

pub fn with_server(scenario: fn()) {
  scenarios.run(main.main, settings: ["--port", "8090"], scenario)
}

// Sends a request on the named connection, which stays open. Returns the reply, which is empty if
// there wasn't one.
pub fn send(connection: Str, request: Str) -> Text {
  reply = write_bytes_until(connection, "{request}\n", 10s, reply => is_whole(reply.bytes()))
  text = reply.bytes().utf8_lossy()

  // A person reads replies in a terminal, whatever the rows hold.
  for char in text.chars { expect char == '\n' or not char.is_unsafe_to_print() }
  text.trim_end()
}

fn is_whole(reply: [u8]) -> Bool {
  lines = reply.strip_suffix("\n") else return false
  last = lines.split('\n').last() else return false
  last.starts_with("OK") or last.starts_with("ERR")
}

// Plays a conversation, in which each request begins with "> " and is followed by its exact reply.
pub fn converse(connection: Str, transcript: Str) {
  for exchange in transcript.trim_prefix("> ").split_text("\n> ") {
    (request, reply) = exchange.cut('\n')
    expect (request, send(connection, request)) == (request, reply else "")
  }
}

// ## Reading

// Returns t's rows on one line.
pub fn all_rows() -> Text {
  send("reader", "SELECT * FROM t").cut_last('\n').0.replace("\n", " ")
}

// Returns the first page of skipped rows on one line.
pub fn skipped_rows(connection: Str) -> Text {
  send(connection, "SKIPPED 1").cut_last('\n').0.replace("\n", ", ")
}

// Returns a fix's line in FIXES, from after its time.
pub fn listed(number: Int) -> Text {
  reply = send("reader", "FIXES BEFORE {number + 1}")
  expect reply.starts_with("fix={number} ")
  reply.cut('\n').0.cut_text("Z ").1 else panic("no time in {reply}")
}

// ## Writing

pub fn write_all(requests: [Str]) {
  for request in requests { expect (request, send("app", request)) == (request, "OK") }
}

// Submits the statements as the connection's fix, and previews it. Returns the summary.
pub fn preview(connection: Str, statements: [Str]) -> Text {
  for at, statement in statements {
    expect send(connection, statement) == "OK statements={at + 1}"
  }

  summary = send(connection, "PREVIEW")
  expect summary.starts_with("OK fix=")
  summary
}

// Previews the statements as one fix, and commits it. Returns its number.
pub fn commit_fix(statements: [Str]) -> Int {
  number = fix_number_in(preview("fixer", statements))
  expect send("fixer", "COMMIT {number}").starts_with("OK fix={number} ")
  number
}

pub fn fix_number_in(reply: Str) -> Int {
  reply.strip_prefix("OK fix=")?.cut(' ').0.to_int() else panic("no fix number in {reply}")
}

// Previews the undo of a fix, commits it and returns the lines of its first page.
pub fn commit_undo(undone: Int) -> Text {
  number = fix_number_in(send("fixer", "UNDO {undone}"))
  page = send("fixer", "PAGE 1")
  expect send("fixer", "COMMIT {number}").starts_with("OK fix={number} ")
  page.cut_last('\n').0
}

// ## Sample tables, and fixes for them

// Starts a server with a table of three users.
pub fn with_users(scenario: fn()) {
  with_server(() => {
    converse(
      "setup",
      """
        > CREATE TABLE users (id INT KEY, email TEXT UNIQUE, plan TEXT, credit INT)
        OK
        > INSERT INTO users VALUES (1, "ann@x", "free", 10), (2, "bo@x", "free", 20), (3, "cy@x", "pro", NULL)
        OK
        """,
    )
    scenario()
  })
}

// Starts a server with a table t, whose rows have ids from 1 up. The sample fixes don't read
// `seen`, so an edit to it makes a row stale but leaves it matching.
pub fn with_rows(count: Size, scenario: fn()) {
  with_server(() => {
    rows = List.filled_by(count, at => "({at + 1}, 0, 0)").join(", ")
    write_all(["CREATE TABLE t (id INT KEY, n INT, seen INT)", "INSERT INTO t VALUES {rows}"])
    scenario()
  })
}

// A row still matches this after one credit, so a row that's credited twice shows as 100.
pub const credit = "UPDATE t SET n = n + 50 WHERE n < 100"

// This matches even a row on which it would overflow.
pub const credit_all = "UPDATE t SET n = n + 50"

// Each row takes the next one's key, so a row that's left out holds up all of those before it.
pub const shift = "UPDATE t SET id = id + 1 WHERE n = 0"

// Starts a server with a table t, whose rows 1 to 3 have the unique codes 10, 20 and 30.
pub fn with_codes(scenario: fn()) {
  with_server(() => {
    write_all([
      "CREATE TABLE t (id INT KEY, code INT UNIQUE, n INT)",
      "INSERT INTO t VALUES (1, 10, 0), (2, 20, 0), (3, 30, 0)",
    ])
    scenario()
  })
}

pub fn insert_trials(ids: [Int]) {
  write_all(["INSERT INTO t VALUES {ids.map(id => "({id}, \"trial\", 0)").join(", ")}"])
}

// Starts a server with a table t, whose rows 1 to 3 are on trial.
pub fn with_trials(scenario: fn()) {
  with_server(() => {
    write_all(["CREATE TABLE t (id INT KEY, plan TEXT, n INT)"])
    insert_trials([1, 2, 3])
    scenario()
  })
}

// This is for `with_trials`. Unlike with `credit`, a row no longer matches once it has been
// changed.
pub const upgrade = `UPDATE t SET plan = "pro", n = n + 50 WHERE plan = "trial"`
