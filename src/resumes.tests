import tasks
import server/scenarios { kill, power_loss, start }
import ./client {
  all_rows, commit_fix, commit_undo, converse, credit, credit_all, fix_number_in, insert_trials,
  listed, preview, send, shift, skipped_rows, upgrade, with_codes, with_rows, with_trials,
  write_all,
}

with scenarios

// Commits the statements as fix 1, with these rows left waiting.
fn commit_all_but(ids: [Int], statements: [Str]) {
  _ = preview("a", statements)
  for id in ids { write_all(["EDIT t {id} SET seen = 1"]) }
  expect send("a", "SKIP STALE").ends_with(" skipped={ids.size}")
  expect send("a", "COMMIT 1").starts_with("OK fix=1 ")
}

// ## Waiting rows, and the plain RESUME

test "a fix's skipped rows are waiting unless they were asked for, and no undo changes that" {
  with_rows(5, () => {
    _ = preview("a", [credit])
    write_all(["EDIT t 1 SET seen = 1", "EDIT t 2 SET seen = 1", "REMOVE t 3"])
    expect send("a", "SKIP FROM t (1)").ends_with(" skipped=1")
    expect send("a", "SKIP STALE").ends_with(" skipped=3")
    expect send("a", "COMMIT 1") == "OK fix=1 rows=2"

    expect send("a", "UNDO 1").starts_with("OK fix=2 ")
    write_all(["EDIT t 4 SET seen = 1"])
    expect send("a", "SKIP STALE").ends_with(" skipped=1")
    expect send("a", "COMMIT 2") == "OK fix=2 rows=1"

    power_loss()
    start([])
    expect listed(1) == `rows=2 waiting=2 note=""`
    expect listed(2) == `rows=1 undoes=1 note=""`
  })
}

test "a fix is finished after a restart, on just the rows that were waiting" {
  with_rows(5, () => {
    _ = preview("a", [credit])
    expect send("a", "SKIP FROM t (1)") == "OK fix=1 pages=1 updated=4 deleted=0 skipped=1"
    write_all(["EDIT t 2 SET seen = 1", "REMOVE t 3", "INSERT INTO t VALUES (6, 7, 0)"])
    converse(
      "a",
      """
        > COMMIT 1
        ERR stale the rows differ from those that were previewed
        > SKIP STALE
        OK fix=1 pages=1 updated=2 deleted=0 skipped=4
        > SKIPPED 1
        asked t 1
        changed t 2
        changed t 3
        new t 6
        OK page=1 pages=1
        > EDIT t 2 SET id = 20
        OK
        > COMMIT 1
        OK fix=1 rows=2
        > INSERT INTO t VALUES (2, 0, 0)
        OK
        """,
    )
    power_loss()
    start([])
    expect listed(1) == `rows=2 waiting=3 note=""`
    converse(
      "b",
      """
        > RESUME 1
        OK fix=2 pages=1 updated=2 deleted=0 skipped=0
        > RESUME 9
        ERR missing no rows of fix 9 are waiting
        > PREVIEW
        ERR order there's no UPDATE or DELETE to preview
        > PAGE 1
        update t 20 n 0 -> 50
        update t 6 n 7 -> 57
        OK page=1 pages=1
        > COMMIT 2
        OK fix=2 rows=2
        > RESUME 1
        ERR missing no rows of fix 1 are waiting
        """,
    )
    expect listed(2) == `rows=2 resumes=1 note=""` and listed(1) == `rows=2 note=""`
    expect all_rows() == "(1, 0, 0) (2, 0, 0) (4, 50, 0) (5, 50, 0) (6, 57, 0) (20, 50, 1)"

    expect commit_undo(2) == "restore t 20 n 50 -> 0\nrestore t 6 n 57 -> 7"
    expect listed(3) == `rows=2 undoes=2 note=""`
    expect send("b", "RESUME 1").starts_with("ERR missing ")
  })
}

test "a row whose new key is still held starts out skipped, and so do those that need its key" {
  with_rows(4, () => {
    _ = preview("a", [shift])
    converse(
      "a",
      """
        > SKIP FROM t (3)
        OK fix=1 pages=1 updated=1 deleted=0 skipped=3
        > COMMIT 1
        OK fix=1 rows=1
        > RESUME 1
        OK fix=2 pages=1 updated=0 deleted=0 skipped=2
        > SKIPPED 1
        key t 1
        key t 2
        OK page=1 pages=1
        > REMOVE t 3
        OK
        > RESUME 1
        OK fix=3 pages=1 updated=2 deleted=0 skipped=0
        > COMMIT 3
        OK fix=3 rows=2
        """,
    )
    expect all_rows() == "(2, 0, 0) (3, 0, 0) (5, 0, 0)"
  })
}

test "a resume that overflows is refused, uses a number and ends the session's preview" {
  with_rows(2, () => {
    _ = preview("a", [credit_all])
    converse(
      "a",
      """
        > EDIT t 2 SET n = 9223372036854775807
        OK
        > SKIP STALE
        OK fix=1 pages=1 updated=1 deleted=0 skipped=1
        > COMMIT 1
        OK fix=1 rows=1
        > RESUME 1
        ERR range a sum overflows in row 2
        > EDIT t 2 SET n = 1
        OK
        > RESUME 1
        OK fix=3 pages=1 updated=1 deleted=0 skipped=0
        > EDIT t 2 SET n = 9223372036854775807
        OK
        > RESUME 1
        ERR range a sum overflows in row 2
        > PAGE 1
        ERR order there's no preview
        """,
    )
  })
}

test "a resume is refused if its own rows would repeat a key, unless another row has that" {
  with_rows(3, () => {
    for id in 1..=3 { write_all(["EDIT t {id} SET n = {10 * id}"]) }
    commit_all_but([2, 3], ["UPDATE t SET id = n"])
    write_all(["EDIT t 3 SET n = 20"])
    expect send("a", "RESUME 1") == "ERR duplicate two rows of t would have id 20"
    write_all(["INSERT INTO t VALUES (20, 0, 0)"])
    expect send("a", "RESUME 1") == "OK fix=3 pages=1 updated=0 deleted=0 skipped=2"
  })
}

test "only a waiting row can newly match a resume" {
  with_rows(3, () => {
    commit_all_but([2, 3], [credit])
    write_all(["EDIT t 3 SET n = 100"])
    expect send("a", "RESUME 1") == "OK fix=2 pages=1 updated=1 deleted=0 skipped=0"
    write_all(["EDIT t 3 SET n = 1", "INSERT INTO t VALUES (4, 0, 0)"])
    expect send("a", "COMMIT 2").starts_with("ERR stale ")
    expect send("a", "SKIP STALE").ends_with(" skipped=1") and skipped_rows("a") == "new t 3"
    expect send("a", "COMMIT 2") == "OK fix=2 rows=1"
  })
}

test "every kind of condition and formula is the same after a restart" {
  with_rows(3, () => {
    write_all(["EDIT t 1 SET n = -1", "EDIT t 2 SET n = -2", "EDIT t 3 SET n = NULL"])
    commit_all_but(
      [2, 3],
      [
        "DELETE FROM t WHERE n IS NULL",
        "UPDATE t SET n = n - -9223372036854775808 WHERE n IS NOT NULL AND id < 3",
        "UPDATE t SET id = 7, seen = id WHERE id IN (2, 9)",
      ],
    )
    power_loss()
    start([])
    expect send("b", "RESUME 1") == "OK fix=2 pages=1 updated=1 deleted=1 skipped=0"
    expect send("b", "COMMIT 2") == "OK fix=2 rows=2"
    expect all_rows() == "(1, 9223372036854775807, 0) (7, 9223372036854775806, 2)"
  })
}

test "a fix that has been undone can be resumed, and then only its resume can" {
  with_codes(() => {
    _ = preview("a", [credit_all])
    write_all(["EDIT t 2 SET n = 7"])
    expect send("a", "COMMIT 1 SKIP STALE") == "OK fix=1 rows=2 skipped=1"
    _ = commit_undo(1)
    expect send("a", "RESUME 1") == "OK fix=3 pages=1 updated=1 deleted=0 skipped=0"
    expect send("a", "COMMIT 3") == "OK fix=3 rows=1"
    expect all_rows() == "(1, 10, 0) (2, 20, 57) (3, 30, 0)"

    _ = commit_undo(3)
    expect send("a", "RESUME 1 ALL") == "ERR missing there's no fix 1 that can be resumed"
    expect send("a", "RESUME 3 ALL") == "OK fix=5 pages=1 updated=0 deleted=0 skipped=0"
  })
}

test "a resume of two tables lists them in its fix's order, after a restart" {
  with_codes(() => {
    write_all(["CREATE TABLE u (tag TEXT KEY)", `INSERT INTO u VALUES ("a")`])
    _ = preview("a", ["DELETE FROM u", credit_all])
    write_all(["EDIT t 3 SET n = 7", `INSERT INTO u VALUES ("b")`])
    expect send("a", "COMMIT 1 SKIP STALE") == "OK fix=1 rows=3 skipped=2"
    kill()
    start([])
    converse(
      "b",
      """
        > RESUME 1
        OK fix=2 pages=1 updated=1 deleted=1 skipped=0
        > PAGE 1
        delete u "b" ("b")
        update t 3 n 7 -> 57
        OK page=1 pages=1
        """,
    )
  })
}

// ## RESUME ALL

test "RESUME ALL catches up after a restart, can be resumed, and is undone by itself" {
  with_trials(() => {
    expect commit_fix([upgrade]) == 1
    insert_trials([4])
    write_all([`INSERT INTO t VALUES (5, "free", 0)`])
    power_loss()
    start([])
    converse(
      "a",
      """
        > RESUME 1
        ERR missing no rows of fix 1 are waiting
        > RESUME 1 ALL
        OK fix=2 pages=1 updated=1 deleted=0 skipped=0
        > PAGE 1
        update t 4 plan "trial" -> "pro"
        update t 4 n 0 -> 50
        OK page=1 pages=1
        > COMMIT 2
        OK fix=2 rows=1
        > RESUME 1 ALL
        ERR missing there's no fix 1 that can be resumed
        > INSERT INTO t VALUES (6, "trial", 0)
        OK
        > RESUME 2 ALL
        OK fix=3 pages=1 updated=1 deleted=0 skipped=0
        > COMMIT 3
        OK fix=3 rows=1
        > UNDO 2
        OK fix=4 pages=1 restore=2 overwritten=0 blocked=0 gone=0 already=0
        > COMMIT 4
        OK fix=4 rows=1
        """,
    )
    expect listed(2) == `rows=1 resumes=1 note=""`
    expect all_rows()
      == `(1, "pro", 50) (2, "pro", 50) (3, "pro", 50) (4, "trial", 0) (5, "free", 0) (6, "pro", 50)`
  })
}

test "RESUME ALL reaches waiting, named and later rows, and ends the wait" {
  with_trials(() => {
    _ = preview("a", [upgrade])
    converse(
      "a",
      """
        > SKIP FROM t (1)
        OK fix=1 pages=1 updated=2 deleted=0 skipped=1
        > EDIT t 2 SET n = 7
        OK
        > SKIP STALE
        OK fix=1 pages=1 updated=1 deleted=0 skipped=2
        > COMMIT 1
        OK fix=1 rows=1
        > INSERT INTO t VALUES (4, "trial", 0)
        OK
        > RESUME 1
        OK fix=2 pages=1 updated=1 deleted=0 skipped=0
        > RESUME 1 ALL
        OK fix=3 pages=1 updated=3 deleted=0 skipped=0
        > COMMIT 3
        OK fix=3 rows=3
        """,
    )
    expect listed(1) == `rows=1 note=""`
    expect all_rows() == `(1, "pro", 50) (2, "pro", 57) (3, "pro", 50) (4, "pro", 50)`
  })
}

test "any row that comes to match makes RESUME ALL stale, and can be left waiting" {
  with_trials(() => {
    expect commit_fix([upgrade]) == 1
    insert_trials([4, 5])
    converse(
      "a",
      """
        > RESUME 1 ALL
        OK fix=2 pages=1 updated=2 deleted=0 skipped=0
        > INSERT INTO t VALUES (6, "trial", 0)
        OK
        > COMMIT 2
        ERR stale the rows differ from those that were previewed
        > EDIT t 5 SET n = 7
        OK
        > SKIP STALE
        OK fix=2 pages=1 updated=1 deleted=0 skipped=2
        > SKIPPED 1
        changed t 5
        new t 6
        OK page=1 pages=1
        > COMMIT 2
        OK fix=2 rows=1
        """,
    )
    expect listed(2) == `rows=1 resumes=1 waiting=2 note=""`
    expect send("a", "RESUME 2").starts_with("OK fix=3 ")
    expect send("a", "COMMIT 3") == "OK fix=3 rows=2"
  })
}

test "a RESUME ALL that's refused uses no number, and leaves the preview" {
  with_trials(() => {
    _ = preview("a", [upgrade])
    converse(
      "a",
      """
        > RESUME 1 ALL
        ERR order commit or discard your statements first
        > COMMIT 1
        OK fix=1 rows=3
        > resume 1 all
        OK fix=2 pages=1 updated=0 deleted=0 skipped=0
        > RESUME 9 ALL
        ERR missing there's no fix 9 that can be resumed
        > RESUME 1 ALL 2
        ERR syntax expected the end of the line at byte 14
        > COMMIT 2
        ERR empty there's nothing to change
        > UNDO 1
        OK fix=3 pages=1 restore=6 overwritten=0 blocked=0 gone=0 already=0
        > COMMIT 3
        OK fix=3 rows=3
        > RESUME 3 ALL
        ERR missing there's no fix 3 that can be resumed
        """,
    )
  })
}

test "RESUME ALL skips a row whose new key is held" {
  with_trials(() => {
    expect commit_fix([`UPDATE t SET plan = "pro", id = id + 10 WHERE plan = "trial"`]) == 1
    insert_trials([1, 4])
    expect send("a", "RESUME 1 ALL") == "OK fix=2 pages=1 updated=1 deleted=0 skipped=1"
    expect skipped_rows("a") == "key t 1"
    expect send("a", "COMMIT 2") == "OK fix=2 rows=1"
    expect listed(2) == `rows=1 resumes=1 waiting=1 note=""`
    expect all_rows()
      == `(1, "trial", 0) (11, "pro", 0) (12, "pro", 0) (13, "pro", 0) (14, "pro", 0)`
  })
}

test "RESUME ALL deletes a new row that has a deleted one's key" {
  with_trials(() => {
    expect commit_fix([`DELETE FROM t WHERE plan = "trial"`]) == 1
    insert_trials([1])
    expect send("a", "RESUME 1 ALL") == "OK fix=2 pages=1 updated=0 deleted=1 skipped=0"
    expect send("a", "COMMIT 2") == "OK fix=2 rows=1"
    expect send("a", "SELECT * FROM t") == "OK rows=0"
  })
}

test "RESUME ALL leaves out every row that its chain has changed, though they still match" {
  with_rows(2, () => {
    commit_all_but([2], [credit])
    expect send("a", "RESUME 1").starts_with("OK fix=2 ")
    expect send("a", "COMMIT 2") == "OK fix=2 rows=1"
    for id in 3..=4 {
      write_all(["INSERT INTO t VALUES ({id}, 0, 0)"])
      expect send("a", "RESUME {id - 1} ALL") == "OK fix={id} pages=1 updated=1 deleted=0 skipped=0"
      expect send("a", "COMMIT {id}") == "OK fix={id} rows=1"
    }

    expect all_rows() == "(1, 50, 0) (2, 50, 1) (3, 50, 0) (4, 50, 0)"
  })
}

test "a row that its fix changed stays out of RESUME ALL, whatever has happened to it since" {
  with_trials(() => {
    expect commit_fix([upgrade]) == 1
    insert_trials([4])
    expect send("a", "RESUME 1 ALL") == "OK fix=2 pages=1 updated=1 deleted=0 skipped=0"
    match each(0..3) {
      0 => write_all([`EDIT t 1 SET plan = "trial"`])
      1 => write_all([`EDIT t 1 SET id = 9, plan = "trial", n = 9223372036854775807`])
      else => _ = commit_undo(1)
    }

    expect send("b", "RESUME 1 ALL").ends_with(" updated=1 deleted=0 skipped=0")
    expect send("a", "SKIP STALE") == "OK fix=2 pages=1 updated=1 deleted=0 skipped=0"
    expect send("a", "COMMIT 2") == "OK fix=2 rows=1"
  })
}

test "a row that's left out of RESUME ALL keeps its key" {
  with_rows(2, () => {
    expect commit_fix([shift]) == 1
    write_all(["INSERT INTO t VALUES (0, 0, 0), (1, 0, 0), (7, 0, 0)"])
    expect send("a", "RESUME 1 ALL") == "OK fix=2 pages=1 updated=1 deleted=0 skipped=2"
    expect skipped_rows("a") == "key t 0, key t 1"
  })
}

test "RESUME ALL covers a row that only another chain has changed" {
  with_rows(1, () => {
    expect commit_fix([credit]) == 1
    write_all(["INSERT INTO t VALUES (2, 0, 0)"])
    expect commit_fix(["UPDATE t SET seen = 1"]) == 2
    expect send("a", "RESUME 1 ALL") == "OK fix=3 pages=1 updated=1 deleted=0 skipped=0"
    expect send("a", "COMMIT 3") == "OK fix=3 rows=1"
    _ = commit_undo(3)
    expect all_rows() == "(1, 50, 1) (2, 0, 1)"
  })
}

// ## Rivals, races and failures, for both forms

fn resume_request(fix: Int, form: Form) -> Text {
  if form is :all { "RESUME {fix} ALL" } else { "RESUME {fix}" }
}

// Starts a server on which fix 1 has credited row 1, but not rows 2 and 3. For a plain resume those
// are waiting, and for RESUME ALL they came later.
fn with_unfinished_credit(form: Form, scenario: fn()) {
  with_rows(if form is :plain { 3 } else { 1 }, () => {
    match form {
      :plain => commit_all_but([2, 3], [credit])
      :all => {
        expect commit_fix([credit]) == 1
        write_all(["INSERT INTO t VALUES (2, 0, 1), (3, 0, 1)"])
      }
    }

    scenario()
  })
}

// Edits row 3, and skips it in a's preview. It will only be waiting if the next resume needs that.
fn leave_row_3_for(form: Form) {
  write_all(["EDIT t 3 SET seen = 2"])
  request = if form is :plain { "SKIP STALE" } else { "SKIP FROM t (3)" }
  expect send("a", request).ends_with(" skipped=1")
}

fn expect_stale(connection: Str, number: Int) {
  for request in [Text("SKIP STALE"), "COMMIT {number}"] {
    expect send(connection, request).starts_with("ERR stale ")
  }
}

// Resumes the fix and commits what it can. Returns the new fix's number if that worked.
fn try_to_finish(connection: Str, fix: Int, form: Form) -> Int? {
  reply = send(connection, resume_request(fix, form))
  if reply.starts_with("ERR missing ") { return none }
  number = fix_number_in(reply)
  for request in [Text("SKIP STALE"), "COMMIT {number}"] {
    status = send(connection, request)
    if status.starts_with("ERR stale ") { return none }
    expect status.starts_with("OK fix={number} ")
  }

  number
}

test "once one resume is committed, its rival is stale, and has to resume the winner" {
  (form, waiting) = each((Form.plain, " waiting=1"), (Form.all, ""))
  with_unfinished_credit(form, () => {
    expect send("a", resume_request(1, form)).starts_with("OK fix=2 ")
    expect send("b", resume_request(1, form)).starts_with("OK fix=3 ")
    leave_row_3_for(form)
    expect send("a", "COMMIT 2") == "OK fix=2 rows=1"
    expect_stale("b", 3)

    expect listed(2) == "rows=1 resumes=1{waiting} note=\"\""
    expect send("b", resume_request(2, form)).starts_with("OK fix=4 ")
    expect send("b", "COMMIT 4") == "OK fix=4 rows=1"
    expect all_rows() == "(1, 50, 0) (2, 50, 1) (3, 50, 2)"
  })
}

test "a rival of either form is stale even if an undo has left its rows as it previewed them" {
  (winner, loser) = (each(Form.plain, Form.all), each(Form.plain, Form.all))
  with_rows(2, () => {
    commit_all_but([2], [credit])
    expect send("a", resume_request(1, winner)).starts_with("OK fix=2 ")
    expect send("b", resume_request(1, loser)).starts_with("OK fix=3 ")
    expect send("a", "COMMIT 2") == "OK fix=2 rows=1"
    _ = commit_undo(2)
    expect_stale("b", 3)
  })
}

// Has a session resume fix 1 in each of these forms, all at once and beside the write. Returns the
// number of the one that succeeds.
fn race_to_resume(forms: [Form], write: Str) -> Int {
  numbers = simulate(only: [], () => tasks.map_index(forms.size + 1, at => if at < forms.size {
    try_to_finish("client-{at}", 1, forms[at])
  } else {
    write_all([write])
    none
  }))

  winners = numbers.filter_map(number => number)
  expect winners.size == 1
  winners[0]
}

test "of three plain resumes beside an edit, one succeeds, and each row is credited once" {
  with_unfinished_credit(:plain, () => {
    winner = race_to_resume([:plain, :plain, :plain], "EDIT t 3 SET seen = 2")
    _ = try_to_finish("a", winner, :plain)
    expect all_rows() == "(1, 50, 0) (2, 50, 1) (3, 50, 2)"
  })
}

test "of three resumes of both forms beside an insert, one succeeds, and each row is credited once" {
  with_unfinished_credit(:plain, () => {
    winner = race_to_resume([:all, :plain, :all], "INSERT INTO t VALUES (4, 0, 0)")
    write_all(["INSERT INTO t VALUES (5, 0, 0)"])
    expect try_to_finish("a", winner, :all) is not none
    expect all_rows() == "(1, 50, 0) (2, 50, 1) (3, 50, 1) (4, 50, 0) (5, 50, 0)"
  })
}

test "whatever fails, a fix is saved together with its waiting rows" {
  with_rows(2, () => {
    _ = preview("a", [credit])
    write_all(["EDIT t 2 SET seen = 1"])
    expect send("a", "SKIP STALE").ends_with(" skipped=1")
    reply = simulate(() => send("a", "COMMIT 1"))

    if try_to_finish("b", 1, :plain) is none {
      expect not reply.starts_with("OK") and all_rows() == "(1, 0, 0) (2, 0, 1)"
    } else {
      expect not reply.starts_with("ERR unavailable") and all_rows() == "(1, 50, 0) (2, 50, 1)"
    }
  })
}

test "whatever fails during a resume, just one fix can be resumed, and each row is credited once" {
  (form, later_row) = each((Form.plain, "(4, 0, 0)"), (Form.all, "(4, 50, 0)"))
  with_unfinished_credit(form, () => {
    expect send("a", resume_request(1, form)).starts_with("OK fix=2 ")
    leave_row_3_for(form)
    reply = simulate(() => send("a", "COMMIT 2"))

    expect send("b", "INSERT INTO t VALUES (4, 0, 0)") == "OK"
    was_lost = try_to_finish("b", 1, form) is not none
    expect was_lost == (try_to_finish("b", 2, form) is none)
    expect not reply.starts_with(if was_lost { "OK" } else { "ERR unavailable" })
    expect all_rows() == "(1, 50, 0) (2, 50, 1) (3, 50, 2) {later_row}"
  })
}
