import tasks
import server/scenarios { set_disk_fault, write_bytes }
import ./client {
  all_rows, commit_fix, converse, credit, credit_all, insert_trials, listed, preview, send, shift,
  skipped_rows, upgrade, with_codes, with_rows, with_trials, write_all,
}

with scenarios

test "changed and new rows are skipped, and keep the names that they had then" {
  with_rows(5, () => {
    _ = preview("a", [credit])
    expect send("a", "SKIP FROM t (1)") == "OK fix=1 pages=1 updated=4 deleted=0 skipped=1"
    write_all(["EDIT t 2 SET id = 20", "REMOVE t 3", "INSERT INTO t VALUES (6, 7, 0)"])
    expect send("a", "SKIP STALE") == "OK fix=1 pages=1 updated=2 deleted=0 skipped=4"
    write_all(["EDIT t 6 SET id = 60"])
    expect skipped_rows("a") == "asked t 1, changed t 2, changed t 3, new t 6"
    expect write_bytes("a", "SKIP STALE\nCOMMIT 1\n", 10s).bytes()
      == "OK fix=1 pages=1 updated=2 deleted=0 skipped=4\nOK fix=1 rows=2\n"
    expect all_rows() == "(1, 0, 0) (4, 50, 0) (5, 50, 0) (20, 0, 0) (60, 7, 0)"
  })
}

test "a row whose new key has been taken is skipped" {
  with_rows(3, () => {
    _ = preview("a", ["UPDATE t SET id = id + 10 WHERE n = 0"])
    write_all(["INSERT INTO t VALUES (12, 9, 0)"])
    expect send("a", "COMMIT 1").starts_with("ERR duplicate ")
    expect send("a", "SKIP STALE").ends_with(" skipped=1")
    expect skipped_rows("a") == "key t 2"
    expect send("a", "COMMIT 1") == "OK fix=1 rows=2"
    expect all_rows() == "(2, 0, 0) (11, 0, 0) (12, 9, 0) (13, 0, 0)"
  })
}

test "a changed row is only in the way if it still has the key" {
  (interference, skipped, written) = each(
    ("EDIT t 3 SET seen = 1", "key t 1, key t 2, changed t 3", 1),
    ("EDIT t 3 SET id = 30", "changed t 3", 3),
    ("REMOVE t 3", "changed t 3", 3),
  )
  with_rows(4, () => {
    _ = preview("a", [shift])
    write_all([interference])
    expect send("a", "SKIP STALE").starts_with("OK ")
    expect skipped_rows("a") == skipped
    expect send("a", "COMMIT 1") == "OK fix=1 rows={written}"
  })
}

test "rows that the fix would fail on are skipped like any others" {
  with_rows(2, () => {
    _ = preview("a", [credit_all])
    write_all([
      "EDIT t 2 SET n = 9223372036854775807",
      "INSERT INTO t VALUES (3, 9223372036854775807, 0)",
    ])
    expect send("a", "SKIP STALE").ends_with(" updated=1 deleted=0 skipped=2")
    expect send("a", "COMMIT 1") == "OK fix=1 rows=1"
  })
}

test "an undo skips a changed row and those that need its key, and can be finished by another" {
  with_rows(4, () => {
    _ = commit_fix([shift])
    converse(
      "a",
      """
        > UNDO 1
        OK fix=2 pages=1 restore=4 overwritten=0 blocked=0 gone=0 already=0
        > EDIT t 4 SET seen = 1
        OK
        > SKIP STALE
        OK fix=2 pages=1 restore=2 overwritten=0 blocked=0 gone=0 already=0 skipped=2
        > SKIPPED 1
        changed t 4
        key t 5
        OK page=1 pages=1
        > COMMIT 2
        OK fix=2 rows=2
        > RESUME 2
        ERR missing no rows of fix 2 are waiting
        > UNDO 1
        OK fix=3 pages=1 restore=2 overwritten=0 blocked=0 gone=0 already=2
        > SKIP FROM t (5)
        OK fix=3 pages=1 restore=1 overwritten=0 blocked=0 gone=0 already=2 skipped=1
        > COMMIT 3
        OK fix=3 rows=1
        """,
    )
    expect all_rows() == "(1, 0, 0) (2, 0, 0) (3, 0, 1) (5, 0, 0)"
  })
}

test "an undo's row that's no longer blocked is skipped, and isn't restored unseen" {
  with_rows(3, () => {
    _ = commit_fix(["DELETE FROM t"])
    write_all(["INSERT INTO t VALUES (1, 9, 0)"])
    expect send("a", "UNDO 1").contains(" restore=2 overwritten=0 blocked=1 ")
    write_all(["EDIT t 1 SET id = 2"])
    expect send("a", "SKIP STALE").ends_with(" skipped=2")
    expect skipped_rows("a") == "key t 1, key t 2"
    expect send("a", "COMMIT 2") == "OK fix=2 rows=1"
    expect all_rows() == "(2, 9, 0) (3, 0, 0)"
  })
}

// ## COMMIT fix SKIP STALE

test "one request skips and commits, for a fix, a resume and an undo" {
  with_trials(() => {
    _ = preview("a", [upgrade])
    expect send("a", "SKIP FROM t (1)").ends_with(" skipped=1")
    write_all(["EDIT t 2 SET n = 7"])
    insert_trials([4])
    converse(
      "a",
      """
        > COMMIT 1
        ERR stale the rows differ from those that were previewed
        > COMMIT 1 SKIP
        ERR syntax expected STALE at byte 14
        > COMMIT 1 NOTE "x" SKIP STALE
        ERR syntax expected the end of the line at byte 19
        > COMMIT 1 SKIP STALE NOTE "x"
        OK fix=1 rows=1 skipped=3
        > COMMIT 1 SKIP STALE NOTE "x"
        ERR committed fix 1 was committed earlier
        """,
    )
    expect listed(1) == `rows=1 waiting=2 note="x"`

    expect send("a", "RESUME 1").starts_with("OK fix=2 ")
    expect send("a", "commit 2 skip stale") == "OK fix=2 rows=2 skipped=0"
    expect send("a", "UNDO 2").starts_with("OK fix=3 ")
    write_all(["EDIT t 4 SET n = 9"])
    expect send("a", "COMMIT 3 SKIP STALE") == "OK fix=3 rows=1 skipped=1"
    expect all_rows() == `(1, "trial", 0) (2, "trial", 7) (3, "pro", 50) (4, "pro", 9)`
  })
}

test "it skips the rows that a key is handed on to, and a resume finishes them" {
  with_codes(() => {
    _ = preview("a", ["UPDATE t SET code = code + 10 WHERE n = 0"])
    write_all(["INSERT INTO t VALUES (4, 40, 9)"])
    expect send("a", "COMMIT 1 SKIP STALE") == "ERR empty there's nothing to change"
    write_all(["REMOVE t 4", "EDIT t 2 SET n = 0"])
    converse(
      "a",
      """
        > COMMIT 1 SKIP STALE
        OK fix=1 rows=1 skipped=2
        > RESUME 1
        OK fix=2 pages=1 updated=2 deleted=0 skipped=0
        > COMMIT 2
        OK fix=2 rows=2
        """,
    )
    expect all_rows() == "(1, 20, 0) (2, 30, 0) (3, 40, 0)"
  })
}

test "if the commit is refused, nothing has been skipped" {
  with_trials(() => {
    _ = preview("a", [upgrade])
    page = send("a", "PAGE 1")
    for id in 1..=3 { write_all(["EDIT t {id} SET n = 7"]) }
    expect send("a", "COMMIT 9 SKIP STALE") == "ERR order this session has no preview 9"
    expect send("a", "COMMIT 1 SKIP STALE") == "ERR empty there's nothing to change"
    expect send("a", "PAGE 1") == page and page.lines().size == 7
    expect send("a", "SKIPPED 1") == "OK page=1 pages=1"
  })
}

test "if the commit can't be saved, nothing has been skipped" {
  with_trials(() => {
    _ = preview("a", [upgrade])
    write_all(["EDIT t 1 SET n = 7"])
    set_disk_fault(:full)
    expect send("a", "COMMIT 1 SKIP STALE") == "ERR unavailable nothing was saved"
    expect send("a", "SKIPPED 1") == "OK page=1 pages=1"
    set_disk_fault(:ok)
    expect send("a", "COMMIT 1 SKIP STALE") == "OK fix=1 rows=2 skipped=1"
  })
}

test "it's stale once a rival resume is committed, unless its number is refused first" {
  with_trials(() => {
    _ = commit_fix([upgrade])
    insert_trials([4])
    expect send("a", "RESUME 1 ALL").starts_with("OK fix=2 ")
    expect send("b", "RESUME 1 ALL").starts_with("OK fix=3 ")
    expect send("b", "COMMIT 3") == "OK fix=3 rows=1"
    expect send("a", "COMMIT 2 SKIP STALE")
      == "ERR stale another resume of that fix has been committed"
    expect send("b", "CANCEL 2") == "OK"
    expect send("a", "COMMIT 2 SKIP STALE") == "ERR order fix 2 was canceled"
    expect all_rows().ends_with(`(4, "pro", 50)`)
  })
}

test "it goes through beside an edit and an insert, and keeps both" {
  with_trials(() => {
    _ = preview("client-0", [upgrade])
    requests: List<Text> = [
      "COMMIT 1 SKIP STALE",
      "EDIT t 1 SET n = n + 7",
      `INSERT INTO t VALUES (4, "trial", 0)`,
    ]
    replies = simulate(only: [], () => tasks.map_index(3, i => send("client-{i}", requests[i])))
    expect replies[0].starts_with("OK fix=1 ") and replies[1..] == ["OK", "OK"]

    first = if replies[0].contains(" rows=3 ") { `(1, "pro", 57)` } else { `(1, "trial", 7)` }
    expect all_rows() == first + ` (2, "pro", 50) (3, "pro", 50) (4, "trial", 0)`
  })
}

test "whatever fails, it saves its changes and its waiting rows, or neither" {
  with_trials(() => {
    _ = preview("a", [upgrade])
    write_all(["EDIT t 1 SET n = 7"])
    reply = simulate(() => send("a", "COMMIT 1 SKIP STALE"))
    if send("b", "CANCEL 1") == "OK" {
      expect not reply.starts_with("OK") and send("b", "FIXES") == "OK fixes=0"
      expect all_rows() == `(1, "trial", 7) (2, "trial", 0) (3, "trial", 0)`
    } else {
      expect listed(1) == `rows=2 waiting=1 note=""`
      expect all_rows() == `(1, "trial", 7) (2, "pro", 50) (3, "pro", 50)`
    }
  })
}
