import server/scenarios { write_bytes }
import ./client {
  all_rows, commit_fix, converse, credit, preview, send, shift, skipped_rows, with_rows, write_all,
}

with scenarios

test "changed and new rows are skipped, and keep the names that they had then" {
  with_rows(5, () => {
    preview("a", credit)
    expect send("a", "SKIP FROM t (1)") == "OK fix=1 pages=1 updated=4 deleted=0 skipped=1"
    write_all(["EDIT t 2 SET id = 20", "REMOVE t 3", "INSERT INTO t VALUES (6, 7, 0)"])
    expect send("a", "SKIP STALE") == "OK fix=1 pages=1 updated=2 deleted=0 skipped=4"
    write_all(["EDIT t 6 SET id = 60"])
    expect skipped_rows("a") == "asked t 1, changed t 2, changed t 3, new t 6"
    expect write_bytes("a", "SKIP STALE\nCOMMIT 1\n", 10s).bytes()
      == "OK fix=1 pages=1 updated=2 deleted=0 skipped=4\nOK fix=1 rows=2\n"
    expect all_rows() == "(1, 0, 0) (4, 50, 0) (5, 50, 0) (20, 0, 0) (60, 7, 0)"
  })
}

test "a row whose new key has been taken is skipped" {
  with_rows(3, () => {
    preview("a", "UPDATE t SET id = id + 10 WHERE n = 0")
    write_all(["INSERT INTO t VALUES (12, 9, 0)"])
    expect send("a", "COMMIT 1").starts_with("ERR duplicate ")
    expect send("a", "SKIP STALE").ends_with(" skipped=1")
    expect skipped_rows("a") == "key t 2"
    expect send("a", "COMMIT 1") == "OK fix=1 rows=2"
    expect all_rows() == "(2, 0, 0) (11, 0, 0) (12, 9, 0) (13, 0, 0)"
  })
}

test "a changed row is only in the way if it still has the key" {
  (interference, skipped, written) = each(
    ("EDIT t 3 SET seen = 1", "key t 1, key t 2, changed t 3", 1),
    ("EDIT t 3 SET id = 30", "changed t 3", 3),
    ("REMOVE t 3", "changed t 3", 3),
  )
  with_rows(4, () => {
    preview("a", shift)
    write_all([interference])
    expect send("a", "SKIP STALE").starts_with("OK ")
    expect skipped_rows("a") == skipped
    expect send("a", "COMMIT 1") == "OK fix=1 rows={written}"
  })
}

test "rows that the fix would fail on are skipped like any others" {
  with_rows(2, () => {
    preview("a", "UPDATE t SET n = n + 50")
    write_all([
      "EDIT t 2 SET n = 9223372036854775807",
      "INSERT INTO t VALUES (3, 9223372036854775807, 0)",
    ])
    expect send("a", "SKIP STALE").ends_with(" updated=1 deleted=0 skipped=2")
    expect send("a", "COMMIT 1") == "OK fix=1 rows=1"
  })
}

test "an undo skips a changed row and those that need its key, and can be finished by another" {
  with_rows(4, () => {
    _ = commit_fix([shift])
    converse(
      "a",
      """
        > UNDO 1
        OK fix=2 pages=1 restore=4 overwritten=0 blocked=0 gone=0 already=0
        > EDIT t 4 SET seen = 1
        OK
        > SKIP STALE
        OK fix=2 pages=1 restore=2 overwritten=0 blocked=0 gone=0 already=0 skipped=2
        > SKIPPED 1
        changed t 4
        key t 5
        OK page=1 pages=1
        > COMMIT 2
        OK fix=2 rows=2
        > RESUME 2
        ERR missing no rows of fix 2 are waiting
        > UNDO 1
        OK fix=3 pages=1 restore=2 overwritten=0 blocked=0 gone=0 already=2
        > SKIP FROM t (5)
        OK fix=3 pages=1 restore=1 overwritten=0 blocked=0 gone=0 already=2 skipped=1
        > COMMIT 3
        OK fix=3 rows=1
        """,
    )
    expect all_rows() == "(1, 0, 0) (2, 0, 0) (3, 0, 1) (5, 0, 0)"
  })
}

test "an undo's row that's no longer blocked is skipped, and isn't restored unseen" {
  with_rows(3, () => {
    _ = commit_fix(["DELETE FROM t"])
    write_all(["INSERT INTO t VALUES (1, 9, 0)"])
    expect send("a", "UNDO 1").contains(" restore=2 overwritten=0 blocked=1 ")
    write_all(["EDIT t 1 SET id = 2"])
    expect send("a", "SKIP STALE").ends_with(" skipped=2")
    expect skipped_rows("a") == "key t 1, key t 2"
    expect send("a", "COMMIT 2") == "OK fix=2 rows=1"
    expect all_rows() == "(2, 9, 0) (3, 0, 0)"
  })
}
