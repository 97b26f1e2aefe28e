import server/scenarios
import ./client {
  all_rows, commit_fix, converse, credit, credit_all, preview, send, shift, skipped_rows, with_rows,
  with_users, write_all,
}

with scenarios

test "a skipped row isn't written, and nothing that happens to it makes the commit stale" {
  interference = each(
    "EDIT t 2 SET seen = 1",
    "EDIT t 2 SET id = 20",
    "EDIT t 2 SET n = 9223372036854775807",
    "REMOVE t 2",
  )
  with_rows(3, () => {
    _ = preview("a", [credit_all])
    expect send("a", "SKIP FROM t (2)") == "OK fix=1 pages=1 updated=2 deleted=0 skipped=1"
    write_all([interference])
    converse(
      "a",
      """
        > SKIPPED 1
        asked t 2
        OK page=1 pages=1
        > COMMIT 1
        OK fix=1 rows=2
        > SELECT * FROM t WHERE n = 50
        (1, 50, 0)
        (3, 50, 0)
        OK rows=2
        """,
    )
  })
}

test "a new row with a skipped row's key isn't skipped" {
  with_rows(2, () => {
    _ = preview("a", [credit])
    write_all(["EDIT t 2 SET id = 20", "INSERT INTO t VALUES (2, 0, 0)"])
    expect send("a", "SKIP FROM t (20)") == "ERR missing the preview has no row t 20"
    expect send("a", "SKIP FROM t (2)").ends_with(" skipped=1")
    expect send("a", "COMMIT 1").starts_with("ERR stale ")
    write_all(["REMOVE t 2"])
    expect send("a", "COMMIT 1") == "OK fix=1 rows=1"
    expect all_rows() == "(1, 50, 0) (20, 0, 0)"
  })
}

test "a refused skip changes nothing, and skips end with their preview" {
  with_rows(3, () => {
    for request in ["SKIP FROM t (1)", "SKIP STALE", "SKIPPED 1"] {
      expect send("a", request) == "ERR order there's no preview"
    }

    _ = preview("a", [credit])
    converse(
      "a",
      """
        > SKIP FROM t (1, 9)
        ERR missing the preview has no row t 9
        > SKIP FROM t ("1")
        ERR kind id is INT
        > SKIP FROM t (NULL)
        ERR kind id can't be compared with NULL
        > SKIP FROM t 1
        ERR syntax expected ( at byte 13
        > SKIPPED 1
        OK page=1 pages=1
        > RESUME 1
        ERR order commit or discard your statements first
        > SKIP
        ERR syntax expected FROM or STALE at byte 5
        > SKIP STALE
        OK fix=1 pages=1 updated=3 deleted=0 skipped=0
        > EDIT t 3 SET seen = 1
        OK
        > SKIP FROM t (1, 1)
        OK fix=1 pages=1 updated=2 deleted=0 skipped=1
        > SKIP FROM t (1)
        ERR missing the preview has no row t 1
        > COMMIT 1
        ERR stale the rows differ from those that were previewed
        > SKIP FROM t (2, 3)
        OK fix=1 pages=1 updated=0 deleted=0 skipped=3
        > COMMIT 1
        ERR empty there's nothing to change
        > PREVIEW
        OK fix=2 pages=1 updated=3 deleted=0
        > SKIPPED 1
        OK page=1 pages=1
        """,
    )
  })
}

test "the pages close up, and skipped rows are paged in the preview's order" {
  with_rows(101, () => {
    write_all(["CREATE TABLE u (id INT KEY)", "INSERT INTO u VALUES (2), (1)"])
    _ = preview("a", ["DELETE FROM u", credit])
    keys = List.filled_by(51, at => "{51 - at}").join(", ")
    expect send("a", "SKIP FROM t ({keys})") == "OK fix=1 pages=2 updated=50 deleted=2 skipped=51"
    expect send("a", "SKIP FROM u (1, 2)") == "OK fix=1 pages=1 updated=50 deleted=0 skipped=53"
    expect send("a", "PAGE 1").starts_with("update t 52 n 0 -> 50\n")
    expect send("a", "SKIPPED 1").starts_with("asked u 2\nasked u 1\nasked t 1\n")
    expect send("a", "SKIPPED 2") == "asked t 49\nasked t 50\nasked t 51\nOK page=2 pages=2"
    for page in [0, 3] {
      expect send("a", "SKIPPED {page}") == "ERR missing the pages go from 1 to 2"
    }
  })
}

test "every row that an undo names by a key is skipped" {
  with_rows(3, () => {
    _ = commit_fix(["DELETE FROM t WHERE id = 1", credit])
    write_all(["EDIT t 2 SET id = 1"])
    converse(
      "a",
      """
        > UNDO 1
        OK fix=2 pages=1 restore=2 overwritten=0 blocked=1 gone=0 already=0
        > SKIP FROM t (1)
        OK fix=2 pages=1 restore=1 overwritten=0 blocked=0 gone=0 already=0 skipped=2
        > EDIT t 1 SET id = 7
        OK
        > SKIPPED 1
        asked t 1
        asked t 1
        OK page=1 pages=1
        > COMMIT 2
        OK fix=2 rows=1
        """,
    )
    expect all_rows() == "(3, 0, 0) (7, 50, 0)"
  })
}

// ## Keys

test "a skipped row keeps its key as previewed, whatever has been written since" {
  interference = each("EDIT t 4 SET seen = 1", "EDIT t 3 SET id = 30", "REMOVE t 2")
  with_rows(4, () => {
    _ = preview("a", [shift])
    write_all([interference])
    expect send("a", "SKIP FROM t (3)") == "OK fix=1 pages=1 updated=1 deleted=0 skipped=3"
    expect skipped_rows("a") == "key t 1, key t 2, asked t 3"
  })
}

test "rows that trade keys in a circle are skipped together, by a fix and by its undo" {
  rotation = [shift, "UPDATE t SET id = 1 WHERE id = 4"]
  with_rows(4, () => {
    _ = preview("a", rotation)
    expect send("a", "SKIP FROM t (2)").ends_with(" updated=1 deleted=0 skipped=3")
    expect skipped_rows("a") == "key t 1, asked t 2, key t 3"

    expect send("b", "UNDO {commit_fix(rotation)}").starts_with("OK fix=3 ")
    expect send("b", "SKIP FROM t (2)").ends_with(" skipped=3")
    expect skipped_rows("b") == "asked t 2, key t 3, key t 1"
    expect send("b", "COMMIT 3") == "OK fix=3 rows=1"
  })
}

test "a row that's blocked is skipped only if it gains another obstacle" {
  with_users(() => {
    _ = commit_fix(["DELETE FROM users WHERE id = 1", "UPDATE users SET id = id - 1"])
    write_all([`INSERT INTO users VALUES (9, "ann@x", NULL, NULL)`])
    expect send("a", "UNDO 1").contains(" restore=2 overwritten=0 blocked=1 ")
    expect send("a", "SKIP FROM users (2)").ends_with(" blocked=0 gone=0 already=0 skipped=3")
    expect skipped_rows("a") == "key users 1, key users 1, asked users 2"

    write_all(["EDIT users 9 SET id = 3"])
    expect send("a", "UNDO 1").contains(" restore=0 overwritten=0 blocked=3 ")
    expect send("a", "SKIP FROM users (2)").ends_with(" blocked=2 gone=0 already=0 skipped=1")
  })
}

test "an undo isn't stale because a skip has it find the same obstacles in another order" {
  with_users(() => {
    _ = commit_fix([
      "DELETE FROM users WHERE id = 3",
      `UPDATE users SET email = "cy@x" WHERE id = 2`,
      "UPDATE users SET credit = 1",
    ])
    write_all([`INSERT INTO users VALUES (3, "bo@x", NULL, NULL)`])
    expect send("a", "UNDO 1").contains(" restore=2 overwritten=0 blocked=2 ")
    expect send("a", "SKIP FROM users (2)").ends_with(" blocked=1 gone=0 already=0 skipped=1")
    expect send("a", "COMMIT 2") == "OK fix=2 rows=1"
  })
}
