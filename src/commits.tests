import server/scenarios
import ./client { commit_fix, commit_undo, converse, preview, send, with_users }

with scenarios

const credit_free_users = `UPDATE users SET credit = credit + 5 WHERE plan = "free"`

test "a commit writes what was previewed, once, whatever happened to other rows" {
  with_users(() => {
    expect preview("a", [credit_free_users]) == "OK fix=1 pages=1 updated=2 deleted=0"
    converse(
      "b",
      """
        > EDIT users 3 SET credit = 1
        OK
        > INSERT INTO users VALUES (4, "di@x", "pro", 0)
        OK
        > COMMIT 1
        ERR order this session has no preview 1
        """,
    )
    converse(
      "a",
      """
        > COMMIT 2
        ERR order this session has no preview 2
        > COMMIT 1
        OK fix=1 rows=2
        > COMMIT 1
        ERR committed fix 1 was committed earlier
        > PREVIEW
        ERR order there's no UPDATE or DELETE to preview
        > SELECT * FROM users
        (1, "ann@x", "free", 15)
        (2, "bo@x", "free", 25)
        (3, "cy@x", "pro", 1)
        (4, "di@x", "pro", 0)
        OK rows=4
        """,
    )
  })
}

test "a commit is refused if the matching rows differ in any way" {
  interference = each(
    `INSERT INTO users VALUES (4, "di@x", "free", 0)`,
    `EDIT users 3 SET plan = "free"`,
    `EDIT users 1 SET plan = "pro"`,
    `EDIT users 1 SET plan = "pro"; EDIT users 3 SET plan = "free"`,
    "EDIT users 1 SET credit = 11",
    "EDIT users 1 SET credit = 11; EDIT users 1 SET credit = 10",
    "EDIT users 1 SET credit = 9223372036854775807",
    `EDIT users 1 SET email = "anne@x"`,
    "REMOVE users 2",
    `REMOVE users 2; INSERT INTO users VALUES (2, "bo@x", "free", 20)`,
  )
  with_users(() => {
    expect preview("a", [credit_free_users]) == "OK fix=1 pages=1 updated=2 deleted=0"
    for request in interference.split_text("; ") { expect send("b", request) == "OK" }

    rows = send("b", "SELECT * FROM users")
    expect send("a", "COMMIT 1") == "ERR stale the rows differ from those that were previewed"
    expect send("b", "SELECT * FROM users") == rows
  })
}

test "a refused fix can be previewed again, and only the new preview can be committed" {
  with_users(() => {
    expect preview("a", [credit_free_users]) == "OK fix=1 pages=1 updated=2 deleted=0"
    expect send("b", "REMOVE users 2") == "OK"
    converse(
      "a",
      """
        > COMMIT 1
        ERR stale the rows differ from those that were previewed
        > PREVIEW
        OK fix=2 pages=1 updated=1 deleted=0
        > COMMIT 1
        ERR order this session has no preview 1
        > COMMIT 2
        OK fix=2 rows=1
        """,
    )
  })
}

test "a commit is refused if another row has taken a key that it needs, or if it has no rows" {
  with_users(() => {
    converse(
      "a",
      """
        > UPDATE users SET email = "new@x" WHERE id = 1
        OK statements=1
        > PREVIEW
        OK fix=1 pages=1 updated=1 deleted=0
        > INSERT INTO users VALUES (4, "new@x", "pro", 0)
        OK
        > COMMIT 1
        ERR duplicate two rows of users would have email "new@x"
        > REMOVE users 1
        OK
        > PREVIEW
        OK fix=2 pages=1 updated=0 deleted=0
        > COMMIT 2
        ERR empty there's nothing to change
        """,
    )
  })
}

test "a later fix that has been undone doesn't make a preview stale" {
  with_users(() => {
    expect preview("a", [credit_free_users]) == "OK fix=1 pages=1 updated=2 deleted=0"
    _ = commit_undo(commit_fix(["UPDATE users SET credit = 0"]))
    expect send("a", "COMMIT 1") == "OK fix=1 rows=2"
  })
}

test "a fix that makes a key too long for the store is told so, and changes nothing" {
  text = "\"{`\u0000`.repeat(4096)}\""
  with_users(() => {
    expect send("app", "EDIT users 1 SET plan = {text}") == "OK"
    expect preview("a", ["UPDATE users SET email = plan WHERE id = 1"])
      == "OK fix=1 pages=1 updated=1 deleted=0"
    expect send("a", "COMMIT 1").starts_with("ERR limit a key is too long, ")
    expect send("a", `SELECT * FROM users WHERE email = "ann@x"`).ends_with("OK rows=1")
  })
}
