import server/scenarios { close, day, power_loss, start, wait }
import ./client { commit_fix, commit_undo, converse, send, with_users }

with scenarios

fn all_users() -> Text { send("reader", "SELECT * FROM users") }

test "days later, another session restores every row exactly" {
  with_users(() => {
    original = all_users()
    _ = commit_fix([
      `UPDATE users SET id = id + 1, plan = "pro" WHERE id < 3`,
      `DELETE FROM users WHERE email = "cy@x"`,
    ])
    close("reader")
    power_loss()
    wait(day * 3)
    start([])
    converse(
      "later",
      """
        > UNDO 9
        ERR missing there's no fix 9
        > UNDO 1
        OK fix=2 pages=1 restore=5 overwritten=0 blocked=0 gone=0 already=0
        > PAGE 1
        restore users 2 id 2 -> 1
        restore users 2 plan "pro" -> "free"
        restore users 3 id 3 -> 2
        restore users 3 plan "pro" -> "free"
        restore users 3 * deleted -> (3, "cy@x", "pro", NULL)
        OK page=1 pages=1
        > COMMIT 2
        OK fix=2 rows=3
        > UNDO 1
        OK fix=3 pages=1 restore=0 overwritten=0 blocked=0 gone=0 already=5
        > COMMIT 3
        ERR empty there's nothing to change
        """,
    )
    expect all_users() == original
    expect send("later", "FIXES").contains(" rows=3 undoes=1 ")
    expect send("later", "SHOW 2").contains(`insert users 3 (3, "cy@x", "pro", NULL)`)
  })
}

test "a later edit is kept, even if it wrote the fix's own value" {
  with_users(() => {
    fix = commit_fix([`UPDATE users SET plan = "team", credit = 0`])
    for request in [
      `EDIT users 1 SET plan = "team", id = 7`,
      "EDIT users 2 SET credit = 5",
      "EDIT users 2 SET credit = 0",
      "REMOVE users 3",
      `INSERT INTO users VALUES (3, "cy@x", "team", 0)`,
    ] {
      expect send("app", request) == "OK"
    }

    expect commit_undo(fix) == """
      overwritten users 7 plan "team" -> "free"; now "team" from an edit
      restore users 7 credit 0 -> 10
      restore users 2 plan "team" -> "free"
      overwritten users 2 credit 0 -> 20; now 0 from an edit
      gone users 3 plan "team" -> "pro"; removed
      gone users 3 credit 0 -> NULL; removed
      """
    expect all_users() == """
      (2, "bo@x", "free", 0)
      (3, "cy@x", "team", 0)
      (7, "ann@x", "team", 10)
      OK rows=3
      """
  })
}

test "a later fix is kept until it's undone itself" {
  with_users(() => {
    original = all_users()
    first = commit_fix(["UPDATE users SET credit = 1"])
    second =
      commit_fix(["UPDATE users SET credit = 2 WHERE id = 1", "DELETE FROM users WHERE id = 2"])
    expect commit_undo(first) == """
      overwritten users 1 credit 1 -> 10; now 2 from fix 2
      gone users 2 credit 1 -> 20; deleted by fix 2
      restore users 3 credit 1 -> NULL
      """
    _ = commit_undo(second)
    _ = commit_undo(first)
    expect all_users() == original
  })
}

test "a second undo doesn't bring back a row that was deleted after the first" {
  with_users(() => {
    fix = commit_fix(["DELETE FROM users"])
    _ = commit_undo(fix)
    expect send("app", "REMOVE users 1") == "OK"
    _ = commit_fix(["DELETE FROM users WHERE id = 2"])
    expect send("a", "UNDO {fix}")
      == "OK fix=4 pages=1 restore=0 overwritten=0 blocked=0 gone=2 already=1"
  })
}

test "undoing an undo deletes a row again only if nobody has edited it" {
  with_users(() => {
    _ = commit_undo(commit_fix(["DELETE FROM users WHERE id < 3"]))
    expect send("app", "EDIT users 2 SET credit = 21") == "OK"
    expect commit_undo(2) == """
      restore users 1 * (1, "ann@x", "free", 10) -> deleted
      overwritten users 2 * (2, "bo@x", "free", 20) -> deleted; now (2, "bo@x", "free", 21)
      """
    expect all_users().starts_with(`(2, "bo@x", "free", 21)`)
  })
}

test "undoing an undo tells a row that someone else deleted from one that it has deleted already" {
  with_users(() => {
    _ = commit_undo(commit_fix(["DELETE FROM users"]))
    expect send("app", "REMOVE users 1") == "OK"
    _ = commit_fix(["DELETE FROM users WHERE id = 2"])
    _ = commit_undo(2)
    expect send("a", "UNDO 2")
      == "OK fix=5 pages=1 restore=0 overwritten=0 blocked=0 gone=2 already=1"
    expect send("a", "PAGE 1") == """
      gone users 1 * (1, "ann@x", "free", 10) -> deleted; removed
      gone users 2 * (2, "bo@x", "free", 20) -> deleted; deleted by fix 3
      already users 3 * (3, "cy@x", "pro", NULL) -> deleted
      OK page=1 pages=1
      """
  })
}

test "an undo is refused if one of its rows is written after its preview" {
  with_users(() => {
    _ = commit_fix(["UPDATE users SET credit = 0"])
    converse(
      "a",
      """
        > DELETE FROM users
        OK statements=1
        > UNDO 1
        ERR order commit or discard your statements first
        > DISCARD
        OK
        """,
    )
    expect send("a", "UNDO 1").starts_with("OK fix=2 ")
    expect send("app", "EDIT users 2 SET credit = 0") == "OK"
    expect send("a", "COMMIT 2") == "ERR stale the rows differ from those that were previewed"
    expect send("a", "SELECT * FROM users WHERE credit = 0").ends_with("OK rows=3")
  })
}
