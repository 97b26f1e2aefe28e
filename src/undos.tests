import server/scenarios
import ./client { commit_fix, commit_undo, send, with_users }

with scenarios

test "a later insert blocks just the field whose key it took, until it's out of the way" {
  with_users(() => {
    fix = commit_fix([`UPDATE users SET email = "anne@x", credit = 0 WHERE id = 1`])
    expect send("app", `INSERT INTO users VALUES (4, "ann@x", "free", 0)`) == "OK"
    expect commit_undo(fix) == """
      blocked users 1 email "anne@x" -> "ann@x"; row 4 has that email from an insert
      restore users 1 credit 0 -> 10
      """

    expect send("app", "REMOVE users 4") == "OK"
    expect commit_undo(fix) == """
      restore users 1 email "anne@x" -> "ann@x"
      already users 1 credit 0 -> 10
      """
  })
}

test "a deleted row stays deleted if any of its keys is taken" {
  with_users(() => {
    fix = commit_fix(["DELETE FROM users WHERE id < 3"])
    expect send("app", `INSERT INTO users VALUES (1, NULL, NULL, 0)`) == "OK"
    expect send("app", `EDIT users 3 SET email = "ann@x"`) == "OK"
    expect commit_undo(fix) == """
      blocked users 1 * deleted -> (1, "ann@x", "free", 10); row 1 has that id from an insert; row 3 has that email from an edit
      restore users 2 * deleted -> (2, "bo@x", "free", 20)
      """
  })
}

test "a blocked row blocks the rows that need its key" {
  with_users(() => {
    fix = commit_fix(["DELETE FROM users WHERE id = 3", "UPDATE users SET id = id + 1"])
    expect send("app", `INSERT INTO users VALUES (1, NULL, NULL, 0)`) == "OK"
    expect send("a", "UNDO {fix}")
      == "OK fix=2 pages=1 restore=0 overwritten=0 blocked=3 gone=0 already=0"
    expect send("a", "PAGE 1") == """
      blocked users 2 id 2 -> 1; row 1 has that id from an insert
      blocked users 3 id 3 -> 2; row 2 has that id from fix 1
      blocked users 3 * deleted -> (3, "cy@x", "pro", NULL); row 3 has that id from fix 1
      OK page=1 pages=1
      """
  })
}

test "rows that swapped keys swap them back, unless one has been edited" {
  with_users(() => {
    swap = [
      `UPDATE users SET email = "bo@x" WHERE id = 1`,
      `UPDATE users SET email = "ann@x" WHERE id = 2`,
    ]
    expect commit_undo(commit_fix(swap)) == """
      restore users 1 email "bo@x" -> "ann@x"
      restore users 2 email "ann@x" -> "bo@x"
      """

    fix = commit_fix(swap)
    expect send("app", "EDIT users 2 SET email = email") == "OK"
    expect send("a", "UNDO {fix}").contains(" restore=0 overwritten=1 blocked=1 ")
  })
}

test "an undo is refused if a key is taken or freed after its preview" {
  with_users(() => {
    fix = commit_fix(["DELETE FROM users"])
    for (number, interference) in [
      (2, "INSERT INTO users VALUES (2, NULL, NULL, 0)"),
      (3, "REMOVE users 2"),
    ] {
      expect send("a", "UNDO {fix}").starts_with("OK fix={number} ")
      expect send("app", interference) == "OK"
      expect send("a", "COMMIT {number}").starts_with("ERR stale ")
    }
  })
}
