import server/scenarios
import ./client { converse, credit_all, preview, send, with_codes, with_users }

with scenarios

test "a preview shows each statement working on the results of the earlier ones, and changes nothing" {
  with_users(() => {
    converse(
      "a",
      """
        > CREATE TABLE tags (tag TEXT KEY)
        OK
        > INSERT INTO tags VALUES ("old")
        OK
        > UPDATE users SET plan = "pro", credit = credit + 5 WHERE id != 2
        OK statements=1
        > DELETE FROM tags
        OK statements=2
        > UPDATE users SET id = id + 10 WHERE credit = 15
        OK statements=3
        > DELETE FROM users WHERE plan = "free"
        OK statements=4
        > PREVIEW
        OK fix=1 pages=1 updated=2 deleted=2
        > PAGE 1
        update users 1 id 1 -> 11
        update users 1 plan "free" -> "pro"
        update users 1 credit 10 -> 15
        delete users 2 (2, "bo@x", "free", 20)
        update users 3 plan "pro" -> "pro"
        update users 3 credit NULL -> NULL
        delete tags "old" ("old")
        OK page=1 pages=1
        > SELECT * FROM users WHERE plan = "free"
        (1, "ann@x", "free", 10)
        (2, "bo@x", "free", 20)
        OK rows=2
        """,
    )
  })
}

test "a preview is refused if its outcome repeats a key, but rows may trade keys" {
  with_users(() => {
    converse(
      "a",
      """
        > UPDATE users SET id = id + 1 WHERE id < 3
        OK statements=1
        > PREVIEW
        ERR duplicate two rows of users would have id 3
        > UPDATE users SET id = 1 WHERE email = "cy@x"
        OK statements=2
        > PREVIEW
        OK fix=2 pages=1 updated=3 deleted=0
        """,
    )
  })
}

test "a preview ends with the next statement or a DISCARD" {
  with_users(() => {
    converse(
      "a",
      """
        > PREVIEW
        ERR order there's no UPDATE or DELETE to preview
        > DELETE FROM users WHERE id = 9
        OK statements=1
        > PREVIEW
        OK fix=1 pages=1 updated=0 deleted=0
        > PAGE 1
        OK page=1 pages=1
        > DELETE FROM users
        OK statements=2
        > PAGE 1
        ERR order there's no preview
        > DISCARD
        OK
        """,
    )
    for count in 1..=100 {
      expect send("a", "DELETE FROM users") == "OK statements={count}"
    }

    expect send("a", "DELETE FROM users") == "ERR limit a fix can have 100 statements"
  })
}

test "a rejected statement leaves the preview" {
  with_codes(() => {
    _ = preview("a", [credit_all])
    converse(
      "a",
      """
        > UPDATE t SET age = 1
        ERR missing t has no column age
        > DELETE FROM t WHERE n = "x"
        ERR kind n is INT
        > COMMIT 1
        OK fix=1 rows=3
        """,
    )
  })
}

test "pages show every row once, as it was when it was previewed" {
  with_users(() => {
    expect send("a", "CREATE TABLE t (id INT KEY)") == "OK"
    expect send("a", "INSERT INTO t VALUES {List.filled_by(101, i => "({i})").join(", ")}") == "OK"
    expect preview("a", ["DELETE FROM t"]) == "OK fix=1 pages=3 updated=0 deleted=101"
    expect send("b", "REMOVE t 7") == "OK"

    var shown = List<Text>()
    for page in 1..=3 {
      for line in send("a", "PAGE {page}").lines() {
        if line != "OK page={page} pages=3" { shown.push(line) }
      }
    }

    expect shown == List.filled_by(101, i => "delete t {i} ({i})")
    for page in [-1, 0, 4] {
      expect send("a", "PAGE {page}") == "ERR missing the pages go from 1 to 3"
    }
  })
}
