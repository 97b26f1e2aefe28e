import server/scenarios { power_loss, start }
import ./client {
  commit_fix, converse, credit, listed, preview, send, with_rows, with_users, write_all,
}

with scenarios

test "rows are listed by primary key, 100 at a time" {
  with_users(() => {
    expect send("a", "CREATE TABLE user (id INT KEY)") == "OK"
    rows = List.filled_by(101, i => "({50 - i})").join(", ")
    expect send("a", "INSERT INTO user VALUES {rows}") == "OK"

    first_page = send("a", "SELECT * FROM user")
    expect first_page.starts_with("(-50)\n(-49)\n")
    expect first_page.ends_with("\n(49)\nOK rows=100 more")
    expect send("a", "SELECT * FROM user AFTER -50").ends_with("\n(50)\nOK rows=100")
    expect send("a", "SELECT * FROM user AFTER 49") == "(50)\nOK rows=1"
  })
}

test "a primary key can be a text" {
  with_users(
    () => converse(
      "a",
      """
        > CREATE TABLE tags (tag TEXT KEY)
        OK
        > INSERT INTO tags VALUES ("b"), (""), ("ab"), ("a")
        OK
        > SELECT * FROM tags AFTER ""
        ("a")
        ("ab")
        ("b")
        OK rows=3
        """,
    )
  )
}

test "a key can be the longest text of any character but two, and keys are in order" {
  name = "t".repeat(64)
  chars = List.filled_by(128, code => Char(u8(code))) + ['é', '\u{ffff}', '\u{10ffff}']
  var keys = chars.map(char => values.quote("{char}".repeat(4096 / char.utf8_size())))
  with_users(() => {
    expect send("a", "CREATE TABLE {name} (id TEXT KEY, at INT)") == "OK"

    // README.md promises less room for the first two.
    for at in 0..2 {
      expect send("a", "INSERT INTO {name} VALUES ({keys[at]}, {at})")
        == "ERR limit a key is too long, since each U+0000 and U+0001 in it counts twice"
      keys[at] = values.quote("{chars[at]}".repeat(3900) + "a".repeat(196))
    }

    for at, key in reverse keys {
      expect (at, send("a", "INSERT INTO {name} VALUES ({key}, {at})")) == (at, "OK")
    }

    for at in 1..keys.size {
      expect send("a", "SELECT * FROM {name} WHERE at <= {at} AFTER {keys[at - 1]}")
        == "({keys[at]}, {at})\nOK rows=1"
    }
  })
}

test "a later session finds a fix, and sees the pages that were reviewed" {
  with_users(() => {
    expect send("a", "CREATE TABLE t (id INT KEY)") == "OK"
    expect send("a", "INSERT INTO t VALUES {List.filled_by(60, i => "({i})").join(", ")}") == "OK"
    _ = commit_fix(["DELETE FROM users"])
    expect send("a", "UPDATE t SET id = id + 1") == "OK statements=1"
    expect send("a", "PREVIEW") == "OK fix=2 pages=2 updated=60 deleted=0"
    reviewed = [send("a", "PAGE 1"), send("a", "PAGE 2")]
    expect send("a", `COMMIT 2 NOTE "ticket 7"`) == "OK fix=2 rows=60"

    power_loss()
    start([])
    expect [send("b", "SHOW 2"), send("b", "SHOW 2 PAGE 2")] == reviewed
    expect send("b", "SHOW 2 PAGE 3") == "ERR missing the pages go from 1 to 2"
    expect send("b", "SHOW 3") == "ERR missing there's no fix 3"

    lines = send("b", "FIXES").lines().map(line => copy line)
    expect lines[0].starts_with("fix=2 at=20") and lines[0].ends_with(`Z rows=60 note="ticket 7"`)
    expect lines[1].starts_with("fix=1 ") and lines[2] == "OK fixes=2"
  })
}

test "a fix's skipped rows are waiting unless they were asked for, and no undo changes that" {
  with_rows(5, () => {
    preview("a", credit)
    write_all(["EDIT t 1 SET seen = 1", "EDIT t 2 SET seen = 1", "REMOVE t 3"])
    expect send("a", "SKIP FROM t (1)").ends_with(" skipped=1")
    expect send("a", "SKIP STALE").ends_with(" skipped=3")
    expect send("a", "COMMIT 1") == "OK fix=1 rows=2"

    expect send("a", "UNDO 1").starts_with("OK fix=2 ")
    write_all(["EDIT t 4 SET seen = 1"])
    expect send("a", "SKIP STALE").ends_with(" skipped=1")
    expect send("a", "COMMIT 2") == "OK fix=2 rows=1"

    power_loss()
    start([])
    expect listed(1) == `rows=2 waiting=2 note=""`
    expect listed(2) == `rows=1 undoes=1 note=""`
  })
}

test "fixes are listed from the highest number, 100 at a time" {
  with_users(() => {
    for _ in 0..101 { _ = commit_fix(["UPDATE users SET credit = 0"]) }
    first_page = send("a", "FIXES")
    expect first_page.starts_with("fix=101 ") and first_page.ends_with("\nOK fixes=100 more")
    last_page = send("a", "FIXES BEFORE 2")
    expect last_page.starts_with("fix=1 ") and last_page.ends_with("\nOK fixes=1")
  })
}

test "a text can't move the cursor, break a line or turn it around in what a reviewer sees" {
  // These erase a terminal's line, end a line for many readers, and reverse what follows.
  text = `"\u009b2K\u007f \u0085OK\u2028 \u202e"`
  with_users(() => {
    expect send("app", "EDIT users 1 SET plan = {text}") == "OK"
    expect send("a", "SELECT * FROM users WHERE id = 1") == "(1, \"ann@x\", {text}, 10)\nOK rows=1"
    expect send("a", `UPDATE users SET plan = "café" WHERE id = 1`) == "OK statements=1"
    expect send("a", "PREVIEW").starts_with("OK fix=1 ")
    expect send("a", "PAGE 1") == "update users 1 plan {text} -> \"café\"\nOK page=1 pages=1"
    expect send("a", "COMMIT 1 NOTE {text}") == "OK fix=1 rows=1"
    expect send("a", "FIXES").ends_with(" note={text}\nOK fixes=1")
  })
}
