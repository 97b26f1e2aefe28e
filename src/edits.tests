import server/scenarios
import ./client { converse, send, with_users }

with scenarios

test "an insert adds all of its rows or none, and keys are unique apart from NULL" {
  with_users(
    () => converse(
      "a",
      """
        > INSERT INTO users VALUES (4, "di@x", NULL, 0), (1, "ed@x", NULL, 0)
        ERR duplicate two rows of users would have id 1
        > INSERT INTO users VALUES (4, "di@x", NULL, 0), (5, "di@x", NULL, 0)
        ERR duplicate two rows of users would have email "di@x"
        > INSERT INTO users VALUES (NULL, "di@x", NULL, 0)
        ERR kind a primary key can't be NULL
        > INSERT INTO users VALUES (4, 4, NULL, 0)
        ERR kind email is TEXT
        > INSERT INTO users VALUES (4, "di@x")
        ERR syntax expected , at byte 36
        > INSERT INTO people VALUES (4)
        ERR missing there's no table people
        > INSERT INTO users VALUES (5, NULL, NULL, 0), (4, NULL, NULL, 0)
        OK
        > SELECT * FROM users AFTER 2
        (3, "cy@x", "pro", NULL)
        (4, NULL, NULL, 0)
        (5, NULL, NULL, 0)
        OK rows=3
        """,
    )
  )
}

test "an edit works from the row as it was, and a removal frees its keys" {
  with_users(() => {
    converse(
      "a",
      """
        > EDIT users 1 SET email = plan, plan = email, credit = credit -15
        OK
        > EDIT users 3 SET id = id + 4, credit = credit + 1, plan = NULL
        OK
        > REMOVE users 2
        OK
        > REMOVE users 2
        ERR missing users has no row 2
        > EDIT users 7 SET email = "bo@x"
        OK
        > SELECT * FROM users
        (1, "free", "ann@x", -5)
        (7, "bo@x", NULL, NULL)
        OK rows=2
        """,
    )
  })
}

test "a bad edit changes nothing" {
  with_users(() => {
    converse(
      "a",
      """
        > EDIT users 1 SET plan = "pro", email = "bo@x"
        ERR duplicate two rows of users would have email "bo@x"
        > EDIT users 3 SET id = credit
        ERR kind a primary key can't be NULL
        > EDIT users 1 SET plan = "pro", credit = credit + 9223372036854775798
        ERR range a sum overflows in row 1
        > EDIT users 1 SET credit = credit - -9223372036854775808
        ERR range a sum overflows in row 1
        > EDIT users 1 SET plan = credit
        ERR kind plan is TEXT
        > EDIT users 1 SET plan = plan + 1
        ERR kind plan is TEXT
        > EDIT users 1 SET plan = "a", plan = "b"
        ERR syntax plan is set twice
        > SELECT * FROM users WHERE id = 1
        (1, "ann@x", "free", 10)
        OK rows=1
        """,
    )
  })
}

test "half of a surrogate pair is refused, and isn't taken for another text" {
  with_users(() => {
    expect send("a", "CREATE TABLE tags (tag TEXT KEY)") == "OK"
    expect send("a", `INSERT INTO tags VALUES ("a\ufffd"), ("a\ud83d\ude00")`) == "OK"
    for request in [
      `REMOVE tags "a\ud83d"`,
      `INSERT INTO tags VALUES ("b\ude00")`,
      `UPDATE users SET plan = "\ude00\ud83d"`,
    ] {
      expect send("a", request).starts_with("ERR syntax expected a text with whole surrogate pairs")
    }

    expect send("a", "SELECT * FROM tags") == "(\"a\u{fffd}\")\n(\"a😀\")\nOK rows=2"
  })
}
