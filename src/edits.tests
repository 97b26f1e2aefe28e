import server/scenarios
import ./client { converse, with_users }

with scenarios

test "an insert adds all of its rows or none, and keys are unique apart from NULL" {
  with_users(
    () => converse(
      "a",
      """
        > INSERT INTO users VALUES (4, "di@x", NULL, 0), (1, "ed@x", NULL, 0)
        ERR duplicate two rows of users would have id 1
        > INSERT INTO users VALUES (4, "di@x", NULL, 0), (5, "di@x", NULL, 0)
        ERR duplicate two rows of users would have email "di@x"
        > INSERT INTO users VALUES (NULL, "di@x", NULL, 0)
        ERR kind a primary key can't be NULL
        > INSERT INTO users VALUES (4, 4, NULL, 0)
        ERR kind email is TEXT
        > INSERT INTO users VALUES (4, "di@x")
        ERR syntax expected , at byte 36
        > INSERT INTO people VALUES (4)
        ERR missing there's no table people
        > INSERT INTO users VALUES (5, NULL, NULL, 0), (4, NULL, NULL, 0)
        OK
        > SELECT * FROM users AFTER 2
        (3, "cy@x", "pro", NULL)
        (4, NULL, NULL, 0)
        (5, NULL, NULL, 0)
        OK rows=3
        """,
    )
  )
}
