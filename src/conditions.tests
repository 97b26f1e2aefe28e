import server/scenarios
import ./client { converse, send, with_users }

with scenarios

// Returns the ids of the users that match, run together.
fn matching_ids(condition: Str) -> Text {
  reply = send("a", "SELECT * FROM users WHERE {condition}")
  expect reply.contains("OK rows=")
  reply.lines().filter(line => line.starts_with("(")).map(line => line[1..2]).join("")
}

test "conditions pick rows as they do in SQL" {
  with_users(() => {
    for (condition, ids) in [
      ("id = 2", "2"),
      ("id != 2", "13"),
      ("id < 2", "1"),
      ("id <= 2", "12"),
      ("id > 2", "3"),
      ("id>=2", "23"),
      (`email > "b"`, "23"),
      (`plan = "Free"`, ""),
      ("credit != 10", "2"),
      ("credit < 99", "12"),
      ("credit IS NULL", "3"),
      ("credit is not null", "12"),
      ("credit IN (20, 30)", "2"),
      (`plan = "free" AND credit > 10`, "2"),
      (`plan = "free" AFTER 1`, "2"),
    ] {
      expect (condition, matching_ids(condition)) == (condition, ids)
    }
  })
}

test "a condition that can't mean what was intended is rejected" {
  with_users(() => {
    converse(
      "a",
      """
        > SELECT * FROM users WHERE credit = NULL
        ERR kind credit can't be compared with NULL
        > SELECT * FROM users WHERE id IN (1, "2")
        ERR kind id is INT
        > SELECT * FROM users WHERE age = 1
        ERR missing users has no column age
        > SELECT * FROM users WHERE id = 1 OR id = 2
        ERR syntax expected the end of the line at byte 34
        > SELECT * FROM users WHERE id
        ERR syntax expected a comparison, IN or IS at byte 29
        """,
    )
    sixteen = List.filled(16, "id = 1").join(" AND ")
    expect matching_ids(sixteen) == "1"
    expect send("a", "SELECT * FROM users WHERE {sixteen} AND id = 1")
      == "ERR limit a WHERE can have 16 conditions"
  })
}
