import server/scenarios
import ./client { converse, send, with_users }

with scenarios

test "rows are listed by primary key, 100 at a time" {
  with_users(() => {
    expect send("a", "CREATE TABLE user (id INT KEY)") == "OK"
    rows = List.filled_by(101, i => "({50 - i})").join(", ")
    expect send("a", "INSERT INTO user VALUES {rows}") == "OK"

    first_page = send("a", "SELECT * FROM user")
    expect first_page.starts_with("(-50)\n(-49)\n")
    expect first_page.ends_with("\n(49)\nOK rows=100 more")
    expect send("a", "SELECT * FROM user AFTER -50").ends_with("\n(50)\nOK rows=100")
    expect send("a", "SELECT * FROM user AFTER 49") == "(50)\nOK rows=1"
  })
}

test "a primary key can be a text" {
  with_users(
    () => converse(
      "a",
      """
        > CREATE TABLE tags (tag TEXT KEY)
        OK
        > INSERT INTO tags VALUES ("b"), (""), ("ab"), ("a")
        OK
        > SELECT * FROM tags AFTER ""
        ("a")
        ("ab")
        ("b")
        OK rows=3
        """,
    )
  )
}
