// Tests of the server as a whole: its connections, and what it does when something fails.
import tasks
import server/scenarios {
  checkpoint, close, power_loss, send_sigterm, set_disk_fault, start, write_bytes,
}
import ./client {
  commit_fix, commit_undo, converse, fix_number_in, preview, send, with_server, with_users,
}

with scenarios

test "tables are created, listed and kept through a power failure" {
  with_server(() => {
    converse(
      "a",
      """
        > create table Users (ID int key, email text unique, plan text)
        OK
        > CREATE TABLE users (id INT KEY)
        ERR exists there's already a table users
        > CREATE TABLE t (id INT)
        ERR syntax expected KEY at byte 23
        > CREATE TABLE t (id INT KEY, id TEXT)
        ERR syntax two columns have the same name
        > CREATE TABLE t (id REAL KEY)
        ERR syntax expected INT or TEXT at byte 20
        > CREATE TABLE t (null INT KEY)
        ERR syntax expected a name of up to 64 bytes at byte 17
        > TABLES please
        ERR syntax expected the end of the line at byte 8
        """,
    )
    power_loss()
    start([])
    expect send("b", "TABLES") == "users (id INT KEY, email TEXT UNIQUE, plan TEXT)\nOK tables=1"
  })
}

test "a line that isn't a command closes the connection, and the lines after it aren't run" {
  with_server(() => {
    reply = write_bytes("stranger", "\nHELLO\nCREATE TABLE t (id INT KEY)\n", 1s)
    expect reply.bytes() == "ERR unknown there's no such command\n"
    expect reply.is_closed()
    expect send("a", "TABLES") == "OK tables=0"
  })
}

test "a shutdown doesn't wait for an idle client" {
  with_server(() => {
    expect send("a", "TABLES") == "OK tables=0"
    since = checkpoint()
    send_sigterm()
    expect since.exit_codes() == [0]
    elapsed_ms = checkpoint().at - since.at
    expect elapsed_ms < 1000
  })
}

test "a preview ends with its connection" {
  with_users(() => {
    _ = preview("a", ["DELETE FROM users"])
    close("a")
    expect send("a", "COMMIT 1") == "ERR order this session has no preview 1"
    expect send("a", "SELECT * FROM users").ends_with("OK rows=3")
  })
}

// ## Races

test "of three fixes to the same row that are committed at once, just one succeeds" {
  with_users(() => {
    for i in 0..3 {
      _ = preview("client-{i}", ["UPDATE users SET credit = credit + 1"])
    }

    replies =
      simulate(only: [], () => tasks.map_index(3, i => send("client-{i}", "COMMIT {i + 1}")))
    expect replies.count(reply => reply.starts_with("OK")) == 1
    expect replies.count(reply => reply.starts_with("ERR stale")) == 2
    expect send("a", "SELECT * FROM users WHERE id = 1")
      == "(1, \"ann@x\", \"free\", 11)\nOK rows=1"
  })
}

test "an undo that races with an edit and an insert loses no edit and repeats no key" {
  with_users(() => {
    fix = commit_fix(["UPDATE users SET credit = 0 WHERE id = 1", "DELETE FROM users WHERE id = 2"])
    requests: List<Text> = [
      "COMMIT {fix_number_in(send("client-0", "UNDO {fix}"))}",
      "EDIT users 1 SET credit = 7",
      `INSERT INTO users VALUES (9, "bo@x", NULL, NULL)`,
    ]
    replies = simulate(only: [], () => tasks.map_index(3, i => send("client-{i}", requests[i])))

    expect replies[1] == "OK"
    expect send("a", "SELECT * FROM users WHERE credit = 7").ends_with("OK rows=1")
    holder = send("a", `SELECT * FROM users WHERE email = "bo@x"`)
    if replies[0].starts_with("OK") {
      expect replies[2].starts_with("ERR duplicate")
      expect holder == "(2, \"bo@x\", \"free\", 20)\nOK rows=1"
    } else {
      expect replies[0].starts_with("ERR stale") and replies[2] == "OK"
      expect holder == "(9, \"bo@x\", NULL, NULL)\nOK rows=1"
    }
  })
}

// ## Failures

test "a commit that can't be saved changes nothing, and can be sent again" {
  with_users(() => {
    _ = preview("a", ["DELETE FROM users"])
    set_disk_fault(:full)
    expect send("a", "COMMIT 1") == "ERR unavailable nothing was saved"
    expect send("b", "SELECT * FROM users").ends_with("OK rows=3")

    set_disk_fault(:ok)
    expect send("a", "COMMIT 1") == "OK fix=1 rows=3"
  })
}

// This runs many times, with a crash, a power loss, a full disk or a failed sync at each step.
test "whatever fails, a fix is saved whole or not at all, and a saved one can be undone" {
  with_users(() => {
    original = send("a", "SELECT * FROM users")
    statements = ["DELETE FROM users WHERE id = 3", "UPDATE users SET id = id + 1"]
    expect preview("a", statements).starts_with("OK fix=1 ")
    reply = simulate(() => send("a", "COMMIT 1"))

    // A client that isn't sure asks again on a new connection.
    match send("b", "COMMIT 1") {
      "ERR committed fix 1 was committed earlier" => {
        expect not reply.starts_with("ERR unavailable")
        expect send("b", "SELECT * FROM users") == """
          (2, "ann@x", "free", 10)
          (3, "bo@x", "free", 20)
          OK rows=2
          """
        _ = commit_undo(1)
      }
      other =>
        expect other == "ERR order this session has no preview 1" and not reply.starts_with("OK")
    }

    expect send("b", "SELECT * FROM users") == original
  })
}

test "whatever fails, an undo is saved whole or not at all, and keeps a confirmed edit" {
  with_users(() => {
    _ = commit_fix(["DELETE FROM users WHERE id = 3", "UPDATE users SET id = id + 1, credit = 0"])
    expect send("app", "EDIT users 2 SET credit = 7") == "OK"
    fixed = send("app", "SELECT * FROM users")
    expect send("a", "UNDO 1").starts_with("OK fix=2 ")
    reply = simulate(() => send("a", "COMMIT 2"))

    if send("b", "COMMIT 2").starts_with("ERR committed ") {
      expect not reply.starts_with("ERR unavailable")
      expect send("b", "SHOW 2").lines().size == 5
    } else {
      expect not reply.starts_with("OK") and send("b", "SELECT * FROM users") == fixed
      expect send("b", "UNDO 1").starts_with("OK fix=3 ")
      expect send("b", "COMMIT 3") == "OK fix=3 rows=3"
    }

    expect send("b", "SELECT * FROM users") == """
      (1, "ann@x", "free", 7)
      (2, "bo@x", "free", 20)
      (3, "cy@x", "pro", NULL)
      OK rows=3
      """
  })
}

test "a commit that's still being saved isn't confirmed to a client that asks again" {
  with_users(() => {
    _ = preview("a", ["DELETE FROM users"])
    set_disk_fault(:slow(5s))
    expect write_bytes("a", "COMMIT 1\n", 1s).bytes().is_empty()
    expect write_bytes("b", "COMMIT 1\n", 1s).bytes().is_empty()
    expect write_bytes("b", "", 20s).bytes() == "ERR committed fix 1 was committed earlier\n"

    power_loss()
    set_disk_fault(:ok)
    start([])
    expect send("c", "SELECT * FROM users") == "OK rows=0"
  })
}

test "whatever fails, a number that a client has seen never names another preview" {
  with_users(() => {
    expect send("a", "DELETE FROM users") == "OK statements=1"
    reply = simulate(() => send("a", "PREVIEW"))
    power_loss()
    start([])

    number = fix_number_in(preview("b", ["DELETE FROM users WHERE id = 1"]))
    if reply.starts_with("OK") { expect number != fix_number_in(reply) }
  })
}
