// Tests of the server as a whole: its connections, and what it does when something fails.
import server/scenarios { checkpoint, power_loss, send_sigterm, start, write_bytes }
import ./client { converse, send, with_server }

with scenarios

test "tables are created, listed and kept through a power failure" {
  with_server(() => {
    converse(
      "a",
      """
        > create table Users (ID int key, email text unique, plan text)
        OK
        > CREATE TABLE users (id INT KEY)
        ERR exists there's already a table users
        > CREATE TABLE t (id INT)
        ERR syntax expected KEY at byte 23
        > CREATE TABLE t (id INT KEY, id TEXT)
        ERR syntax two columns have the same name
        > CREATE TABLE t (id REAL KEY)
        ERR syntax expected INT or TEXT at byte 20
        > CREATE TABLE t (null INT KEY)
        ERR syntax expected a name of up to 64 bytes at byte 17
        > TABLES please
        ERR syntax expected the end of the line at byte 8
        """,
    )
    power_loss()
    start([])
    expect send("b", "TABLES") == "users (id INT KEY, email TEXT UNIQUE, plan TEXT)\nOK tables=1"
  })
}

test "a line that isn't a command closes the connection, and the lines after it aren't run" {
  with_server(() => {
    reply = write_bytes("stranger", "\nHELLO\nCREATE TABLE t (id INT KEY)\n", 1s)
    expect reply.bytes() == "ERR unknown there's no such command\n"
    expect reply.is_closed()
    expect send("a", "TABLES") == "OK tables=0"
  })
}

test "a shutdown doesn't wait for an idle client" {
  with_server(() => {
    expect send("a", "TABLES") == "OK tables=0"
    since = checkpoint()
    send_sigterm()
    expect since.exit_codes() == [0]
    elapsed_ms = checkpoint().at - since.at
    expect elapsed_ms < 1000
  })
}
