import tasks
import server/scenarios
import ./client { commit_fix, converse, fix_number_in, send, with_rows }

with scenarios

// Checks that just these ids meet the condition.
fn expect_ids(condition: Str, first: Int, last: Int) {
  lines = send("reader", "SELECT * FROM t WHERE {condition}").lines().map(line => Text(line))
  expect lines.last() == "OK rows={last - first + 1}"
  for id in first..=last { expect lines[id - first].starts_with("({id}, ") }
}

test "some pages are undone and then the rest, and a bad range changes nothing" {
  with_rows(120, () => {
    expect commit_fix(["UPDATE t SET n = 1"]) == 1
    expect send("app", "EDIT t 60 SET n = 7") == "OK"
    expect send("a", "UNDO 1 PAGES 2 TO 3")
      == "OK fix=2 pages=2 restore=69 overwritten=1 blocked=0 gone=0 already=0"
    expect send("a", "PAGE 1").starts_with("restore t 51 n 1 -> 0\n")
    converse(
      "a",
      """
        > EDIT t 1 SET n = 9
        OK
        > UNDO 1 PAGES 0 TO 1
        ERR missing the pages go from 1 to 3
        > UNDO 1 PAGES 2 TO 1
        ERR missing the first page comes after the last
        > UNDO 1 PAGES 3 TO 4
        ERR missing the pages go from 1 to 3
        > UNDO 1 PAGES -9223372036854775808 TO 1
        ERR missing the pages go from 1 to 3
        > UNDO 1 PAGES 1 TO 9223372036854775807
        ERR missing the pages go from 1 to 3
        > UNDO 9 PAGES 1 TO 1
        ERR missing there's no fix 9
        > UNDO 1 PAGES 2
        ERR syntax expected TO at byte 15
        > COMMIT 2
        OK fix=2 rows=69
        > UNDO 1
        OK fix=3 pages=3 restore=49 overwritten=2 blocked=0 gone=0 already=69
        > undo 2 pages 2 to 2
        OK fix=4 pages=1 restore=19 overwritten=0 blocked=0 gone=0 already=0
        """,
    )
    expect send("a", "FIXES").contains(" rows=69 undoes=1 ")
    expect_ids("n = 1", 2, 50)
  })
}

test "a row on another page keeps its key, until that page is undone" {
  with_rows(100, () => {
    expect commit_fix(["UPDATE t SET id = id + 1"]) == 1
    expect send("a", "UNDO 1 PAGES 2 TO 2")
      == "OK fix=2 pages=1 restore=0 overwritten=0 blocked=50 gone=0 already=0"
    expect send("a", "PAGE 1")
      .starts_with("blocked t 52 id 52 -> 51; row 51 has that id from fix 1\n")
    for page in 1..=2 {
      number = fix_number_in(send("a", "UNDO 1 PAGES {page} TO {page}"))
      expect send("a", "COMMIT {number}") == "OK fix={number} rows=50"
    }

    expect_ids("n = 0", 1, 100)
  })
}

test "a write outside the pages makes their undo stale only if it changes the obstacles" {
  (request, reply) = each(
    ("INSERT INTO t VALUES (1, 5, 0)", "ERR stale "),
    ("EDIT t 101 SET id = 1", "ERR stale "),
    ("EDIT t 52 SET id = 200", "OK fix=2 rows=50"),
    ("REMOVE t 52", "OK fix=2 rows=50"),
  )
  with_rows(100, () => {
    expect commit_fix(["UPDATE t SET id = id + 1"]) == 1
    expect send("a", "UNDO 1 PAGES 1 TO 1").starts_with("OK fix=2 pages=1 restore=50 ")
    expect send("app", request) == "OK"
    expect send("a", "COMMIT 2").starts_with(reply)
  })
}

test "rows that traded keys in a circle only trade back within one undo" {
  with_rows(51, () => {
    expect commit_fix(["UPDATE t SET n = 1"]) == 1
    fix = commit_fix(["UPDATE t SET id = id + 1", "UPDATE t SET id = 1 WHERE id = 52"])
    expect send("a", "UNDO {fix} PAGES 1 TO 1").contains(" restore=0 overwritten=0 blocked=50 ")
    expect send("a", "UNDO {fix} PAGES 2 TO 2").contains(" restore=0 overwritten=0 blocked=1 ")
    expect send("a", "UNDO {fix} PAGES 1 TO 2").contains(" restore=51 overwritten=0 blocked=0 ")
  })
}

test "undos that are committed at once all succeed, unless they share a page" {
  with_rows(120, () => {
    expect commit_fix(["UPDATE t SET n = 1"]) == 1
    var commits = List<Text>()
    for at, pages in ["1 TO 1", "2 TO 2", "2 TO 3"] {
      commits.push("COMMIT {fix_number_in(send("client-{at}", "UNDO 1 PAGES {pages}"))}")
    }

    replies = simulate(only: [], () => tasks.map_index(3, at => send("client-{at}", commits[at])))
    expect replies[0] == "OK fix=2 rows=50"
    if replies[1] == "OK fix=3 rows=50" {
      expect replies[2].starts_with("ERR stale ")
      expect_ids("n = 1", 101, 120)
    } else {
      expect replies[1].starts_with("ERR stale ") and replies[2] == "OK fix=4 rows=70"
      expect send("reader", "SELECT * FROM t WHERE n = 1") == "OK rows=0"
    }
  })
}
