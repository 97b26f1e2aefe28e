// Tests of CANCEL, which `Session.respond` and `State.cancel` carry out.
import tasks
import server/scenarios { close, kill, power_loss, set_disk_fault, start, write_bytes }
import ./client {
  all_rows, commit_fix, converse, credit_all, insert_trials, preview, send, upgrade, with_codes,
  with_trials, with_users,
}

with scenarios

test "any session can cancel a number, and the statements can be previewed again" {
  with_trials(() => {
    _ = preview("a", [upgrade])
    converse(
      "b",
      """
        > CANCEL 2
        ERR missing no preview has had the number 2
        > CANCEL 0
        ERR missing no preview has had the number 0
        > CANCEL 1
        OK
        > cancel 1
        OK
        """,
    )
    converse(
      "a",
      """
        > COMMIT 1
        ERR order fix 1 was canceled
        > COMMIT 1 SKIP STALE
        ERR order fix 1 was canceled
        > PREVIEW
        OK fix=2 pages=1 updated=3 deleted=0
        > COMMIT 2
        OK fix=2 rows=3
        """,
    )
    kill()
    start([])
    expect send("c", "CANCEL 1") == "OK"
    expect send("c", "CANCEL 2") == "ERR committed fix 2 was committed earlier"
    expect all_rows() == `(1, "pro", 50) (2, "pro", 50) (3, "pro", 50)`
  })
}

test "canceling an undo or a resume leaves its pages, and its fix as it was" {
  request = each("UNDO 1", "RESUME 1 ALL")
  with_trials(() => {
    _ = commit_fix([upgrade])
    insert_trials([4])
    rows = all_rows()
    expect send("a", request).starts_with("OK fix=2 ")
    page = send("a", "PAGE 1")
    expect send("a", "CANCEL 2") == "OK"
    expect send("a", "COMMIT 2") == "ERR order fix 2 was canceled"
    expect send("a", "PAGE 1") == page and all_rows() == rows
    expect send("a", request).starts_with("OK fix=3 ")
    expect send("a", "COMMIT 3").starts_with("OK fix=3 ")
  })
}

test "rows can be skipped in a canceled preview, and only its commit is refused" {
  with_codes(() => {
    _ = preview("a", [credit_all])
    converse(
      "a",
      """
        > CANCEL 1
        OK
        > SKIP FROM t (1)
        OK fix=1 pages=1 updated=2 deleted=0 skipped=1
        > SKIP STALE
        OK fix=1 pages=1 updated=2 deleted=0 skipped=1
        > COMMIT 1
        ERR order fix 1 was canceled
        > PREVIEW
        OK fix=2 pages=1 updated=3 deleted=0
        """,
    )
  })
}

test "a refused preview's number can be canceled" {
  with_codes(() => {
    converse(
      "a",
      """
        > UPDATE t SET code = 10
        OK statements=1
        > PREVIEW
        ERR duplicate two rows of t would have code 10
        > CANCEL 1
        OK
        > CANCEL 2
        ERR missing no preview has had the number 2
        > CANCEL -1
        ERR missing no preview has had the number -1
        """,
    )
  })
}

// ## Races and failures

test "of a commit and two cancels that are sent at once, either the commit wins or both cancels do" {
  with_users(() => {
    _ = preview("client-0", ["DELETE FROM users"])
    requests: List<Text> = ["COMMIT 1", "CANCEL 1", "CANCEL 1"]
    replies = simulate(only: [], () => tasks.map_index(3, i => send("client-{i}", requests[i])))
    if send("a", "FIXES") == "OK fixes=0" {
      expect replies == ["ERR order fix 1 was canceled", "OK", "OK"]
      expect send("a", "SELECT * FROM users").ends_with("OK rows=3")
    } else {
      refusal = "ERR committed fix 1 was committed earlier"
      expect replies == ["OK fix=1 rows=3", refusal, refusal]
    }
  })
}

test "a cancel waits for a commit or a cancel that's still being saved" {
  (first, answer) =
    each(("COMMIT 1", "ERR committed fix 1 was committed earlier"), ("CANCEL 1", "OK"))
  with_users(() => {
    _ = preview("a", ["DELETE FROM users"])
    set_disk_fault(:slow(5s))
    expect write_bytes("a", "{first}\n", 1s).bytes().is_empty()
    close("a")
    expect write_bytes("b", "CANCEL 1\n", 1s).bytes().is_empty()
    expect write_bytes("b", "", 20s).bytes() == "{answer}\n"

    power_loss()
    set_disk_fault(:ok)
    start([])
    expect send("c", "CANCEL 1") == answer
  })
}

test "whatever fails while a commit and a cancel race, a confirmed cancel is final" {
  with_users(() => {
    _ = preview("client-0", ["DELETE FROM users"])
    requests: List<Text> = ["COMMIT 1", "CANCEL 1"]
    replies = simulate(() => tasks.map_index(2, i => send("client-{i}", requests[i])))
    retry = send("client-0", requests[0])
    answer = send("b", "CANCEL 1")
    power_loss()
    start([])

    expect send("c", "CANCEL 1") == answer
    if answer == "OK" {
      expect not replies[0].starts_with("OK") and not retry.starts_with("OK")
      expect not replies[1].starts_with("ERR committed")
      expect send("c", "SELECT * FROM users").ends_with("OK rows=3")
    } else {
      expect answer.starts_with("ERR committed ") and replies[1] != "OK"
      expect send("c", "SELECT * FROM users") == "OK rows=0"
    }
  })
}

test "a cancel that can't be saved says so, and can be sent again" {
  with_users(() => {
    _ = preview("a", ["DELETE FROM users"])
    set_disk_fault(:full)
    expect send("b", "CANCEL 1") == "ERR unavailable nothing was saved"
    set_disk_fault(:ok)
    expect send("b", "CANCEL 1") == "OK"
    expect send("a", "COMMIT 1") == "ERR order fix 1 was canceled"
  })
}
