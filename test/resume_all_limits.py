#!/usr/bin/env python3
"""Runs RESUME ALL on the most rows and text that it can have, on a server with 2 GB of memory."""
from helpers.server import ALL_RESTORED, run_on_empty_servers
from helpers.tables import commit_first_fix

CREATE = "CREATE TABLE t (id INT KEY, plan TEXT, n INT)"


def rows(ids, plan="trial"):
    return (f'({i}, "{plan}", 0)' for i in ids)


def reach_the_limit(client):
    client.expect(CREATE)
    client.insert("t", rows(range(1, 4)))
    commit_first_fix(client, ['UPDATE t SET plan = "pro", n = n + 50 WHERE plan = "trial"'], 3)
    client.insert("t", rows(range(4, 50_005)))
    client.expect("RESUME 1 ALL", "ERR limit *")
    client.expect("REMOVE t 4")
    client.expect("RESUME 1 ALL", "OK fix=3 pages=1000 updated=50000 deleted=0 skipped=0")
    client.expect("COMMIT 3", "OK fix=3 rows=50000")

    client.expect("UNDO 3", f"OK fix=4 {ALL_RESTORED.format(1000, 100_000)}")
    client.expect("COMMIT 4")
    upgraded = [f'({i}, "pro", 50)' for i in range(1, 4)]
    assert client.all_rows("t") == upgraded + [f'({i}, "trial", 0)' for i in range(5, 50_005)]


def skip_the_most_for_keys(client):
    client.expect(CREATE)
    client.insert("t", rows([50_001]))
    commit_first_fix(client, ["UPDATE t SET id = id + 1"], 1)

    # These all wait for the first row's new key.
    client.insert("t", rows(range(1, 50_002)))
    client.expect("RESUME 1 ALL", "ERR limit *")
    client.expect("REMOVE t 1")
    client.insert("t", rows(range(100_000, 150_001)))
    client.expect("RESUME 1 ALL", "ERR limit *")
    client.expect("REMOVE t 100000")
    client.expect("RESUME 1 ALL", "OK fix=4 pages=1000 updated=50000 deleted=0 skipped=50000")
    client.expect("COMMIT 4", "OK fix=4 rows=50000")


def follow_a_long_chain(client, statement, size, plan):
    """Each link is as large as it can be, and the earlier ones count toward none of its limits."""
    client.expect(CREATE)
    client.insert("t", rows(range(size), plan))
    commit_first_fix(client, [statement], size)
    for fix in range(2, 4):
        client.insert("t", rows(range(fix * size, (fix + 1) * size), plan))
        client.expect(f"RESUME {fix - 1} ALL")
        client.expect("SKIP STALE", "OK * skipped=0")
        client.expect(f"COMMIT {fix}", f"OK fix={fix} rows={size}")


def credit_each_row_once(client):
    follow_a_long_chain(client, "UPDATE t SET n = n + 50 WHERE n < 100", 50_000, "trial")
    client.expect("SELECT * FROM t WHERE n != 50", "OK rows=0")


def delete_the_most_text(client):
    follow_a_long_chain(client, "DELETE FROM t", 16_384, "x" * 4_096)
    client.expect("SELECT * FROM t", "OK rows=0")


def save_long_lists(client):
    """The test runner's build needs more memory than a release, and fits about 60 of these."""
    client.expect(CREATE)
    client.insert("t", rows([1]))
    statement = f"UPDATE t SET n = n + 1 WHERE id IN ({','.join(map(str, range(165_000)))})"
    commit_first_fix(client, [statement] * 50, 1)
    client.insert("t", rows([164_999, 165_000]))
    client.expect("RESUME 1 ALL", "OK fix=2 pages=1 updated=1 deleted=0 skipped=0")
    client.expect("COMMIT 2")
    client.expect("SELECT * FROM t WHERE n = 50", "OK rows=2")


run_on_empty_servers(
    reach_the_limit,
    skip_the_most_for_keys,
    credit_each_row_once,
    delete_the_most_text,
    save_long_lists,
)
