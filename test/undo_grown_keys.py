#!/usr/bin/env python3
"""Undoes fixes whose rows' primary keys have grown since, on a server that has 2 GB of memory."""
from helpers.server import ALL_RESTORED, run_on_empty_servers, send_all
from helpers.tables import commit_first_fix


def grow_primary_keys(row_count):
    send_all([f'EDIT t "{i}" SET id = "{i:x<4096}"' for i in range(row_count)])


def undo_grown_keys(client):
    """A text takes the most memory as a key, since the index has it too."""
    client.expect("CREATE TABLE t (id TEXT KEY, n INT)")
    client.insert("t", (f'("{i}", 0)' for i in range(16_384)))
    commit_first_fix(client, ["UPDATE t SET n = 1"], 16_384)
    grow_primary_keys(16_384)
    for fix in [2, 3]:
        client.expect(f"UNDO {fix - 1}", f"OK fix={fix} " + ALL_RESTORED.format(328, 16_384))
        client.expect(f"COMMIT {fix}", f"OK fix={fix} rows=16384")


def grow_the_rows_in_the_way(client):
    """Each row blocks 31 fields of the next, and each of those names it by its primary key."""
    columns = [f"c{i}" for i in range(31)]
    client.expect(f"CREATE TABLE t (id TEXT KEY, {', '.join(c + ' INT UNIQUE' for c in columns)})")
    client.insert("t", (f'("{i}"' + f", {i}" * 31 + ")" for i in range(12_000)))
    commit_first_fix(client, ["UPDATE t SET " + ", ".join(f"{c} = {c} + 1" for c in columns)], 12_000)
    client.expect('INSERT INTO t VALUES ("new"' + ", 0" * 31 + ")")

    summary = f"pages=240 restore=0 overwritten=0 blocked={12_000 * 31} gone=0 already=0"
    client.expect("UNDO 1", f"OK fix=2 {summary}")
    grow_primary_keys(12_000)
    client.expect("COMMIT 2", "ERR stale *")
    client.expect("UNDO 1", f"OK fix=3 {summary}")


run_on_empty_servers(undo_grown_keys, grow_the_rows_in_the_way)
