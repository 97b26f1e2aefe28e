#!/usr/bin/env python3
"""Undoes fixes whose rows' primary keys have grown since, on a server that has 2 GB of memory."""
from harness import ALL_RESTORED, check, empty_server, send_all


def grow_primary_keys(row_count):
    send_all([f'EDIT t "{i}" SET id = "{i:x<4096}"' for i in range(row_count)])


def undo_grown_keys(client):
    """A text takes the most memory as a key, since the index has it too."""
    client.expect("CREATE TABLE t (id TEXT KEY, n INT)")
    client.expect("INSERT INTO t VALUES " + ", ".join(f'("{i}", 0)' for i in range(16_384)))
    client.expect("UPDATE t SET n = 1")
    client.expect("PREVIEW")
    client.expect("COMMIT 1")
    grow_primary_keys(16_384)
    for fix in [2, 3]:
        check(client, f"UNDO {fix - 1}", f"OK fix={fix} " + ALL_RESTORED.format(328, 16_384))
        check(client, f"COMMIT {fix}", f"OK fix={fix} rows=16384")


for case in [undo_grown_keys]:
    with empty_server() as client:
        case(client)
