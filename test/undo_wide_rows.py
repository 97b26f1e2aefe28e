#!/usr/bin/env python3
"""Undoes a fix of one column in 50,000 wide rows, in the 2 GB that the fix was committed in."""
from helpers.server import ALL_RESTORED, run_on_empty_servers
from helpers.tables import WideTable, commit_first_fix


def undo_one_column(client):
    table = WideTable()
    table.create(client, 50_000)
    commit_first_fix(client, ["UPDATE t SET c0 = NULL"], 50_000)
    client.expect("UNDO 1", "OK fix=2 " + ALL_RESTORED.format(1000, 50_000))
    client.expect("COMMIT 2", "OK fix=2 rows=50000")
    assert client.all_rows("t") == list(table.literals(50_000))


run_on_empty_servers(undo_one_column)
