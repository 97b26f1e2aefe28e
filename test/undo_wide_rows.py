#!/usr/bin/env python3
"""Undoes a fix of one column in 50,000 wide rows, in the 2 GB that the fix was committed in."""
from helpers.server import ALL_RESTORED, run_on_empty_servers


def undo_one_column(client):
    columns = ", ".join(f"c{j} TEXT UNIQUE" for j in range(31))
    client.expect(f"CREATE TABLE t (id INT KEY, {columns})")
    fields = ([str(i)] + [f'"{100 * i + j:021}"' for j in range(31)] for i in range(50_000))
    rows = [f"({', '.join(row)})" for row in fields]
    client.insert("t", rows)

    client.expect("UPDATE t SET c0 = NULL")
    client.expect("PREVIEW")
    client.expect("COMMIT 1", "OK fix=1 rows=50000")
    client.expect("UNDO 1", "OK fix=2 " + ALL_RESTORED.format(1000, 50_000))
    client.expect("COMMIT 2", "OK fix=2 rows=50000")
    assert client.all_rows("t") == rows


run_on_empty_servers(undo_one_column)
