#!/usr/bin/env python3
"""Looks up rows by their keys, in a table of a million."""
import time

from helpers.server import run_on_empty_servers


def row(k):
    return f'({k}, "u{k}@x", 0)'


def select(client, where, ids, more=""):
    reply = client.send(f"SELECT * FROM u WHERE {where}")
    assert reply == ([row(k) for k in ids], f"OK rows={len(ids)}{more}"), f"{where} gave {reply}"


def look_up_among_a_million(client):
    client.expect("CREATE TABLE u (id INT KEY, email TEXT UNIQUE, n INT)")
    client.insert("u", map(row, range(1, 1_000_001)))

    select(client, 'email IN ("u10@x", "u9@x", "u10@x", "no@x")', [9, 10])
    select(client, "id IN (9, 7, 8) AFTER 7", [8, 9])
    select(client, "id = 7 AND n = 1", [])
    select(client, f"id IN ({', '.join(map(str, range(101, 0, -1)))})", range(1, 101), " more")

    # These take well under a second in all, and scans would take minutes.
    for where in ["id = {}", 'email = "u{}@x"']:
        started = time.monotonic()
        for k in range(3_000, 900_001, 3_000):
            select(client, where.format(k), [k])
            assert time.monotonic() - started < 3, f"lookups by {where} are slow"


run_on_empty_servers(look_up_among_a_million)
