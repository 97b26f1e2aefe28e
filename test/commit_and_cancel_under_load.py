#!/usr/bin/env python3
"""Cancels and commits fixes while the server is busy with a large table, or its memory is full."""
import itertools
import socket
import threading
import time
from concurrent.futures import ThreadPoolExecutor

from helpers.server import Client, number_in, run_on_empty_servers
from helpers.tables import commit_first_fix, preview_first_fix

ROWS = 1_000_000


def load(client, plan):
    client.expect("CREATE TABLE t (id INT KEY, plan TEXT, n INT)")
    rows = (f'({k}, "{"trial" if k <= 3 else plan}", 0)' for k in range(1, ROWS + 1))
    client.insert("t", rows)


def cancel_after_a_lost_reply(client):
    load(client, "trial")
    credits = [f'UPDATE t SET n = n + 50 WHERE plan = "trial" AND id = {k}' for k in range(1, 101)]
    preview_first_fix(client, credits)
    client.socket.sendall(b"SKIP STALE\nCOMMIT 1\n")
    time.sleep(0.2)
    client.socket.shutdown(socket.SHUT_WR)

    other = Client()
    is_canceled = other.expect("CANCEL 1", "OK", "ERR committed *") == "OK"

    # The connection is only half closed, so this waits until the server is done with it.
    last_reply = client.replies.readlines()[-1]
    assert last_reply.startswith("ERR order" if is_canceled else "OK fix=1 rows=100"), last_reply
    other.expect("FIXES", f"OK fixes={0 if is_canceled else 1}")
    other.expect("SELECT * FROM t WHERE n = 50", f"OK rows={0 if is_canceled else 100}")


def commit_while_rows_arrive(client):
    load(client, "free")
    commit_first_fix(client, ['UPDATE t SET plan = "pro", n = n + 50 WHERE plan = "trial"'], 3)
    stop = threading.Event()

    def keep_inserting():
        own = Client()
        for k in itertools.count(ROWS + 1):
            own.expect(f'INSERT INTO t VALUES ({k}, "trial", 0)')
            if stop.wait(0.05):
                return k

    with ThreadPoolExecutor(1) as pool:
        inserts = pool.submit(keep_inserting)
        try:
            time.sleep(2)
            updated = number_in(client.expect("RESUME 1 ALL"), "updated")
            time.sleep(1)
            client.expect("COMMIT 2 SKIP STALE", f"OK fix=2 rows={updated} skipped=*")
        finally:
            stop.set()

    client.expect("RESUME 2 ALL")
    client.expect("COMMIT 3")
    assert client.send('SELECT * FROM t WHERE plan = "trial"')[0] == []
    assert client.send('SELECT * FROM t WHERE plan = "pro" AND n != 50')[0] == []
    client.expect(f"SELECT * FROM t WHERE n = 50 AND id = {inserts.result()}", "OK rows=1")


def cancel_when_memory_is_full(client):
    client.expect("CREATE TABLE t (id INT KEY, body TEXT)")
    preview_first_fix(client, ["DELETE FROM t"])
    for start in range(0, 100_000, 20):
        rows = ", ".join(f'({k}, "{"x" * 2_000}")' for k in range(start, start + 20))
        if client.expect(f"INSERT INTO t VALUES {rows}", "OK", "ERR unavailable *") != "OK":
            return client.expect("CANCEL 1", "OK")
    raise AssertionError("the memory never filled")


run_on_empty_servers(cancel_after_a_lost_reply, commit_while_rows_arrive)
run_on_empty_servers(cancel_when_memory_is_full, memory="100M")
