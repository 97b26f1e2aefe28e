#!/usr/bin/env python3
"""Skips and resumes the most rows that a preview can, on a server that has 2 GB of memory."""
import random
import time
from concurrent.futures import ThreadPoolExecutor

from helpers.server import ALL_RESTORED, Client, number_in, run_on_empty_servers
from helpers.tables import create_rows_with_bodies, grow_bodies, preview_first_fix

CREDIT = "UPDATE t SET n = n + 50 WHERE n < 100"
EVERY_ROW = "pages=1000 updated=50000 deleted=0"


def skip_the_longest_chain(client):
    create_rows_with_bodies(client, 50_000)
    preview_first_fix(client, ["UPDATE t SET id = id + 1 WHERE n = 0"], EVERY_ROW)
    started = time.monotonic()
    client.expect("SKIP FROM t (50000)", "OK fix=1 pages=1 updated=0 deleted=0 skipped=50000")
    assert time.monotonic() - started < 5

    client.expect("PREVIEW")
    client.expect("SKIP FROM t (49999)", "OK fix=2 pages=1 updated=1 deleted=0 skipped=49999")
    client.expect("COMMIT 2", "OK fix=2 rows=1")

    # The waiting rows' text only counts toward the limit if they aren't skipped.
    grow_bodies(range(1, 8_194), 4_096)
    client.expect("RESUME 2", "OK fix=3 pages=1 updated=0 deleted=0 skipped=49998")
    client.expect("REMOVE t 49999")
    client.expect("RESUME 2", "ERR limit *")
    client.expect('EDIT t 1 SET body = ""')
    client.expect("RESUME 2", "OK fix=5 pages=1000 updated=49998 deleted=0 skipped=0")
    client.expect("COMMIT 5", "OK fix=5 rows=49998")

    client.expect("UNDO 5")
    client.expect("EDIT t 2 SET n = 1")
    client.expect("SKIP STALE", f"OK fix=6 {ALL_RESTORED.format(1, 0)} skipped=49998")


def skip_grown_rows(client):
    create_rows_with_bodies(client, 50_000)
    preview_first_fix(client, [CREDIT], EVERY_ROW)
    grow_bodies(range(2, 50_001), 3_000)
    client.expect("SKIP STALE", "OK fix=1 pages=1 updated=1 deleted=0 skipped=49999")
    client.expect('INSERT INTO t VALUES (50001, 0, ""), (50002, 0, "")')
    client.expect("SKIP STALE", "ERR limit *")
    client.expect("COMMIT 1 SKIP STALE", "ERR limit *")
    client.expect("REMOVE t 50002")
    client.expect("SKIP STALE", "OK fix=1 pages=1 updated=1 deleted=0 skipped=50000")
    assert client.send("SKIPPED 1000")[0][-1] == "new t 50001"
    client.expect("SKIP FROM t (1)", "ERR limit *")
    client.expect("COMMIT 1", "OK fix=1 rows=1")
    client.expect("RESUME 1", "ERR limit *")


def skip_grown_rows_of_an_undo(client):
    create_rows_with_bodies(client, 50_000)
    preview_first_fix(client, [CREDIT], EVERY_ROW)
    client.expect("COMMIT 1")
    client.expect("UNDO 1")
    grow_bodies(range(1, 17_001), 4_096)
    client.expect("SKIP STALE", f"OK fix=2 {ALL_RESTORED.format(660, 33_000)} skipped=17000")
    client.expect("COMMIT 2", "OK fix=2 rows=33000")


def credit_a_live_table(client):
    create_rows_with_bodies(client, 50_000)
    preview_first_fix(client, [CREDIT], EVERY_ROW)

    def log_in():
        own, rng = Client(), random.Random(1)
        for _ in range(20):
            own.expect(f'EDIT t {rng.randint(1, 10)} SET body = ""')
            time.sleep(rng.random() / 5)

    with ThreadPoolExecutor(1) as pool:
        logins, status = pool.submit(log_in), "OK"
        while status.startswith("OK"):
            number = number_in(client.expect("SKIP STALE"), "fix")
            reply = client.expect(f"COMMIT {number}", "OK*", "ERR stale *", "ERR empty *")
            if reply.startswith("OK"):
                latest = number
            if not reply.startswith("ERR stale"):
                status = client.expect(f"RESUME {latest}", "OK*", "ERR missing *")
        logins.result()
    assert client.all_rows("t") == [f'({i}, 50, "")' for i in range(1, 50_001)]


run_on_empty_servers(
    skip_the_longest_chain,
    skip_grown_rows,
    skip_grown_rows_of_an_undo,
    credit_a_live_table,
)
