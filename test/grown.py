#!/usr/bin/env python3
"""Undoes fixes whose rows have grown since, on a server that has 2 GB of memory."""
import contextlib
import tempfile
from concurrent.futures import ThreadPoolExecutor

from harness import Client, start_server

TOO_MUCH_TEXT = "ERR limit an undo can have 67108864 bytes of text; pages {} to {} fit"
ALL_RESTORED = "pages={} restore={} overwritten=0 blocked=0 gone=0 already=0"


@contextlib.contextmanager
def empty_server():
    with tempfile.TemporaryDirectory(dir=".") as data:
        server = start_server(data, STET_MEMORY="2G")
        try:
            yield Client()
        finally:
            server.kill()
            server.wait()


def check(client, request, reply):
    status = client.send(request)[1]
    assert status == reply, f"{request} gave {status}"


def send_all(requests):
    """Uses many connections, so that the writes share their waits for the disk."""

    def send_share(first):
        own = Client()
        for request in requests[first::50]:
            own.expect(request)

    with ThreadPoolExecutor(50) as pool:
        list(pool.map(send_share, range(50)))


def fix_one_integer(client, row_count):
    client.expect("CREATE TABLE t (id INT KEY, n INT, body TEXT)")
    rows = (f'({i}, 0, "")' for i in range(1, row_count + 1))
    client.expect("INSERT INTO t VALUES " + ", ".join(rows))
    client.expect("UPDATE t SET n = 1")
    client.expect("PREVIEW")
    check(client, "COMMIT 1", f"OK fix=1 rows={row_count}")


def grow_bodies(row_count, size):
    send_all([f'EDIT t {i} SET body = "{"x" * size}"' for i in range(1, row_count + 1)])


def undo_in_parts(client):
    fix_one_integer(client, 50_000)
    grow_bodies(50_000, 3_000)
    check(client, "UNDO 1", TOO_MUCH_TEXT.format(1, 447))
    check(client, "UNDO 1 PAGES 448 TO 1000", TOO_MUCH_TEXT.format(448, 894))
    for fix, first, last, rows in [(4, 1, 447, 22_350), (5, 448, 894, 22_350), (6, 895, 1000, 5_300)]:
        summary = ALL_RESTORED.format(last - first + 1, rows)
        check(client, f"UNDO 1 PAGES {first} TO {last}", f"OK fix={fix} {summary}")
        check(client, f"COMMIT {fix}", f"OK fix={fix} rows={rows}")
    assert client.all_rows("t") == [f'({i}, 0, "{"x" * 3_000}")' for i in range(1, 50_001)]

    check(client, "UNDO 4", "OK fix=7 " + ALL_RESTORED.format(447, 22_350))
    check(client, "COMMIT 7", "OK fix=7 rows=22350")


for case in [undo_in_parts]:
    with empty_server() as client:
        case(client)
