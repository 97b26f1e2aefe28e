#!/usr/bin/env python3
"""Undoes fixes whose rows have grown since, on a server that has 2 GB of memory."""
import random

from helpers.server import ALL_RESTORED, run_on_empty_servers, send_all
from helpers.tables import commit_first_fix, create_rows_with_bodies, grow_bodies

TOO_MUCH_TEXT = "ERR limit an undo can have 67108864 bytes of text; pages {} to {} fit"
SET_N = "UPDATE t SET n = 1"


def undo_in_parts(client):
    create_rows_with_bodies(client, 50_000)
    commit_first_fix(client, [SET_N], 50_000)
    grow_bodies(range(1, 50_001), 3_000)
    client.expect("UNDO 1", TOO_MUCH_TEXT.format(1, 447))
    client.expect("UNDO 1 PAGES 448 TO 1000", TOO_MUCH_TEXT.format(448, 894))
    for fix, first, last, rows in [(4, 1, 447, 22_350), (5, 448, 894, 22_350), (6, 895, 1000, 5_300)]:
        summary = ALL_RESTORED.format(last - first + 1, rows)
        client.expect(f"UNDO 1 PAGES {first} TO {last}", f"OK fix={fix} {summary}")
        client.expect(f"COMMIT {fix}", f"OK fix={fix} rows={rows}")
    assert client.all_rows("t") == [f'({i}, 0, "{"x" * 3_000}")' for i in range(1, 50_001)]

    client.expect("UNDO 4", "OK fix=7 " + ALL_RESTORED.format(447, 22_350))
    client.expect("COMMIT 7", "OK fix=7 rows=22350")


def undo_at_the_limit(client):
    create_rows_with_bodies(client, 16_385)
    commit_first_fix(client, [SET_N], 16_385)
    grow_bodies(range(1, 16_385), 4_096)
    client.expect('EDIT t 16385 SET body = "x"')
    client.expect("UNDO 1", TOO_MUCH_TEXT.format(1, 327))
    client.expect('EDIT t 16385 SET body = ""')
    client.expect("UNDO 1", "OK fix=3 " + ALL_RESTORED.format(328, 16_385))

    # An undo that's just within the limit can be undone too.
    client.expect("COMMIT 3", "OK fix=3 rows=16385")
    client.expect("UNDO 3", "OK fix=4 " + ALL_RESTORED.format(328, 16_385))
    client.expect("COMMIT 4", "OK fix=4 rows=16385")


def grow_after_the_preview(client):
    create_rows_with_bodies(client, 50_000)
    commit_first_fix(client, [SET_N], 50_000)
    client.expect("UNDO 1", "OK fix=2 " + ALL_RESTORED.format(1000, 50_000))
    grow_bodies(range(1, 50_001), 3_000)
    client.expect("COMMIT 2", "ERR stale *")

    # A refusal ends the session's preview.
    client.expect("UNDO 1", TOO_MUCH_TEXT.format(1, 447))
    client.expect("PAGE 1", "ERR order *")


def undo_the_largest_pages(client):
    columns = [f"c{i}" for i in range(31)]
    client.expect(f"CREATE TABLE t (id TEXT KEY, {', '.join(c + ' TEXT' for c in columns)})")
    client.insert("t", (f'("{i}"{", NULL" * 31})' for i in range(550)))
    commit_first_fix(client, ["UPDATE t SET id = id"], 550)
    settings = ", ".join(f'{c} = "{"x" * 4_096}"' for c in columns)
    send_all([f'EDIT t "{i}" SET id = "{i:x<4096}", {settings}' for i in range(550)])
    client.expect("UNDO 1", TOO_MUCH_TEXT.format(1, 10))
    client.expect("UNDO 1 PAGES 11 TO 11", "OK fix=3 pages=1 restore=0 overwritten=50 *")


def measure_drawn_rows(client):
    """Each field counts the longer of its two texts, in bytes, whatever has become of its row."""
    rng = random.Random(1)
    columns = [f"c{i}" for i in range(31)]

    def draw_sizes(largest):
        return [rng.choice([0, rng.randrange(largest), largest]) for _ in columns]

    def literal(size):
        return '"' + "é" * (size // 2) + "x" * (size % 2) + '"' if size else rng.choice(['""', "NULL"])

    client.expect(f"CREATE TABLE t (id INT KEY, {', '.join(c + ' TEXT' for c in columns)})")
    before = [draw_sizes(1_000) for _ in range(2_000)]
    client.insert("t", (f"({i}, {', '.join(map(literal, sizes))})" for i, sizes in enumerate(before)))
    deleted = range(0, len(before), 10)
    deletion = f"DELETE FROM t WHERE id IN ({', '.join(map(str, deleted))})"
    commit_first_fix(client, [deletion, f"UPDATE t SET c0 = {literal(4_096)}, c1 = NULL"], len(before))

    requests, page_sizes = [], [0] * (len(before) // 50)
    for i, sizes in enumerate(before):
        now = [0] * len(columns)
        if i not in deleted and rng.random() < 0.1:
            requests.append(f"REMOVE t {i}")
        elif i not in deleted:
            now = draw_sizes(4_096)
            settings = (f"{c} = {literal(size)}" for c, size in zip(columns, now))
            requests.append(f"EDIT t {i} SET {', '.join(settings)}")
        page_sizes[i // 50] += sum(map(max, sizes, now))
    send_all(requests)

    for first in range(1, 11):
        last = max(p for p in range(first, 41) if sum(page_sizes[first - 1 : p]) <= 64 << 20)
        client.expect(f"UNDO 1 PAGES {first} TO {last + 1}", TOO_MUCH_TEXT.format(first, last))
    client.expect(f"UNDO 1 PAGES {first} TO {last}")


run_on_empty_servers(
    undo_in_parts,
    undo_at_the_limit,
    grow_after_the_preview,
    undo_the_largest_pages,
    measure_drawn_rows,
)
