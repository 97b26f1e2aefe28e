#!/usr/bin/env python3
"""Runs the built server at its largest sizes, with real sockets, a real disk and a real kill."""
import json
import os
import threading

from helpers.server import ALL_RESTORED, Client, Server, number_in

USERS = int(os.environ.get("USERS", 60_000))
MAX_ROWS = 50_000
MAX_LINE = 1 << 20


def load_users(client):
    client.expect("CREATE TABLE users (id INT KEY, email TEXT UNIQUE, credit INT)")
    client.insert("users", (f'({i}, "user{i}@example.com", {i})' for i in range(USERS)))


def commit_largest_fix(client):
    client.expect(f"DELETE FROM users WHERE id <= {MAX_ROWS}")
    client.expect("PREVIEW", "ERR limit *")
    client.expect("DISCARD")

    # Each row takes its neighbor's key, and the 99 statements after that match nothing.
    client.expect(f"UPDATE users SET id = id - 1, credit = 0 WHERE id < {MAX_ROWS}")
    for _ in range(99):
        client.expect("DELETE FROM users WHERE " + "credit >= 0 AND " * 15 + "credit < 0")
    status = client.expect("PREVIEW", f"OK fix=* pages=1000 updated={MAX_ROWS} deleted=0")
    fix = number_in(status, "fix")
    assert sum(len(client.send(f"PAGE {page}")[0]) for page in range(1, 1001)) == 2 * MAX_ROWS
    client.expect(f"COMMIT {fix}")
    return fix


def undo_largest_fix(client, fix):
    # One insert blocks a chain of all the keys.
    client.expect(f"INSERT INTO users VALUES ({MAX_ROWS - 1}, NULL, NULL)")
    summary = "OK fix=* pages=1000 restore={0} overwritten=0 blocked={1} gone=0 already={2}"
    status = client.expect(f"UNDO {fix}", summary.format(MAX_ROWS, MAX_ROWS, 0))
    undo = number_in(status, "fix")
    client.expect(f"COMMIT {undo}")
    client.expect(f"REMOVE users {MAX_ROWS - 1}")
    status = client.expect(f"UNDO {fix}", summary.format(MAX_ROWS, 0, MAX_ROWS))
    undo = number_in(status, "fix")
    client.expect(f"COMMIT {undo}")


def fix_widest_rows(client):
    columns = [f"c{i}" for i in range(31)]
    client.expect(f"CREATE TABLE wide (id INT KEY, {', '.join(c + ' TEXT' for c in columns)})")
    client.insert("wide", (f"({i}" + f', "{"a" * 4096}"' * 31 + ")" for i in range(265)))
    original = client.all_rows("wide")

    # Each of these bytes takes six in a request or a reply.
    text = json.dumps("\x01" * 4096)
    update = "UPDATE wide SET " + ", ".join(f"{c} = {text}" for c in columns)
    client.expect(update)
    client.expect("PREVIEW", "ERR limit *")
    client.expect("DISCARD")
    client.expect(update + " WHERE id > 0")
    status = client.expect("PREVIEW", "OK fix=* pages=6 updated=264 deleted=0")
    fix = number_in(status, "fix")
    assert len(client.send("PAGE 1")[0]) == 50 * 31
    client.expect(f"COMMIT {fix}")
    assert len(client.send("SELECT * FROM wide")[0]) == 100
    status = client.expect(f"UNDO {fix}", "OK fix=* " + ALL_RESTORED.format(6, 264 * 31))
    undo = number_in(status, "fix")
    client.expect(f"COMMIT {undo}")
    assert client.all_rows("wide") == original


def use_longest_lines(client):
    client.expect("CREATE TABLE ids (id INT KEY)")
    insert = "INSERT INTO ids VALUES " + ",".join(f"({i})" for i in range(128_000))
    client.expect(insert.ljust(MAX_LINE))
    client.expect(f"DELETE FROM ids WHERE id IN ({','.join(str(i) for i in range(-140_000, 9))})")
    client.expect("PREVIEW", "OK fix=* pages=1 updated=0 deleted=9")
    client.expect("TABLES".ljust(MAX_LINE + 1), "ERR limit *")


def count_from_many_clients(client):
    client.expect("CREATE TABLE counter (id INT KEY, count INT)")
    client.expect("INSERT INTO counter VALUES (1, 0)")

    def add_one():
        own = Client()
        own.expect("UPDATE counter SET count = count + 1")
        while True:
            fix = number_in(own.expect("PREVIEW", "OK fix=* pages=1 updated=1 deleted=0"), "fix")
            if not own.send(f"COMMIT {fix}")[1].startswith("ERR stale"):
                return

    threads = [threading.Thread(target=add_one) for _ in range(30)]
    for thread in threads:
        thread.start()
    for thread in threads:
        thread.join()
    assert client.all_rows("counter") == ["(1, 30)"]


with Server(memory=None) as server:
    client = Client()
    load_users(client)
    original = client.all_rows("users")
    fix = commit_largest_fix(client)

    server.kill_and_restart()
    client = Client()
    undo_largest_fix(client, fix)
    assert client.all_rows("users") == original

    fix_widest_rows(client)
    count_from_many_clients(client)
    use_longest_lines(client)
    server.shut_down()
