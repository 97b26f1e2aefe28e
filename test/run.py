#!/usr/bin/env python3
"""Runs the built server at its largest sizes, with real sockets, a real disk and a real kill.

The test runner sets PROGRAM and PORT, and starts this in an empty folder.
"""
import json
import os
import socket
import subprocess
import threading
import time

PORT = int(os.environ["PORT"])
USERS = int(os.environ.get("USERS", 60_000))
MAX_ROWS = 50_000
MAX_LINE = 1 << 20


def start_server():
    command = [os.environ["PROGRAM"], "--port", str(PORT), "--data", "data"]
    server = subprocess.Popen(command, stdout=subprocess.PIPE)
    assert server.stdout.readline().startswith(b"listening on"), "the server didn't start"
    return server


class Client:
    def __init__(self):
        self.socket = socket.create_connection(("127.0.0.1", PORT), timeout=120)
        self.replies = self.socket.makefile("r", encoding="utf-8", newline="\n")

    def send(self, request):
        """Returns the reply's lines of data, and its last line."""
        started = time.monotonic()
        self.socket.sendall(request.encode() + b"\n")
        lines = []
        for line in self.replies:
            if line.startswith(("OK", "ERR")):
                if (seconds := time.monotonic() - started) > 0.25:
                    print(f"{seconds:.2f}s {request[:50]}")
                return lines, line.rstrip("\n")
            lines.append(line.rstrip("\n"))
        raise AssertionError(f"no reply to {request[:80]}")

    def expect(self, request, start="OK"):
        status = self.send(request)[1]
        assert status.startswith(start), f"{request[:80]} gave {status[:200]}"
        return status

    def preview(self, request, summary):
        """Returns the fix's number."""
        _, number, rest = self.expect(request).split(" ", 2)
        assert rest == summary, f"{request} gave {rest}"
        return int(number.removeprefix("fix="))

    def all_rows(self, table):
        rows, after = [], ""
        while True:
            lines, status = self.send(f"SELECT * FROM {table}{after}")
            rows += lines
            if not status.endswith(" more"):
                return rows
            after = " AFTER " + lines[-1][1:].split(",")[0]


def load_users(client):
    client.expect("CREATE TABLE users (id INT KEY, email TEXT UNIQUE, credit INT)")
    for start in range(0, USERS, 20_000):
        rows = (f'({i}, "user{i}@example.com", {i})' for i in range(start, start + 20_000))
        client.expect("INSERT INTO users VALUES " + ", ".join(rows))


def commit_largest_fix(client):
    client.expect(f"DELETE FROM users WHERE id <= {MAX_ROWS}")
    client.expect("PREVIEW", "ERR limit")
    client.expect("DISCARD")

    # Each row takes its neighbor's key, and the 99 statements after that match nothing.
    client.expect(f"UPDATE users SET id = id - 1, credit = 0 WHERE id < {MAX_ROWS}")
    for _ in range(99):
        client.expect("DELETE FROM users WHERE " + "credit >= 0 AND " * 15 + "credit < 0")
    fix = client.preview("PREVIEW", f"pages=1000 updated={MAX_ROWS} deleted=0")
    assert sum(len(client.send(f"PAGE {page}")[0]) for page in range(1, 1001)) == 2 * MAX_ROWS
    client.expect(f"COMMIT {fix}")
    return fix


def undo_largest_fix(client, fix):
    # One insert blocks a chain of all the keys.
    client.expect(f"INSERT INTO users VALUES ({MAX_ROWS - 1}, NULL, NULL)")
    summary = "pages=1000 restore={0} overwritten=0 blocked={1} gone=0 already={2}"
    undo = client.preview(f"UNDO {fix}", summary.format(MAX_ROWS, MAX_ROWS, 0))
    client.expect(f"COMMIT {undo}")
    client.expect(f"REMOVE users {MAX_ROWS - 1}")
    undo = client.preview(f"UNDO {fix}", summary.format(MAX_ROWS, 0, MAX_ROWS))
    client.expect(f"COMMIT {undo}")


def fix_widest_rows(client):
    columns = [f"c{i}" for i in range(31)]
    client.expect(f"CREATE TABLE wide (id INT KEY, {', '.join(c + ' TEXT' for c in columns)})")
    for i in range(265):
        client.expect(f"INSERT INTO wide VALUES ({i}" + f', "{"a" * 4096}"' * 31 + ")")
    original = client.all_rows("wide")

    # Each of these bytes takes six in a request or a reply.
    text = json.dumps("\x01" * 4096)
    update = "UPDATE wide SET " + ", ".join(f"{c} = {text}" for c in columns)
    client.expect(update)
    client.expect("PREVIEW", "ERR limit")
    client.expect("DISCARD")
    client.expect(update + " WHERE id > 0")
    fix = client.preview("PREVIEW", "pages=6 updated=264 deleted=0")
    assert len(client.send("PAGE 1")[0]) == 50 * 31
    client.expect(f"COMMIT {fix}")
    assert len(client.send("SELECT * FROM wide")[0]) == 100
    summary = f"pages=6 restore={264 * 31} overwritten=0 blocked=0 gone=0 already=0"
    client.expect(f"COMMIT {client.preview(f'UNDO {fix}', summary)}")
    assert client.all_rows("wide") == original


def use_longest_lines(client):
    client.expect("CREATE TABLE ids (id INT KEY)")
    insert = "INSERT INTO ids VALUES " + ",".join(f"({i})" for i in range(128_000))
    client.expect(insert.ljust(MAX_LINE))
    client.expect(f"DELETE FROM ids WHERE id IN ({','.join(str(i) for i in range(-140_000, 9))})")
    client.preview("PREVIEW", "pages=1 updated=0 deleted=9")
    client.expect("TABLES".ljust(MAX_LINE + 1), "ERR limit")


def count_from_many_clients(client):
    client.expect("CREATE TABLE counter (id INT KEY, count INT)")
    client.expect("INSERT INTO counter VALUES (1, 0)")

    def add_one():
        own = Client()
        own.expect("UPDATE counter SET count = count + 1")
        while True:
            fix = own.preview("PREVIEW", "pages=1 updated=1 deleted=0")
            if not own.send(f"COMMIT {fix}")[1].startswith("ERR stale"):
                return

    threads = [threading.Thread(target=add_one) for _ in range(30)]
    for thread in threads:
        thread.start()
    for thread in threads:
        thread.join()
    assert client.all_rows("counter") == ["(1, 30)"]


def main():
    server = start_server()
    try:
        client = Client()
        load_users(client)
        original = client.all_rows("users")
        fix = commit_largest_fix(client)

        server.kill()
        server.wait()
        server = start_server()
        client = Client()
        undo_largest_fix(client, fix)
        assert client.all_rows("users") == original

        fix_widest_rows(client)
        count_from_many_clients(client)
        use_longest_lines(client)

        server.terminate()
        assert server.wait(60) == 0, "the server didn't stop cleanly"
    finally:
        server.kill()


main()
