"""Starts the built server and talks to it, for the scripts in test/ and slow/.

The test runner sets PROGRAM and PORT, and starts each script in an empty folder.
"""
import contextlib
import os
import socket
import subprocess
import tempfile
import time
from concurrent.futures import ThreadPoolExecutor

PORT = int(os.environ["PORT"])
ALL_RESTORED = "pages={} restore={} overwritten=0 blocked=0 gone=0 already=0"


def start_server(data="data", **settings):
    command = [os.environ["PROGRAM"], "--port", str(PORT), "--data", data]
    server = subprocess.Popen(command, stdout=subprocess.PIPE, env=os.environ | settings)
    assert server.stdout.readline().startswith(b"listening on"), "the server didn't start"
    return server


class Client:
    def __init__(self):
        self.socket = socket.create_connection(("127.0.0.1", PORT), timeout=120)
        self.replies = self.socket.makefile("r", encoding="utf-8", newline="\n")

    def send(self, request):
        """Returns the reply's lines of data, and its last line."""
        started = time.monotonic()
        self.socket.sendall(request.encode() + b"\n")
        lines = []
        for line in self.replies:
            if line.startswith(("OK", "ERR")):
                if (seconds := time.monotonic() - started) > 0.25:
                    print(f"{seconds:.2f}s {request[:50]}")
                return lines, line.rstrip("\n")
            lines.append(line.rstrip("\n"))
        raise AssertionError(f"no reply to {request[:80]}")

    def expect(self, request, start="OK"):
        status = self.send(request)[1]
        assert status.startswith(start), f"{request[:80]} gave {status[:200]}"
        return status

    def preview(self, request, summary):
        """Returns the fix's number."""
        _, number, rest = self.expect(request).split(" ", 2)
        assert rest == summary, f"{request} gave {rest}"
        return int(number.removeprefix("fix="))

    def all_rows(self, table):
        rows, after = [], ""
        while True:
            lines, status = self.send(f"SELECT * FROM {table}{after}")
            rows += lines
            if not status.endswith(" more"):
                return rows
            after = " AFTER " + lines[-1][1:].split(",")[0]


@contextlib.contextmanager
def empty_server(memory="2G"):
    with tempfile.TemporaryDirectory(dir=".") as data:
        server = start_server(data, STET_MEMORY=memory)
        try:
            yield Client()
        finally:
            server.kill()
            server.wait()


def check(client, request, reply):
    status = client.send(request)[1]
    assert status == reply, f"{request} gave {status}"


def insert_all(client, table, rows):
    """Sends the rows in as few lines as will hold them."""
    batch, size = [], 0
    for row in rows:
        if size + len(row) > 1_000_000:
            client.expect(f"INSERT INTO {table} VALUES " + ",".join(batch))
            batch, size = [], 0
        batch.append(row)
        size += len(row) + 1
    client.expect(f"INSERT INTO {table} VALUES " + ",".join(batch))


def send_all(requests):
    """Uses many connections, so that the writes share their waits for the disk."""

    def send_share(first):
        own = Client()
        for request in requests[first::50]:
            own.expect(request)

    with ThreadPoolExecutor(50) as pool:
        list(pool.map(send_share, range(50)))
