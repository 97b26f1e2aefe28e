"""Starts the built server and talks to it, for the scripts in test/ and slow/.

The test runner sets PROGRAM and PORT, and starts each script in an empty folder.
"""
import fnmatch
import os
import socket
import subprocess
import tempfile
import time
from concurrent.futures import ThreadPoolExecutor

PORT = int(os.environ["PORT"])
ALL_RESTORED = "pages={} restore={} overwritten=0 blocked=0 gone=0 already=0"


class Server:
    """Runs the server on a new data folder, for a `with` block. A memory of None sets no limit."""

    def __init__(self, memory):
        self.settings = {"STET_MEMORY": memory} if memory else {}

    def __enter__(self):
        self.data = tempfile.TemporaryDirectory(dir=".")
        self._start()
        return self

    def __exit__(self, *_):
        self._kill()
        self.data.cleanup()

    def kill_and_restart(self):
        self._kill()
        self._start()

    def shut_down(self):
        self.process.terminate()
        assert self.process.wait(60) == 0, "the server didn't stop cleanly"

    def _start(self):
        command = [os.environ["PROGRAM"], "--port", str(PORT), "--data", self.data.name]
        self.process = subprocess.Popen(command, stdout=subprocess.PIPE, env=os.environ | self.settings)
        assert self.process.stdout.readline().startswith(b"listening on"), "the server didn't start"

    def _kill(self):
        self.process.kill()
        self.process.wait()


def run_on_empty_servers(*cases, memory="2G"):
    """Calls each case with a client of its own server."""
    for case in cases:
        with Server(memory):
            case(Client())


class Client:
    def __init__(self, timeout=120):
        self.socket = socket.create_connection(("127.0.0.1", PORT), timeout)
        self.replies = self.socket.makefile("r", encoding="utf-8", newline="\n")

    def send(self, request):
        """Returns the reply's lines of data, and its last line."""
        started = time.monotonic()
        self.socket.sendall(request.encode() + b"\n")
        lines = []
        for line in self.replies:
            if line.startswith(("OK", "ERR")):
                if (seconds := time.monotonic() - started) > 0.25:
                    print(f"{seconds:.2f}s {request[:50]}")
                return lines, line.rstrip("\n")
            lines.append(line.rstrip("\n"))
        raise AssertionError(f"no reply to {request[:80]}")

    def expect(self, request, *patterns):
        """Returns the reply's last line, which has to match a pattern, or be any OK if there are none.

        A pattern is exact, except that * stands for any text.
        """
        status = self.send(request)[1]
        is_expected = any(fnmatch.fnmatchcase(status, pattern) for pattern in patterns or ["OK*"])
        assert is_expected, f"{request[:80]} gave {status[:200]}"
        return status

    def insert(self, table, rows):
        """Sends the rows in as few lines as will hold them."""
        batch, size = [], 0
        for row in rows:
            row_size = len(row.encode()) + 1
            if size + row_size > 1_000_000:
                self.expect(f"INSERT INTO {table} VALUES " + ",".join(batch))
                batch, size = [], 0
            batch.append(row)
            size += row_size
        self.expect(f"INSERT INTO {table} VALUES " + ",".join(batch))

    def all_rows(self, table):
        rows, after = [], ""
        while True:
            lines, status = self.send(f"SELECT * FROM {table}{after}")
            rows += lines
            if not status.endswith(" more"):
                return rows
            after = " AFTER " + lines[-1][1:].split(",")[0]


def number_in(status, name):
    """Returns one of the numbers in a line such as "OK fix=1 rows=3"."""
    return int(status.split(f" {name}=")[1].split(" ")[0])


def send_all(requests):
    """Uses many connections, so that the writes share their waits for the disk."""

    def send_share(first):
        own = Client()
        for request in requests[first::50]:
            own.expect(request)

    with ThreadPoolExecutor(50) as pool:
        list(pool.map(send_share, range(50)))
