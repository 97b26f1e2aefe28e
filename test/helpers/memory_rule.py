"""Commits a fix and its undo in just the memory that README.md says is enough."""
import dataclasses
import json
import math
import random

from helpers.server import ALL_RESTORED, Client, Server


@dataclasses.dataclass
class Case:
    """A table of `rows + other_rows` rows, and a fix of the first `rows` of them.

    The defaults are the wide table, whose row i has 100i + j in column cj, and the rotation.
    """

    rows: int
    other_rows: int = 0
    name: str = "t"
    columns: int = 31
    kind: str = "TEXT UNIQUE"
    width: int = 21
    padding: str = "0"
    action: str = "rotate"
    long_lists: int = 0  # statements of nearly 1 MiB, which match no row

    def row(self, i):
        numbers = [100 * i + j for j in range(self.columns)]
        if self.kind.startswith("INT"):
            return [i] + numbers
        return [i] + [str(number).rjust(self.width, self.padding) for number in numbers]

    def statements(self):
        each = range(self.columns)
        update = f"UPDATE {self.name} SET "
        start = {
            "rotate": update + ", ".join(f"c{j} = c{(j + 1) % self.columns}" for j in each),
            "add": update + ", ".join(f"c{j} = c{j} + 1" for j in each),
            "clear": update + ", ".join(f"c{j} = NULL" for j in each),
            "delete": f"DELETE FROM {self.name}",
        }[self.action]

        # Short texts in long lists take the most memory for their length.
        letters = [chr(code) for code in range(35, 127) if chr(code) != "\\"]
        texts = [f'"{a}{b}"' for a in letters for b in letters]
        choices = ",".join(map(str, range(11_000)) if self.kind.startswith("INT") else texts)
        idle = f"DELETE FROM {self.name} WHERE id < 0" + f" AND c0 IN ({choices})" * 15
        return [f"{start} WHERE id < {self.rows}"] + [idle] * self.long_lists


def draw_case(seed, scale):
    """Returns a fix of any shape, at this fraction of the limits."""
    rng = random.Random(seed)
    kind = rng.choice(["INT", "INT UNIQUE", "TEXT", "TEXT UNIQUE", "TEXT UNIQUE"])
    columns = rng.choice([2, 5, 31])
    width = 0 if kind.startswith("INT") else rng.choice([8, 21, 200, 3_900])
    action = rng.choice(["rotate", "rotate", "clear", "delete"])
    text_per_row = columns * width * (2 if action == "rotate" else 1)
    rows = int(scale * min(50_000, (64 << 20) // max(text_per_row, 1)))
    return Case(
        rows,
        other_rows=rng.choice([0, 0, 2 * rows]),
        name="t" * rng.choice([1, 64, 64]),
        columns=columns,
        kind=kind,
        width=width,
        padding=rng.choice(["0", "\0"]),  # The index takes two bytes for each U+0000.
        action=action,
        long_lists=int(scale * rng.choice([0, 0, 0, 99])),
    )


def enough_megabytes(case):
    """This is README.md's rule. No case makes a row larger, and the last row is the longest."""
    row = case.row(case.rows + case.other_rows - 1)
    row_size = sum(64 + (len(value) if isinstance(value, str) else 0) for value in row)
    fix_size = case.rows * row_size + sum(map(len, case.statements()))
    all_size = (case.rows + case.other_rows) * row_size
    return math.ceil(250 + (50 * fix_size + 8 * all_size) / 2**20)


def fix_and_undo(case, skips_stale=False):
    memory = f"{enough_megabytes(case)}M"
    print(memory, case, flush=True)
    suffix, skipped = (" SKIP STALE", " skipped=0") if skips_stale else ("", "")
    with Server(memory) as server:
        client = Client(timeout=600)
        columns = "".join(f", c{j} {case.kind}" for j in range(case.columns))
        client.expect(f"CREATE TABLE {case.name} (id INT KEY{columns})")
        rows = map(case.row, range(case.rows + case.other_rows))
        client.insert(case.name, (f"({json.dumps(row)[1:-1]})" for row in rows))
        original = client.all_rows(case.name)
        for statement in case.statements():
            client.expect(statement)
        client.expect("PREVIEW")
        client.expect(f"COMMIT 1{suffix}", f"OK fix=1 rows={case.rows}{skipped}")

        # The server has to start in that memory too, and then has none of the record cached.
        server.kill_and_restart()
        client = Client(timeout=600)
        restored = case.rows * (1 if case.action == "delete" else case.columns)
        client.expect("UNDO 1", "OK fix=2 " + ALL_RESTORED.format(-(-case.rows // 50), restored))
        client.expect(f"COMMIT 2{suffix}", f"OK fix=2 rows={case.rows}{skipped}")
        assert client.all_rows(case.name) == original
