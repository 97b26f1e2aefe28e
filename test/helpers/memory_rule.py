"""Commits a fix and its undo in just the memory that README.md says is enough."""
import dataclasses
import math
import random

from helpers.server import ALL_RESTORED, Client, Server
from helpers.tables import WideTable, preview_first_fix


@dataclasses.dataclass
class Case:
    """A table of `rows + other_rows` rows, and a fix of the first `rows` of them."""

    rows: int
    other_rows: int = 0
    table: WideTable = dataclasses.field(default_factory=WideTable)
    action: str = "rotate"  # Each column takes the next one's value.
    long_lists: int = 0  # statements of nearly 1 MiB, which match no row

    def statements(self):
        table = self.table
        each = range(table.columns)
        update = f"UPDATE {table.name} SET "
        start = {
            "rotate": update + ", ".join(f"c{j} = c{(j + 1) % table.columns}" for j in each),
            "add": update + ", ".join(f"c{j} = c{j} + 1" for j in each),
            "clear": update + ", ".join(f"c{j} = NULL" for j in each),
            "delete": f"DELETE FROM {table.name}",
        }[self.action]

        # Short texts in long lists take the most memory for their length.
        letters = [chr(code) for code in range(35, 127) if chr(code) != "\\"]
        texts = [f'"{a}{b}"' for a in letters for b in letters]
        choices = ",".join(map(str, range(11_000)) if table.kind.startswith("INT") else texts)
        idle = f"DELETE FROM {table.name} WHERE id < 0" + f" AND c0 IN ({choices})" * 15
        return [f"{start} WHERE id < {self.rows}"] + [idle] * self.long_lists


def draw_case(seed, scale):
    """Returns a fix of any shape, at this fraction of the limits."""
    rng = random.Random(seed)
    kind = rng.choice(["INT", "INT UNIQUE", "TEXT", "TEXT UNIQUE", "TEXT UNIQUE"])
    columns = rng.choice([2, 5, 31])
    width = 0 if kind.startswith("INT") else rng.choice([8, 21, 200, 3_900])
    action = rng.choice(["rotate", "rotate", "clear", "delete"])
    text_per_row = columns * width * (2 if action == "rotate" else 1)
    rows = int(scale * min(50_000, (64 << 20) // max(text_per_row, 1)))
    return Case(
        rows,
        other_rows=rng.choice([0, 0, 2 * rows]),
        table=WideTable(
            name="t" * rng.choice([1, 64, 64]),
            columns=columns,
            kind=kind,
            width=width,
            padding=rng.choice(["0", "\0"]),  # The index takes two bytes for each U+0000.
        ),
        action=action,
        long_lists=int(scale * rng.choice([0, 0, 0, 99])),
    )


def enough_megabytes(case):
    """This is README.md's rule. No case makes a row larger, and the last row is the longest."""
    row = case.table.row(case.rows + case.other_rows - 1)
    row_size = sum(64 + (len(value) if isinstance(value, str) else 0) for value in row)
    fix_size = case.rows * row_size + sum(map(len, case.statements()))
    all_size = (case.rows + case.other_rows) * row_size
    return math.ceil(250 + (50 * fix_size + 8 * all_size) / 2**20)


def fix_and_undo(case, skips_stale=False):
    memory = f"{enough_megabytes(case)}M"
    print(memory, case, flush=True)
    suffix, skipped = (" SKIP STALE", " skipped=0") if skips_stale else ("", "")
    with Server(memory) as server:
        client = Client(timeout=600)
        case.table.create(client, case.rows + case.other_rows)
        original = client.all_rows(case.table.name)
        preview_first_fix(client, case.statements())
        client.expect(f"COMMIT 1{suffix}", f"OK fix=1 rows={case.rows}{skipped}")

        # The server has to start in that memory too, and then has none of the record cached.
        server.kill_and_restart()
        client = Client(timeout=600)
        pages = math.ceil(case.rows / 50)
        restored = case.rows * (1 if case.action == "delete" else case.table.columns)
        client.expect("UNDO 1", "OK fix=2 " + ALL_RESTORED.format(pages, restored))
        client.expect(f"COMMIT 2{suffix}", f"OK fix=2 rows={case.rows}{skipped}")
        assert client.all_rows(case.table.name) == original
