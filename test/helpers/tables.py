"""The tables that several scripts use, and the first fix that each makes to its own."""
import dataclasses
import json

from helpers.server import send_all


def preview_first_fix(client, statements, counts="*"):
    for statement in statements:
        client.expect(statement)
    client.expect("PREVIEW", f"OK fix=1 {counts}")


def commit_first_fix(client, statements, row_count):
    preview_first_fix(client, statements)
    client.expect("COMMIT 1", f"OK fix=1 rows={row_count}")


def create_rows_with_bodies(client, row_count):
    """Creates a table t, whose rows have ids from 1 up and bodies that are empty until they grow."""
    client.expect("CREATE TABLE t (id INT KEY, n INT, body TEXT)")
    client.insert("t", (f'({i}, 0, "")' for i in range(1, row_count + 1)))


def grow_bodies(ids, size):
    send_all([f'EDIT t {i} SET body = "{"x" * size}"' for i in ids])


@dataclasses.dataclass
class WideTable:
    """Row i has the id i, and 100i + j in column cj. The defaults are the table in README.md."""

    name: str = "t"
    columns: int = 31
    kind: str = "TEXT UNIQUE"
    width: int = 21
    padding: str = "0"

    def row(self, i):
        numbers = [100 * i + j for j in range(self.columns)]
        if self.kind.startswith("INT"):
            return [i] + numbers
        return [i] + [str(number).rjust(self.width, self.padding) for number in numbers]

    def literals(self, row_count):
        return (f"({json.dumps(self.row(i))[1:-1]})" for i in range(row_count))

    def create(self, client, row_count):
        columns = "".join(f", c{j} {self.kind}" for j in range(self.columns))
        client.expect(f"CREATE TABLE {self.name} (id INT KEY{columns})")
        client.insert(self.name, self.literals(row_count))
