import random
import runtime
import server/scenarios { power_loss, start }
import ./client {
  commit_fix, commit_undo, converse, preview, send, with_codes, with_rows, with_server, with_users,
  write_all,
}

with scenarios

test "rows are listed by primary key, 100 at a time" {
  with_users(() => {
    expect send("a", "CREATE TABLE user (id INT KEY)") == "OK"
    rows = List.filled_by(101, i => "({50 - i})").join(", ")
    expect send("a", "INSERT INTO user VALUES {rows}") == "OK"

    first_page = send("a", "SELECT * FROM user")
    expect first_page.starts_with("(-50)\n(-49)\n")
    expect first_page.ends_with("\n(49)\nOK rows=100 more")
    expect send("a", "SELECT * FROM user AFTER -50").ends_with("\n(50)\nOK rows=100")
    expect send("a", "SELECT * FROM user AFTER 49") == "(50)\nOK rows=1"
  })
}

test "a primary key can be a text" {
  with_users(
    () => converse(
      "a",
      """
        > CREATE TABLE tags (tag TEXT KEY)
        OK
        > INSERT INTO tags VALUES ("b"), (""), ("ab"), ("a")
        OK
        > SELECT * FROM tags AFTER ""
        ("a")
        ("ab")
        ("b")
        OK rows=3
        """,
    )
  )
}

test "a key can be the longest text of any character but two, and keys are in order" {
  name = "t".repeat(64)
  chars = List.filled_by(128, code => Char(u8(code))) + ['é', '\u{ffff}', '\u{10ffff}']
  var keys = chars.map(char => values.quote("{char}".repeat(4096 / char.utf8_size())))
  with_users(() => {
    expect send("a", "CREATE TABLE {name} (id TEXT KEY, at INT)") == "OK"

    // README.md promises less room for the first two.
    for at in 0..2 {
      expect send("a", "INSERT INTO {name} VALUES ({keys[at]}, {at})")
        == "ERR limit a key is too long, since each U+0000 and U+0001 in it counts twice"
      expect send("a", "SELECT * FROM {name} WHERE id = {keys[at]}") == "OK rows=0"
      keys[at] = values.quote("{chars[at]}".repeat(3900) + "a".repeat(196))
    }

    for at, key in reverse keys {
      expect (at, send("a", "INSERT INTO {name} VALUES ({key}, {at})")) == (at, "OK")
    }

    for at in 1..keys.size {
      expect send("a", "SELECT * FROM {name} WHERE at <= {at} AFTER {keys[at - 1]}")
        == "({keys[at]}, {at})\nOK rows=1"
      expect send("a", "SELECT * FROM {name} WHERE id IN ({keys[at]}, {keys[at - 1]})")
        == "({keys[at - 1]}, {at - 1})\n({keys[at]}, {at})\nOK rows=2"
    }
  })
}

test "a later session finds a fix, and sees the pages that were reviewed" {
  with_users(() => {
    expect send("a", "CREATE TABLE t (id INT KEY)") == "OK"
    expect send("a", "INSERT INTO t VALUES {List.filled_by(60, i => "({i})").join(", ")}") == "OK"
    _ = commit_fix(["DELETE FROM users"])
    expect preview("a", ["UPDATE t SET id = id + 1"]) == "OK fix=2 pages=2 updated=60 deleted=0"
    reviewed = [send("a", "PAGE 1"), send("a", "PAGE 2")]
    expect send("a", `COMMIT 2 NOTE "ticket 7"`) == "OK fix=2 rows=60"

    power_loss()
    start([])
    expect [send("b", "SHOW 2"), send("b", "SHOW 2 PAGE 2")] == reviewed
    expect send("b", "SHOW 2 PAGE 3") == "ERR missing the pages go from 1 to 2"
    expect send("b", "SHOW 3") == "ERR missing there's no fix 3"

    lines = send("b", "FIXES").lines().map(line => copy line)
    expect lines[0].starts_with("fix=2 at=20") and lines[0].ends_with(`Z rows=60 note="ticket 7"`)
    expect lines[1].starts_with("fix=1 ") and lines[2] == "OK fixes=2"
  })
}

test "fixes are listed from the highest number, 100 at a time" {
  with_users(() => {
    for _ in 0..101 { _ = commit_fix(["UPDATE users SET credit = 0"]) }
    first_page = send("a", "FIXES")
    expect first_page.starts_with("fix=101 ") and first_page.ends_with("\nOK fixes=100 more")
    last_page = send("a", "FIXES BEFORE 2")
    expect last_page.starts_with("fix=1 ") and last_page.ends_with("\nOK fixes=1")
  })
}

test "a text can't move the cursor, break a line or turn it around in what a reviewer sees" {
  // These erase a terminal's line, end a line for many readers, and reverse what follows.
  text = `"\u009b2K\u007f \u0085OK\u2028 \u202e"`
  with_users(() => {
    expect send("app", "EDIT users 1 SET plan = {text}") == "OK"
    expect send("a", "SELECT * FROM users WHERE id = 1") == "(1, \"ann@x\", {text}, 10)\nOK rows=1"
    expect preview("a", [`UPDATE users SET plan = "café" WHERE id = 1`]).starts_with("OK fix=1 ")
    expect send("a", "PAGE 1") == "update users 1 plan {text} -> \"café\"\nOK page=1 pages=1"
    expect send("a", "COMMIT 1 NOTE {text}") == "OK fix=1 rows=1"
    expect send("a", "FIXES").ends_with(" note={text}\nOK fixes=1")
  })
}

// ## Looking rows up by their keys

test "lookups follow a fix and its undo" {
  by_code = "SELECT * FROM t WHERE code IN (10, 30)"
  with_codes(() => {
    fix = commit_fix(["DELETE FROM t WHERE id = 1", "UPDATE t SET code = code - 10"])
    expect send("a", "SELECT * FROM t WHERE id = 1") == "OK rows=0"
    expect send("a", by_code) == "(2, 10, 0)\nOK rows=1"
    _ = commit_undo(fix)
    expect send("a", by_code) == "(1, 10, 0)\n(3, 30, 0)\nOK rows=2"
  })
}

// The primary key is an integer in one table and a text in the other. The last column isn't a key.
const lookup_tables: [Str] = [
  "(c0 INT KEY, c1 TEXT UNIQUE, c2 INT UNIQUE, c3 INT)",
  "(c0 TEXT KEY, c1 INT UNIQUE, c2 TEXT UNIQUE, c3 INT)",
]

// A row is drawn as a number or none for each column, and texts sort as their numbers do.
fn literal(home: Size, column: Size, number: Int?) -> Text {
  n = number else return "NULL"
  if column < 3 and (home + column) % 2 == 1 { "\"{(n + 5_000).zero_pad(4)}\"" } else { "{n}" }
}

fn row_text(home: Size, row: [Int?]) -> Text {
  "({List.filled_by(4, column => literal(home, column, row[column])).join(", ")})"
}

fn add_rows(home: Size, drawn: [List<Int?>]) {
  write_all(["INSERT INTO t{home} VALUES {drawn.map(row => row_text(home, row)).join(", ")}"])
}

// Returns 150 rows in no order, whose keys are from -100 to 99.
fn random_rows(edit rng: random.Rng) -> List<List<Int?>> {
  var keys = List.filled(3, List.filled_by(200, n => n - 100))
  for edit column in keys { rng.shuffle(edit column) }
  List.filled_by(150, at => List.filled_by(4, column => {
    if column > 0 and rng.below(10) == 0 { return none }
    some(if column == 3 { rng.below(3) } else { keys[column][at] })
  }))
}

// `symbol` is IN or a comparison.
data Clause { column: Size, symbol: Text, numbers: List<Int> }

fn Clause.admits(self, row: [Int?]) -> Bool {
  n = row[@column] else return false
  match @symbol {
    "!=" => n != @numbers[0]
    "<=" => n <= @numbers[0]
    ">=" => n >= @numbers[0]
    else => @numbers.has(n)
  }
}

fn Clause.text(self, home: Size) -> Text {
  choices = @numbers.map(n => literal(home, @column, n)).join(", ")
  if @symbol == "IN" { "c{@column} IN ({choices})" } else { "c{@column} {@symbol} {choices}" }
}

fn random_clause(edit rng: random.Rng, column: Size, symbols: [Str]) -> Clause {
  symbol = symbols[rng.below(symbols.size)]
  count = if symbol == "IN" { [1, 3, 20, 400][rng.below(4)] } else { 1 }
  numbers =
    List.filled_by(count, _ => if column == 3 { rng.below(3) } else { rng.below(200) - 100 })
  Clause { column, symbol, numbers }
}

// Returns a SELECT that names some keys, and its reply.
fn random_lookup(edit rng: random.Rng, home: Size, stored: [List<Int?>]) -> (Text, Text) {
  var clauses: List<Clause> = [random_clause(edit rng, rng.below(3), ["=", "IN", "IN"])]
  for _ in 0..rng.below(3) {
    clauses.push(random_clause(edit rng, rng.below(4), ["=", "IN", "!=", "<=", ">="]))
  }

  rng.shuffle(edit clauses)
  var request = "SELECT * FROM t{home} WHERE {clauses.map(it => it.text(home)).join(" AND ")}"
  if rng.below(2) == 0 {
    after = rng.below(200) - 100
    request.add(" AFTER {literal(home, 0, after)}")
    clauses.push(Clause { column: 0, symbol: ">=", numbers: [after + 1] })
  }

  matches = stored
    .filter(row => clauses.all(clause => clause.admits(row)))
    .sorted_by(row => row[0] else panic("a primary key isn't NULL"))
  lines = matches.first_items(100).map(row => "{row_text(home, row)}\n")
  more = if matches.size > 100 { " more" } else { "" }
  (request, "{lines.join("")}OK rows={lines.size}{more}")
}

fn steps_so_far() -> Int { runtime.read(:test_steps) else panic("this is a test") }

// The count includes the server's background work, which falls on about one request in five. So
// this takes the least of three.
fn steps_to_answer(request: Str, reply: Str) -> Int {
  var least = Int.max_value()
  for _ in 0..3 {
    before = steps_so_far()
    expect (request, send("app", request)) == (request, reply)
    least = min(least, steps_so_far() - before)
  }

  least
}

test "a SELECT that names keys lists the right rows, and other rows don't slow it" (seed: u64) {
  with_server(() => {
    var rng = random.new(seed)
    drawn = [random_rows(edit rng), random_rows(edit rng)]
    for at, definition in lookup_tables {
      write_all(["CREATE TABLE t{at} {definition}"])
      add_rows(at, drawn[at])
    }

    home = rng.below(2)
    lookups = List.filled_by(20, _ => random_lookup(edit rng, home, drawn[home]))
    steps = lookups.map(((request, reply)) => steps_to_answer(request, reply))

    // These come before and after the others, and no request names their keys.
    for sign in [-1, 1] {
      add_rows(home, List.filled_by(500, n => List.filled(4, some(sign * (n + 1_000)))))
    }

    for at, (request, reply) in lookups { expect steps_to_answer(request, reply) <= 2 * steps[at] }
  })
}

test "an IN list that's too long to look up gives the same rows" {
  size = each(1_000, 1_001)
  with_rows(150, () => {
    request = "SELECT * FROM t WHERE id IN ({List.filled_by(size, n => "{140 - n}").join(", ")})"
    expect send("a", request) == send("a", "SELECT * FROM t")
    expect send("a", "{request} AFTER 40") == send("a", "SELECT * FROM t WHERE id <= 140 AFTER 40")
  })
}
