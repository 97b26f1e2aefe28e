// Runs random histories through the real server, from several sessions whose previews overlap. The
// model says what every page has to show, and what every commit has to do.
import random
import server/scenarios
import ./client { send, with_server }
import ./model
import ./model_sessions { create_tables, Expected, Work }
import ./requests { random_fix, random_shift }

with scenarios

test "every page, commit and record is as the model says" (seed: u64) {
  with_server(() => {
    var rng = random.new(seed), expected = Expected {}
    create_tables()
    for step in 1..=150 {
      connection = "engineer-{rng.below(2)}"
      match rng.below(50) {
        0 => expected.restart()
        _ if step <= 15 or rng.below(3) == 0 => expected.write(edit rng, step)
        _ if expected.previews.has(connection) => expected.commit(connection)
        _
          if rng.below(2) == 0
            and rng.choice(expected.fixes.keys().last_items(4)) is some(undone) =>
              expected.preview(connection, :undo(undone, none))
        else => expected.preview(connection, :fix(random_fix(edit rng), none))
      }

      expected.check_rows()
    }

    expected.check_records()
  })
}

fn skip_and_resume(seed: u64, may_be_all: Bool) {
  with_server(() => {
    var rng = random.new(seed), expected = Expected {}
    create_tables()
    for step in 1..=300 {
      connection = "engineer-{rng.below(2)}"
      if rng.below(100) == 0 {
        expected.restart()
      } else if rng.below(40) == 0 {
        expected.cancel(expected.last_number + 1 - rng.below(4))
      } else if step <= 30 or rng.below(2) == 0 {
        expected.write(edit rng, step)
      } else if expected.previews.has(connection) {
        if rng.below(4) == 0 { expected.skip_one(edit rng, connection) }
        if rng.below(4) == 0 {
          expected.commit_skipping_stale(connection)
        } else {
          if rng.below(4) > 0 { expected.skip_stale(connection) }
          if rng.below(2) == 0 { expected.commit(connection) }
        }

        expected.check_rows()
      } else if rng.below(2) == 0 and expected.random_resume(edit rng, may_be_all) is some(resume) {
        expected.preview(connection, :fix(expected.left[resume.fix].statements, resume))
      } else if rng.below(2) == 0 and rng.choice(expected.fixes.keys().last_items(3)) is some(fix) {
        expected.preview(connection, :undo(fix, none))
      } else {
        var statements = random_fix(edit rng)
        if rng.below(3) > 0 { statements.push(random_shift(edit rng)) }
        expected.preview(connection, :fix(statements, none))
      }
    }

    expected.check_records()
  })
}

test "every skip and resume is as the model says" (seed: u64) {
  skip_and_resume(seed, may_be_all: false)
}

test "every RESUME ALL is as the model says, among skips, undos and plain resumes" (seed: u64) {
  skip_and_resume(seed, may_be_all: true)
}

test "every undo of some pages is as the model says" (seed: u64) {
  with_server(() => {
    var rng = random.new(seed), expected = Expected {}, padding = List<model.Statement>()
    create_tables()
    for step in 1..=20 {
      row_count = expected.model.rows.size
      expected.write(edit rng, step)
      if expected.model.rows.get(row_count)?.home is some(home) {
        padding.push_unique(expected.pad(home, step))
      }
    }

    for step in 21..=80 {
      connection = "engineer-{rng.below(2)}"
      if rng.below(5) == 0 {
        expected.write(edit rng, step)
      } else if expected.previews.has(connection) {
        expected.commit(connection)
      } else if rng.below(3) > 0
          and rng.choice(expected.fixes.keys().last_items(3)) is some(undone) {
        count = (expected.fixes[undone].size + 49) / 50
        first = 1 + rng.below(count)
        expected.preview(connection, :undo(undone, (first, first + rng.below(count - first + 1))))
      } else {
        statements = if rng.below(2) == 0 { [random_shift(edit rng)] } else { random_fix(edit rng) }
        expected.preview(connection, :fix(statements + padding, none))
      }

      expected.check_rows()
    }

    expected.check_records()
  })
}

test "no row is lost at the end of a page of a fix, an undo or a record" {
  size = each(49, 50, 51, 100, 101)
  with_server(() => {
    var expected = Expected {}
    create_tables()
    for id in 0..size {
      expect send("app", "INSERT INTO t VALUES ({id}, NULL, {id % 2})") == "OK"
      expected.model.insert(:insert(id), :t, [:int(id), :null, :int(id % 2)])
    }

    setting = model.Setting { column: 2, formula: :sum(2, 5) }
    deletion = model.Statement { target: :t, tested: 2, choices: [:int(0)], settings: [] }
    update = model.Statement { ..deletion, choices: [:int(1)], settings: [setting] }
    for work in [Work.fix([deletion, update], none), :undo(1, none), :undo(2, none)] {
      expected.preview("engineer", work)
      expected.commit("engineer")
      expected.check_rows()
    }

    expect expected.fixes.values().map(changes => changes.size) == [size, size, size]
    expected.check_records()
  })
}
