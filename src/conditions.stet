// The WHERE part of a request, which picks rows.
import ./rows { Cell }
import ./values { Value }

// A symbol comes before any that it begins with, since the parser tries them in order.
pub table Comparison | symbol: Str {
  equal              | "="
  unequal            | "!="
  at_most            | "<="
  at_least           | ">="
  less               | "<"
  greater            | ">"
}

// An IN list can be huge, so a session, its preview and its commit all share one.
pub type Test = compare(Comparison, Value) | one_of(Frozen<Set<Value>>) | is_null | is_not_null

pub data Condition { column: Size, test: Test }

// What it means for a row to meet a condition.
pub spec fn Condition.is_met_by(self, cells: [Cell]) -> Bool {
  cell = cells.get(@column) else return false
  match (@test, cell.value) {
    (:is_null, value) => value is :null
    (_, :null) => false
    (:is_not_null, _) => true
    (:one_of(choices), value) => choices.has(value)
    (:compare(comparison, :int(b)), :int(a)) => comparison.allows(a < b, a == b)
    (:compare(comparison, :text(b)), :text(a)) => comparison.allows(a < b, a == b)
    else => false
  }
}

spec fn Comparison.allows(self, is_less: Bool, is_equal: Bool) -> Bool {
  if is_equal { return self is :equal | :at_most | :at_least }
  if is_less {
    self is :unequal | :at_most | :less
  } else {
    self is :unequal | :at_least | :greater
  }
}

pub fn all_hold(conditions: [Condition], cells: [Cell]) -> Bool {
  claim result == every condition in conditions { condition.is_met_by(cells) }

  conditions.all(condition => condition.test.passes(cells[condition.column].value))
}

// Returns the only values that can pass, if the test names them and there aren't over `max_count`.
pub fn Test.choices(self, max_count: Size) -> List<Value>? {
  match self {
    :compare(:equal, value) => [value]
    :one_of(choices) if choices.size <= max_count => choices.keys()
    else => none
  }
}

// As in SQL, a NULL passes no test but IS NULL.
fn Test.passes(self, value: Value) -> Bool {
  if value is :null { return self is :is_null }
  match self {
    :is_null => false
    :is_not_null => true
    :one_of(choices) => choices.has(value)
    :compare(comparison, other) => match (value, other) {
      (:int(a), :int(b)) => comparison.holds(a, b)
      (:text(a), :text(b)) => comparison.holds(a, b)
      else => panic("the parser only compares values of one kind")
    }
  }
}

fn Comparison.holds<T: Ordered + Equal>(self, a: T, b: T) -> Bool {
  match self {
    :equal => a == b
    :unequal => a != b
    :at_most => a <= b
    :at_least => a >= b
    :less => a < b
    :greater => a > b
  }
}
