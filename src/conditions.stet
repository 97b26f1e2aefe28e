// The WHERE part of a request, which picks rows.
import ./rows { Cell }
import ./values { Value }

// A symbol comes before any that it begins with, since the parser tries them in order.
pub table Comparison | symbol: Str {
  equal              | "="
  unequal            | "!="
  at_most            | "<="
  at_least           | ">="
  less               | "<"
  greater            | ">"
}

pub type Test = compare(Comparison, Value) | one_of(Set<Value>) | is_null | is_not_null

pub data Condition { column: Size, test: Test }

pub fn all_hold(conditions: [Condition], cells: [Cell]) -> Bool {
  conditions.all(condition => condition.test.passes(cells[condition.column].value))
}

// As in SQL, a NULL passes no test but IS NULL.
fn Test.passes(self, value: Value) -> Bool {
  if value is :null { return self is :is_null }
  match self {
    :is_null => false
    :is_not_null => true
    :one_of(choices) => choices.has(value)
    :compare(comparison, other) => match (value, other) {
      (:int(a), :int(b)) => comparison.holds(a, b)
      (:text(a), :text(b)) => comparison.holds(a, b)
      else => panic("the parser only compares values of one kind")
    }
  }
}

fn Comparison.holds<T: Ordered + Equal>(self, a: T, b: T) -> Bool {
  match self {
    :equal => a == b
    :unequal => a != b
    :at_most => a <= b
    :at_least => a >= b
    :less => a < b
    :greater => a > b
  }
}
