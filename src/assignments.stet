// The SET part of a request, which gives fields new values.
import ./rejection { Rejection }
import ./rows { Cell, Writer }
import ./values { Value }

pub type Formula = constant(Value) | field(column: Size) | sum(column: Size, amount: i128)

pub data Assignment { column: Size, formula: Formula }

spec fn Formula.gives(self, cells: [Cell], value: Value) -> Bool {
  match self {
    :constant(constant) => value == constant
    :field(column) => cells.get(column) is some(cell) and value == cell.value
    :sum(column, amount) => cells.get(column) is some(cell) and match cell.value {
      :int(number) => value is :int(total) and total == number + amount
      else => value is :null
    }
  }
}

// Every formula reads the row as it was, so `SET a = b, b = a` swaps two fields. A field gets the
// new writer even if its value stays the same.
pub fn assign(assignments: [Assignment], cells: [Cell], writer: Writer) -> List<Cell> {
  // An undo relies on this to tell which fields were edited.
  claim if succeeds {
    result.size == cells.size and every at in 0..cells.size {
      if any assignment in assignments { assignment.column == at } {
        result[at].writer == writer and result[at].is_key == cells[at].is_key
      } else {
        result[at] == cells[at]
      }
    }
  }

  // Each field gets the value of the last formula for it.
  claim if succeeds {
    every at, assignment in assignments {
      assignment.column < cells.size
        and (assignment.formula.gives(cells, result[assignment.column].value)
          or any later in assignments[at + 1..] { later.column == assignment.column })
    }
  }

  var assigned = copy cells
  for assignment in assignments {
    edit cell = assigned[assignment.column]
    cell.value = assignment.formula.value_in(cells)
    cell.writer = writer
  }

  assigned
}

fn Formula.value_in(self, cells: [Cell]) -> Value {
  match self {
    :constant(value) => value
    :field(column) => cells[column].value
    :sum(column, amount) => match cells[column].value {
      :null => :null
      :int(number) => {
        total = Int.of(amount + number)
          else fail Rejection(:range, "a sum overflows in row {cells[0].value.literal()}")
        :int(total)
      }
      :text(_) => panic("the parser only adds to an INT column")
    }
  }
}
