// An UPDATE or a DELETE, which is one step of a fix.
import ./assignments { Assignment }
import ./conditions { all_hold, Condition }
import ./rows { Cell }
import ./schema { Name }

pub type Action = update(List<Assignment>) | delete

pub data Statement { table_name: Name, conditions: List<Condition>, action: Action }

pub fn Statement.matches(self, table_name: Name, cells: [Cell]) -> Bool {
  @table_name == table_name and all_hold(@conditions, cells)
}
