// A table's name and columns, which never change once it has been created.
import ./rejection { Rejection }
import ./values { Kind }

pub const max_name_size = 64
const max_columns = 32

pub type Name = Text where is_name(it)

fn is_name(text: Str) -> Bool {
  1 <= text.size <= max_name_size
    and text.bytes.all(c => c is 'a'..='z' | '0'..='9' | '_')
    and not text[0].is_digit()
    and text != "null"
}

// No two rows may have the same value in a key column, apart from NULL.
pub data Column { name: Name, kind: Kind, is_key: Bool }

// The first column is the primary key, which names a row and is never NULL.
pub data Schema { name: Name, columns: List<Column> } where columns.size >= 1

pub fn Schema.new(name: Name, take columns: List<Column>) -> Schema {
  require columns.size >= 1

  if columns.size > max_columns {
    fail Rejection(:limit, "a table can have {max_columns} columns")
  }

  if Set.of(columns.map(column => column.name)).size < columns.size {
    fail Rejection(:syntax, "two columns have the same name")
  }

  Schema { name, columns }
}

pub fn Schema.position_of(self, name: Name) -> Size {
  @columns.find_where(column => column.name == name)
    else fail Rejection(:missing, "{@name} has no column {name}")
}

// Returns the table as CREATE TABLE takes it.
pub fn Schema.definition(self) -> Text {
  var parts = List<Text>()
  for at, column in @columns {
    role = if at == 0 { " KEY" } else if column.is_key { " UNIQUE" } else { "" }
    parts.push("{column.name} {column.kind.name.upper_ascii()}{role}")
  }

  "{@name} ({parts.join(", ")})"
}
