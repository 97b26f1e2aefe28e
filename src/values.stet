// What a field can hold.
import json

// This limits one field's value, or one note. src/text_limits.stet limits a whole fix or undo.
pub const max_bytes_per_text = 4_096

pub type Kind = int | text
pub type Value = null | int(Int) | text(Text)

// NULL fits every kind of column.
pub fn Value.fits(self, kind: Kind) -> Bool {
  match self {
    :null => true
    :int(_) => kind is :int
    :text(_) => kind is :text
  }
}

pub fn Value.text_size(self) -> Size {
  if self is :text(text) { text.size } else { 0 }
}

// Returns the value as a request would give it, which is always on one line.
pub fn Value.literal(self) -> Text {
  match self {
    :null => "NULL"
    :int(number) => "{number}"
    :text(text) => quote(text)
  }
}

// Returns a JSON string that's safe to show in a terminal. JSON alone lets through characters that
// move the cursor, end a line or reverse what follows.
pub fn quote(text: Str) -> Text {
  var quoted = ""
  for char in json.quote(text).chars {
    if char.is_unsafe_to_print() {
      for unit in "{char}".to_utf16() { quoted.add("\\u{Int(unit).hex(4)}") }
    } else {
      quoted.push_char(char)
    }
  }

  quoted
}
