// What a field can hold.
import json

pub const max_text_size = 4_096

pub type Kind = int | text
pub type Value = null | int(Int) | text(Text)

// NULL fits every kind of column.
pub fn Value.fits(self, kind: Kind) -> Bool {
  match self {
    :null => true
    :int(_) => kind is :int
    :text(_) => kind is :text
  }
}

// Returns the value as a request would give it, which is always on one line.
pub fn Value.literal(self) -> Text {
  match self {
    :null => "NULL"
    :int(number) => "{number}"
    :text(text) => json.quote(text)
  }
}
