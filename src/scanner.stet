// Reads the words, symbols and values of one request, from left to right.
import json
import ./rejection { Rejection }
import ./schema { max_name_size, Name }
import ./values { max_bytes_per_text, Value }

const word_bytes = ascii_set_where(c => c is 'a'..='z' | 'A'..='Z' | '0'..='9' | '_')

// `rest` is the part of the line that hasn't been read, without its leading spaces.
pub type Scanner { line_size: Size, rest: Str }

pub fn Scanner.new(line: Str) -> Scanner {
  Scanner { line_size: line.size, rest: line.trim_start() }
}

fn Scanner.advance(edit self, count: Size) { @rest = @rest[count..].trim_start() }

// Returns the next word, or "" if something else comes next.
fn Scanner.peek_word(self) -> Str { @rest[..@rest.skip(0, word_bytes)] }

pub fn Scanner.expected(self, what: Str) -> Rejection {
  Rejection(:syntax, "expected {what} at byte {@line_size - @rest.size + 1}")
}

// Reads this keyword, in either case, or this symbol. Returns false if something else comes next.
pub fn Scanner.accept(edit self, token: Str) -> Bool {
  is_next = if word_bytes.has(token[0]) {
    @peek_word().equals_no_case_ascii(token)
  } else {
    @rest.starts_with(token)
  }

  if is_next { @advance(token.size) }
  is_next
}

pub fn Scanner.demand(edit self, token: Str) {
  if not @accept(token) { fail @expected(token) }
}

pub fn Scanner.demand_end(self) {
  if not @rest.is_empty() { fail @expected("the end of the line") }
}

// Reads the next word in upper case, or returns "" if something else comes next.
pub fn Scanner.keyword(edit self) -> Text {
  word = @peek_word().upper_ascii()
  @advance(word.size)
  word
}

pub fn Scanner.is_at_name(self) -> Bool { Name.of(@peek_word().lower_ascii()) is not none }

pub fn Scanner.name(edit self) -> Name {
  name =
    Name.of(@peek_word().lower_ascii()) else fail @expected("a name of up to {max_name_size} bytes")
  @advance(name.size)
  name
}

pub fn Scanner.integer(edit self) -> Int {
  end = @rest.skip(if @rest.starts_with("-") { 1 } else { 0 }, word_bytes)
  number = @rest[..end].to_int() else fail @expected("a 64-bit integer")
  @advance(end)
  number
}

pub fn Scanner.value(edit self) -> Value {
  if @accept("NULL") { return :null }
  match @rest.get(0) {
    some('"') => :text(@quoted_text())
    some('-' | '0'..='9') => :int(@integer())
    else => fail @expected("an integer, a text in double quotes or NULL")
  }
}

// Reads a JSON string.
pub fn Scanner.quoted_text(edit self) -> Text {
  var end = 1
  while end < @rest.size and @rest[end] != '"' {
    end += if @rest[end] == '\\' { 2 } else { 1 }
  }

  if not @rest.starts_with("\"") or end >= @rest.size { fail @expected("a text in double quotes") }
  literal = @rest[..end + 1]
  text = json.try_decode<Text>(literal) else fail @expected("a text with JSON's escapes")

  // The decoder reads half of a pair as U+FFFD, which is some other text.
  if json.has_lone_surrogate(literal) { fail @expected("a text with whole surrogate pairs") }
  if text.size > max_bytes_per_text {
    fail Rejection(:limit, "a text can have {max_bytes_per_text} bytes")
  }

  @advance(end + 1)
  text
}
