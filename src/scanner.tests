test "a value is written on one line, and reads back the same" (value: Value) {
  literal = value.literal()
  expect not literal.has('\n')

  var input = Scanner(literal)
  if value is :text(text) and text.size > max_bytes_per_text {
    expect input.value() fails Rejection { code: :limit, .. }
    return
  }

  expect input.value() == value
  input.demand_end()
}

test "every character is safe to print in a literal, and reads back the same" {
  for block in 0..0x110000 by 512 {
    var text = ""
    for code in block..block + 512 {
      if Char.of(u32(code)) is some(char) { text.push_char(char) }
    }

    literal = Value.text(text).literal()
    expect not literal.char_list().any(char => char.is_unsafe_to_print())
    var input = Scanner(literal)
    expect input.quoted_text() == text
  }
}

test "a malformed value is rejected" {
  literal = each("", "-", "12a", "9223372036854775808", "'a'", `"a`, `"a\`, `"a\"`, `"\é"`, "é")
  var input = Scanner(literal)
  expect input.value() fails Rejection { code: :syntax, .. }
}

test "a text's size is limited" {
  line = "\"{"a".repeat(4096)}\" \"{"a".repeat(4097)}\""
  var input = Scanner(line)
  expect input.quoted_text().size == 4096
  expect input.quoted_text() fails Rejection { code: :limit, .. }
}
