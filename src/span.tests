test "a choice is one line, or a first and a last that are in order" (first: u8, last: u8) {
  zeros = each("", "000")
  expected = if 1 <= first <= last {
    some(Span { start: Int(first) - 1, end: Int(last) })
  } else {
    none
  }

  expect Span.read(each("{zeros}{first}-{last}", "{first}-{zeros}{last}")) == expected
  expect Span.read("{first}") == Span.read("{first}-{first}")
}

test "no other form is a choice" {
  text = each("", "-", "-7", "7-", "1-2-3", "1--3", "+7", "1-+7", " 7", "7 ", "1–3", "1.0", "1_0")
  expect Span.read(text) is none
}

test "a choice reads back from its text" (span: Span) { expect Span.read("{span}") == some(span) }
