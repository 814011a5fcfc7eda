fn covered(text: Str, unit: Unit, start: Size, end: Size) -> Text {
  range = Offsets.new(text, unit).in_bytes(Range { start, end, count: 0 })
  text[range.start..range.end]
}

test "an emoji is one character, and two UTF-16 units" {
  expect covered("é😀ab", :character, 1, 3) == "😀a"
  expect covered("é😀ab", :utf16, 1, 4) == "😀a"
}

test "a range may be empty, or reach the end of the text" {
  expect covered("", :character, 0, 0) == ""
  expect covered("abé", each(Unit.all), 1, 3) == "bé"
}

test "a range that doesn't fit the text is refused" {
  expect covered("abc", :character, 2, 1) fails :backward(2, 1)
  expect covered("abé", :character, 0, 4) fails :past_end(4, 3)
  expect covered("a😀", :utf16, 0, 2) fails :inside_character(2)
}

test "every offset is found, however far it is from a mark" (piece: Text, unit: Unit) {
  text = "{piece.first_bytes(20)}é😀a".repeat(40)
  offsets = Offsets.new(text, unit)
  var offset: Size = 0, byte: Size = 0
  for char in text.chars {
    expect offsets.byte_at(offset) == byte
    offset += if unit is :utf16 and char.utf8_size() == 4 { 2 } else { 1 }
    byte += char.utf8_size()
  }

  expect offsets.length == offset and offsets.byte_at(offset) == text.size
}
