// Coverage tools count a text in characters or in UTF-16 units, and this program counts it in
// bytes.
import ./counts { Range }

pub type Unit = character | utf16

// The same place in the text, counted both ways.
data Mark { offset: Size, byte: Size }

// Converts offsets in one text. A conversion walks forward from the nearest mark.
pub type Offsets {
  pub readonly text: Str,
  pub readonly unit: Unit,
  marks: List<Mark>,
  // The length of the text, in the unit.
  pub readonly length: Size,
}
  claim @length == length_of(@text.bytes, @unit)
  claim @marks.first() == some(Mark { offset: 0, byte: 0 })
  claim every mark in @marks { is_place(@text.bytes, @unit, mark.offset, mark.byte) }

// Every character has one first byte. Those of four bytes are the ones that UTF-16 counts twice.
spec fn length_of(text: [u8], unit: Unit) -> Int {
  text.sum(byte => if 0x80 <= byte < 0xc0 {
    0
  } else if byte >= 0xf0 and unit is :utf16 {
    2
  } else {
    1
  })
}

// Whether the byte is between two characters, and the text before it is `offset` long.
spec fn is_place(text: [u8], unit: Unit, offset: Int, byte: Int) -> Bool {
  text.is_boundary(byte) and length_of(text[..byte], unit) == offset
}

pub spec fn Offsets.is_at(self, offset: Int, byte: Int) -> Bool {
  is_place(@text.bytes, @unit, offset, byte)
}

// Whether the offset is in the text or at its end, and isn't in the middle of a character.
pub spec fn Offsets.has(self, offset: Int) -> Bool {
  any byte in 0..@text.size + 1 { @is_at(offset, byte) }
}

pub spec fn Offsets.fits(self, range: Range, origin: Int) -> Bool {
  range.start <= range.end and @has(origin + range.start) and @has(origin + range.end)
}

// Whether the two ranges have the same characters and the same count.
pub spec fn Offsets.converts(self, range: Range, origin: Int, in_bytes: Range) -> Bool {
  @is_at(origin + range.start, in_bytes.start)
    and @is_at(origin + range.end, in_bytes.end)
    and in_bytes.count == range.count
}

const mark_spacing = 64

pub type BadRange =
  | backward(start: Size, end: Size)
  | past_end(end: Size, length: Size)
  | inside_character(offset: Size)

BadRange is Shown {
  fn text(self) -> LogLine {
    match self {
      :backward(start, end) => "a range starts at {start}, after its end at {end}"
      :past_end(end, length) => "a range ends at {end}, but the source's length is {length}"
      :inside_character(offset) => "offset {offset} is in the middle of a character"
    }
  }
}

fn Unit.size_of(self, char: Char) -> Size {
  if self is :utf16 and Int(char) > 0xffff { 2 } else { 1 }
}

pub fn Offsets.new(text: Str, unit: Unit) -> Offsets {
  claim result.text == text and result.unit == unit

  var marks: List<Mark> = [Mark { offset: 0, byte: 0 }], offset: Size = 0, byte: Size = 0
  for char in text.chars {
    invariant byte <= text.size
      and _rest == text.bytes[byte..]
      and is_place(text.bytes, unit, offset, byte)

    proof next_place(text.bytes, unit, offset, byte)

    if offset >= marks.size * mark_spacing { marks.push(Mark { offset, byte }) }
    offset += unit.size_of(char)
    byte += char.utf8_size()
  }

  Offsets { text, unit, marks, length: offset }
}

// Returns the same range in bytes. Its offsets count from `origin`.
pub fn Offsets.in_bytes(self, range: Range, origin: Size = 0) -> Range {
  claim succeeds == @fits(range, origin)
  claim if succeeds { @converts(range, origin, result) }

  if range.start > range.end { fail BadRange.backward(range.start, range.end) }
  if range.end > @length - origin { fail BadRange.past_end(range.end, @length - origin) }
  Range {
    start: @byte_at(origin + range.start),
    end: @byte_at(origin + range.end),
    count: range.count,
  }
}

fn Offsets.byte_at(self, target: Size) -> Size {
  require target <= @length
  claim succeeds == @has(target)
  claim if succeeds { @is_at(target, result) }

  // Most source files are ASCII.
  proof is_ascii_if_as_long(@text.bytes, @unit)
  if @length == @text.size {
    prove @is_at(target, target)
    return target
  }

  mark = @marks[@marks.partition_point(each => each.offset <= target) - 1]
  var offset = mark.offset, byte = mark.byte
  for char in @text[mark.byte..].chars {
    invariant byte <= @text.size and _rest == @text.bytes[byte..] and @is_at(offset, byte)
    invariant offset <= target or not @has(target)

    proof next_place(@text.bytes, @unit, offset, byte)
    proof no_half_character(@text.bytes, @unit, offset, byte)

    if offset >= target { break }
    offset += @unit.size_of(char)
    byte += char.utf8_size()
  }

  prove offset >= target
  if offset != target { fail BadRange.inside_character(target) }
  byte
}

proof fn next_place(text: [u8], unit: Unit, offset: Int, byte: Int) {
  require is_utf8(text), is_place(text, unit, offset, byte), byte < text.size

  spec width = utf8_width(text[byte])
  claim is_place(
    text,
    unit,
    offset + if width == 4 and unit is :utf16 { 2 } else { 1 },
    byte + width,
  )
}

proof fn is_ascii_if_as_long(text: [u8], unit: Unit) {
  require is_utf8(text)
  decreases text.size
  claim length_of(text, unit) <= text.size
  claim if length_of(text, unit) == text.size {
    every byte in text { byte < 0x80 }
  }

  if text.size > 0 {
    utf8_rest(text)
    next_place(text, unit, 0, 0)
    is_ascii_if_as_long(text[utf8_width(text[0])..], unit)
  }
}

proof fn places_are_in_order(text: [u8], unit: Unit, a: Int, b: Int) {
  require text.is_boundary(a), text.is_boundary(b)
  claim (a < b) == (length_of(text[..a], unit) < length_of(text[..b], unit))
}

proof fn no_half_character(text: [u8], unit: Unit, offset: Int, byte: Int) {
  require is_utf8(text), is_place(text, unit, offset, byte), byte < text.size
  claim if utf8_width(text[byte]) == 4 and unit is :utf16 {
    every other in 0..text.size + 1 { not is_place(text, unit, offset + 1, other) }
  }

  next_place(text, unit, offset, byte)
  prove every other in 0..text.size + 1 {
    if utf8_width(text[byte]) == 4 and unit is :utf16 and text.is_boundary(other) {
      length_of(text[..other], unit) != offset + 1
    }
  } by {
    places_are_in_order(text, unit, byte, other)
    places_are_in_order(text, unit, other, byte + 4)
  }
}
