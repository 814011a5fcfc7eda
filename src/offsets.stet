// Coverage tools count a text in characters or in UTF-16 units, and this program counts it in
// bytes.
part proofs/offsets

import ./counts { Counts, Range, count_at, is_innermost_count }

pub type Unit = character | utf16

// The same place in the text, counted both ways.
data Mark { offset: Size, byte: Size }

// Converts offsets in one text. A conversion walks forward from the nearest mark.
pub type Offsets {
  pub readonly text: Str,
  unit: Unit,
  marks: List<Mark>,
  // The length of the text, in the unit.
  pub readonly length: Size,
}
  claim @length == length_of(@text.bytes, @unit)
  claim @marks.first() == some(Mark { offset: 0, byte: 0 })
  claim every mark in @marks { is_place(@text.bytes, @unit, mark.offset, mark.byte) }

spec fn length_of(text: [u8], unit: Unit) -> Int { text.sum(byte => units_begun_by(byte, unit)) }

// Every character has one first byte. Those of four bytes are the ones that UTF-16 counts twice.
spec fn units_begun_by(byte: u8, unit: Unit) -> Int {
  if 0x80 <= byte < 0xc0 { 0 } else if byte >= 0xf0 and unit is :utf16 { 2 } else { 1 }
}

// Whether the byte is between two characters, and the text before it is `offset` long.
spec fn is_place(text: [u8], unit: Unit, offset: Int, byte: Int) -> Bool {
  text.is_boundary(byte) and length_of(text[..byte], unit) == offset
}

pub spec fn Offsets.is_at(self, offset: Int, byte: Int) -> Bool {
  is_place(@text.bytes, @unit, offset, byte)
}

// Whether the offset is in the text or at its end, and isn't in the middle of a character.
pub spec fn Offsets.has(self, offset: Int) -> Bool {
  any byte in 0..@text.size + 1 { @is_at(offset, byte) }
}

pub spec fn Offsets.fits(self, range: Range, origin: Int) -> Bool {
  range.start <= range.end and @has(origin + range.start) and @has(origin + range.end)
}

// Whether the two ranges have the same characters and the same count.
pub spec fn Offsets.converts(self, range: Range, origin: Int, in_bytes: Range) -> Bool {
  @is_at(origin + range.start, in_bytes.start)
    and @is_at(origin + range.end, in_bytes.end)
    and in_bytes.count == range.count
}

// Whether each byte has the count of the innermost range around its character. These ranges are as
// a coverage file gives them, before they're converted.
pub spec fn Offsets.resolves(self, ranges: [Range], origin: Int, counts: Counts) -> Bool {
  every byte in 0..@text.size {
    is_innermost_count(count_at(counts.steps, byte), ranges, @offset_of(byte) - origin)
  }
}

// The offset of the character that a byte is part of. If that takes two units, it's the second's.
spec fn Offsets.offset_of(self, byte: Int) -> Int {
  require 0 <= byte < @text.size

  length_of(@text.bytes[..byte + 1], @unit) - 1
}

const mark_spacing = 64

pub type BadRange =
  | backward(start: Size, end: Size)
  | past_end(end: Size, length: Size)
  | inside_character(offset: Size)

BadRange is Shown {
  fn text(self) -> LogLine {
    match self {
      :backward(start, end) => "a range starts at {start}, after its end at {end}"
      :past_end(end, length) => "a range ends at {end}, but the source's length is {length}"
      :inside_character(offset) => "offset {offset} is in the middle of a character"
    }
  }
}

fn Unit.size_of(self, char: Char) -> Size {
  if self is :utf16 and Int(char) > 0xffff { 2 } else { 1 }
}

pub fn Offsets.new(text: Str, unit: Unit) -> Offsets {
  claim result.text == text and result.unit == unit

  var marks: List<Mark> = [Mark { offset: 0, byte: 0 }], offset: Size = 0, byte: Size = 0
  for char in text.chars {
    invariant byte <= text.size
      and _rest == text.bytes[byte..]
      and is_place(text.bytes, unit, offset, byte)

    proof next_place(text.bytes, unit, offset, byte)

    if offset >= marks.size * mark_spacing { marks.push(Mark { offset, byte }) }
    offset += unit.size_of(char)
    byte += char.utf8_size()
  }

  Offsets { text, unit, marks, length: offset }
}

// Returns the same range in bytes. Its offsets count from `origin`.
pub fn Offsets.in_bytes(self, range: Range, origin: Size = 0) -> Range {
  claim succeeds == @fits(range, origin)
  claim if succeeds { @converts(range, origin, result) }

  if range.start > range.end { fail BadRange.backward(range.start, range.end) }
  if range.end > @length - origin { fail BadRange.past_end(range.end, @length - origin) }
  Range {
    start: @byte_at(origin + range.start),
    end: @byte_at(origin + range.end),
    count: range.count,
  }
}

// Resolves the ranges that `in_bytes` made from those that were `given`.
pub fn Offsets.resolve(
  self,
  take ranges: List<Range>,
  given: ProofOnly<List<Range>>,
  origin: Size = 0,
) -> Counts {
  proved require @converts_all(given, origin, ranges)
  claim @resolves(given, origin, result)

  counts = Counts.of_run(ranges)
  prove every byte in 0..@text.size {
    is_innermost_count(count_at(counts.steps, byte), given, @offset_of(byte) - origin)
  } by {
    converting_keeps_innermost(self, given, origin, old ranges, byte, count_at(counts.steps, byte))
  }

  counts
}

pub spec fn Offsets.converts_all(self, given: [Range], origin: Int, ranges: [Range]) -> Bool {
  ranges.size == given.size
    and every at in 0..given.size { @converts(given[at], origin, ranges[at]) }
}

fn Offsets.byte_at(self, target: Size) -> Size {
  require target <= @length
  claim succeeds == @has(target)
  claim if succeeds { @is_at(target, result) }

  // Most source files are ASCII.
  proof is_ascii_if_as_long(@text.bytes, @unit)
  if @length == @text.size {
    prove @is_at(target, target)
    return target
  }

  mark = @marks[@marks.partition_point(each => each.offset <= target) - 1]
  var offset = mark.offset, byte = mark.byte
  for char in @text[mark.byte..].chars {
    invariant byte <= @text.size and _rest == @text.bytes[byte..] and @is_at(offset, byte)
    invariant offset <= target or not @has(target)

    proof next_place(@text.bytes, @unit, offset, byte)
    proof no_half_character(@text.bytes, @unit, offset, byte)

    if offset >= target { break }
    offset += @unit.size_of(char)
    byte += char.utf8_size()
  }

  prove offset >= target
  if offset != target { fail BadRange.inside_character(target) }
  byte
}
