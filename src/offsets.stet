// Coverage tools count a text in characters or in UTF-16 units, and this program counts it in
// bytes.
import ./counts { Range }

pub type Unit = character | utf16

// The same place in the text, counted both ways.
data Mark { offset: Size, byte: Size }

// Converts offsets in one text. A conversion walks forward from the nearest mark.
pub type Offsets {
  pub readonly text: Str,
  unit: Unit,
  marks: List<Mark>,
  // The length of the text, in the unit.
  pub readonly length: Size,
}

const mark_spacing = 64

pub type BadRange =
  | backward(start: Size, end: Size)
  | past_end(end: Size, length: Size)
  | inside_character(offset: Size)

BadRange is Shown {
  fn text(self) -> LogLine {
    match self {
      :backward(start, end) => "a range starts at {start}, after its end at {end}"
      :past_end(end, length) => "a range ends at {end}, but the source's length is {length}"
      :inside_character(offset) => "offset {offset} is in the middle of a character"
    }
  }
}

fn Unit.size_of(self, char: Char) -> Size {
  if self is :utf16 and Int(char) > 0xffff { 2 } else { 1 }
}

pub fn Offsets.new(text: Str, unit: Unit) -> Offsets {
  var marks: List<Mark> = [Mark { offset: 0, byte: 0 }], offset: Size = 0, byte: Size = 0
  for char in text.chars {
    if offset >= marks.size * mark_spacing { marks.push(Mark { offset, byte }) }
    offset += unit.size_of(char)
    byte += char.utf8_size()
  }

  Offsets { text, unit, marks, length: offset }
}

// Returns the same range in bytes. Its offsets count from `origin`.
pub fn Offsets.in_bytes(self, range: Range, origin: Size = 0) -> Range {
  if range.start > range.end { fail BadRange.backward(range.start, range.end) }
  if range.end > @length - origin { fail BadRange.past_end(range.end, @length - origin) }
  Range {
    start: @byte_at(origin + range.start),
    end: @byte_at(origin + range.end),
    count: range.count,
  }
}

fn Offsets.byte_at(self, target: Size) -> Size {
  // Most source files are ASCII.
  if @length == @text.size { return target }

  mark = @marks[@marks.partition_point(each => each.offset <= target) - 1]
  var offset = mark.offset, byte = mark.byte
  for char in @text[mark.byte..].chars {
    if offset >= target { break }
    offset += @unit.size_of(char)
    byte += char.utf8_size()
  }

  if offset != target { fail BadRange.inside_character(target) }
  byte
}
