part of offsets

proof fn next_place(text: [u8], unit: Unit, offset: Int, byte: Int) {
  require is_utf8(text), is_place(text, unit, offset, byte), byte < text.size

  spec width = utf8_width(text[byte])
  claim is_place(
    text,
    unit,
    offset + if width == 4 and unit is :utf16 { 2 } else { 1 },
    byte + width,
  )
}

proof fn is_ascii_if_as_long(text: [u8], unit: Unit) {
  require is_utf8(text)
  decreases text.size
  claim length_of(text, unit) <= text.size
  claim if length_of(text, unit) == text.size {
    every byte in text { byte < 0x80 }
  }

  if text.size > 0 {
    utf8_rest(text)
    is_ascii_if_as_long(text[utf8_width(text[0])..], unit)
  }
}

proof fn places_are_in_order(text: [u8], unit: Unit, a: Int, b: Int) {
  require text.is_boundary(a), text.is_boundary(b)
  claim (a < b) == (length_of(text[..a], unit) < length_of(text[..b], unit))
}

proof fn no_half_character(text: [u8], unit: Unit, offset: Int, byte: Int) {
  require is_utf8(text), is_place(text, unit, offset, byte), byte < text.size
  claim if utf8_width(text[byte]) == 4 and unit is :utf16 {
    every other in 0..text.size + 1 { not is_place(text, unit, offset + 1, other) }
  }
}

proof fn converting_keeps_innermost(
  offsets: Offsets,
  given: [Range],
  origin: Int,
  ranges: [Range],
  byte: Int,
  count: counts.Count?,
) {
  require offsets.converts_all(given, origin, ranges), 0 <= byte < offsets.text.size
  require is_innermost_count(count, ranges, byte)
  claim is_innermost_count(count, given, offsets.offset_of(byte) - origin)

  spec position = offsets.offset_of(byte) - origin
  spec text = offsets.text.bytes
  prove every at in 0..given.size {
    (ranges[at].start <= byte) == (given[at].start <= position)
      and (ranges[at].end <= byte) == (given[at].end <= position)
  }

  prove every a in 0..given.size {
    every b in 0..given.size {
      (ranges[a].start < ranges[b].start) == (given[a].start < given[b].start)
        and (ranges[a].end < ranges[b].end) == (given[a].end < given[b].end)
    }
  } by {
    places_are_in_order(text, offsets.unit, ranges[a].start, ranges[b].start)
  }
}
