// Tells code from white space, which is Unicode's and the byte-order mark.
import unicode

fn is_space(char: Char) -> Bool { char.is_space() or char == '\u{feff}' }

// Whether a byte is part of a character that's white space.
pub fn is_space_at(text: [u8], at: Size) -> Bool {
  require at < text.size

  if text[at] < 0x80 { return is_space(Char(text[at])) }

  // No such character has more than three bytes.
  start = if text[at] >= 0xc0 {
    at
  } else if at > 0 and text[at - 1] >= 0xc0 {
    at - 1
  } else {
    at - 2
  }

  text.decode_char(start) is some((char, _)) and is_space(char)
}

// Returns the ASCII white space that a text begins with, and the rest.
pub fn split_ascii_blanks(text: Str) -> (Str, Str) {
  rest = text.trim_start()
  (text[..text.size - rest.size], rest)
}

// Returns the white space that a text begins with, the code after that, and the space at its end.
pub fn around_code(text: Str) -> (Str, Str, Str) {
  (before, rest) = unicode.split_prefix_where(text, char => is_space(char))
  (code, after) = unicode.split_suffix_where(rest, char => is_space(char))
  (before, code, after)
}
