// Fits text in some columns. A `…` stands for what's left out, and no number is cut in two.
import unicode
import extra/tui

pub fn keep_start(text: Str, columns: Size) -> Text {
  if tui.display_width(text) <= columns { return text }
  cuts = cuts_in(text)
  fitting = cuts.partition_point(at => tui.display_width(text[..at]) < columns)
  if fitting == 0 { "" } else { "{text[..cuts[fitting - 1]]}…" }
}

pub fn keep_end(text: Str, columns: Size) -> Text {
  if tui.display_width(text) <= columns { return text }
  cuts = cuts_in(text)
  too_long = cuts.partition_point(at => tui.display_width("…{text[at..]}") > columns)
  if too_long == cuts.size { "" } else { "…{text[cuts[too_long]..]}" }
}

// Returns the places where the text may be cut, including both of its ends.
fn cuts_in(text: Str) -> List<Size> {
  var cuts: List<Size> = [0], at: Size = 0
  for grapheme in unicode.graphemes(text) {
    at += grapheme.size
    if not (is_in_number(text, at - 1) and is_in_number(text, at)) { cuts.push(at) }
  }

  cuts
}

// A comma or a point between two digits is part of their number.
fn is_in_number(text: Str, at: Int) -> Bool {
  is_digit_at(text, at)
    or (text.get(at) is some(',' | '.') and is_digit_at(text, at - 1) and is_digit_at(text, at + 1))
}

fn is_digit_at(text: Str, at: Int) -> Bool { text.get(at) is some('0'..='9') }
