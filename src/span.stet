// A stretch of lines, such as those that the reader chooses with --lines.

// The lines from `start` up to `end`. She numbers them from 1, and includes both ends.
pub data Span { start: Size, end: Size } where start < end

pub Span is Shown {
  fn text(self) -> Text { "{@start + 1}-{@end}" }
}

pub Span is FromText {
  misfit = "must be N or FIRST-LAST, from 1 up, with FIRST no higher than LAST"

  fn read(text: Str) -> Span? {
    (first, rest) = text.cut('-')
    last = rest else first
    if by_value(first) > by_value(last) { return none }

    // A number that's too large to hold is well formed, and is refused as a line the source lacks.
    (from, to) = (try first.parse_size_clamped(), try last.parse_size_clamped())
    if from == 0 { none } else { Span { start: from - 1, end: to } }
  }
}

// Returns a key that puts numbers of any length in order.
fn by_value(digits: Str) -> (Size, Str) {
  trimmed = digits.trim_start_chars("0")
  (trimmed.size, trimmed)
}

pub fn Span.has(self, line: Int) -> Bool { @start <= line < @end }

pub fn Span.title(self) -> Text {
  if @end == @start + 1 { "line {@end}" } else { "lines {@start + 1}–{@end}" }
}
