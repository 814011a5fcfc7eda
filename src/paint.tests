import ./samples { marked }

fn drawn(source: Str, columns: Size = 40, left: Size = 0) -> Frame {
  line(marked(source), 0, columns, left, false)
}

fn text_where(frame: Frame, is_wanted: fn(Style) -> Bool) -> Text {
  frame.runs()[0].filter(run => is_wanted(run.style)).map(run => run.text).join("")
}

fn red_text(frame: Frame) -> Text {
  text_where(frame, style => style.background == theme.missed.background)
}

test "the gutter has a mark, the line's number and its highest count" {
  expect drawn("a").text().trim_end() == "  1    1│ a"
  expect drawn("  «a»").text().trim_end() == "✗ 1    0│   a"
  expect drawn("a «b»").text().trim_end() == "~ 1    1│ a b"
  expect drawn("‹a›").text().trim_end() == "  1     │ a"
}

test "just the missed characters are tinted as missed, and those that ran as run" {
  frame = drawn("«  日本»x‹y›«z»")
  expect red_text(frame) == "日本z" and text_where(frame, style => style.underline) == "日本z"
  expect text_where(frame, style => style == theme.ran) == "x"
}

test "a no-break space at the start of a line is tinted, as indentation isn't" {
  expect text_where(drawn("\t \u{a0} a"), style => style == theme.ran) == "\u{a0} a"
}

test "a line with a missed branch is marked, and keeps its tint" {
  frame = drawn("a b¬")
  expect frame.text().trim_end() == "~ 1    1│ a b"
  expect text_where(frame, style => style == theme.ran) == "a b" and red_text(frame) == ""
}

test "tabs line up across stretches, and control characters are harmless" {
  expect drawn("ab«c\td»\x1b[2J").text().trim_end() == "~ 1    1│ abc     d?[2J"
}

test "an edge says whether there's missed code beyond it" {
  expect drawn("abcdefgh«i»", 15).text().trim_end().ends_with("│ abcd›")
  expect red_text(drawn("abcdefgh«i»", 15)) == "›"
  expect red_text(drawn("abcdefghi", 15)) == ""
  expect red_text(drawn("«a»bcdefghi", 15, 4)) == "‹"
}

test "an edge is red if it's drawn over missed code" {
  expect red_text(drawn("abcd«e»fghi", 15)) == "›"
  expect red_text(drawn("abcd«e»fghi", 15, 4)) == "‹"
}

test "an edge isn't red for white space of any kind" {
  expect red_text(drawn("abc«d\u{a0}\u{3000}»efg", 15)) == "d"
  expect red_text(drawn("abcd«\u{a0}e»f", 15, 4)) == "e"
}

table Glyph    | text: Str | width: Size | is_missed_code: Bool {
  ran          | "a"       | 1           | false
  missed       | "«b»"     | 1           | true
  wide         | "«日»"    | 2           | true
  missed_space | "« »"     | 1           | false
}

test "an edge is red just when missed code is out of sight on its side" (glyphs: List<Glyph>) {
  left = each(0..4)
  source = "{glyphs.map(glyph => glyph.text).join("")}{"z".repeat(10)}"

  // Of the five columns, the last has an edge in it, and so has the first once it's scrolled.
  var column = 0, is_hidden_to_left = false, is_hidden_to_right = false
  for glyph in glyphs {
    if glyph.is_missed_code and left > 0 and column <= left { is_hidden_to_left = true }
    column += glyph.width
    if glyph.is_missed_code and column > left + 4 { is_hidden_to_right = true }
  }

  red = red_text(drawn(source, 15, left))
  expect (red.contains("‹"), red.contains("›")) == (is_hidden_to_left, is_hidden_to_right)
  expect red.is_blank() == not glyphs.any(glyph => glyph.is_missed_code)
}

test "a fold is red just if it hides missed code" {
  listing = marked("a\n«b»")
  drawn_folds = List.filled_by(2, line => {
    tally = listing.tally(line, line + 1)
    fold(listing, Row { start: line, end: line + 1, fold: tally }, tally, 40, false)
  })

  expect drawn_folds.map(frame => red_text(frame)) == ["", "⋯ 1 missed in 1 line"]
}

test "a large count is shortened" {
  counts: List<Count> = [9999, 10_000, 999_999, 1_000_000, i128.max_value()]
  expect counts.map(count => short_count(count)) == ["9999", "10k", "999k", "1M", "many"]
}
