import ./samples { marked }

fn drawn(source: Str, rows: Size, first: Size = 0, end: Size = 1) -> Frame {
  var frame = Frame.new((width, rows))
  draw(edit frame, marked(source), first, end)
  frame
}

fn rows_of(frame: Frame) -> List<Text> { frame.text().lines().map(line => Text(line.trim_end())) }

test "a short file has a row of dots for each line, in the shape of its text" {
  expect rows_of(drawn("0123456789abcdef\n        89ab\n\n0\n0123", 3)) == ["┃⡉⠋", "┊⠁", "┊"]
}

test "the sketch is tinted like the text" {
  colors = drawn("a\n        «b»\n                ‹c›", 1).runs()[0].map(run => run.style)
  expect colors[1..4] == [theme.ran, theme.missed_mark, theme.quiet]
}

test "the rows in the window are marked" {
  marks = rows_of(drawn("a\n".repeat(100), 5, 39, 60)).map(row => row.starts_with("┃"))
  expect marks == [false, true, true, false, false]
}

test "the gauge shows the share that was missed" {
  frame = drawn("«a\na\na\na»\na\na\n«a\na»\n‹a›", 3)
  expect rows_of(frame) == ["┃⡇         █", "┊⡇         ▌", "┊⠁"]
}

test "a lone missed line is in the gauge, wherever it is" (before: u8, after: u8, rows: u8) {
  source = "{"a\n".repeat(before)}«b»\n{"a\n".repeat(after)}"
  found =
    rows_of(drawn(source, rows % 20 + 1)).count(row => gauges.any(mark => row.ends_with(mark)))
  expect found == 1
}
