import ./samples { marked }

// `pattern` has a + for each line that's shown.
fn folded(source: Str, pattern: Str) -> List<Text> {
  listing = marked(source)
  rows_of(listing, Outline.new(listing), pattern.bytes.map(byte => byte == '+')).map(row => {
    if row.fold is some(tally) { label(row, tally) } else { Text(listing.line_text(row.start)) }
  })
}

test "lines that are left out side by side make one fold" {
  expect folded("a\nb\nc\nd\ne", "+--+-")
    == ["a", "2 lines, none missed", "d", "1 line, none missed"]
}

test "a fold says how many missed lines it hides, even if they partly ran" {
  expect folded("a\n«b»\nc «d»\ne", "+---") == ["a", "2 missed in 3 lines"]
}

test "a fold doesn't pass off text that no range covers as missed or as tested" {
  expect folded("‹a\nb›", "--") == ["2 lines, not measured"]
  expect folded("a\n‹b›\n\n", "---") == ["3 lines, none missed, 1 not measured"]
}

test "a fold ends with the block that it begins in" {
  expect folded("f\n  «a»\ng\n  b", "+---") == ["f", "1 missed in 1 line", "2 lines, none missed"]
}
