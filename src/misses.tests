import ./samples { marked }

fn columns_in(source: Str) -> List<Size> {
  columns(marked(source), Row { start: 0, end: 1, fold: none })
}

test "missed code begins at its first visible character, counted in screen columns" {
  expect columns_in("«  ab»日本«c d»") == [2, 8]
  expect columns_in("a«b»c\td\t«e»") == [1, 16]
  expect columns_in("a« »b") == []
  expect columns_in("a«\u{a0}\u{3000}b»c«\u{a0}»") == [4]
}
