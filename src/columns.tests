test "every tab goes to the next multiple of eight columns, wherever the text starts" {
  expect [0, 7, 8].map(start => column_after("\t", start)) == [8, 8, 16]
  expect column_after("a\t日本\t\tb", 7) == 33
  expect indentation(" \t \t a\t") == 17
}
