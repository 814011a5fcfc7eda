fn counts_of(list: Str) -> List<counts.Count?>? {
  run = try read(list, Offsets.new("aébc", :character))
  [0, 1, 3, 4].map(byte => run.stretch_at(byte).0)
}

test "a list has a range on each line, and may have comments and blank lines" {
  expect counts_of("# a run\n0 3 5\r\n\n \t1\t2  0 # missed\n") == [some(5), some(0), some(5), none]
}

test "a list is a run if it has any range, even an empty one" {
  expect counts_of(each("", "\n \n", "# nothing")) is none
  expect counts_of("4 4 0") == [none, none, none, none]
}

test "a line that isn't three whole numbers is refused" {
  line = each("0 1", "0 1 2 3", "0 1 -1", "0 1 1.5", "a b c", "0 1 18446744073709551616")
  expect counts_of("0 1 1\n{line}") fails BadLine { number: 2, .. }
}

test "a range that doesn't fit the source is refused" {
  expect counts_of(each("0 5 1", "3 2 1", "0 18446744073709551615 1")) fails BadLine {
    number: 1,
    ..,
  }
}
