test "a line's code ends before its comments" {
  code = each("  if (a) \{", "case '#':", `f("it's \" # ",`, "é /* b */ &&", "a // 2;")
  comment = each(" // why", "\t# it's", " /* why */", " /**/ // why", " /*/ why")
  expect without_comment("{code}{comment}") == code
  expect without_comment("x();// why") == "x();"
}

test "what only looks like a comment is kept" {
  line = each("if f(a) // 2:", "a && #b in c", "get http://a/*", `f(/a\//)`, "'a, // b'", "  # a")
  expect without_comment(line) == line
}
