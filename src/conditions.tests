import ./comments { comment_lines }
import ./samples { marked }

fn firsts_in(source: Str) -> List<Size> {
  listing = marked(source)
  first_lines(listing, comment_lines(listing))
}

test "a condition begins with its keyword" {
  start = each("if ", "if", "if !", "\twhile\t", "}else if", "} while ", "async for ", "out: for ")
  expect firsts_in("{start}(a,\nb)\nc") == [0, 0, 2]
}

test "a condition may be wrapped straight after its keyword" {
  expect firsts_in("if\\\na\nb") == [0, 0, 2]
}

test "a name or a call begins no condition" {
  start = each("iffy", "for_all", "for.each", "if: f", "x = a if ", "else f", "switch ", "forêt")
  expect firsts_in("{start}(a,\nb)\nc") == [0, 1, 2]
}

test "brackets inside quotes don't count" {
  quoted = each(`'('`, `"("`, "`(`", `"it's ("`, `'\'('`, `"\\" + "("`, `")))"`)
  expect firsts_in("if (a == {quoted})\nb") == [0, 1]
  expect firsts_in("if (a == {quoted},\nb)\nc") == [0, 0, 2]
}

test "a quote that isn't closed hides no brackets" {
  expect firsts_in("if (a > 1'000)\nb") == [0, 1]
  expect firsts_in("if f::<'a>(a,\nb)\nc") == [0, 0, 2]
}

test "a bracket that closes something else doesn't cancel one that's opened later" {
  expect firsts_in("for a in b) + f(c,\nd)\ne") == [0, 0, 2]
}

test "a brace or a colon at the end of a line ends a condition, whatever is open" {
  ending = each(" \{", ":")
  expect firsts_in("if (a{ending}\n|| b") == [0, 1]
  expect firsts_in("if ((a,\nb{ending}\nif (c,\nd)") == [0, 0, 2, 2]
}

test "a condition that never ends runs to the last line of code" {
  expect firsts_in("if (a\nb\nif c\n\n// d") == [0, 0, 0, 3, 4]
}

test "comments and preprocessor lines are part of a condition only in the middle of it" {
  between = each("", "// (:", "  # and", "/* ) */", "#ifdef X")
  expect firsts_in("if a &&\n{between}\nb\n{between}\nc") == [0, 0, 0, 3, 4]
  expect firsts_in("if (a,\n{between}\nb)\n{between}\nc") == [0, 0, 0, 3, 4]
}
