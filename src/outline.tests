import ./samples { marked }

// Returns the headings of the line that has HERE on it.
fn headings_in(source: Str) -> List<Text> {
  listing = marked(source)
  line = source.lines().find_where(text => text.contains("HERE")) else panic("no HERE")
  Outline.new(listing).headings(listing, line).map(index => Text(listing.line_text(index).trim()))
}

fn attached_in(source: Str) -> List<Text> {
  listing = marked(source)
  var found = List<Text>()
  for index, node in Outline.new(listing).nodes {
    if node.is_attached { found.push(listing.line_text(index).trim()) }
  }

  found
}

test "a line's headings open the blocks around it, and not those that have ended" {
  expect headings_in("class A:\n  def f():\n    x\n  def g():\n    HERE")
    == ["class A:", "def g():"]
  expect headings_in("def f():\n  x\nHERE") == []
}

test "a tab reaches the next multiple of eight columns" {
  expect headings_in("a\n    b\n\tc\n        HERE") == ["a", "b"]
}

test "blank lines and notes at the margin neither open nor end a block" {
  expect headings_in("f\n  if a\n\n#ifdef X\n// old\n    HERE") == ["f", "if a"]
  expect headings_in("#id \{\n  HERE") == ["#id \{"]
  expect Outline.new(marked("a\n\n  b\n\nc")).nodes.map(node => node.body_end) == [3, 2, 3, 4, 5]
}

test "a branch is shown with the first line of its statement" {
  expect headings_in("if a\n  x\nelif b\n  y\n\nelse\n  HERE") == ["if a", "else"]
  expect headings_in("try \{\n  x\n}\ncatch (e) \{\n  HERE") == ["try \{", "catch (e) \{"]
  expect headings_in("if a\n  x\nelsewhere\n  HERE") == ["elsewhere"]
}

test "each word for a branch goes on from the statement above" {
  word = each("else", "elif", "elsif", "elseif", "catch", "except", "rescue", "finally")
  expect headings_in("first\n  x\n{word} b\n  HERE") == ["first", "{word} b"]
}

test "each way to close a statement is part of it" {
  closer = each("}", ")", "]", "end")
  expect attached_in("first\n  x\n{closer}\nnext") == [closer]
}

test "a heading that ends on a later line is shown by its first" {
  expect headings_in("void f()\n\{\n  HERE") == ["void f()"]
  expect headings_in("def f(\n  a,\n):\n  HERE") == ["def f("]
}

test "a brace that begins an item of a list is a heading of its own" {
  expect headings_in("[\n  \{\n    a\n  },\n  \{\n    HERE") == ["[", "\{"]
}

test "a body belongs to a statement whose last line is open, however its first line ends" {
  first = "f(a{each(",", ";", " \{}", "")}"
  expect headings_in("{first}\n  b)\n\{\n  HERE") == [first]
}

test "after any other last line, the statement's first line decides" {
  last = "b{each(",", ";", " \{", " \{}")}"
  expect headings_in("f(a{each(",", ";", " \{}")}\n  {last}\n\{\n  HERE") == ["\{"]
  expect headings_in("f(\n  {last}\n\{\n  HERE") == ["f("]
}

test "a case is under its switch, however it's indented" {
  expect headings_in("switch x \{\ncase 1:\n\ta\ncase 2:\n\tHERE") == ["switch x \{", "case 2:"]
  expect headings_in("match x:\n  case 1:\n    a\n  case 2:\n    HERE") == ["match x:", "case 2:"]
  expect headings_in("switch x \{\ncase 1:\n\ta\ndefault:\n\tHERE") == ["switch x \{", "default:"]
}

test "a case that's inside another case keeps it as a heading" {
  expect headings_in("x\n case 1:\n  case 2:\n  }\n  case HERE:") == ["x", "case 1:"]
}

test "a wrapped condition is part of its statement" {
  expect attached_in("if (\n  a\n) \{\n  x\n}") == ["a", ") \{", "}"]
  expect attached_in("if a &&\n\tb ||\n\tc \{\n\tx\n}") == ["b ||", "c \{", "}"]
  expect attached_in("if (a\n    and b):\n  x") == ["and b):"]
  expect attached_in("call(\n  a\n)") == [")"]
}

test "a wrapped condition at the margin doesn't end the blocks around it" {
  expect headings_in("f\n  if (a,\nb)\n    x\n  HERE") == ["f"]
  expect headings_in("f\n  if (a,\nb)\n    x\n  else\n    HERE") == ["f", "if (a,", "else"]
}

test "any other line at the margin does" {
  expect headings_in("f\n  if a\nout:\n    HERE") == ["out:"]
}

test "a condition may end on a line that looks like a preprocessor's" {
  expect headings_in("f\n  if (a,\n#b)\n  \{\n    HERE") == ["f", "if (a,"]
}

test "a body's first line isn't part of the condition, whatever it is" {
  expect attached_in("if (a,\n    b) \{\n    {each("\{", "|| c")}") == ["b) \{"]
  expect attached_in("if (a,\n    b):\n    \{") == ["b):"]
}

test "a bracket that's closed inside a condition's callback stays with the statement" {
  expect attached_in("if (f(a,\n  x => \{\n    b\n  })) \{\n  c\n}") == ["x => \{", "})) \{", "}"]
  expect attached_in("if (\n  f(x => \{\n    b\n  })\n) \{\n  c")
    == ["f(x => \{", "b", "})", ") \{"]
}

type Depth = Size where it <= 4

test "blocks agree with a plain reading of the indentation" (depths: List<Depth?>) {
  listing =
    marked(depths.map(depth => if depth is some(n) { "{" ".repeat(n)}x\n" } else { "\n" }).join(""))
  outline = Outline.new(listing)
  for line, each in depths {
    depth = each else continue
    var expected = List<Size>(), limit = depth
    for earlier in reverse 0..line {
      if depths[earlier] is some(other) and other < limit {
        expected.insert(0, earlier)
        limit = other
      }
    }

    expect outline.headings(listing, line) == expected
    for earlier in 0..line {
      expect (outline.nodes[earlier].body_end > line) == expected.has(earlier)
    }
  }
}

test "every block is pinned, though it's among a function's parameters" {
  source =
    "function f(\n  each = item => \{\n    if (item) \{\n      HERE\n    }\n  }\n) \{\n  a\n}"
  expect headings_in(source) == ["function f(", "each = item => \{", "if (item) \{"]
}

test "a branch is pinned above a block that's joined to a line in it" {
  source = "if (a) x()\nelse y = b &&\n  f(() => \{\n    HERE"
  expect headings_in(source) == ["if (a) x()", "else y = b &&", "f(() => \{"]
}

test "a case shares no body with other code, or with a case at another depth" {
  expect attached_in("case 1:\ncase 2:\ndefault: x()\ncase 3:") == ["case 2:", "default: x()"]
  expect attached_in(each("case 1:\nx()\ncase 2:", "case 1:\n  x()\ncase 2:", "out:\ncase 2:"))
    == []
  expect attached_in(each("case 1:\n  case 2:", "  case 1:\ncase 2:", "case 1:\ndefaults:")) == []
}
