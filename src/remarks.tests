// Comments at the ends of lines of code.
import ./outline { Outline }
import ./samples { Depth, marked }
import ./zoom { zoomed }

test "a case keeps a switch whose line ends in a comment" {
  source = "switch k \{ // why\ncase 1:\n\ta\ncase 2:\n\t«b»\n}"
  expect zoomed(source, :misses) == ["switch k \{ // why", "⋯0", "case 2:", "\tb", "}"]
}

test "a bracket in a comment after a condition doesn't swallow the next function" {
  source = "def f(a):\n  if a:  # in (0, 1]\n    x\ndef g(b):\n  «y»"
  expect zoomed(source, :misses) == ["⋯0", "def g(b):", "  y"]
}

test "a condition is shown whole, though a comment follows its ||" {
  source = "if a || // why\n\tb \{\n\tx\n\t«y»\n}"
  expect zoomed(source, :misses) == ["if a || // why", "\tb \{", "⋯0", "\ty", "}"]
}

test "a body keeps its condition, though a comment follows its brace" {
  expect zoomed("if (a)\n\{ // why\n  «y;»\n}", :misses) == ["if (a)", "\{ // why", "  y;", "}"]
}

// The test below generates sources twice over, with and without comments at the ends of their
// lines.

// After an operand, `//` could be a division.
table Code | text: Str | ends_in_operand: Bool {
  plain    | "x()"     | true
  finished | "x();"    | false
  listed   | "a,"      | false
  bare_if  | "if (a)"  | true
  open_if  | "if ("    | false
  colon_if | "if a:"   | false
  joined   | "if a ||" | false
  joining  | "and '#'" | true
  closing  | "b) \{"   | false
  brace    | "\{"      | false
  resumed  | "):"      | false
  branch   | "else"    | true
  closer   | "}"       | true
  ending   | "end"     | true
  label    | "case 1:" | false
}

table Mark | before: Str | after: Str {
  hash     | "  # "      | ""
  slashes  | " // "      | ""
  starred  | " /* "      | " */"
}

// Each of these would matter in code.
table Words | text: Str {
  opening   | "in (0, 1]"
  closing   | "1) first"
  joining   | "this or"
  colon     | "note:"
  brace     | "if a \{"
  finished  | "old();"
  quote     | "it's"
}

data Remarked { depth: Depth, code: Code, remark: (Mark, Words)? }

fn Remarked.plain(self) -> Text { "{" ".repeat(@depth)}{@code.text}" }

fn Remarked.whole(self) -> Text {
  (drawn, words) = @remark else return @plain()
  mark: Mark = if drawn is :slashes and @code.ends_in_operand { :starred } else { drawn }
  "{@plain()}{mark.before}{words.text}{mark.after}"
}

test "comments at the ends of lines change no block, heading or pin" (lines: List<Remarked>) {
  plain = marked(lines.map(line => line.plain()).join("\n"))
  remarked = marked(lines.map(line => line.whole()).join("\n"))
  (expected, outline) = (Outline.new(plain), Outline.new(remarked))
  expect outline.nodes == expected.nodes
  for at in 0..lines.size {
    expect outline.headings(remarked, at) == expected.headings(plain, at)
  }
}
