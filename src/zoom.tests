import ./folds
import ./samples { marked }

// Writes each fold as ⋯ and the number of missed lines in it.
fn zoomed(source: Str, zoom: Zoom) -> List<Text> {
  listing = marked(source)
  outline = Outline.new(listing)
  folds.rows_of(listing, outline, shown_lines(listing, outline, zoom)).map(row => {
    if row.fold is some(tally) { "⋯{tally.missed}" } else { Text(listing.line_text(row.start)) }
  })
}

const program = """
  def tested():
    if a:
      b

  def mixed():
    setup
    for x in xs:
      step
    if c:
      d
    else:
      «e
      f»
    done
  """

test "the first zoom out folds the blocks that are fully tested" {
  expect zoomed(program, :whole).join("\n") == marked(program).text
  expect zoomed(program, :blocks).join("|")
    == "def tested():|⋯0||def mixed():|  setup|  for x in xs:|⋯0|  if c:|⋯0|  else:|    e|    f|  done"
}

test "the next leaves just the missed code, inside its conditions" {
  expect zoomed(program, :misses).join("|")
    == "⋯0||def mixed():|⋯0|  if c:|⋯0|  else:|    e|    f|⋯0"
}

test "the summary folds missed blocks too, and says so" {
  expect zoomed(program, :summary).join("|") == "⋯0||def mixed():|⋯0|  if c:|⋯0|  else:|⋯2|⋯0"
}

test "the summary shows a lone missed line in place of a fold" {
  expect zoomed("if a\n  «b»", :summary) == ["if a", "  b"]
}

test "a block that no range covers isn't tested, and isn't missed" {
  expect zoomed("f\n  ‹a›", :blocks) == ["f", "  a"]
  expect zoomed("f\n  ‹a›", each(:misses, :summary)) == ["⋯0"]
}

test "one missed character keeps a block open" {
  expect zoomed("f\n  a\n  b«?»c", :blocks) == ["f", "  a", "  b?c"]
}

test "a wrapped condition and a closing bracket stay with missed code" {
  source = "x\nif (\n  a &&\n  b\n) \{\n  «c»\n}\ny"
  expect zoomed(source, :misses) == ["⋯0", "if (", "  a &&", "  b", ") \{", "  c", "}", "⋯0"]
}

test "a missed case is shown in its switch, without the other cases" {
  source = "switch x \{\ncase 1:\n\ta\ncase 2:\n\t«b»\ncase 3:\n\tc\n}"
  expect zoomed(source, :misses) == ["switch x \{", "⋯0", "case 2:", "\tb", "⋯0", "}"]
}

test "a case's own braces go with it" {
  pad = each("", "  ")
  cases = ["case 1: \{", "    a", "}", "case 2: \{", "    «b»", "}"].map(line => "{pad}{line}\n")
  expect zoomed("switch x \{\n{cases.join("")}}", :misses).map(line => Text(line.trim()))
    == ["switch x \{", "⋯0", "case 2: \{", "b", "}", "}"]
}

test "a case keeps its switch after a case whose brace is on a line of its own" {
  source = "switch (k)\n\{\ncase 1:\n\{\n  a;\n}\ncase 2:\n\{\n  «b;»\n}\n}"
  expect zoomed(source, :misses) == ["switch (k)", "\{", "⋯0", "case 2:", "\{", "  b;", "}", "}"]
}

test "a case keeps its switch after a break that's no deeper than it is" {
  source = "switch (k) \{\ncase 1: \{\n  a;\n}\nbreak;\ncase 2:\n  «b;»\n}"
  expect zoomed(source, :misses) == ["switch (k) \{", "⋯0", "case 2:", "  b;", "}"]
}

test "a case keeps a switch whose line ends in a comment" {
  source = "switch k \{ // why\ncase 1:\n\ta\ncase 2:\n\t«b»\n}"
  expect zoomed(source, :misses) == ["switch k \{ // why", "⋯0", "case 2:", "\tb", "}"]
}

test "a bracket in a comment after a condition doesn't swallow the next function" {
  source = "def f(a):\n  if a:  # in (0, 1]\n    x\ndef g(b):\n  «y»"
  expect zoomed(source, :misses) == ["⋯0", "def g(b):", "  y"]
}

test "a condition is shown whole, though a comment follows its ||" {
  source = "if a || // why\n\tb \{\n\tx\n\t«y»\n}"
  expect zoomed(source, :misses) == ["if a || // why", "\tb \{", "⋯0", "\ty", "}"]
}

test "a body keeps its condition, though a comment follows its brace" {
  expect zoomed("if (a)\n\{ // why\n  «y;»\n}", :misses) == ["if (a)", "\{ // why", "  y;", "}"]
}

test "a missed comment is shown in the block that it's in" {
  expect zoomed("if a \{\n  b\n  «// c»\n}", :misses) == ["if a \{", "⋯0", "  // c", "}"]
  expect zoomed("f\n  if a\n «# b»\n    c", :misses) == ["f", "  if a", " # b", "⋯0"]
}

test "a comment before an opening brace is folded with its statement" {
  expect zoomed("f\n  if a\n  // b\n  \{\n    c\n  }\n  «d»", :misses) == ["f", "⋯0", "  d"]
}

test "missed code keeps every line that it's indented under" (lines: List<samples.SampleLine>) {
  listing = marked(samples.source_of(lines))
  is_shown = shown_lines(listing, Outline.new(listing), each(:blocks, :misses))
  for at, line in lines {
    if line.reach is not :missed or line.word is :blank { continue }
    expect is_shown[at]
    var limit = line.depth
    for earlier, other in reverse lines[..at] {
      if other.word is :blank or other.depth >= limit { continue }
      expect is_shown[earlier]
      limit = other.depth
    }
  }
}

// Each PAD is the comment's indentation. Some of these hold what would matter in code.
table CommentForm | text: Str {
  slashes         | "PAD// why"
  old_code        | "PAD//if a \{"
  hash            | "PAD# this or"
  hash_and_brace  | "PAD# else \{"
  lone_hash       | "PAD#"
  spaced          | "\nPAD# why\n"
  one_line        | "PAD/* why */"
  starred         | "PAD/**\nPAD * why\nPAD */"
  ragged          | "PAD/*/ why\ncase 1:\n\nPAD  }\n// more\nPADelse */"
}

data Comment { form: CommentForm, depth: samples.Depth }

// A generated line, and the comments that go before it.
data Commented { comments: List<Comment>, line: samples.SampleLine }

// Returns the source, and the place in it of each of the generated lines.
fn with_comments(lines: [Commented], reach: samples.Reach) -> (Text, List<Size>) {
  var source = "", places = List<Size>()
  for each in lines {
    for comment in each.comments {
      text = comment.form.text.replace("PAD", " ".repeat(comment.depth))
      source.add("{reach.before}{text}{reach.after}\n")
    }

    places.push(source.count("\n"))
    source.add(samples.source_of([each.line]))
  }

  (source, places)
}

test "comments change neither the pins of any code nor which code is shown" (
  lines: List<Commented>,
) {
  (source, places) = with_comments(lines, :unmeasured)
  (plain, commented) = (marked(samples.source_of(lines.map(each => each.line))), marked(source))
  (plain_outline, outline) = (Outline.new(plain), Outline.new(commented))
  code = List.filled_by(lines.size, at => at).filter(at => lines[at].line.word is not :blank)
  for at in code {
    expect outline.headings(commented, places[at])
      == plain_outline.headings(plain, at).map(heading => places[heading])
  }

  for zoom in Zoom.all {
    was_shown = shown_lines(plain, plain_outline, zoom)
    is_shown = shown_lines(commented, outline, zoom)
    expect code.filter(at => is_shown[places[at]]) == code.filter(at => was_shown[at])
  }
}

// Without braces, branches or cases, a line's conditions are just the lines it's indented under.
test "narrowing leaves the chosen lines as they were, and just the conditions of their misses" (
  first: (samples.Depth, samples.Reach),
  rest: List<(samples.Depth, samples.Reach)>,
  one: u8,
  other: u8,
) {
  lines =
    ([first] + rest).map(((depth, reach)) => samples.SampleLine { depth, word: :plain, reach })
  listing = marked(samples.source_of(lines))
  (outline, chosen) = (Outline.new(listing), samples.span_between(one, other, lines.size))
  zoom = each(Zoom.blocks, Zoom.misses, Zoom.summary)
  was_shown = shown_lines(listing, outline, zoom)
  var expected = List.filled(lines.size, false)
  for at in chosen.start..chosen.end {
    expected[at] = was_shown[at]
    if not was_shown[at] or lines[at].reach is not :missed { continue }
    for above in 0..chosen.start {
      if lines[above + 1..at + 1].all(line => line.depth > lines[above].depth) {
        expected[above] = true
      }
    }
  }

  expect narrowed_lines(listing, outline, zoom, chosen) == expected
}
