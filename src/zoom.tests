import ./folds
import ./samples { marked }

// Writes each fold as ⋯ and the number of missed lines in it.
pub fn zoomed(source: Str, zoom: Zoom) -> List<Text> {
  listing = marked(source)
  outline = Outline.new(listing)
  folds.rows_of(listing, outline, zoomed_lines(listing, outline, zoom)).map(row => {
    if row.fold is some(tally) { "⋯{tally.missed}" } else { Text(listing.line_text(row.start)) }
  })
}

const program = """
  def tested():
    if a:
      b

  def mixed():
    setup
    for x in xs:
      step
    if c:
      d
    else:
      «e
      f»
    done
  """

test "the first zoom out folds the blocks that are fully tested" {
  expect zoomed(program, :whole).join("\n") == marked(program).text
  expect zoomed(program, :blocks).join("|")
    == "def tested():|⋯0||def mixed():|  setup|  for x in xs:|⋯0|  if c:|⋯0|  else:|    e|    f|  done"
}

test "the next leaves just the missed code, inside its conditions" {
  expect zoomed(program, :misses).join("|")
    == "⋯0||def mixed():|⋯0|  if c:|⋯0|  else:|    e|    f|⋯0"
}

test "the summary folds missed blocks too, and says so" {
  expect zoomed(program, :summary).join("|") == "⋯0||def mixed():|⋯0|  if c:|⋯0|  else:|⋯2|⋯0"
}

test "the summary shows a lone missed line in place of a fold" {
  expect zoomed("if a\n  «b»", :summary) == ["if a", "  b"]
}

test "a block that no range covers isn't tested, and isn't missed" {
  expect zoomed("f\n  ‹a›", :blocks) == ["f", "  a"]
  expect zoomed("f\n  ‹a›", each(:misses, :summary)) == ["⋯0"]
}

test "one missed character keeps a block open" {
  expect zoomed("f\n  a\n  b«?»c", :blocks) == ["f", "  a", "  b?c"]
}

test "a wrapped condition and a closing bracket stay with missed code" {
  source = "x\nif (\n  a &&\n  b\n) \{\n  «c»\n}\ny"
  expect zoomed(source, :misses) == ["⋯0", "if (", "  a &&", "  b", ") \{", "  c", "}", "⋯0"]
}

test "missed code keeps every line that it's indented under" (lines: List<samples.SampleLine>) {
  listing = marked(samples.source_of(lines))
  is_shown = zoomed_lines(listing, Outline.new(listing), each(:blocks, :misses))
  for at, line in lines {
    if line.reach is not :missed or line.word is :blank { continue }
    expect is_shown[at]
    var limit = line.depth
    for earlier, other in reverse lines[..at] {
      if other.word is :blank or other.depth >= limit { continue }
      expect is_shown[earlier]
      limit = other.depth
    }
  }
}

// Without braces, branches or cases, a line's conditions are just the lines it's indented under.
test "narrowing leaves the chosen lines as they were, and just the conditions of their misses" (
  first: (samples.Depth, samples.Reach),
  rest: List<(samples.Depth, samples.Reach)>,
  one: u8,
  other: u8,
) {
  lines =
    ([first] + rest).map(((depth, reach)) => samples.SampleLine { depth, word: :plain, reach })
  listing = marked(samples.source_of(lines))
  (outline, chosen) = (Outline.new(listing), samples.span_between(one, other, lines.size))
  zoom = each(Zoom.blocks, Zoom.misses, Zoom.summary)
  was_shown = zoomed_lines(listing, outline, zoom)
  var expected = List.filled(lines.size, false)
  for at in chosen.start..chosen.end {
    expected[at] = was_shown[at]
    if not was_shown[at] or lines[at].reach is not :missed { continue }
    for above in 0..chosen.start {
      if lines[above + 1..at + 1].all(line => line.depth > lines[above].depth) {
        expected[above] = true
      }
    }
  }

  expect shown_lines(listing, outline, zoom, chosen) == expected
}
