// Switches, and the cases that share a body.
import ./outline { Outline }
import ./samples { marked }
import ./screens { folded_after, screen_of }
import ./zoom { Zoom, shown_lines, zoomed_lines, zoomed }

test "a missed case is shown in its switch, without the other cases" {
  source = "switch x \{\ncase 1:\n\ta\ncase 2:\n\t«b»\ncase 3:\n\tc\n}"
  expect zoomed(source, :misses) == ["switch x \{", "⋯0", "case 2:", "\tb", "⋯0", "}"]
}

test "a case's own braces go with it" {
  pad = each("", "  ")
  cases = ["case 1: \{", "    a", "}", "case 2: \{", "    «b»", "}"].map(line => "{pad}{line}\n")
  expect zoomed("switch x \{\n{cases.join("")}}", :misses).map(line => Text(line.trim()))
    == ["switch x \{", "⋯0", "case 2: \{", "b", "}", "}"]
}

test "a case keeps its switch after a case whose brace is on a line of its own" {
  source = "switch (k)\n\{\ncase 1:\n\{\n  a;\n}\ncase 2:\n\{\n  «b;»\n}\n}"
  expect zoomed(source, :misses) == ["switch (k)", "\{", "⋯0", "case 2:", "\{", "  b;", "}", "}"]
}

test "a case keeps its switch after a break that's no deeper than it is" {
  source = "switch (k) \{\ncase 1: \{\n  a;\n}\nbreak;\ncase 2:\n  «b;»\n}"
  expect zoomed(source, :misses) == ["switch (k) \{", "⋯0", "case 2:", "  b;", "}"]
}

test "a wrapped switch is shown above its missed case" {
  source = """
    switch (g(a,
              b))
    \{
      case 1:
        x();
      case 2:
        «go();»
    }
    """
  expect screen_of(source, "--").shown() == [1, 2, 3, 6, 7, 8]
}

fn shared_cases(missed_lines: Size) -> Text {
  cases = "  case 0:\n    x()\n    break\n  case 1:\n  // two\n  case 2:\n  default:\n"
  "switch (k) \{\n{cases}    if (a)\n{"      «go()»\n".repeat(missed_lines)}}"
}

test "a body is shown with every case that shares it" {
  expect folded_after(shared_cases(1), "--").filter(line => line != 6) == [2, 3, 4]
}

test "the first and the last of the cases that share a body are pinned above it" {
  expect screen_of(shared_cases(30), "G", (58, 20)).pinned() == [1, 5, 8, 9]
}

test "a case shares the next one's body if a comment follows its colon, but not if code does" {
  source = "switch (k) \{\ncase 0: x(); break;\ncase 1: // one\ncase 2:\n    «go();»\n}"
  expect folded_after(source, "--") == [2]
}

// The tests below generate switches one after another, in every layout. The source is built from
// its parts, so it's known which switch each case belongs to.

table Opening | text: Str {
  plain       | "switch (k) \{"
  tight       | "switch(k)\{ /* why */"
  own_line    | "switch (k)\n\{"
  commented   | "switch k \{ // why"
  wrapped     | "switch f(a,\n    b) \{"
  select      | "select \{ // why"
  assigned    | "x = switch (k) \{"
}

// What follows a case's colon.
table Layout | text: Str {
  plain      | "\n  BODY"
  braced     | " \{\n  BODY\n}"
  commented  | " \{ // why\n  BODY\n}"
  own_line   | "\n\{\n  BODY\n}"
  then_break | " \{\n  BODY\n}\nbreak;"
  then_label | "\n  BODY\nagain:\n  x()"
  then_inner | "\n  BODY\n  switch (j) \{\n  case 0:\n    x()\n  }"
}

// What follows the colon of a case that shares the next one's body. Each MARGIN line isn't
// indented.
table Gap   | text: Str {
  nothing   | ""
  remark    | " // why;"
  starred   | " /* why */"
  blank     | "\n"
  comment   | "\n// why"
  deeper    | "\n  /* falls\n   * through */"
  old_case  | "\n/*\ncase 9: x();\n*/"
  directive | "\nMARGIN#ifdef X"
}

data Sharer { is_default: Bool, gap: Gap }

// With `follows_one_liner`, it comes after a case that has its body on its own line.
data Case {
  follows_one_liner: Bool,
  sharers: List<Sharer>,
  is_default: Bool,
  layout: Layout,
  is_missed: Bool,
}

data Switch { opening: Opening, indents_cases: Bool, cases: List<Case> }

// The lines of a body's switch, of each of its labels, and of the body itself.
data Written { switch: Size, labels: List<Size>, body: Size }

fn write(edit lines: List<Text>, text: Str, pad: Str) {
  for line in text.split('\n') { lines.push(line.strip_prefix("MARGIN") else "{pad}{line}") }
}

fn label(is_default: Bool) -> Str {
  if is_default { "default:" } else { "case 1:" }
}

test "a body is pinned and shown under its own cases and switch, and no others" (
  switches: List<Switch>,
  ends: (u8, u8),
) {
  var lines: List<Text> = ["function"], written = List<Written>(), closers = Map<Size, Size>()
  var one_liners = List<Size>()
  for each in switches {
    switch = lines.size
    write(edit lines, each.opening.text, "  ")
    for case in each.cases {
      rest = case.layout.text.replace("BODY", if case.is_missed { "«go()»" } else { "go()" })
      pad = if each.indents_cases { "    " } else { "  " }
      if case.follows_one_liner {
        one_liners.push(lines.size)
        write(edit lines, "case 0: x(); break; // why:", pad)
      }

      var labels = List<Size>()
      for sharer in case.sharers {
        labels.push(lines.size)
        write(edit lines, "{label(sharer.is_default)}{sharer.gap.text}", pad)
      }

      labels.push(lines.size)
      write(edit lines, "{label(case.is_default)}{rest}", pad)
      body = lines.find_last_where(line => line.contains("go()")) else panic("no body")
      written.push(Written { switch, labels, body })
    }

    closers[switch] = lines.size
    lines.push("  }")
  }

  listing = marked(lines.join("\n"))
  outline = Outline.new(listing)
  is_shown = zoomed_lines(listing, outline, :misses)
  missed = written.filter(case => listing.lines[case.body].has_missed)
  for case in written {
    var pins: List<Size> = [0, case.switch, case.labels[0]]
    pins.push_unique(case.labels[case.labels.size - 1])
    expect outline.headings(listing, case.body) == pins
    expect is_shown[case.switch] == missed.any(other => other.switch == case.switch)
    expect case.labels.all(at => is_shown[at] == missed.has(case))
    expect is_shown[closers[case.switch]] == is_shown[case.switch]
  }

  expect one_liners.filter(at => is_shown[at]) == []
  chosen = samples.span_between(ends.0, ends.1, lines.size)
  for zoom in Zoom.all {
    shown = zoomed_lines(listing, outline, zoom)
    narrowed = shown_lines(listing, outline, zoom, chosen)
    for case in written {
      expect case.labels.all(at => shown[at] == shown[case.labels[0]])
      expect shown[case.labels[0]] or not shown[case.body]
      expect case.labels.all(at => narrowed[at]) or not narrowed[case.body]
    }
  }
}
