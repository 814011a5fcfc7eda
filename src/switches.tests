// Generates switches one after another, in every layout. The source is built from its parts, so
// it's known which switch each case belongs to.
import ./outline { Outline }
import ./samples { marked }
import ./zoom { Zoom, narrowed_lines, shown_lines }

table Opening | text: Str {
  plain       | "switch (k) \{"
  tight       | "switch(k)\{ /* why */"
  own_line    | "switch (k)\n\{"
  commented   | "switch k \{ // why"
  wrapped     | "switch f(a,\n    b) \{"
  select      | "select \{ // why"
  assigned    | "x = switch (k) \{"
}

// What follows a case's colon.
table Layout | text: Str {
  plain      | "\n  BODY"
  braced     | " \{\n  BODY\n}"
  commented  | " \{ // why\n  BODY\n}"
  own_line   | "\n\{\n  BODY\n}"
  then_break | " \{\n  BODY\n}\nbreak;"
  then_label | "\n  BODY\nagain:\n  x()"
  then_inner | "\n  BODY\n  switch (j) \{\n  case 0:\n    x()\n  }"
}

// What follows the colon of a case that shares the next one's body. Each MARGIN line isn't
// indented.
table Gap   | text: Str {
  nothing   | ""
  remark    | " // why;"
  starred   | " /* why */"
  blank     | "\n"
  comment   | "\n// why"
  deeper    | "\n  /* falls\n   * through */"
  old_case  | "\n/*\ncase 9: x();\n*/"
  directive | "\nMARGIN#ifdef X"
}

data Sharer { is_default: Bool, gap: Gap }

// With `follows_one_liner`, it comes after a case that has its body on its own line.
data Case {
  follows_one_liner: Bool,
  sharers: List<Sharer>,
  is_default: Bool,
  layout: Layout,
  is_missed: Bool,
}

data Switch { opening: Opening, indents_cases: Bool, cases: List<Case> }

// The lines of a body's switch, of each of its labels, and of the body itself.
data Written { switch: Size, labels: List<Size>, body: Size }

fn write(edit lines: List<Text>, text: Str, pad: Str) {
  for line in text.split('\n') { lines.push(line.strip_prefix("MARGIN") else "{pad}{line}") }
}

fn label(is_default: Bool) -> Str {
  if is_default { "default:" } else { "case 1:" }
}

test "a body is pinned and shown under its own cases and switch, and no others" (
  switches: List<Switch>,
  ends: (u8, u8),
) {
  var lines: List<Text> = ["function"], written = List<Written>(), closers = Map<Size, Size>()
  var one_liners = List<Size>()
  for each in switches {
    switch = lines.size
    write(edit lines, each.opening.text, "  ")
    for case in each.cases {
      rest = case.layout.text.replace("BODY", if case.is_missed { "«go()»" } else { "go()" })
      pad = if each.indents_cases { "    " } else { "  " }
      if case.follows_one_liner {
        one_liners.push(lines.size)
        write(edit lines, "case 0: x(); break; // why:", pad)
      }

      var labels = List<Size>()
      for sharer in case.sharers {
        labels.push(lines.size)
        write(edit lines, "{label(sharer.is_default)}{sharer.gap.text}", pad)
      }

      labels.push(lines.size)
      write(edit lines, "{label(case.is_default)}{rest}", pad)
      body = lines.find_last_where(line => line.contains("go()")) else panic("no body")
      written.push(Written { switch, labels, body })
    }

    closers[switch] = lines.size
    lines.push("  }")
  }

  listing = marked(lines.join("\n"))
  outline = Outline.new(listing)
  is_shown = shown_lines(listing, outline, :misses)
  missed = written.filter(case => listing.lines[case.body].has_missed)
  for case in written {
    var pins: List<Size> = [0, case.switch, case.labels[0]]
    pins.push_unique(case.labels[case.labels.size - 1])
    expect outline.headings(listing, case.body) == pins
    expect is_shown[case.switch] == missed.any(other => other.switch == case.switch)
    expect case.labels.all(at => is_shown[at] == missed.has(case))
    expect is_shown[closers[case.switch]] == is_shown[case.switch]
  }

  expect one_liners.filter(at => is_shown[at]) == []
  chosen = samples.span_between(ends.0, ends.1, lines.size)
  for zoom in Zoom.all {
    shown = shown_lines(listing, outline, zoom)
    narrowed = narrowed_lines(listing, outline, zoom, chosen)
    for case in written {
      expect case.labels.all(at => shown[at] == shown[case.labels[0]])
      expect shown[case.labels[0]] or not shown[case.body]
      expect case.labels.all(at => narrowed[at]) or not narrowed[case.body]
    }
  }
}
