// Generates switches one after another, in every layout. The source is built from its parts, so
// it's known which switch each case belongs to.
import ./outline { Outline }
import ./samples { marked }
import ./zoom { shown_lines }

table Opening | text: Str {
  plain       | "switch (k) \{"
  tight       | "switch(k)\{ /* why */"
  own_line    | "switch (k)\n\{"
  commented   | "switch k \{ // why"
  wrapped     | "switch f(a,\n    b) \{"
  select      | "select \{ // why"
  assigned    | "x = switch (k) \{"
}

// What follows a case's colon.
table Layout | text: Str {
  plain      | "\n  BODY"
  braced     | " \{\n  BODY\n}"
  commented  | " \{ // why\n  BODY\n}"
  own_line   | "\n\{\n  BODY\n}"
  then_break | " \{\n  BODY\n}\nbreak;"
  then_label | "\n  BODY\nagain:\n  x()"
  then_inner | "\n  BODY\n  switch (j) \{\n  case 0:\n    x()\n  }"
}

data Case { is_default: Bool, layout: Layout, is_missed: Bool }
data Switch { opening: Opening, indents_cases: Bool, cases: List<Case> }

// The lines of a case's switch, of its label and of its body.
data Written { switch: Size, label: Size, body: Size }

fn write(edit lines: List<Text>, text: Str, pad: Str) {
  for line in text.split('\n') { lines.push("{pad}{line}") }
}

test "a case is pinned and shown under its own switch, and no other" (switches: List<Switch>) {
  var lines: List<Text> = ["function"], written = List<Written>(), closers = Map<Size, Size>()
  for each in switches {
    switch = lines.size
    write(edit lines, each.opening.text, "  ")
    for case in each.cases {
      label = lines.size
      rest = case.layout.text.replace("BODY", if case.is_missed { "«go()»" } else { "go()" })
      pad = if each.indents_cases { "    " } else { "  " }
      write(edit lines, "{if case.is_default { "default" } else { "case 1" }}:{rest}", pad)
      body = lines.find_last_where(line => line.contains("go()")) else panic("no body")
      written.push(Written { switch, label, body })
    }

    closers[switch] = lines.size
    lines.push("  }")
  }

  listing = marked(lines.join("\n"))
  outline = Outline.new(listing)
  is_shown = shown_lines(listing, outline, :misses)
  missed = written.filter(case => listing.lines[case.body].has_missed)
  for case in written {
    expect outline.headings(listing, case.body) == [0, case.switch, case.label]
    expect is_shown[case.switch] == missed.any(other => other.switch == case.switch)
    expect is_shown[case.label] == missed.has(case)
    expect is_shown[closers[case.switch]] == is_shown[case.switch]
  }
}
