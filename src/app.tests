import ./samples { SampleLine, marked }

type Height = Size where it <= 12

// Checks the rules against the generated lines themselves, and not against the listing.
fn check(app: App, lines: [SampleLine], height: Height) {
  var next: Size = 0
  for row in app.rows {
    expect row.start == next
    next = row.end
    if row.fold is some(tally) {
      missed =
        lines[row.start..row.end].count(line => line.reach is :missed and line.word is not :blank)
      expect folds.label(row, tally).starts_with("{missed} missed") == (missed > 0)
    } else if app.chosen is none and app.outline.nodes[row.start].parent is some(parent) {
      expect app.is_shown[parent]
    }
  }

  expect next == lines.size

  page = app.page(height)
  expect page.pins.lines.size + page.end - page.top <= height
  expect height == 0 or page.top <= app.cursor() < page.end
  expect page.pins.lines.all(line => line < app.rows[page.top].start)
}

test "no keys lose a line, hide a miss in silence or take the cursor out of sight" (
  last: SampleLine,
  rest: List<SampleLine>,
  steps: List<(Action, Height)>,
) {
  lines = rest + [last]
  var app = App.new("", 1, marked(samples.source_of(lines)))
  for (action, height) in steps {
    app.act(action, Window { columns: 20, rows: height })
    check(app, lines, height)
  }
}

test "with lines chosen, the same holds, and n and N stop only at a chosen miss" (
  last: SampleLine,
  rest: List<SampleLine>,
  ends: (u8, u8),
  steps: List<(Action, Height)>,
) {
  lines = rest + [last]
  chosen = samples.span_between(ends.0, ends.1, lines.size)
  var app = App.new("", 1, marked(samples.source_of(lines)), chosen: chosen)
  missed = List
    .filled_by(lines.size, at => at)[chosen.start..chosen.end]
    .filter(at => lines[at].reach is :missed and lines[at].word is not :blank)
  for (action, height) in steps {
    // The window is narrow enough for some misses to be beyond its edge.
    app.act(action, Window { columns: height, rows: height })
    check(app, lines, height)
    if action is :next_miss | :previous_miss and app.notice is none {
      row = app.rows[app.cursor()]
      expect missed.any(at => row.start <= at < row.end)
    }
  }
}

type Gap = Size where 1 <= it <= 30
type Width = Size where it <= 40

// Each line is given as the gaps before its misses.
test "stepping either way scrolls sideways to every miss, and then ends" (
  lines: List<List<Gap>>,
  columns: Width,
) {
  var source = "first\n", unseen = List<(Size, Size)>()
  for index, gaps in lines {
    for at, gap in gaps {
      source.add("{"-".repeat(gap)}«x»")
      unseen.push((index + 1, gaps[..at + 1].sum() + at))
    }

    source.add(";\n")
  }

  var app = App.new("", 1, marked("{source}last"))
  window = Window { columns, rows: 5 }
  step = each(Action.next_miss, Action.previous_miss)
  if step is :previous_miss { app.act(:last, window) }
  miss_count = unseen.size
  for _ in 0..=miss_count {
    app.act(step, window)

    // She reads down from the cursor to the end of the missed lines, between the two edges.
    unseen.retain(
      ((line, column)) => not (app.line <= line
        and app.listing.lines[app.line..line].all(above => above.has_missed)
        and (app.left == 0 or app.left < column)
        and column < app.left + columns - 1)
    )
  }

  expect app.notice == some(if step is :next_miss { :no_miss_below } else { :no_miss_above })

  // A narrower window has no room between its edges.
  if columns >= 3 { expect unseen == [] }
}

// Returns the lines at which a key stops, from wherever the cursor is.
fn stops(edit app: App, step: Action) -> List<Size> {
  var found = List<Size>()
  loop {
    app.act(step, Window { columns: 80, rows: 5 })
    if app.notice is not none { return found }
    found.push(app.line)
  }
}

test "stepping stops at just the missed lines that follow one that ran, at any zoom that shows them" (
  lines: List<SampleLine>,
  ends: (u8, u8)?,
) {
  chosen = ends.map(((one, other)) => samples.span_between(one, other, lines.size + 2))
  var expected = List<Size>(), is_in_passage = false
  for index, line in lines {
    if chosen is some(span) and not (span.start <= index + 1 < span.end) { continue }
    if line.word is :blank or line.reach is :unmeasured { continue }
    if line.reach is :missed and not is_in_passage { expected.push(index + 1) }
    is_in_passage = line.reach is :missed
  }

  var app = App.new("", 1, marked("first\n{samples.source_of(lines)}last"), chosen: chosen)
  app.move_to(0)
  app.set_zoom(each(Zoom.whole, Zoom.blocks, Zoom.misses))
  expect stops(edit app, :next_miss) == expected
  app.move_to(app.rows.size - 1)
  expect stops(edit app, :previous_miss).reversed() == expected
}
