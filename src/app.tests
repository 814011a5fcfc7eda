import ./samples { SampleLine, marked }

type Height = Size where it <= 12

// Checks the rules against the generated lines themselves, and not against the listing.
fn check(app: App, lines: [SampleLine], height: Height) {
  var next: Size = 0
  for row in app.rows {
    expect row.start == next
    next = row.end
    if row.fold is some(tally) {
      missed =
        lines[row.start..row.end].count(line => line.reach is :missed and line.word is not :blank)
      expect folds.label(row, tally).starts_with("{missed} missed") == (missed > 0)
    } else if app.outline.nodes[row.start].parent is some(parent) {
      expect app.is_shown[parent]
    }
  }

  expect next == lines.size

  page = app.page(height)
  expect page.pins.lines.size + page.end - page.top <= height
  expect height == 0 or page.top <= app.cursor() < page.end
  expect page.pins.lines.all(line => line < app.rows[page.top].start)
}

test "no keys lose a line, hide a miss in silence or take the cursor out of sight" (
  last: SampleLine,
  rest: List<SampleLine>,
  steps: List<(Action, Height)>,
) {
  lines = rest + [last]
  var app = App.new("", 1, marked(samples.source_of(lines)))
  for (action, height) in steps {
    app.act(action, Window { columns: 20, rows: height })
    check(app, lines, height)
  }
}
