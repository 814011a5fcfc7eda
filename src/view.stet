// What the screen shows, and what each key does.
import extra/term_ui as ui
import extra/tui { Frame, Style }
import ./app { Action, App, Page, Window }
import ./folds
import ./help
import ./overview
import ./paint
import ./shorten
import ./span { Span }
import ./theme

// A narrower screen has no overview.
const min_columns_for_overview = 60

table action_for(key: tui.Key) -> Action? {
  :up or :char('k')        => :up
  :down or :char('j')      => :down
  :page_up or :char('b')   => :page_up
  :page_down or :char(' ') => :page_down
  :home or :char('g')      => :first
  :end or :char('G')       => :last
  :left or :char('h')      => :left
  :right or :char('l')     => :right
  :char('+') or :char('=') => :zoom_in
  :char('-')               => :zoom_out
  :char('n')               => :next_miss
  :char('N') or :char('p') => :previous_miss
  :enter                   => :toggle_fold
  else                     => none
}

pub fn show(edit app: App) {
  ui.canvas(height: :fixed(1), (edit frame) => title_bar(edit frame, app))
  ui.with_size((columns, rows) => {
    window = Window {
      columns: max(source_width(columns) - paint.gutter_width(app.listing), 0),
      rows,
    }

    ui.on_event(event => {
      :key(key, :plain) = event else return false
      app.act(action_for(key) else return false, window)
      true
    })

    ui.canvas((edit frame) => body(edit frame, app))
  })

  ui.canvas(height: :fixed(1), (edit frame) => status_bar(edit frame, app))
  if ui.is_pressed(:char('q')) { ui.quit() }
  if ui.is_pressed(:char('?')) { app.shows_help = true }
  if app.shows_help { app.shows_help = help.show() }
}

fn source_width(columns: Size) -> Size {
  if columns >= min_columns_for_overview { columns - overview.width } else { columns }
}

fn body(edit frame: Frame, app: App) {
  if frame.rows == 0 { return }
  page = app.page(frame.rows)
  var text = Frame.new((source_width(frame.columns), frame.rows))
  source(edit text, app, page)
  frame.put_frame(0, 0, text)

  var miniature = Frame.new((frame.columns - text.columns, frame.rows))
  overview.draw(edit miniature, app.listing, app.rows[page.top].start, app.rows[page.end - 1].end)
  frame.put_frame(text.columns, 0, miniature)
}

fn source(edit frame: Frame, app: App, page: Page) {
  for slot, index in page.pins.lines {
    frame.put_frame(0, slot, paint.pinned_line(app.listing, index, frame.columns, app.left))
  }

  if page.pins.omitted > 0 and not page.pins.lines.is_empty() {
    more = " +{page.pins.omitted} more "
    frame.put(frame.columns - more.size, page.pins.lines.size / 2, more, theme.bar)
  }

  for index in page.top..page.end {
    row = app.rows[index]
    is_selected = index == app.cursor()
    drawn = if row.fold is some(tally) {
      paint.fold(app.listing, row, tally, frame.columns, is_selected)
    } else {
      paint.line(app.listing, row.start, frame.columns, app.left, is_selected)
    }

    frame.put_frame(0, page.pins.lines.size + index - page.top, drawn)
  }
}

fn title_bar(edit frame: Frame, app: App) {
  lines = app.under_review()
  tally = app.listing.tally(lines.start, lines.end)
  measured = (tally.missed + tally.ran).with_commas()
  runs = app.run_count.with_noun("run", "runs")
  choice = if app.chosen is some(chosen) { " · {chosen.title()}" } else { "" }
  summary = "{tally.missed.with_commas()} of {measured} measured lines missed · {runs}{choice}"
  name = shorten.keep_end(app.name, max(frame.columns - summary.char_count() - 4, 12))
  bar(edit frame, "{name}  {summary}", bold_bytes: name.size)
}

// Fills a row with a bar that has this text after a margin, if there's room for one.
fn bar(edit frame: Frame, text: Str, bold_bytes: Size = 0) {
  margin = if frame.columns > 1 { 1 } else { 0 }
  shown = shorten.keep_start(text, frame.columns - margin)
  frame.put(0, 0, " ".repeat(frame.columns), theme.bar)
  frame.put(margin, 0, shown, theme.bar)
  frame.put(margin, 0, shown.first_bytes(bold_bytes), Style { ..theme.bar, bold: true })
}

fn status_bar(edit frame: Frame, app: App) {
  text = if app.notice is some(notice) {
    notice.describe(frame.columns - 1)
  } else {
    describe_cursor(app)
  }

  bar(edit frame, text)

  // The longest hint that fits is shown.
  zoom = "{app.zoom.title} (-/+)"
  for hint in ["{zoom} · n next miss · ? help ", "{zoom} · ? help ", "? help "] {
    column = frame.columns - hint.char_count()
    if column > tui.display_width(text) + 2 { return frame.put(column, 0, hint, theme.bar) }
  }
}

fn describe_cursor(app: App) -> Text {
  row = app.rows[app.cursor()]
  place = capitalized(Span { start: row.start, end: row.end }.title())
  about = if row.fold is some(tally) {
    folds.label(row, tally)
  } else {
    describe_line(app, row.start)
  }

  "{place}: {about}"
}

fn capitalized(words: Str) -> Text { "{words[..1].upper_ascii()}{words[1..]}" }

// Gives the exact counts of a line's code, from left to right, and then any missed branches.
fn describe_line(app: App, index: Size) -> Text {
  var counts = app.listing.stretches(index).filter(part => part.has_code).map(part => part.count)
  counts.dedup()
  words = counts.first_items(20).map(count => match count {
    none => "not measured"
    some(0) => "missed"
    some(times) => "ran {times}×"
  })

  more = if counts.size > words.size { ", …" } else { "" }
  branches = app.listing.branches.on(index)
  reason = if app.listing.lines[index].has_run and branches.missed > 0 {
    ", branches missed: {branches.missed.with_commas()} of {branches.total.with_commas()}"
  } else {
    ""
  }

  "{if words.is_empty() { "blank" } else { words.join(", ") }}{more}{reason}"
}
