// Draws one row of the listing: a gutter with its mark, number and count, and then its text.
import extra/tui { Frame, Style }
import ./columns { indentation, lay_out }
import ./counts { Count }
import ./folds { Row }
import ./listing { Line, Listing, Stretch, Tally, is_tally_of }
import ./spaces
import ./theme

const count_width = 4

fn number_width(listing: Listing) -> Size { "{listing.lines.size}".size }

pub fn gutter_width(listing: Listing) -> Size { number_width(listing) + count_width + 5 }

// Returns a frame of one row, with the text scrolled sideways by `left` columns.
pub fn line(listing: Listing, index: Size, columns: Size, left: Size, is_selected: Bool) -> Frame {
  var row = Frame.new((columns, 1))
  stretches = listing.stretches(index)
  highest = stretches.filter_map(part => if part.has_code { part.count } else { none }).max()
  count = if highest is some(times) { short_count(times) } else { "" }
  gutter(edit row, listing, mark(listing.lines[index]), "{index + 1}", count, is_selected)

  start = gutter_width(listing)
  row.put_frame(start, 0, code(listing, index, stretches, max(columns - start, 0), left))
  row
}

// Draws a line on a background that sets it apart from the text that scrolls below it.
pub fn pinned_line(listing: Listing, index: Size, columns: Size, left: Size) -> Frame {
  var row = Frame.new((columns, 1))
  row.put(0, 0, " ".repeat(columns), theme.pinned)
  row.put(0, 0, "", theme.pinned)
  for run in line(listing, index, columns, left, false).runs()[0] {
    row.append(run.text, theme.on_pinned(run.style))
  }

  row.put(gutter_width(listing) - 2, 0, "║", theme.pinned)
  row
}

// A fold's label doesn't scroll sideways, and gives up its indentation if it needs the room.
pub fn fold(
  listing: Listing,
  folded: Row,
  tally: Tally,
  columns: Size,
  is_selected: Bool,
) -> Frame {
  proved require folded.start <= folded.end <= listing.lines.size
  proved require is_tally_of(tally, listing.lines[folded.start..folded.end])
  claim Frame.put(text: "⋯ {folds.label(folded, tally)}") called

  var row = Frame.new((columns, 1))
  gutter(edit row, listing, if tally.missed > 0 { "✗" } else { " " }, "⋮", "", is_selected)

  label = "⋯ {folds.label(folded, tally)}"
  first_code = listing.lines[folded.start..folded.end].find_where(line => line.has_code) else 0
  indent = indentation(listing.line_text(folded.start + first_code))
  start = gutter_width(listing)
  column = max(min(start + indent, columns - label.char_count()), start)
  row.put(column, 0, label, if tally.missed > 0 { theme.missed } else { theme.fold })
  row
}

fn mark(line: Line) -> Str {
  if not line.has_missed { " " } else if line.has_run { "~" } else { "✗" }
}

fn gutter(
  edit row: Frame,
  listing: Listing,
  mark: Str,
  number: Str,
  count: Str,
  is_selected: Bool,
) {
  row.put(0, 0, mark, theme.missed_mark)
  row.append(
    " {number.pad_start(number_width(listing))} {count.pad_start(count_width)}",
    if is_selected { theme.selected } else { theme.quiet },
  )
  row.append("│", theme.quiet)
}

// Rounds a count down to fit the gutter.
fn short_count(count: Count) -> Text {
  if count < 10_000 { return "{count}" }
  var scaled = count
  for unit in "kMGTPE".chars {
    scaled /= 1000
    if scaled < 1000 { return "{scaled}{unit}" }
  }

  "many"
}

fn code(listing: Listing, index: Size, stretches: [Stretch], columns: Size, left: Size) -> Frame {
  var frame = Frame.new((columns, 1)), column: Size = 0
  var is_missed_to_left = false, is_missed_to_right = false, is_indentation = true
  right = left + columns
  for stretch in stretches {
    // A minified line can be very long, so text that's out of sight isn't measured.
    if column > right {
      if stretch.is_missed_code() { is_missed_to_right = true }
      continue
    }

    text = listing.text[stretch.start..stretch.end]
    style = tint(stretch, listing.lines[index])

    // Indentation isn't tinted. Only ASCII counts as that, so a no-break space has its tint.
    (blanks, rest) = spaces.split_ascii_blanks(text)
    column = put(edit frame, blanks, column, left, if is_indentation { Style {} } else { style })
    if not rest.is_empty() { is_indentation = false }

    // Missed white space of any kind never turns an edge red, so find where the code itself is.
    (before, middle, after) = spaces.around_code(rest)
    start = put(edit frame, before, column, left, style)
    end = put(edit frame, middle, start, left, style)
    column = put(edit frame, after, end, left, style)

    // An edge hides the column that it's drawn in, too.
    if stretch.is_missed_code() and start <= left { is_missed_to_left = true }
    if stretch.is_missed_code() and end >= right { is_missed_to_right = true }
  }

  if left > 0 and column > 0 { frame.put(0, 0, "‹", edge_style(is_missed_to_left)) }
  if column > right {
    frame.put(columns - 1, 0, "›", edge_style(is_missed_to_right))
  }

  frame
}

fn edge_style(hides_missed: Bool) -> Style {
  if hides_missed { theme.missed } else { theme.quiet }
}

// The underline shows which part of a line was missed, where there are no colors.
fn tint(stretch: Stretch, line: Line) -> Style {
  claim (result.background == theme.missed.background)
    == (stretch.has_code and stretch.count == some(0))

  if stretch.is_missed_code() { return Style { ..theme.missed, underline: line.has_run } }
  if stretch.count is some(count) and count > 0 { theme.ran } else { Style {} }
}

// Draws text at a column of its line, and returns the column after it.
fn put(edit frame: Frame, text: Str, start: Size, left: Size, style: Style) -> Size {
  lay_out(text, start, (piece, column, end) => {
    if end > left { frame.put(column - left, 0, piece, style) }
  })
}
