// Finds the places that the reader steps through when she asks for the next missed code. She only
// stops `within` the lines under review, which are those that --lines chose, or else them all.
import ./columns { column_after }
import ./folds { Row }
import ./listing { Listing }
import ./spaces
import ./span { Span }

pub spec fn has_miss_within(listing: Listing, row: Row, within: Span) -> Bool {
  any at, line in listing.lines {
    line.has_missed and row.start <= at < row.end and within.start <= at < within.end
  }
}

// Only the lines under review count, even in a fold that hides other misses.
fn has_missed(listing: Listing, row: Row, within: Span) -> Bool {
  claim result == has_miss_within(listing, row, within)

  (start, end) = (max(row.start, within.start), min(row.end, within.end))
  start < end and listing.tally(start, end).missed > 0
}

// Missed rows make one passage if they're side by side, or no line that fully ran is between their
// misses. But a row with a miss at column `far` or beyond is a passage by itself, since it's read
// by scrolling sideways.
fn begins_passage(listing: Listing, rows: [Row], within: Span, index: Size, far: Size) -> Bool {
  row = rows[index]
  if not has_missed(listing, row, within) { return false }
  before = rows[..index].last_where(each => is_measured(listing, each)) else return true
  not has_missed(listing, before, within)
    or are_parted(listing, before, row)
    or has_far_miss(listing, before, far)
    or has_far_miss(listing, row, far)
}

fn is_measured(listing: Listing, row: Row) -> Bool {
  tally = listing.tally(row.start, row.end)
  tally.missed + tally.ran > 0
}

// Nothing between these two missed rows is measured, but a fold may hide lines that ran.
fn are_parted(listing: Listing, above: Row, below: Row) -> Bool {
  if listing.tally(above.end, below.start).unmeasured == 0 { return false }
  last = listing.lines[above.start..above.end].find_last_where(line => line.has_missed)
    else panic("the row above has a miss")
  first = listing.lines[below.start..below.end].find_where(line => line.has_missed)
    else panic("the row below has a miss")
  listing.tally(above.start + last, below.start + first).ran > 0
}

fn has_far_miss(listing: Listing, row: Row, far: Size) -> Bool {
  columns(listing, row).any(column => column >= far)
}

pub fn next_passage(listing: Listing, rows: [Row], within: Span, from: Size, far: Size) -> Size? {
  claim if result is some(index) {
    index < rows.size and has_miss_within(listing, rows[index], within)
  }

  for index in from + 1..rows.size {
    if begins_passage(listing, rows, within, index, far) { return index }
  }

  none
}

pub fn previous_passage(
  listing: Listing,
  rows: [Row],
  within: Span,
  from: Size,
  far: Size,
) -> Size? {
  claim if result is some(index) {
    index < rows.size and has_miss_within(listing, rows[index], within)
  }

  for index in reverse 0..from {
    if begins_passage(listing, rows, within, index, far) { return index }
  }

  none
}

// Returns the columns at which missed code begins on a row, from left to right.
pub fn columns(listing: Listing, row: Row) -> List<Size> {
  if row.fold is not none { return [] }
  var found = List<Size>(), column: Size = 0, is_in_miss = false
  for stretch in listing.stretches(row.start) {
    text = listing.text[stretch.start..stretch.end]
    if stretch.is_missed_code() and not is_in_miss {
      found.push(column_after(spaces.around_code(text).0, column))
    }

    if stretch.has_code { is_in_miss = stretch.is_missed_code() }
    column = column_after(text, column)
  }

  found
}
