// Turns the lines that are to be shown into rows, with a fold wherever some are left out.
import ./listing { Listing, Tally, is_tally_of }
import ./outline { Outline }

// One line of the source, or a fold that stands for the lines from `start` up to `end`.
pub data Row { start: Size, end: Size, fold: Tally? }

// Every line is in just one row, in order. A fold counts exactly the lines that it hides.
pub spec fn are_rows_of(rows: [Row], listing: Listing, is_shown: [Bool]) -> Bool {
  is_unbroken(rows, listing.lines.size) and every row in rows { is_honest(row, listing, is_shown) }
}

pub fn rows_of(listing: Listing, outline: Outline, is_shown: [Bool]) -> List<Row> {
  require is_shown.size == listing.lines.size and outline.nodes.size == listing.lines.size
  claim are_rows_of(result, listing, is_shown)

  var rows = List<Row>(), start: Size = 0
  while start < is_shown.size {
    row = row_from(listing, outline, is_shown, start)
    rows.push(row)
    start = row.end
  }

  rows
}

spec fn is_unbroken(rows: [Row], end: Int) -> Bool {
  last = rows.last() else return end == 0
  rows[0].start == 0
    and last.end == end
    and every i in 1..rows.size { rows[i].start == rows[i - 1].end }
}

spec fn is_honest(row: Row, listing: Listing, is_shown: [Bool]) -> Bool {
  if not (row.start < row.end <= min(is_shown.size, listing.lines.size)) { return false }
  tally = row.fold else return row.end == row.start + 1 and is_shown[row.start]
  is_tally_of(tally, listing.lines[row.start..row.end])
    and every line in row.start..row.end { not is_shown[line] }
}

// A fold that hides a line that ran with a missed branch has a miss to report in its `label`.
pub proof fn missed_branches_are_counted(
  rows: [Row],
  listing: Listing,
  is_shown: [Bool],
  row: Row,
  line: Size,
) {
  require are_rows_of(rows, listing, is_shown), rows.has(row), row.start <= line < row.end
  require listing.lines[line].has_run, listing.branches.on(line).missed > 0
  claim row.fold is not some(tally) or tally.missed > 0
}

// A fold stops at the end of the block that it begins in, so that its indentation is true of it.
fn row_from(listing: Listing, outline: Outline, is_shown: [Bool], start: Size) -> Row {
  require start < is_shown.size and is_shown.size == listing.lines.size
  claim result.start == start and is_honest(result, listing, is_shown)

  if is_shown[start] { return Row { start, end: start + 1, fold: none } }
  block_end = outline.nodes[start].parent.map(parent => outline.nodes[parent].body_end)
  var end = start + 1
  while end < is_shown.size and not is_shown[end] and block_end != some(end) { end += 1 }
  Row { start, end, fold: listing.tally(start, end) }
}

// What a fold says of itself. Missed code comes first, where a narrow window won't cut it off.
pub fn label(row: Row, tally: Tally) -> Text {
  claim if tally.missed > 0 {
    result.starts_with(decimal_with_commas(tally.missed) + " missed in ")
  } else {
    result.starts_with(decimal_with_commas(row.end - row.start) + " line")
  }

  size = row.end - row.start
  lines = "{size.with_commas()} {if size == 1 { "line" } else { "lines" }}"
  unmeasured = if tally.unmeasured > 0 {
    ", {tally.unmeasured.with_commas()} not measured"
  } else {
    ""
  }

  if tally.missed > 0 {
    return "{tally.missed.with_commas()} missed in {lines}{unmeasured}"
  }

  if tally.ran > 0 { "{lines}, none missed{unmeasured}" } else { "{lines}, not measured" }
}
