// What the reader is looking at, and how she moves about. This module draws nothing.
import ./conditions { are_firsts }
import ./folds { Row, are_rows_of }
import ./listing { Listing }
import ./misses
import ./notice { Notice }
import ./outline { Outline, is_outline_of }
import ./span { Span }
import ./zoom { Zoom, shown_lines }

// The room that there is for source text.
pub data Window { columns: Size, rows: Size }

pub type Action =
  | up
  | down
  | page_up
  | page_down
  | first
  | last
  | left
  | right
  | zoom_in
  | zoom_out
  | toggle_fold
  | next_miss
  | previous_miss

const sideways_step = 8

// The text is scrolled sideways to show missed code that begins at this column or beyond.
fn Window.far_column(self) -> Size { max(@columns - sideways_step, 1) }

pub type App {
  pub readonly name: Text,
  pub readonly run_count: Size,
  pub readonly listing: Listing,
  outline: Outline,
  // The lines that she chose with --lines, if she did.
  pub readonly chosen: Span?,
  // A message for the reader, which lasts until her next key.
  pub readonly notice: Notice?,
  pub readonly zoom: Zoom = :whole,
  // For each line, whether it's outside every fold.
  is_shown: List<Bool>,
  pub readonly rows: List<Row>,
  // The cursor is on a line, which may be in a fold, so that zooming back in returns to that line.
  line: Size = 0,
  // How many columns the text is scrolled sideways.
  pub readonly left: Size = 0,
  // The row that the window was last scrolled to. It may have been resized since, so use `page`.
  top: Size = 0,
  pub shows_help: Bool = false,
}
  // Whatever she does, the rows have every line, and each fold counts just what it hides.
  claim are_rows_of(@rows, @listing, @is_shown)
  claim is_outline_of(@outline.nodes, @listing) and are_firsts(@outline.firsts, @listing)

pub fn App.new(
  take name: Text,
  run_count: Size,
  take listing: Listing,
  take notice: Notice? = none,
  chosen: Span? = none,
) -> App {
  require chosen is not some(lines) or lines.end <= listing.lines.size
  claim identical(result.listing, old listing) and result.chosen == chosen
  claim result.is_shown == shown_lines(result.listing, result.outline, result.zoom, chosen)

  outline = Outline.new(listing)
  is_shown = shown_lines(listing, outline, :whole, chosen)
  rows = folds.rows_of(listing, outline, is_shown)
  line = chosen?.start else 0
  App { name, run_count, listing, outline, chosen, notice, is_shown, rows, line, top: line }
}

// Returns the chosen lines, or else them all.
pub fn App.under_review(self) -> Span { @chosen else Span { start: 0, end: @listing.lines.size } }

// Returns the row that the cursor is on.
pub fn App.cursor(self) -> Size { @row_of(@line) }

fn App.row_of(self, line: Size) -> Size { @rows.partition_point(row => row.end <= line) }

// What's in the window: the pinned lines, and below them the rows from `top` up to `end`.
pub data Page { pins: Pins, top: Size, end: Size }

// If there's no room for every heading, `omitted` of them are left out from the middle.
pub data Pins { lines: List<Size>, omitted: Size }

// Scrolls as little as it takes to keep the cursor in sight and the window full.
pub fn App.page(self, height: Size) -> Page {
  claim result.pins == fit(@outline.headings(@listing, @rows[result.top].start), height / 3)

  var top = @top_to_show(@cursor(), @top, height)
  while top > 0 and @page_from(top - 1, height).end == @rows.size { top -= 1 }
  @page_from(top, height)
}

// Returns the nearest top to `from` at which the row is in sight.
fn App.top_to_show(self, row: Size, from: Size, height: Size) -> Size {
  var top = max(min(from, row), row - height)
  while top < row and @page_from(top, height).end <= row { top += 1 }
  top
}

fn App.page_from(self, top: Size, height: Size) -> Page {
  pins = fit(@outline.headings(@listing, @rows[top].start), height / 3)
  Page { pins, top, end: min(top + height - pins.lines.size, @rows.size) }
}

// The outermost headings say where this is in the file, and the innermost say when it runs.
fn fit(take lines: List<Size>, room: Size) -> Pins {
  claim result.lines.size == min(old lines.size, room)
    and result.lines.size + result.omitted == old lines.size
  claim if result.omitted == 0 {
    result.lines == old lines
  } else {
    result.lines == (old lines)[..room / 2] + (old lines)[room / 2 + result.omitted..]
  }

  omitted = max(lines.size - room, 0)
  if omitted > 0 { lines.remove_range(room / 2, room / 2 + omitted) }
  Pins { lines, omitted }
}

pub fn App.act(edit self, action: Action, window: Window) {
  // Zooming forgets what was folded by hand, and nothing but Enter folds by hand.
  claim match action {
    :zoom_in | :zoom_out => @is_shown == shown_lines(@listing, @outline, @zoom, @chosen)
    :toggle_fold => @zoom == old @zoom
    else => @zoom == old @zoom and @is_shown == old @is_shown
  }

  claim identical(@listing, old @listing) and @chosen == old @chosen

  // Stepping never takes the cursor to a row that has no missed line among those chosen.
  claim if action is :next_miss | :previous_miss and @line != old @line and @chosen is some(lines) {
    any row in @rows {
      row.start == @line and misses.has_miss_within(@listing, row, lines)
    }
  }

  page = @page(window.rows)
  @top = page.top
  @notice = none
  last = @rows.size - 1
  match action {
    :up => @move_to(max(@cursor() - 1, 0))
    :down => @move_to(min(@cursor() + 1, last))
    :page_up if page.top > 0 => @scroll_to(@top_to_show(page.top - 1, 0, window.rows), window)
    :page_down if page.end <= last => @scroll_to(page.end, window)
    :first | :page_up => @move_to(0)
    :last | :page_down => @move_to(last)
    :left => @left = max(@left - sideways_step, 0)
    :right => @left += sideways_step
    :zoom_in => @set_zoom(Zoom.all.get(Int(@zoom) - 1) else @zoom)
    :zoom_out => @set_zoom(Zoom.all.get(Int(@zoom) + 1) else @zoom)
    :toggle_fold => @toggle_fold()
    :next_miss => @next_miss(window)
    :previous_miss => @previous_miss(window)
  }
}

fn App.tell(edit self, take notice: Notice) { @notice = notice }

fn App.move_to(edit self, row: Size) { @line = @rows[row].start }

// The cursor keeps its place in the window, as far as the new page allows.
fn App.scroll_to(edit self, top: Size, window: Window) {
  @move_to(max(min(top + @cursor() - @top, @page_from(top, window.rows).end - 1), top))
  @top = top
}

// A long line may have more missed code beyond the window's edge, and that comes first.
fn App.next_miss(edit self, window: Window) {
  edge = @left + max(window.columns - 1, 2)
  if @missed_columns().first_where(each => each >= edge) is some(column) {
    return @scroll_sideways_to(column, window)
  }

  row = misses.next_passage(@listing, @rows, @under_review(), @cursor(), window.far_column())
    else return @tell(:no_miss_below)
  @jump_to(row, window)
  @scroll_sideways_to(@missed_columns().first() else 0, window)
}

fn App.previous_miss(edit self, window: Window) {
  if @left > 0 and @missed_columns().last_where(each => each <= @left) is some(column) {
    return @scroll_sideways_to(column, window)
  }

  row = misses.previous_passage(@listing, @rows, @under_review(), @cursor(), window.far_column())
    else return @tell(:no_miss_above)
  @jump_to(row, window)
  @scroll_sideways_to(@missed_columns().last() else 0, window)
}

fn App.missed_columns(self) -> List<Size> {
  row = @rows[@cursor()]
  if @under_review().has(row.start) { misses.columns(@listing, row) } else { [] }
}

// This leaves some of what leads up to the row in sight, and more room for what follows.
fn App.jump_to(edit self, row: Size, window: Window) {
  @move_to(row)
  @top = max(row - window.rows / 4, 0)
}

fn App.scroll_sideways_to(edit self, column: Size, window: Window) {
  @left = if column < window.far_column() { 0 } else { max(column - max(window.columns / 3, 1), 0) }
}

// This forgets the folds that were opened or closed by hand.
fn App.set_zoom(edit self, zoom: Zoom) {
  @zoom = zoom
  @refold(shown_lines(@listing, @outline, zoom, @chosen))
}

// Opens the fold that's at the cursor or that its line heads. Otherwise it folds the block that the
// line opens, or else the one that it's in. A statement's first line stands for its body's start.
fn App.toggle_fold(edit self) {
  var row = @rows[@cursor()]
  if row.fold is none {
    row = @rows[@row_of(@outline.body_start(@listing, row.start))]
  }

  node = @outline.nodes[row.start]
  if row.fold is not none {
    @set_shown(row.start, row.end, true)
  } else if node.body_end > row.end {
    is_folded = not @is_shown[row.end..node.body_end].has(true)
    @set_shown(row.end, node.body_end, is_folded)
  } else if node.parent is some(parent) {
    @set_shown(parent + 1, @outline.nodes[parent].body_end, false)
  } else {
    @tell(:not_in_block)
  }
}

fn App.set_shown(edit self, start: Size, end: Size, are_shown: Bool) {
  var is_shown = copy @is_shown
  is_shown[start..end].fill(are_shown)
  @refold(is_shown)
}

// Makes the rows for these lines, and scrolls so that as many as before are above the cursor.
fn App.refold(edit self, take is_shown: List<Bool>) {
  rows_above = @cursor() - @top
  @rows = folds.rows_of(@listing, @outline, is_shown)
  @is_shown = is_shown
  @top = max(@cursor() - rows_above, 0)
}
