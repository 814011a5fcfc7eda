// What the reader is looking at, and how she moves about. This module draws nothing.
import ./listing { Listing }

// The room that there is for source text.
pub data Window { columns: Size, rows: Size }

pub type Action = up | down | page_up | page_down | first | last | left | right

const sideways_step = 8

pub type App {
  pub readonly name: Text,
  pub readonly run_count: Size,
  pub readonly listing: Listing,
  // A message for the reader, which lasts until her next key.
  pub readonly notice: Text,
  pub readonly cursor: Size = 0,
  // How many columns the text is scrolled sideways.
  pub readonly left: Size = 0,
  // Where the window was last scrolled to. It may have been resized since, so use `page`.
  top: Size = 0,
}

pub fn App.new(
  take name: Text,
  run_count: Size,
  take listing: Listing,
  take notice: Text = "",
) -> App {
  App { name, run_count, listing, notice }
}

// The rows that are in the window.
pub data Page { top: Size, end: Size }

// Scrolls as little as it takes to keep the cursor in sight and the window full.
pub fn App.page(self, height: Size) -> Page {
  var top = max(min(@top, @cursor), @cursor - height)
  while top < @cursor and @page_from(top, height).end <= @cursor { top += 1 }
  while top > 0 and @page_from(top - 1, height).end == @row_count() { top -= 1 }
  @page_from(top, height)
}

fn App.page_from(self, top: Size, height: Size) -> Page {
  Page { top, end: min(top + height, @row_count()) }
}

fn App.row_count(self) -> Size { @listing.lines.size }

pub fn App.act(edit self, action: Action, window: Window) {
  page = @page(window.rows)
  @top = page.top
  @notice.clear()
  match action {
    :up => @move_to(@cursor - 1)
    :down => @move_to(@cursor + 1)
    :page_up => @scroll_by(-max(page.end - page.top, 1))
    :page_down => @scroll_by(max(page.end - page.top, 1))
    :first => @move_to(0)
    :last => @move_to(@row_count() - 1)
    :left => @left = max(@left - sideways_step, 0)
    :right => @left += sideways_step
  }
}

// Movement stops at the ends of the file.
fn App.nearest_row(self, row: Int) -> Size { row.clamp(0, @row_count() - 1) }

fn App.move_to(edit self, row: Int) { @cursor = @nearest_row(row) }

fn App.scroll_by(edit self, rows: Int) {
  @top = @nearest_row(@top + rows)
  @move_to(@cursor + rows)
}
