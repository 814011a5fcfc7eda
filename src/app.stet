// What the reader is looking at, and how she moves about. This module draws nothing.
import ./listing { Listing }
import ./outline { Outline }

// The room that there is for source text.
pub data Window { columns: Size, rows: Size }

pub type Action = up | down | page_up | page_down | first | last | left | right

const sideways_step = 8

pub type App {
  pub readonly name: Text,
  pub readonly run_count: Size,
  pub readonly listing: Listing,
  outline: Outline,
  // A message for the reader, which lasts until her next key.
  pub readonly notice: Text,
  pub readonly cursor: Size = 0,
  // How many columns the text is scrolled sideways.
  pub readonly left: Size = 0,
  // Where the window was last scrolled to. It may have been resized since, so use `page`.
  top: Size = 0,
}

pub fn App.new(
  take name: Text,
  run_count: Size,
  take listing: Listing,
  take notice: Text = "",
) -> App {
  App { name, run_count, outline: Outline.new(listing), listing, notice }
}

// What's in the window: the pinned lines, and below them the rows from `top` up to `end`.
pub data Page { pins: Pins, top: Size, end: Size }

// If there's no room for every heading, `omitted` of them are left out from the middle.
pub data Pins { lines: List<Size>, omitted: Size }

// Scrolls as little as it takes to keep the cursor in sight and the window full.
pub fn App.page(self, height: Size) -> Page {
  var top = @top_to_show(@cursor, @top, height)
  while top > 0 and @page_from(top - 1, height).end == @row_count() { top -= 1 }
  @page_from(top, height)
}

// Returns the nearest top to `from` at which the row is in sight.
fn App.top_to_show(self, row: Size, from: Size, height: Size) -> Size {
  var top = max(min(from, row), row - height)
  while top < row and @page_from(top, height).end <= row { top += 1 }
  top
}

fn App.page_from(self, top: Size, height: Size) -> Page {
  pins = fit(@outline.headings(@listing, top), height / 3)
  Page { pins, top, end: min(top + height - pins.lines.size, @row_count()) }
}

// The outermost headings say where this is in the file, and the innermost say when it runs.
fn fit(take lines: List<Size>, room: Size) -> Pins {
  omitted = max(lines.size - room, 0)
  if omitted > 0 { lines.remove_range(room / 2, room / 2 + omitted) }
  Pins { lines, omitted }
}

fn App.row_count(self) -> Size { @listing.lines.size }

pub fn App.act(edit self, action: Action, window: Window) {
  page = @page(window.rows)
  @top = page.top
  @notice.clear()
  last = @row_count() - 1
  match action {
    :up => @cursor = max(@cursor - 1, 0)
    :down => @cursor = min(@cursor + 1, last)
    :page_up if page.top > 0 => @scroll_to(@top_to_show(page.top - 1, 0, window.rows), window)
    :page_down if page.end <= last => @scroll_to(page.end, window)
    :first | :page_up => @cursor = 0
    :last | :page_down => @cursor = last
    :left => @left = max(@left - sideways_step, 0)
    :right => @left += sideways_step
  }
}

// The cursor keeps its place in the window, as far as the new page allows.
fn App.scroll_to(edit self, top: Size, window: Window) {
  @cursor = max(min(top + @cursor - @top, @page_from(top, window.rows).end - 1), top)
  @top = top
}
