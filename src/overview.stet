// A miniature of the whole file. Each of its rows has a mark if it's in the window, a sketch of its
// text in Braille dots, and a gauge of how much of it was missed.
import extra/tui { Frame, Style }
import ./columns { indentation }
import ./listing { Line, Listing, Tally }
import ./theme

const sketch_width = 10
pub const width = sketch_width + 2

// A Braille character is two dots wide and four high. These are its bits, row by row.
const dot_bits: [[u32; 2]; 4] = [[0x01, 0x08], [0x02, 0x10], [0x04, 0x20], [0x40, 0x80]]
const blank_braille: u32 = 0x2800
const columns_per_dot = 4

const gauges: [Str; 8] = ["▏", "▎", "▍", "▌", "▋", "▊", "▉", "█"]

// The lines from `first` up to `end` are the ones in the window.
pub fn draw(edit frame: Frame, listing: Listing, first: Size, end: Size) {
  for row in 0..frame.rows {
    edges =
      List.filled_by(5, dot => first_line_of(row * 4 + dot, frame.rows * 4, listing.lines.size))
    is_in_window = max(edges[0], first) < min(edges[4], end)
    frame.put(
      0,
      row,
      if is_in_window { "┃" } else { "┊" },
      if is_in_window { Style {} } else { theme.quiet },
    )
    sketch(edit frame, row, listing, edges)
    frame.put(width - 1, row, gauge(listing.tally(edges[0], edges[4])), theme.missed_mark)
  }
}

// Shares the lines among the rows of dots. A short file gets a row of dots for each line.
fn first_line_of(dot: Size, dots: Size, lines: Size) -> Size {
  min(dot * max(lines, dots) / dots, lines)
}

// This rounds up, so that one missed line among thousands still shows.
fn gauge(tally: Tally) -> Str {
  if tally.missed == 0 { return "" }
  gauges[(tally.missed * gauges.size).ceil_div(tally.missed + tally.ran) - 1]
}

data Cell { dots: u32 = 0, has_missed: Bool = false, has_run: Bool = false }

// Each row of dots has the shape of the first line of code among those that it stands for.
fn sketch(edit frame: Frame, row: Size, listing: Listing, edges: [Size]) {
  var cells = [Cell {}; sketch_width]
  for level, bits in dot_bits {
    found =
      listing.lines[edges[level]..edges[level + 1]].find_where(line => line.has_code) else continue
    index = edges[level] + found
    text = listing.line_text(index)
    indent = indentation(text)
    end = (indent + text.trim_start().size).ceil_div(columns_per_dot)
    for dot in indent / columns_per_dot..min(end, sketch_width * 2) {
      cells[dot / 2].add(bits[dot % 2], listing.lines[index])
    }
  }

  for column, cell in cells {
    if cell.dots == 0 { continue }
    char =
      Char.of(blank_braille + cell.dots) else panic("Braille has a character for any eight dots")
    frame.put(column + 1, row, "{char}", cell.style())
  }
}

fn Cell.add(edit self, bit: u32, line: Line) {
  @dots |= bit
  @has_missed = @has_missed or line.has_missed
  @has_run = @has_run or line.has_run
}

fn Cell.style(self) -> Style {
  if @has_missed { theme.missed_mark } else if @has_run { theme.ran } else { theme.quiet }
}
