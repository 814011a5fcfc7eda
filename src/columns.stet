// Where text falls among the screen's columns, which count from the start of its line.
import extra/tui

const tab_width = 8

fn after_tab(column: Size) -> Size { (column + 1).round_up(tab_width) }

// Only spaces and tabs indent.
pub fn indentation(line: Str) -> Size {
  claim never panics

  var column: Size = 0
  for byte in line.bytes {
    match byte {
      ' ' => column += 1
      '\t' => column = after_tab(column)
      else => break
    }
  }

  column
}

// Gives `place` each piece between the text's tabs, with the columns at which that starts and ends.
// Returns the column after the text.
pub fn lay_out(text: Str, start: Size, place: fn(Str, Size, Size)) -> Size {
  var column = start, is_first = true
  for piece in text.split('\t') {
    if not is_first { column = after_tab(column) }
    is_first = false
    end = column + tui.display_width(piece)
    place(piece, column, end)
    column = end
  }

  column
}

pub fn column_after(text: Str, start: Size) -> Size {
  lay_out(text, start, (_, _, _) => {})
}
