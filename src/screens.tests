// Runs the view with no terminal, and reads back what it drew.
import extra/term_ui as ui
import extra/tui { Frame }
import ./app { App }
import ./samples { marked }
import ./span { Span }
import ./view

pub data Screen { frame: Frame }

// Sizes are columns and rows. Both of these are too narrow for the overview, and between its bars,
// the second has room for just four lines.
pub const tall: (Int, Int) = (58, 24)
pub const low: (Int, Int) = (58, 6)

pub fn screen_after(take app: App, keys: Str = "", size: (Int, Int) = tall) -> Screen {
  var session = ui.Session.new(size)
  _ = render(edit session, edit app)
  session.send_keys(keys, uses_alt: false)
  Screen { frame: render(edit session, edit app) }
}

fn render(edit session: ui.Session, edit app: App) -> Frame {
  session.render((edit provider) => with ui.View = edit provider { view.show(edit app) })
}

// Opens a source that's written for `samples.marked`, as a.c. `lines` is the value of --lines.
pub fn app_of(source: Str, lines: Str = "") -> App {
  App.new("a.c", 1, marked(source), chosen: Span.read(lines))
}

pub fn screen_of(source: Str, keys: Str = "", size: (Int, Int) = tall) -> Screen {
  screen_after(app_of(source), keys, size)
}

// Returns the text of every row, including the bars.
pub fn Screen.text(self) -> List<Text> {
  @frame.text().split('\n').map(row => Text(row.trim_end()))[..@frame.rows]
}

pub fn Screen.title_bar(self) -> Text { @text()[0] }

pub fn Screen.status_bar(self) -> Text { @text()[@frame.rows - 1] }

// Returns what follows the file's name in the title bar.
pub fn Screen.summary(self) -> Text { @title_bar().cut_text("  ").1 else "" }

// Returns the status bar without its margin or its hints.
pub fn Screen.message(self) -> Text { @status_bar().trim_prefix(" ").cut_text("  ").0 }

// A line or a fold, as it's drawn. A fold has no number, and `text` is all that follows the gutter.
pub data Drawn { mark: Text, number: Int?, is_pinned: Bool, text: Text }

pub fn Screen.rows(self) -> List<Drawn> { @text().filter_map(row => read_row(row)) }

fn read_row(row: Str) -> Drawn? {
  is_pinned = row.contains("║")
  (gutter, some(text)) = row.cut_text(if is_pinned { "║" } else { "│" }) else return none
  Drawn {
    mark: gutter.cut(' ').0,
    number: gutter.words().filter_map(word => word.to_int()).first(),
    is_pinned,
    text: text.trim_prefix(" "),
  }
}

fn Screen.unpinned(self) -> List<Drawn> { @rows().filter(row => not row.is_pinned) }

pub fn Screen.pins(self) -> List<Drawn> { @rows().filter(row => row.is_pinned) }

// Returns the text of the lines and the folds below the pins.
pub fn Screen.code(self) -> List<Text> { @unpinned().map(row => row.text) }

// Returns the numbers of the lines below the pins.
pub fn Screen.shown(self) -> List<Int> { @unpinned().filter_map(row => row.number) }

// The same, each after its mark if it has one, as in "✗3".
pub fn Screen.shown_with_marks(self) -> List<Text> {
  @unpinned().filter_map(row => "{row.mark}{try row.number}")
}

pub fn Screen.pinned(self) -> List<Int> { @pins().filter_map(row => row.number) }

// Returns the numbers of the lines that these keys leave folded.
pub fn folded_after(source: Str, keys: Str) -> List<Int> {
  shown = screen_of(source, keys).shown()
  List.filled_by(source.lines().size, at => at + 1).filter(number => not shown.has(number))
}
