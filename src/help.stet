// The dialog that lists the keys and explains the marks.
import extra/term_ui as ui
import extra/tui { Run, Style }
import ./theme

const keys: [(Str, Str); 9] = [
  ("n  N", "next or previous missed code"),
  ("-  +", "zoom out or in"),
  ("Enter", "fold a block, or open a fold"),
  ("↓ ↑  j k", "move by a line"),
  ("Space  b", "move by a page"),
  ("g  G", "go to the start or the end"),
  ("← →  h l", "scroll sideways"),
  ("?", "show this help"),
  ("q", "quit"),
]

// Returns false once the reader has pressed a key to close it.
pub fn show() -> Bool {
  var is_open = true
  ui.dialog("help", "Help", width: :fixed(46), () => {
    for (key, meaning) in keys { entry(key, Style { bold: true }, meaning) }
    ui.separator()
    entry("green", theme.ran, "ran")
    entry("✗ red", theme.missed, "was missed")
    entry("~ red", Style { ..theme.missed, underline: true }, "was missed, on a line that ran")
    entry("~ green", theme.ran, "ran, but a branch was missed")
    entry("plain", Style {}, "no run measures it")
    ui.on_event(event => {
      if event is :key(_, :plain) { is_open = false }
      not is_open
    })
  })

  is_open
}

fn entry(term: Str, style: Style, meaning: Str) {
  gap = " ".repeat(11 - term.char_count())
  ui.styled_text(
    [Run { text: " " }, Run { text: term, style }, Run { text: "{gap}{meaning}" }],
    wraps: false,
  )
}
