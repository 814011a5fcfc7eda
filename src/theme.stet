// The program's styles. Each that sets a background sets a color too, so that it can be read on a
// light or a dark terminal, and missed code stands out even with no colors.
import extra/tui { Style }

pub const ran = Style { color: :green }
pub const missed = Style { color: :numbered(224), background: :numbered(88), bold: true }
pub const missed_mark = Style { color: :red, bold: true }
pub const fold = Style { color: :cyan, italic: true }
pub const quiet = Style { dim: true }
pub const selected = Style { reverse: true }
pub const bar = Style { color: :numbered(255), background: :numbered(238) }
pub const pinned = Style { color: :numbered(252), background: :numbered(236) }

pub fn on_pinned(style: Style) -> Style {
  if style.background != :usual { return style }
  color = if style.color == :usual { pinned.color } else { style.color }
  Style { ..style, color, background: pinned.background }
}
