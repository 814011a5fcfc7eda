// Finds the lines that are nothing but comment, by the marks that most languages use.
import ./listing { Listing }

pub fn comment_lines(listing: Listing) -> List<Bool> {
  claim result.size == listing.lines.size

  // `opener` is the line that a `/*` began, until its `*/` is found.
  var is_comment = List.filled(listing.lines.size, false), opener: Size? = none
  for index in 0..listing.lines.size {
    var text = listing.line_text(index).trim_start()
    is_comment[index] = text.starts_with("//") or text.starts_with("# ") or text == "#"
    if opener is none and text.strip_prefix("/*") is some(rest) {
      opener = index
      text = rest
    }

    if opener is some(first) and text.cut_text("*/").1 is some(after) {
      if after.is_empty() { is_comment[first..index + 1].fill(true) }
      opener = none
    }
  }

  is_comment
}

// A comment or a preprocessor line at the margin doesn't end the blocks around it.
pub fn is_margin_note(line: Str) -> Bool {
  line.starts_with("//") or (line.starts_with("#") and not line.ends_with("\{"))
}
