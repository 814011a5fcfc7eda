// Finds the lines that are nothing but comment, by the marks that most languages use.
part proofs/comments

import ./listing { Listing }

pub fn comment_lines(listing: Listing) -> List<Bool> {
  claim are_comments(result, listing)

  // `opener` is the line that a `/*` began, until its `*/` is found.
  var is_comment = List.filled(listing.lines.size, false), opener: Size? = none
  for index in 0..listing.lines.size {
    invariant opener == unclosed_before(listing, index)
    invariant every line in 0..index {
      is_comment[line] == (is_marked(code_on(listing, line)) or is_in_block(listing, line, index))
    }

    var text = listing.line_text(index).trim_start()
    is_comment[index] = text.starts_with("//") or text.starts_with("# ") or text == "#"
    if opener is none and text.strip_prefix("/*") is some(rest) {
      opener = index
      text = rest
    }

    if opener is some(first) and text.cut_text("*/").1 is some(after) {
      if after.is_empty() { is_comment[first..index + 1].fill(true) }
      opener = none
    }
  }

  is_comment
}

pub spec fn are_comments(is_comment: [Bool], listing: Listing) -> Bool {
  is_comment.size == listing.lines.size
    and every line in 0..is_comment.size { is_comment[line] == is_comment_line(listing, line) }
}

// A comment line begins with its own mark, or is part of a `/* … */` that has its lines to itself.
pub spec fn is_comment_line(listing: Listing, line: Int) -> Bool {
  opaque

  require 0 <= line < listing.lines.size

  is_marked(code_on(listing, line)) or is_in_block(listing, line, listing.lines.size)
}

spec fn is_marked(code: [u8]) -> Bool {
  code.starts_with("//") or code.starts_with("# ") or code == "#"
}

// Whether the line is in a `/* … */` whose `*/` is the last thing on some line before `end`.
spec fn is_in_block(listing: Listing, line: Int, end: Int) -> Bool {
  require 0 <= line, end <= listing.lines.size

  any last in line..end {
    opener_of(listing, last) is some(first)
      and first <= line
      and after_closer(listing, last, first) == some("")
  }
}

// The line that began the `/*` that this one is in. It may be this line itself.
spec fn opener_of(listing: Listing, line: Int) -> Int? {
  require 0 <= line < listing.lines.size
  decreases (line, 1)
  claim result is not some(first) or 0 <= first <= line

  if unclosed_before(listing, line) is some(first) { return first }
  if code_on(listing, line).starts_with("/*") { line } else { none }
}

spec fn unclosed_before(listing: Listing, line: Int) -> Int? {
  require 0 <= line <= listing.lines.size
  decreases (line, 0)
  claim result is not some(first) or 0 <= first < line

  if line == 0 { return none }
  first = try opener_of(listing, line - 1)
  if after_closer(listing, line - 1, first) is none { first } else { none }
}

// What follows a line's `*/`, if it has one.
spec fn after_closer(listing: Listing, line: Int, opener: Int) -> Str? {
  require 0 <= line < listing.lines.size

  code = code_on(listing, line)
  (if line == opener { code.trim_prefix("/*") } else { code }).cut_text("*/").1
}

spec fn code_on(listing: Listing, line: Int) -> Str {
  require 0 <= line < listing.lines.size

  listing.line_text(line).trim_start()
}

// Some lines that are put in above line `at`.
pub spec data Insertion { at: Int, size: Int }

// Where a line is afterward.
pub spec fn Insertion.moved(self, line: Int) -> Int {
  if line < @at { line } else { line + @size }
}

// Whether `after` is `before` with these lines put in. The coverage may differ in any way.
pub spec fn Insertion.turns(self, before: Listing, after: Listing) -> Bool {
  0 <= @at <= before.lines.size
    and @size > 0
    and after.lines.size == before.lines.size + @size
    and every line in 0..before.lines.size {
      after.line_text(@moved(line)) == before.line_text(line)
    }
}

// Whether the new lines are comments, and don't open or close one around any other line.
pub spec fn Insertion.adds_comments(self, before: Listing, after: Listing) -> Bool {
  @turns(before, after)
    and (every line in @at..@at + @size { is_comment_line(after, line) })
    and every line in 0..before.lines.size {
      is_comment_line(after, @moved(line)) == is_comment_line(before, line)
    }
}

// A line that begins with `//` or `# ` does that wherever it's put, unless it has a `*/` in it.
pub proof fn marked_line_adds_a_comment(before: Listing, after: Listing, new: Insertion) {
  require new.turns(before, after), new.size == 1
  require is_marked(code_on(after, new.at)), code_on(after, new.at).cut_text("*/").1 is none
  claim new.adds_comments(before, after)

  prove every line in 0..before.lines.size {
    is_comment_line(after, new.moved(line)) == is_comment_line(before, line)
  } by {
    comment_is_kept(before, after, new, line)
  }
}
