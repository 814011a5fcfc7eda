// Finds the conditions that are wrapped over several lines. Indentation plays no part in this.
part proofs/conditions

import ./comments { Insertion, are_comments, is_comment_line }
import ./listing { Listing }
import ./syntax { begins_condition, brackets_after, is_joined, is_margin_note, opens_body }

// A condition that may run on. `last` is its latest line, and `brackets` counts those left open.
data Unfinished { first: Size, last: Size, brackets: Size }

// Returns for each line the first line of the condition that it continues, or else the line itself.
// Blank lines and comments in the middle of a condition go with it.
pub fn first_lines(listing: Listing, is_comment: [Bool]) -> List<Size> {
  proved require are_comments(is_comment, listing)
  claim are_firsts(result, listing)

  var firsts = List.filled_by(listing.lines.size, index => Size(index))
  var unfinished: Unfinished? = none
  for index, line in listing.lines {
    invariant unfinished == unfinished_before(listing, index)

    spec settled = if unfinished is some(earlier) { earlier.last + 1 } else { index }

    invariant every at in 0..firsts.size {
      firsts[at] == if at < settled { first_of(listing, at) } else { at }
    }

    proof waiting_lines_share_a_first(listing, index)

    if is_comment[index] or not line.has_code { continue }
    text = listing.line_text(index)
    var condition = Unfinished { first: index, last: index, brackets: 0 }
    if unfinished is some(earlier) {
      // A preprocessor line may stand between two lines that are joined.
      if earlier.brackets == 0 and is_margin_note(text) { continue }
      above = listing.line_text(earlier.last)
      if earlier.brackets > 0 or above.ends_with("\\") or is_joined(above, text) {
        firsts[earlier.last + 1..index + 1].fill(earlier.first)
        condition = Unfinished { ..earlier, last: index }
      }
    }

    unfinished = if (condition.first < index or begins_condition(text)) and not opens_body(text) {
      Unfinished { ..condition, brackets: brackets_after(text, condition.brackets) }
    } else {
      none
    }
  }

  proof waiting_lines_share_a_first(listing, listing.lines.size)
  firsts
}

pub spec fn are_firsts(firsts: [Size], listing: Listing) -> Bool {
  firsts.size == listing.lines.size
    and every line in 0..firsts.size { firsts[line] == first_of(listing, line) }
}

// The first line of the condition that this line continues, or else the line itself.
pub spec fn first_of(listing: Listing, line: Int) -> Int {
  opaque

  require 0 <= line < listing.lines.size
  claim 0 <= result <= line

  if is_continued_from(listing, line) and unfinished_before(listing, line) is some(condition) {
    condition.first
  } else {
    line
  }
}

// Whether a condition runs on to the next line that isn't passed over, starting with this one.
spec fn is_continued_from(listing: Listing, line: Int) -> Bool {
  require 0 <= line <= listing.lines.size
  decreases listing.lines.size - line

  if line == listing.lines.size { return false }
  unfinished = unfinished_before(listing, line)
  if is_passed_over(listing, line, unfinished) { return is_continued_from(listing, line + 1) }
  unfinished is some(condition) and runs_on(listing, condition, line)
}

spec fn is_passed_over(listing: Listing, line: Int, unfinished: Unfinished?) -> Bool {
  require 0 <= line < listing.lines.size

  is_comment_line(listing, line)
    or not listing.lines[line].has_code
    or (unfinished?.brackets == some(0) and is_margin_note(listing.line_text(line)))
}

// It runs on while a bracket is open, after a backslash, or across `&&` or the like.
spec fn runs_on(listing: Listing, condition: Unfinished, line: Int) -> Bool {
  require condition.last < line < listing.lines.size

  above = listing.line_text(condition.last)
  condition.brackets > 0 or above.ends_with("\\") or is_joined(above, listing.line_text(line))
}

// A condition begins at its keyword, and at the latest it ends at a line that opens a body.
spec fn unfinished_before(listing: Listing, line: Int) -> Unfinished? {
  require 0 <= line <= listing.lines.size
  claim if result is some(condition) {
    condition.first <= condition.last < line and condition.brackets <= listing.lines[line - 1].end
  }

  if line == 0 { return none }
  last = line - 1
  unfinished = unfinished_before(listing, last)
  if is_passed_over(listing, last, unfinished) { return unfinished }
  text = listing.line_text(last)
  if opens_body(text) { return none }
  if unfinished is some(condition) and runs_on(listing, condition, last) {
    return Unfinished { ..condition, last, brackets: brackets_after(text, condition.brackets) }
  }

  if begins_condition(text) {
    Unfinished { first: last, last, brackets: brackets_after(text, 0) }
  } else {
    none
  }
}

// A condition is an unbroken run of lines, from its keyword to a line of code.
pub proof fn condition_is_a_run(listing: Listing, line: Int) {
  require 0 <= line < listing.lines.size

  spec first = first_of(listing, line)
  claim every at in first..line { first_of(listing, at) == first }
  claim first == line or can_begin(listing, first)
  claim if first < line and (is_comment_line(listing, line) or not listing.lines[line].has_code) {
    line + 1 < listing.lines.size and first_of(listing, line + 1) == first
  }

  unfinished_is_a_run(listing, line)
  waiting_lines_share_a_first(listing, line)
}

pub spec fn can_begin(listing: Listing, line: Int) -> Bool {
  require 0 <= line < listing.lines.size

  text = listing.line_text(line)
  begins_condition(text)
    and listing.lines[line].has_code
    and not (is_comment_line(listing, line) or is_margin_note(text))
}

// Comments change no condition.
pub proof fn comments_change_no_condition(
  before: Listing,
  after: Listing,
  new: Insertion,
  line: Int,
) {
  require new.adds_comments(before, after), 0 <= line < before.lines.size
  claim first_of(after, new.moved(line)) == new.moved(first_of(before, line))

  unfinished_is_kept(before, after, new, line)
  continuing_is_kept(before, after, new, line)
}

pub spec fn ends_condition(listing: Listing, line: Int) -> Bool {
  require 0 <= line < listing.lines.size

  first = first_of(listing, line)
  first < line and (line + 1 == listing.lines.size or first_of(listing, line + 1) != first)
}

pub proof fn comments_move_no_end(before: Listing, after: Listing, new: Insertion, line: Int) {
  require new.adds_comments(before, after), 0 <= line < before.lines.size
  claim ends_condition(after, new.moved(line)) == ends_condition(before, line)

  comments_change_no_condition(before, after, new, line)
  if line + 1 < before.lines.size { comments_change_no_condition(before, after, new, line + 1) }
  if line + 1 == new.at {
    comments_are_passed_over(after, new.at, new.at + new.size)
    continuing_is_kept(before, after, new, new.at)
    unfinished_is_kept(before, after, new, new.at)
  }
}
