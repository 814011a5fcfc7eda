part of conditions

// The lines that were passed over since a condition's latest line all go with it, or none does.
proof fn waiting_lines_share_a_first(listing: Listing, line: Int) {
  require 0 <= line <= listing.lines.size
  claim if unfinished_before(listing, line) is some(condition) {
    every at in condition.last + 1..line {
      first_of(listing, at) == if is_continued_from(listing, line) { condition.first } else { at }
    }
  }

  if line > 0 { waiting_lines_share_a_first(listing, line - 1) }
}

// A condition's lines so far are side by side, and the first of them is code with a keyword.
proof fn unfinished_is_a_run(listing: Listing, line: Int) {
  require 0 <= line <= listing.lines.size
  claim if unfinished_before(listing, line) is some(condition) {
    can_begin(listing, condition.first) and every at in condition.first..condition.last + 1 {
      first_of(listing, at) == condition.first
    }
  }

  if line > 0 {
    unfinished_is_a_run(listing, line - 1)
    waiting_lines_share_a_first(listing, line - 1)
    unfold first_of(listing, line - 1)
  }
}
