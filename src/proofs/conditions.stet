part of conditions

// The lines that were passed over since a condition's latest line all go with it, or none does.
proof fn waiting_lines_share_a_first(listing: Listing, line: Int) {
  require 0 <= line <= listing.lines.size
  claim if unfinished_before(listing, line) is some(condition) {
    every at in condition.last + 1..line {
      first_of(listing, at) == if is_continued_from(listing, line) { condition.first } else { at }
    }
  }

  if line > 0 { waiting_lines_share_a_first(listing, line - 1) }
}

// A condition's lines so far are side by side, and the first of them is code with a keyword.
proof fn unfinished_is_a_run(listing: Listing, line: Int) {
  require 0 <= line <= listing.lines.size
  claim if unfinished_before(listing, line) is some(condition) {
    can_begin(listing, condition.first) and every at in condition.first..condition.last + 1 {
      first_of(listing, at) == condition.first
    }
  }

  if line > 0 {
    unfinished_is_a_run(listing, line - 1)
    waiting_lines_share_a_first(listing, line - 1)
  }
}

proof fn comments_are_passed_over(listing: Listing, start: Int, end: Int) {
  require 0 <= start <= end <= listing.lines.size
  require every line in start..end { is_comment_line(listing, line) }
  decreases end - start
  claim unfinished_before(listing, end) == unfinished_before(listing, start)
  claim is_continued_from(listing, end) == is_continued_from(listing, start)

  if start < end { comments_are_passed_over(listing, start, end - 1) }
}

spec fn is_moved(before: Unfinished?, after: Unfinished?, new: Insertion) -> Bool {
  was = before else return after is none
  after is some(now)
    and now.first == new.moved(was.first)
    and now.last == new.moved(was.last)
    and now.brackets == was.brackets
}

proof fn line_is_read_alike(before: Listing, after: Listing, new: Insertion, line: Int) {
  require new.adds_comments(before, after), 0 <= line < before.lines.size

  spec was = unfinished_before(before, line)
  spec now = unfinished_before(after, new.moved(line))

  require is_moved(was, now, new)

  claim is_passed_over(after, new.moved(line), now) == is_passed_over(before, line, was)
  claim if was is some(one) and now is some(other) {
    runs_on(after, other, new.moved(line)) == runs_on(before, one, line)
  }
}

proof fn unfinished_is_kept(before: Listing, after: Listing, new: Insertion, line: Int) {
  require new.adds_comments(before, after), 0 <= line <= before.lines.size
  decreases line
  claim is_moved(unfinished_before(before, line), unfinished_before(after, new.moved(line)), new)

  comments_are_passed_over(after, new.at, new.at + new.size)
  if line > 0 {
    unfinished_is_kept(before, after, new, line - 1)
    line_is_read_alike(before, after, new, line - 1)
  }
}

proof fn continuing_is_kept(before: Listing, after: Listing, new: Insertion, line: Int) {
  require new.adds_comments(before, after), 0 <= line <= before.lines.size
  decreases before.lines.size - line
  claim is_continued_from(after, new.moved(line)) == is_continued_from(before, line)

  comments_are_passed_over(after, new.at, new.at + new.size)
  if line < before.lines.size {
    continuing_is_kept(before, after, new, line + 1)
    unfinished_is_kept(before, after, new, line)
  }
}
