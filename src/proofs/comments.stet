part of comments

spec fn is_plain_comment(before: Listing, after: Listing, new: Insertion) -> Bool {
  new.turns(before, after)
    and new.size == 1
    and not code_on(after, new.at).starts_with("/*")
    and code_on(after, new.at).cut_text("*/").1 is none
}

proof fn opener_is_kept(before: Listing, after: Listing, new: Insertion, line: Int) {
  require is_plain_comment(before, after, new), 0 <= line <= before.lines.size
  decreases line
  claim unclosed_before(after, new.moved(line))
    == unclosed_before(before, line).map(first => new.moved(first))
  claim line == before.lines.size
    or opener_of(after, new.moved(line)) == opener_of(before, line).map(first => new.moved(first))

  if line > 0 { opener_is_kept(before, after, new, line - 1) }
  if line == new.at {
    prove unclosed_before(after, line) == unclosed_before(before, line)
  }
}

spec fn closes_over(listing: Listing, last: Int, line: Int) -> Bool {
  0 <= line <= last < listing.lines.size
    and opener_of(listing, last) is some(first)
    and first <= line
    and after_closer(listing, last, first) == some("")
}

proof fn comment_is_kept(before: Listing, after: Listing, new: Insertion, line: Int) {
  require is_plain_comment(before, after, new), 0 <= line < before.lines.size
  claim is_comment_line(after, new.moved(line)) == is_comment_line(before, line)

  prove every last in 0..before.lines.size {
    closes_over(after, new.moved(last), new.moved(line)) == closes_over(before, last, line)
  } by {
    opener_is_kept(before, after, new, last)
  }

  prove every last in 0..after.lines.size {
    if closes_over(after, last, new.moved(line)) {
      closes_over(before, if last < new.at { last } else { last - 1 }, line)
    }
  }

  prove if is_in_block(before, line, before.lines.size) {
    any last in 0..before.lines.size { closes_over(before, last, line) }
  }
}
