// What follows from outline_spec.stet, in terms that don't depend on how a heading is picked.
part of outline

// Whether the line is in the block that `opener` opens, however deep.
pub spec fn is_inside(nodes: [Node], line: Int, opener: Int) -> Bool {
  0 <= opener < line < nodes.size and line < nodes[opener].body_end
}

// A line is under each line that opens a block around it, or else under that condition's first
// line.
pub proof fn openers_are_headings(nodes: [Node], listing: Listing, line: Int, opener: Int) {
  require is_outline_of(nodes, listing), is_inside(nodes, line, opener)
  decreases line
  claim is_under(nodes, line, first_of(listing, opener))

  heading_is_near(listing, line)
  if parent_of(listing, line) is some(parent) and heading_of(listing, line) is some(heading) {
    conditions.condition_is_a_run(listing, parent)
    if opener < heading { openers_are_headings(nodes, listing, heading, opener) }
  }
}

// A line is never under one whose block has ended.
pub proof fn headings_are_in_reach(nodes: [Node], listing: Listing, line: Int, heading: Int) {
  require is_outline_of(nodes, listing), is_under(nodes, line, heading)
  decreases line
  claim every opener in 0..heading {
    is_inside(nodes, line, opener) == is_inside(nodes, heading, opener)
  }

  claim every at in heading..line + 1 { depth_of(listing, at) >= depth_of(listing, heading) }

  heading_is_near(listing, line)
  if nodes[line].heading is some(next) and next != heading {
    headings_are_in_reach(nodes, listing, next, heading)
  }
}

pub proof fn comments_head_no_code(nodes: [Node], listing: Listing, line: Int, heading: Int) {
  require is_outline_of(nodes, listing), is_under(nodes, line, heading), is_code(listing, line)
  decreases line
  claim is_code(listing, heading) and not is_comment_line(listing, heading)

  heading_is_near(listing, line)
  if nodes[line].heading is some(next) and next != heading {
    comments_head_no_code(nodes, listing, next, heading)
  }
}

// Code is whatever isn't blank, a comment or a note at the margin, which may still end a condition.
pub proof fn what_is_code(listing: Listing, line: Int) {
  require 0 <= line < listing.lines.size

  spec is_plain = listing.lines[line].has_code and not is_comment_line(listing, line)
  claim if is_code(listing, line) { is_plain }
  claim if is_plain and not is_margin_note(listing.line_text(line)) { is_code(listing, line) }
  claim listing.lines[line].has_code or role_at(listing, line) is :filler
}

// Each block around a line has its opener pinned, unless that's just `{` or the like, which is
// pinned by the statement that it continues.
pub proof fn openers_are_pinned(nodes: [Node], listing: Listing, line: Int, opener: Int) {
  require is_outline_of(nodes, listing), is_inside(nodes, line, opener)

  spec first = first_of(listing, opener)
  claim is_pin(nodes, listing, line, first)
    or (nodes[first].is_attached and not has_word(listing, first))

  openers_are_headings(nodes, listing, line, opener)
  conditions.condition_is_a_run(listing, opener)
  prove every branch in 0..nodes.size {
    not (is_under(nodes, line, branch) and follows(nodes, branch, first))
  } by {
    headings_are_first_lines(nodes, listing, line, branch)
  }
}

// A condition's later lines are part of the statement that its first line is in.
pub proof fn conditions_are_attached(nodes: [Node], listing: Listing, line: Int) {
  require is_outline_of(nodes, listing), 0 <= line < nodes.size

  spec first = first_of(listing, line)
  claim first == line or (nodes[line].is_attached and nodes[line].heading == some(first))
}

// A blank line heads nothing, and has no heading that the line below it lacks.
pub spec fn blanks_go_with_next(nodes: [Node], lines: [Line]) -> Bool {
  nodes.size == lines.size and every line, node in nodes {
    node.heading is not some(heading)
      or (heading < line
        and lines[heading].has_code
        and (lines[line].has_code or is_under(nodes, line + 1, heading)))
  }
}

pub proof fn blanks_are_harmless(nodes: [Node], listing: Listing) {
  require is_outline_of(nodes, listing)
  claim blanks_go_with_next(nodes, listing.lines)

  prove every line in 0..nodes.size {
    nodes[line].heading is not some(heading)
      or (listing.lines[heading].has_code
        and (listing.lines[line].has_code or is_under(nodes, line + 1, heading)))
  } by {
    blank_goes_with_next(nodes, listing, line)
  }
}

// Whether all the code after `opener` and before `end` is indented further than it, in the text.
pub spec fn is_indented_under(listing: Listing, opener: Int, end: Int) -> Bool {
  is_code(listing, opener)
    and first_of(listing, opener) == opener
    and every line in opener + 1..end {
      not is_code(listing, line)
        or indentation(listing.line_text(line)) > indentation(listing.line_text(opener))
    }
}

// No blank line, comment or wrapped condition takes code out of the block that it's indented in.
pub proof fn indented_code_is_inside(nodes: [Node], listing: Listing, line: Int, opener: Int) {
  require is_outline_of(nodes, listing), opener < line, is_code(listing, line)
  require is_indented_under(listing, opener, line + 1)
  claim is_inside(nodes, line, opener)

  next_code_is_as_deep(listing, opener + 1, line, depth_of(listing, opener) + 1)
}

// Whether the lines from `first` on are a function's heading, and `start` is the `{` or the like
// that starts its body. It makes no difference where the heading is wrapped, or how often.
pub spec fn is_function_heading(listing: Listing, first: Int, start: Int) -> Bool {
  first < start
    and is_indented_under(listing, first, start)
    and not conditions.can_begin(listing, first)
    and is_code(listing, start)
    and first_of(listing, start) == start
    and role_of(listing.line_text(start)) is :body_start
    and indentation(listing.line_text(start)) == indentation(listing.line_text(first))
    and previous_code(listing, start) is some(last)
    and is_left_open(listing.line_text(last))
}

// A function's heading is one statement. Its first line is pinned above all of the body, unless
// that line itself continues another statement.
pub proof fn functions_keep_their_names(nodes: [Node], listing: Listing, first: Int, start: Int) {
  require is_outline_of(nodes, listing), is_function_heading(listing, first, start)
  claim every line in first..start + 1 {
    not is_code(listing, line) or statement_of(nodes, line) == statement_of(nodes, first)
  } by {
    heading_is_one_statement(nodes, listing, first, start, line)
  }

  claim every line in 0..nodes.size {
    if is_inside(nodes, line, start) {
      is_pin(nodes, listing, line, first) or nodes[first].is_attached
    }
  } by {
    openers_are_headings(nodes, listing, line, start)
  }
}

// Whether the code from `first` to `last` is all cases that share the body of the last.
pub spec fn are_shared_cases(listing: Listing, first: Int, last: Int) -> Bool {
  first <= last
    and is_code(listing, first)
    and is_code(listing, last)
    and every line in first..last + 1 {
      not is_code(listing, line)
        or (role_of(listing.line_text(line)) is :label
          and first_of(listing, line) == line
          and indentation(listing.line_text(line)) == indentation(listing.line_text(first))
          and (line == last or ends_in_colon(listing.line_text(line))))
    }
}

// They're all one statement.
pub proof fn cases_are_one_statement(
  nodes: [Node],
  listing: Listing,
  first: Int,
  last: Int,
  case: Int,
) {
  require is_outline_of(nodes, listing), are_shared_cases(listing, first, last)
  require first <= case <= last, is_code(listing, case)
  claim statement_of(nodes, case) == statement_of(nodes, first)

  cases_have_one_first(listing, first, last, case)
}

// Putting comments in anywhere gives no line of code other headings or other pins.
pub proof fn comments_change_no_heading(
  before: Listing,
  was: [Node],
  after: Listing,
  now: [Node],
  new: Insertion,
  line: Int,
) {
  require are_commented(before, was, after, now, new), is_code(before, line)
  claim every heading in 0..was.size {
    is_under(now, new.moved(line), new.moved(heading)) == is_under(was, line, heading)
  } by {
    chain_is_kept(before, was, after, now, new, line, heading)
  }

  claim every heading in 0..was.size {
    is_pin(now, after, new.moved(line), new.moved(heading)) == is_pin(was, before, line, heading)
  } by {
    pin_is_kept(before, was, after, now, new, line, heading)
  }

  claim every comment in new.at..new.at + new.size {
    not is_under(now, new.moved(line), comment)
  } by {
    line_is_kept(before, after, new, line)
    comments_head_no_code(now, after, new.moved(line), comment)
  }
}

// Whether `was` and `now` are the outlines from before and after some comments were put in.
pub spec fn are_commented(
  before: Listing,
  was: [Node],
  after: Listing,
  now: [Node],
  new: Insertion,
) -> Bool {
  new.adds_comments(before, after) and is_outline_of(was, before) and is_outline_of(now, after)
}
