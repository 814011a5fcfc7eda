// Follows each thing that's known of a line of code, from before some comments are put in to after.
part of outline

spec fn is_moved(new: Insertion, before: Int?, after: Int?) -> Bool {
  line = before else return after is none
  after == some(new.moved(line))
}

// Where a line was before, if it isn't one of the new ones.
spec fn origin_of(new: Insertion, line: Int) -> Int {
  if line < new.at { line } else { line - new.size }
}

proof fn line_is_kept(before: Listing, after: Listing, new: Insertion, line: Int) {
  require new.adds_comments(before, after), 0 <= line < before.lines.size

  spec moved = new.moved(line)
  claim after.line_text(moved) == before.line_text(line)
  claim first_of(after, moved) == new.moved(first_of(before, line))
  claim role_at(after, moved) == role_at(before, line)
  claim if is_code(before, line) { depth_of(after, moved) == depth_of(before, line) }

  conditions.comments_change_no_condition(before, after, new, line)
  conditions.comments_move_no_end(before, after, new, line)
}

proof fn code_was_there(before: Listing, after: Listing, new: Insertion, line: Int) {
  require new.adds_comments(before, after), is_code(after, line)

  spec origin = origin_of(new, line)
  claim new.moved(origin) == line
    and is_code(before, origin)
    and depth_of(before, origin) == depth_of(after, line)

  what_is_code(after, line)
  line_is_kept(before, after, new, origin)
}

proof fn parent_is_kept(before: Listing, after: Listing, new: Insertion, line: Int) {
  require new.adds_comments(before, after), is_code(before, line)
  claim is_moved(new, parent_of(before, line), parent_of(after, new.moved(line)))

  line_is_kept(before, after, new, line)
  parent_is_code(after, new.moved(line))
  if parent_of(before, line) is some(parent) { line_is_kept(before, after, new, parent) }
  if parent_of(after, new.moved(line)) is some(parent) {
    code_was_there(before, after, new, parent)
  }
}

proof fn previous_is_kept(before: Listing, after: Listing, new: Insertion, line: Int) {
  require new.adds_comments(before, after), is_code(before, line)
  claim is_moved(new, previous_code(before, line), previous_code(after, new.moved(line)))

  if previous_code(before, line) is some(code) { line_is_kept(before, after, new, code) }
  if previous_code(after, new.moved(line)) is some(code) {
    code_was_there(before, after, new, code)
  }
}

proof fn latest_is_kept(before: Listing, after: Listing, new: Insertion, code: Int, line: Int) {
  require new.adds_comments(before, after), is_code(before, code), code < line < before.lines.size
  claim is_latest(after, new.moved(code), new.moved(line)) == is_latest(before, code, line)

  line_is_kept(before, after, new, code)
  prove if is_latest(after, new.moved(code), new.moved(line)) {
    every at in code + 1..line {
      not is_code(before, at) or depth_of(before, at) > depth_of(before, code)
    }
  } by {
    prove every at in code + 1..line {
      not is_code(before, at) or depth_of(before, at) > depth_of(before, code)
    } by {
      line_is_kept(before, after, new, at)
    }
  }

  if is_latest(before, code, line) {
    prove every at in new.moved(code) + 1..new.moved(line) {
      not is_code(after, at) or depth_of(after, at) > depth_of(before, code)
    } by {
      code_was_there(before, after, new, at)
    }
  }
}

proof fn sibling_is_kept(before: Listing, after: Listing, new: Insertion, line: Int) {
  require new.adds_comments(before, after), is_code(before, line)
  claim is_moved(new, sibling_of(before, line), sibling_of(after, new.moved(line)))

  line_is_kept(before, after, new, line)
  if sibling_of(before, line) is some(sibling) { line_is_kept(before, after, new, sibling) }

  if sibling_of(after, new.moved(line)) is some(sibling) {
    code_was_there(before, after, new, sibling)
    latest_is_kept(before, after, new, origin_of(new, sibling), line)
  }
}

proof fn body_is_kept(before: Listing, after: Listing, new: Insertion, line: Int) {
  require new.adds_comments(before, after), is_code(before, line)
  claim takes_body(after, new.moved(line)) == takes_body(before, line)

  sibling_is_kept(before, after, new, line)
  previous_is_kept(before, after, new, line)
  if sibling_of(before, line) is some(sibling) { line_is_kept(before, after, new, sibling) }
  if previous_code(before, line) is some(code) { line_is_kept(before, after, new, code) }
}

proof fn switch_is_kept(before: Listing, after: Listing, new: Insertion, line: Int) {
  require new.adds_comments(before, after), is_code(before, line)
  decreases line
  claim is_moved(new, switch_of(before, line), switch_of(after, new.moved(line)))

  line_is_kept(before, after, new, line)
  sibling_is_kept(before, after, new, line)
  previous_is_kept(before, after, new, line)
  if sibling_of(before, line) is some(sibling) {
    line_is_kept(before, after, new, sibling)
    switch_is_kept(before, after, new, sibling)
  }
}

proof fn first_case_is_kept(before: Listing, after: Listing, new: Insertion, line: Int) {
  require new.adds_comments(before, after), is_code(before, line)
  decreases line
  claim first_case_of(after, new.moved(line)) == new.moved(first_case_of(before, line))

  line_is_kept(before, after, new, line)
  sibling_is_kept(before, after, new, line)
  previous_is_kept(before, after, new, line)
  if previous_code(before, line) is some(code) {
    line_is_kept(before, after, new, code)
    first_case_is_kept(before, after, new, code)
  }
}

proof fn heading_is_kept(before: Listing, after: Listing, new: Insertion, line: Int) {
  require new.adds_comments(before, after), is_code(before, line)
  claim is_moved(new, leads_to(before, line), leads_to(after, new.moved(line)))
  claim is_moved(new, heading_of(before, line), heading_of(after, new.moved(line)))

  line_is_kept(before, after, new, line)
  parent_is_kept(before, after, new, line)
  sibling_is_kept(before, after, new, line)
  body_is_kept(before, after, new, line)
  first_case_is_kept(before, after, new, line)
  switch_is_kept(before, after, new, line)
  if sibling_of(before, line) is some(sibling) { switch_is_kept(before, after, new, sibling) }

  if leads_to(before, line) is some(earlier) { line_is_kept(before, after, new, earlier) }
}

proof fn continuing_is_kept(before: Listing, after: Listing, new: Insertion, line: Int) {
  require new.adds_comments(before, after), is_code(before, line)
  decreases line
  claim continues(after, new.moved(line)) == continues(before, line)

  line_is_kept(before, after, new, line)
  sibling_is_kept(before, after, new, line)
  body_is_kept(before, after, new, line)
  previous_is_kept(before, after, new, line)
  first_case_is_kept(before, after, new, line)
  heading_is_kept(before, after, new, line)
  if previous_code(before, line) is some(code) {
    heading_is_kept(before, after, new, code)
    continuing_is_kept(before, after, new, code)
  }
}

proof fn preceding_is_kept(before: Listing, after: Listing, new: Insertion, line: Int) {
  require new.adds_comments(before, after), is_code(before, line)
  claim precedes_body(after, new.moved(line), after.lines.size)
    == precedes_body(before, line, before.lines.size)

  prove every start in line + 1..before.lines.size {
    if takes_body(before, start) and sibling_of(before, start) is some(heading) and heading < line {
      precedes_body(after, new.moved(line), after.lines.size)
    }
  } by {
    body_is_kept(before, after, new, start)
    sibling_is_kept(before, after, new, start)
  }

  prove every start in new.moved(line) + 1..after.lines.size {
    if takes_body(after, start)
        and sibling_of(after, start) is some(heading)
        and heading < new.moved(line) {
      precedes_body(before, line, before.lines.size)
    }
  } by {
    code_was_there(before, after, new, start)
    sibling_is_kept(before, after, new, origin_of(new, start))
  }
}

proof fn node_is_kept(
  before: Listing,
  was: [Node],
  after: Listing,
  now: [Node],
  new: Insertion,
  line: Int,
) {
  require are_commented(before, was, after, now, new), is_code(before, line)
  claim is_moved(new, was[line].heading, now[new.moved(line)].heading)
  claim is_moved(new, was[line].parent, now[new.moved(line)].parent)
  claim was[line].is_attached == now[new.moved(line)].is_attached
  claim was[line].heading is not some(heading) or is_code(before, heading)

  heading_is_near(before, line)
  parent_is_kept(before, after, new, line)
  heading_is_kept(before, after, new, line)
  continuing_is_kept(before, after, new, line)
  preceding_is_kept(before, after, new, line)
}

proof fn chain_is_kept(
  before: Listing,
  was: [Node],
  after: Listing,
  now: [Node],
  new: Insertion,
  line: Int,
  heading: Int,
) {
  require are_commented(before, was, after, now, new), is_code(before, line)
  decreases line
  claim is_under(now, new.moved(line), new.moved(heading)) == is_under(was, line, heading)
  claim follows(now, new.moved(line), new.moved(heading)) == follows(was, line, heading)

  node_is_kept(before, was, after, now, new, line)
  if was[line].heading is some(next) {
    node_is_kept(before, was, after, now, new, next)
    chain_is_kept(before, was, after, now, new, next, heading)
  }
}

proof fn pin_is_kept(
  before: Listing,
  was: [Node],
  after: Listing,
  now: [Node],
  new: Insertion,
  line: Int,
  heading: Int,
) {
  require are_commented(before, was, after, now, new), is_code(before, line)
  claim is_pin(now, after, new.moved(line), new.moved(heading))
    == is_pin(was, before, line, heading)

  chain_is_kept(before, was, after, now, new, line, heading)
  if is_under(was, line, heading) {
    line_is_kept(before, after, new, line)
    node_is_kept(before, was, after, now, new, heading)
    prove every branch in 0..was.size {
      if is_under(was, line, branch)
          and has_word(before, branch)
          and follows(was, branch, heading) {
        has_later_branch(now, after, new.moved(line), new.moved(heading))
      }
    } by {
      chain_is_kept(before, was, after, now, new, line, branch)
      chain_is_kept(before, was, after, now, new, branch, heading)
    }

    prove every branch in 0..now.size {
      if is_under(now, new.moved(line), branch)
          and has_word(after, branch)
          and follows(now, branch, new.moved(heading)) {
        has_later_branch(was, before, line, heading)
      }
    } by {
      comments_head_no_code(now, after, new.moved(line), branch)
      chain_is_kept(before, was, after, now, new, line, origin_of(new, branch))
      chain_is_kept(before, was, after, now, new, origin_of(new, branch), heading)
    }
  }
}
