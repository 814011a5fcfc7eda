part of outline

spec fn are_roles(roles: [Role], listing: Listing) -> Bool {
  roles.size == listing.lines.size
    and every line in 0..roles.size { roles[line] == role_at(listing, line) }
}

spec fn are_depths(indents: [Size], listing: Listing) -> Bool {
  indents.size == listing.lines.size
    and every line in 0..indents.size { indents[line] == depth_of(listing, line) }
}

spec fn are_switches(switches: [Size?], listing: Listing) -> Bool {
  switches.size <= listing.lines.size
    and every line in 0..switches.size { switches[line] == switch_of(listing, line) }
}

spec fn are_relatives(relatives: [Relatives], listing: Listing) -> Bool {
  relatives.size <= listing.lines.size and every line in 0..relatives.size {
    relatives[line].parent == parent_of(listing, line)
      and relatives[line].sibling
        == if is_code(listing, line) { sibling_of(listing, line) } else { none }
  }
}

spec fn is_survey_of(survey: Survey, listing: Listing) -> Bool {
  size = listing.lines.size
  are_firsts(survey.firsts, listing)
    and are_roles(survey.roles, listing)
    and (survey.relatives.size == size and are_relatives(survey.relatives, listing))
    and (survey.switches.size == size and are_switches(survey.switches, listing))
    and (survey.body_ends.size == size and survey.first_cases.size == size)
    and every line in 0..size {
      survey.body_ends[line] == body_end_of(listing, line)
        and survey.first_cases[line] == first_case_of(listing, line)
    }
}

spec fn is_tie_of(tie: Tie, listing: Listing, line: Int) -> Bool {
  require 0 <= line < listing.lines.size

  tie.line() == leads_to(listing, line)
    and (tie is :starts_body_of(_)) == takes_body(listing, line)
    and (tie is :goes_on_from(_))
      == (role_at(listing, line) is :sequel and sibling_of(listing, line) is not none)
    and (tie is :shares_body_of(_)) == (first_case_of(listing, line) < line)
}

// The path has every line before `end` that can still be a parent or a sibling, in order.
spec fn is_path(path: [Size], listing: Listing, end: Int) -> Bool {
  opaque

  require 0 <= end <= listing.lines.size

  (every line in path {
    line < end
      and role_at(listing, line) is not :filler
      and (not is_code(listing, line) or is_latest(listing, line, end))
  })
    and (every j in 0..path.size {
      every i in 0..j {
        path[i] < path[j]
          and depth_of(listing, path[i]) + Int(is_code(listing, path[j]))
            <= depth_of(listing, path[j])
      }
    })
    and (every line in 0..end { path.has(line) or not is_needed(listing, line, end) })
}

spec fn is_needed(listing: Listing, line: Int, end: Int) -> Bool {
  require 0 <= line < end <= listing.lines.size

  (role_at(listing, line) is not :filler and body_end_of(listing, line) >= end)
    or (is_code(listing, line)
      and is_latest(listing, line, end)
      and depth_of(listing, line) <= next_code_depth(listing, end))
}

proof fn depth_facts(listing: Listing, line: Int) {
  require 0 <= line < listing.lines.size
  decreases listing.lines.size - line
  claim depth_of(listing, line) >= next_code_depth(listing, line) >= 0
  claim if is_code(listing, line) { depth_of(listing, line) == next_code_depth(listing, line) }

  if line + 1 < listing.lines.size { depth_facts(listing, line + 1) }
}

spec fn ends_at(indents: [Size], line: Int, end: Int) -> Bool {
  0 <= line < end <= indents.size
    and (end == indents.size or indents[end] <= indents[line])
    and every at in line + 1..end { indents[at] > indents[line] }
}

proof fn condition_is_as_deep(listing: Listing, line: Int) {
  require 0 <= line < listing.lines.size, first_of(listing, line) < line
  decreases listing.lines.size - line

  spec first = first_of(listing, line)
  claim is_code(listing, first) and depth_of(listing, line) >= depth_of(listing, first)

  conditions.condition_is_a_run(listing, line)
  what_is_code(listing, first)
  if role_at(listing, line) is :filler { condition_is_as_deep(listing, line + 1) }
}

// A line stands where the first line of its condition does, or else inside that condition.
proof fn first_is_near(listing: Listing, line: Int) {
  require 0 <= line < listing.lines.size

  spec first = first_of(listing, line)
  claim first_of(listing, first) == first and (first == line or is_code(listing, first))
  claim is_near(listing, line, first)

  conditions.condition_is_a_run(listing, line)
  prove every at in first + 1..line + 1 {
    is_code(listing, first) and depth_of(listing, at) >= depth_of(listing, first)
  } by {
    condition_is_as_deep(listing, at)
  }
}

// Whether `heading` has the same parent as the line, or is that parent or begins its condition.
spec fn is_near(listing: Listing, line: Int, heading: Int) -> Bool {
  require 0 <= heading <= line < listing.lines.size

  parent = parent_of(listing, line)
  (parent_of(listing, heading) == parent
      or (parent is some(opener) and heading == first_of(listing, opener)))
    and every at in heading..line + 1 { depth_of(listing, at) >= depth_of(listing, heading) }
}

proof fn parent_is_code(listing: Listing, line: Int) {
  require 0 <= line < listing.lines.size
  claim if parent_of(listing, line) is some(parent) {
    role_at(listing, parent) is not :filler
      and (is_code(listing, parent) or not is_code(listing, line))
  }

  if parent_of(listing, line) is some(parent) {
    if is_code(listing, line) {
      next_code_is_as_deep(listing, parent + 1, line, depth_of(listing, line))
    }
  }
}

// If all the code from one line to another has some depth, then so have the lines between.
proof fn next_code_is_as_deep(listing: Listing, from: Int, to: Int, depth: Int) {
  require 0 <= from <= to, is_code(listing, to)
  require every at in from..to + 1 { not is_code(listing, at) or depth_of(listing, at) >= depth }
  decreases to - from
  claim next_code_depth(listing, from) >= depth
  claim every at in from..to + 1 { depth_of(listing, at) >= depth }

  if from < to { next_code_is_as_deep(listing, from + 1, to, depth) }
}

spec fn can_head(listing: Listing, line: Int, heading: Int?) -> Bool {
  require 0 <= line < listing.lines.size

  found = heading else return parent_of(listing, line) is none
  0 <= found < line
    and is_near(listing, line, found)
    and first_of(listing, found) == found
    and role_at(listing, found) is not :filler
    and (is_code(listing, found) or not is_code(listing, line))
}

proof fn heading_is_near(listing: Listing, line: Int) {
  require 0 <= line < listing.lines.size
  decreases line
  claim can_head(listing, line, heading_of(listing, line))

  first_is_near(listing, line)
  if parent_of(listing, line) is some(parent) {
    parent_is_code(listing, line)
    prove can_head(listing, line, first_of(listing, parent))
  }

  if is_code(listing, line) and sibling_of(listing, line) is some(sibling) {
    prove can_head(listing, line, first_of(listing, sibling))
    first_case_is_beside(listing, line)
    spec case = first_case_of(listing, line)
    if case < line { prove can_head(listing, line, first_of(listing, case)) }

    switch_is_beside(listing, sibling)
    if switch_of(listing, sibling) is some(switch) {
      first_is_near(listing, switch)
      prove can_head(listing, line, first_of(listing, switch))
    }
  }
}

proof fn switch_is_beside(listing: Listing, line: Int) {
  require 0 <= line < listing.lines.size
  decreases line
  claim if switch_of(listing, line) is some(switch) {
    is_code(listing, switch)
      and depth_of(listing, switch) == depth_of(listing, line)
      and every at in switch..line { depth_of(listing, at) >= depth_of(listing, line) }
  }

  if sibling_of(listing, line) is some(sibling) {
    switch_is_beside(listing, sibling)
    if is_code(listing, line) {
      next_code_is_as_deep(listing, sibling, line, depth_of(listing, line))
    }
  }
}

proof fn first_case_is_beside(listing: Listing, line: Int) {
  require is_code(listing, line)
  decreases line

  spec case = first_case_of(listing, line)
  claim is_code(listing, case) and depth_of(listing, case) == depth_of(listing, line)
  claim every at in case..line { depth_of(listing, at) >= depth_of(listing, line) }

  if sibling_of(listing, line) is some(sibling) {
    first_case_is_beside(listing, sibling)
    next_code_is_as_deep(listing, sibling, line, depth_of(listing, line))
  }
}

proof fn headings_are_first_lines(nodes: [Node], listing: Listing, line: Int, heading: Int) {
  require is_outline_of(nodes, listing), is_under(nodes, line, heading)
  decreases line
  claim first_of(listing, heading) == heading

  heading_is_near(listing, line)
  if nodes[line].heading is some(next) and next != heading {
    headings_are_first_lines(nodes, listing, next, heading)
  }
}

// A line's headings make one chain.
pub proof fn headings_are_a_chain(nodes: [Node], line: Int, heading: Int, outer: Int) {
  require is_under(nodes, line, heading), outer < heading
  decreases line
  claim is_under(nodes, line, outer) == is_under(nodes, heading, outer)

  if nodes[line].heading is some(next) and next != heading {
    headings_are_a_chain(nodes, next, heading, outer)
  }
}

proof fn follows_through(nodes: [Node], line: Int, heading: Int, outer: Int) {
  require is_under(nodes, line, heading), outer < heading
  decreases line
  claim follows(nodes, line, outer)
    == (follows(nodes, line, heading) and follows(nodes, heading, outer))

  if nodes[line].heading is some(next) and next != heading {
    follows_through(nodes, next, heading, outer)
  }
}

proof fn later_branch_step(nodes: [Node], listing: Listing, line: Int, heading: Int) {
  require points_back(nodes), is_under(nodes, line, heading)
  claim if nodes[heading].heading is some(outer) {
    has_later_branch(nodes, listing, line, outer)
      == (follows(nodes, heading, outer)
        and (has_word(listing, heading) or has_later_branch(nodes, listing, line, heading)))
  }

  if nodes[heading].heading is some(outer) {
    prove every branch in 0..nodes.size {
      if is_under(nodes, line, branch) and branch != heading {
        follows(nodes, branch, outer)
          == (follows(nodes, branch, heading) and follows(nodes, heading, outer))
      }
    } by {
      if branch < heading {
        headings_are_a_chain(nodes, line, heading, branch)
      } else {
        follows_through(nodes, branch, heading, outer)
      }
    }
  }
}

proof fn blank_goes_with_next(nodes: [Node], listing: Listing, line: Int) {
  require is_outline_of(nodes, listing), 0 <= line < nodes.size
  claim if nodes[line].heading is some(heading) {
    listing.lines[heading].has_code
      and (listing.lines[line].has_code or is_under(nodes, line + 1, heading))
  }

  heading_is_near(listing, line)
  if nodes[line].heading is some(heading) { what_is_code(listing, heading) }
  if not listing.lines[line].has_code {
    what_is_code(listing, line)
    if first_of(listing, line) < line {
      conditions_are_attached(nodes, listing, line + 1)
    } else if parent_of(listing, line) is some(parent) {
      openers_are_headings(nodes, listing, line + 1, parent)
    }
  }
}

proof fn code_is_at_own_depth(listing: Listing, line: Int) {
  require is_code(listing, line)
  claim depth_of(listing, line) >= indentation(listing.line_text(line))
  claim first_of(listing, line) < line
    or depth_of(listing, line) == indentation(listing.line_text(line))
}

proof fn indented_code_is_deeper(listing: Listing, opener: Int, end: Int) {
  require is_indented_under(listing, opener, end)
  claim every line in opener + 1..end {
    if is_code(listing, line) { depth_of(listing, line) > depth_of(listing, opener) }
  }
}

proof fn heading_takes_body(listing: Listing, first: Int, start: Int) {
  require is_function_heading(listing, first, start)
  claim takes_body(listing, start) and sibling_of(listing, start) == some(first)
  claim heading_of(listing, start) == some(first) and continues(listing, start)

  code_is_at_own_depth(listing, first)
  code_is_at_own_depth(listing, start)
  indented_code_is_deeper(listing, first, start)
  if previous_code(listing, start) is some(last) { conditions.condition_is_a_run(listing, last) }
}

proof fn heading_is_one_statement(
  nodes: [Node],
  listing: Listing,
  first: Int,
  start: Int,
  line: Int,
) {
  require is_outline_of(nodes, listing), is_function_heading(listing, first, start)
  require first <= line <= start
  decreases line
  claim not is_code(listing, line) or statement_of(nodes, line) == statement_of(nodes, first)

  heading_takes_body(listing, first, start)
  if first < line < start and is_code(listing, line) {
    indented_code_is_inside(nodes, listing, line, first)
    openers_are_headings(nodes, listing, line, first)
    heading_is_near(listing, line)
    if nodes[line].heading is some(heading) {
      heading_is_one_statement(nodes, listing, first, start, heading)
    }
  }
}

proof fn cases_have_one_first(listing: Listing, first: Int, last: Int, case: Int) {
  require are_shared_cases(listing, first, last), first <= case <= last, is_code(listing, case)
  decreases case
  claim first_case_of(listing, case) == first_case_of(listing, first)

  if first < case and previous_code(listing, case) is some(previous) {
    cases_have_one_first(listing, first, last, previous)
    prove is_sibling(listing, previous, case)
  }
}
