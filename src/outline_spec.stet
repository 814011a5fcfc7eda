// What the outline has to be, said one line at a time. None of this is run.
part of outline

pub spec fn is_outline_of(nodes: [Node], listing: Listing) -> Bool {
  nodes.size == listing.lines.size and is_outline_so_far(nodes, listing)
}

spec fn is_outline_so_far(nodes: [Node], listing: Listing) -> Bool {
  nodes.size <= listing.lines.size and every line in 0..nodes.size {
    nodes[line].parent == parent_of(listing, line)
      and nodes[line].body_end == body_end_of(listing, line)
      and nodes[line].heading == heading_of(listing, line)
      and nodes[line].is_attached
        == (continues(listing, line) or precedes_body(listing, line, nodes.size))
      and nodes[line].starts_body == starts_body(listing, line)
      and nodes[line].is_code == is_code(listing, line)
  }
}

// The line that ends a condition is code, though it may look like a preprocessor line.
spec fn role_at(listing: Listing, line: Int) -> Role {
  opaque

  require 0 <= line < listing.lines.size

  role = role_of(listing.line_text(line))
  if role is not :filler {
    return if is_comment_line(listing, line) { :comment } else { role }
  }

  if conditions.ends_condition(listing, line) { :statement } else { :filler }
}

pub spec fn is_code(listing: Listing, line: Int) -> Bool {
  0 <= line < listing.lines.size and role_at(listing, line) is not :filler | :comment
}

// Filler is as deep as what follows it, and a comment is at least as deep as the next code.
pub spec fn depth_of(listing: Listing, line: Int) -> Int {
  opaque

  require 0 <= line <= listing.lines.size
  decreases listing.lines.size - line

  if line == listing.lines.size { return 0 }
  match role_at(listing, line) {
    :filler => depth_of(listing, line + 1)
    :comment => max(own_depth(listing, line), next_code_depth(listing, line + 1))
    :body_start | :sequel | :label | :statement => own_depth(listing, line)
  }
}

spec fn next_code_depth(listing: Listing, from: Int) -> Int {
  require 0 <= from <= listing.lines.size
  decreases listing.lines.size - from

  if from == listing.lines.size { return 0 }
  if is_code(listing, from) { own_depth(listing, from) } else { next_code_depth(listing, from + 1) }
}

// A condition's later lines are at least as deep as its first.
spec fn own_depth(listing: Listing, line: Int) -> Int {
  opaque

  require 0 <= line < listing.lines.size
  claim result >= 0

  first = first_of(listing, line)
  max(indentation(listing.line_text(line)), indentation(listing.line_text(first)))
}

// A line's block runs up to the next line that's no deeper than it is.
pub spec fn body_end_of(listing: Listing, line: Int) -> Int {
  opaque

  require 0 <= line < listing.lines.size
  claim line < result <= listing.lines.size
  claim every at in line + 1..result { depth_of(listing, at) > depth_of(listing, line) }
  claim result == listing.lines.size or depth_of(listing, result) <= depth_of(listing, line)

  for at in line + 1..listing.lines.size {
    if depth_of(listing, at) <= depth_of(listing, line) { return at }
  }

  listing.lines.size
}

// The nearest line above that's less deep.
pub spec fn parent_of(listing: Listing, line: Int) -> Int? {
  opaque

  require 0 <= line < listing.lines.size
  claim result is not some(parent)
    or (0 <= parent < line and depth_of(listing, parent) < depth_of(listing, line))
  claim every at in (result else -1) + 1..line { depth_of(listing, at) >= depth_of(listing, line) }

  for at in reverse 0..line {
    if depth_of(listing, at) < depth_of(listing, line) { return at }
  }

  none
}

// The nearest code above that's no deeper, if it's just as deep.
pub spec fn sibling_of(listing: Listing, line: Int) -> Int? {
  opaque

  require 0 <= line < listing.lines.size
  claim result is not some(sibling) or (0 <= sibling < line and is_sibling(listing, sibling, line))
  claim every at in 0..line { not is_sibling(listing, at, line) or result == some(at) }

  for at in reverse 0..line {
    if is_sibling(listing, at, line) { return at }
  }

  none
}

spec fn is_sibling(listing: Listing, sibling: Int, line: Int) -> Bool {
  require 0 <= sibling < line < listing.lines.size

  is_code(listing, sibling)
    and depth_of(listing, sibling) == depth_of(listing, line)
    and is_latest(listing, sibling, line)
}

// Whether all the code after this line and before `end` is deeper than it.
spec fn is_latest(listing: Listing, line: Int, end: Int) -> Bool {
  require 0 <= line < end <= listing.lines.size

  every at in line + 1..end {
    not is_code(listing, at) or depth_of(listing, at) > depth_of(listing, line)
  }
}

// A condition's first line heads its other lines, and stands for them as a heading.
pub spec fn heading_of(listing: Listing, line: Int) -> Int? {
  opaque

  require 0 <= line < listing.lines.size
  claim result is not some(heading) or 0 <= heading < line

  if first_of(listing, line) < line { return first_of(listing, line) }
  first_of(listing, try leads_to(listing, line))
}

// The line that this one is understood by. That's its parent, unless it goes with a line beside it.
spec fn leads_to(listing: Listing, line: Int) -> Int? {
  opaque

  require 0 <= line < listing.lines.size
  claim result is not some(earlier) or 0 <= earlier < line

  parent = parent_of(listing, line)
  sibling = sibling_of(listing, line) else return parent
  if role_at(listing, line) is :sequel {
    return if switch_of(listing, line) is none {
      switch_of(listing, sibling) else sibling
    } else {
      sibling
    }
  }

  if first_case_of(listing, line) < line { return first_case_of(listing, line) }
  if takes_body(listing, line) { sibling } else { switch_of(listing, line) else parent }
}

// The first case that shares this one's body, or else the line itself.
spec fn first_case_of(listing: Listing, line: Int) -> Int {
  opaque

  require 0 <= line < listing.lines.size
  decreases line
  claim 0 <= result <= line

  previous = previous_code(listing, line) else return line
  is_shared = role_at(listing, line) is :label
    and role_at(listing, previous) is :label
    and sibling_of(listing, line) == some(previous)
    and ends_in_colon(listing.line_text(previous))
  if is_shared { first_case_of(listing, previous) } else { line }
}

// The switch that a line is in, if it's no deeper than that. Its closing brace is outside it.
spec fn switch_of(listing: Listing, line: Int) -> Int? {
  opaque

  require 0 <= line < listing.lines.size
  decreases line
  claim result is not some(switch) or 0 <= switch < line

  if not is_code(listing, line) { return none }
  sibling = try sibling_of(listing, line)
  previous = previous_code(listing, line) else sibling
  is_first_case = role_at(listing, line) is :label
    and role_at(listing, sibling) is not :label
    and (opens_brace(listing.line_text(sibling)) or opens_brace(listing.line_text(previous)))
  if is_first_case { return sibling }
  if ends_switch(listing.line_text(line), listing.line_text(sibling)) { return none }
  switch_of(listing, sibling)
}

// Whether the line starts the body of its sibling's statement.
spec fn takes_body(listing: Listing, line: Int) -> Bool {
  opaque

  require 0 <= line < listing.lines.size
  claim not result
    or (role_at(listing, line) is :body_start and sibling_of(listing, line) is not none)

  if role_at(listing, line) is not :body_start { return false }
  sibling = sibling_of(listing, line) else return false
  previous = previous_code(listing, line) else sibling
  last = listing.line_text(previous)
  if first_of(listing, previous) == first_of(listing, sibling) {
    not is_finished(last) and not (first_of(listing, previous) < previous and opens_body(last))
  } else {
    is_left_open(last) or not is_finished(listing.line_text(sibling))
  }
}

// A line such as `):` also starts a statement's body by being the end of its condition.
spec fn starts_body(listing: Listing, line: Int) -> Bool {
  opaque

  require 0 <= line < listing.lines.size

  takes_body(listing, line)
    or (role_at(listing, line) is :body_start
      and sibling_of(listing, line) is not none
      and first_of(listing, line) < line)
}

spec fn is_left_open(text: Str) -> Bool {
  without_comment(text).bytes.last() is not some(',' | ';' | '{' | '}')
}

spec fn previous_code(listing: Listing, line: Int) -> Int? {
  require 0 <= line <= listing.lines.size
  claim result is not some(previous) or (previous < line and is_code(listing, previous))
  claim every at in (result else -1) + 1..line { not is_code(listing, at) }

  if line == 0 { return none }
  if is_code(listing, line - 1) { line - 1 } else { previous_code(listing, line - 1) }
}

// Whether a line is part of its heading's statement, to judge by the lines up to it.
spec fn continues(listing: Listing, line: Int) -> Bool {
  opaque

  require 0 <= line < listing.lines.size
  decreases line

  if first_of(listing, line) < line or takes_body(listing, line) { return true }
  if role_at(listing, line) is :sequel and sibling_of(listing, line) is not none { return true }
  if first_case_of(listing, line) < line { return true }
  if not is_code(listing, line) { return false }
  previous = previous_code(listing, line) else return false
  heading = leads_to(listing, line) else return false
  is_joined(listing.line_text(previous), listing.line_text(line))
    and (previous == heading
      or (continues(listing, previous) and heading_of(listing, previous) == some(heading)))
}

// Whether the line is between a heading and the start of its body, which is before `end`. A comment
// has to be under the heading, and not beside it.
spec fn precedes_body(listing: Listing, line: Int, end: Int) -> Bool {
  require 0 <= line < end <= listing.lines.size

  any start in line + 1..end {
    takes_body(listing, start)
      and sibling_of(listing, start) is some(heading)
      and heading < line
      and (role_at(listing, line) is not :comment or line < body_end_of(listing, heading))
  }
}

// Whether `heading` is the line's heading, or that line's heading, and so on outward.
pub spec fn is_under(nodes: [Node], line: Int, heading: Int) -> Bool {
  decreases max(line, 0)
  claim not result or 0 <= heading < line < nodes.size

  next = nodes.get(line)?.heading else return false
  next < line and (next == heading or is_under(nodes, next, heading))
}

pub spec fn are_pins(pins: [Size], nodes: [Node], listing: Listing, line: Int) -> Bool {
  (every j in 1..pins.size { pins[j - 1] < pins[j] })
    and (every pin in pins { is_pin(nodes, listing, line, pin) })
    and every at in 0..nodes.size { pins.has(at) or not is_pin(nodes, listing, line, at) }
}

// Each heading is pinned, but of those that continue one statement, just the last that has a word.
pub spec fn is_pin(nodes: [Node], listing: Listing, line: Int, heading: Int) -> Bool {
  is_under(nodes, line, heading)
    and (not nodes[heading].is_attached
      or (has_word(listing, heading) and not has_later_branch(nodes, listing, line, heading)))
}

pub spec fn has_word(listing: Listing, line: Int) -> Bool {
  0 <= line < listing.lines.size
    and without_comment(listing.line_text(line)).find_in(word_bytes) is not none
}

spec fn has_later_branch(nodes: [Node], listing: Listing, line: Int, heading: Int) -> Bool {
  any branch in 0..nodes.size {
    is_under(nodes, line, branch) and has_word(listing, branch) and follows(nodes, branch, heading)
  }
}

// Whether a line goes on from an earlier one in the same block, as an `else` does from its `if`.
spec fn follows(nodes: [Node], line: Int, earlier: Int) -> Bool {
  decreases max(line, 0)
  claim not result
    or (is_under(nodes, line, earlier) and nodes[line].parent == nodes[earlier].parent)

  node = nodes.get(line) else return false
  next = node.heading else return false
  next < line
    and node.is_attached
    and nodes[next].parent == node.parent
    and (next == earlier or follows(nodes, next, earlier))
}

// The line that begins the statement that this one is part of.
pub spec fn statement_of(nodes: [Node], line: Int) -> Int {
  require 0 <= line < nodes.size
  decreases line
  claim result == line or is_under(nodes, line, result)

  node = nodes[line]
  if node.is_attached and node.heading is some(heading) and heading < line {
    statement_of(nodes, heading)
  } else {
    line
  }
}
