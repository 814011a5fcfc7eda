// What the outline has to be, said one line at a time. None of this is run.
part of outline

pub spec fn is_outline_of(nodes: [Node], listing: Listing) -> Bool {
  nodes.size == listing.lines.size and every line in 0..nodes.size {
    nodes[line].parent == parent_of(listing, line)
      and nodes[line].body_end == body_end_of(listing, line)
  }
}

// The line that ends a condition is code, though it may look like a preprocessor line.
spec fn role_at(listing: Listing, line: Int) -> Role {
  opaque

  require 0 <= line < listing.lines.size

  role = role_of(listing.line_text(line))
  if role is not :filler {
    return if is_comment_line(listing, line) { :comment } else { role }
  }

  first = first_of(listing, line)
  is_last = line + 1 == listing.lines.size or first_of(listing, line + 1) != first
  if first < line and is_last { :statement } else { :filler }
}

pub spec fn is_code(listing: Listing, line: Int) -> Bool {
  0 <= line < listing.lines.size and role_at(listing, line) is not :filler | :comment
}

// Filler is as deep as what follows it, and a comment is at least as deep as the next code.
pub spec fn depth_of(listing: Listing, line: Int) -> Int {
  opaque

  require 0 <= line <= listing.lines.size
  decreases listing.lines.size - line

  if line == listing.lines.size { return 0 }
  match role_at(listing, line) {
    :filler => depth_of(listing, line + 1)
    :comment => max(own_depth(listing, line), next_code_depth(listing, line + 1))
    :body_start | :sequel | :label | :statement => own_depth(listing, line)
  }
}

spec fn next_code_depth(listing: Listing, from: Int) -> Int {
  require 0 <= from <= listing.lines.size
  decreases listing.lines.size - from

  if from == listing.lines.size { return 0 }
  if is_code(listing, from) { own_depth(listing, from) } else { next_code_depth(listing, from + 1) }
}

// A condition's later lines are at least as deep as its first.
spec fn own_depth(listing: Listing, line: Int) -> Int {
  opaque

  require 0 <= line < listing.lines.size
  claim result >= 0

  first = first_of(listing, line)
  max(indentation(listing.line_text(line)), indentation(listing.line_text(first)))
}

// A line's block runs up to the next line that's no deeper than it is.
pub spec fn body_end_of(listing: Listing, line: Int) -> Int {
  opaque

  require 0 <= line < listing.lines.size
  claim line < result <= listing.lines.size
  claim every at in line + 1..result { depth_of(listing, at) > depth_of(listing, line) }
  claim result == listing.lines.size or depth_of(listing, result) <= depth_of(listing, line)

  for at in line + 1..listing.lines.size {
    if depth_of(listing, at) <= depth_of(listing, line) { return at }
  }

  listing.lines.size
}

// The nearest line above that's less deep.
pub spec fn parent_of(listing: Listing, line: Int) -> Int? {
  opaque

  require 0 <= line < listing.lines.size
  claim result is not some(parent)
    or (0 <= parent < line and depth_of(listing, parent) < depth_of(listing, line))
  claim every at in (result else -1) + 1..line { depth_of(listing, at) >= depth_of(listing, line) }

  for at in reverse 0..line {
    if depth_of(listing, at) < depth_of(listing, line) { return at }
  }

  none
}

// The nearest code above that's no deeper, if it's just as deep.
pub spec fn sibling_of(listing: Listing, line: Int) -> Int? {
  opaque

  require 0 <= line < listing.lines.size
  claim result is not some(sibling) or (0 <= sibling < line and is_sibling(listing, sibling, line))
  claim every at in 0..line { not is_sibling(listing, at, line) or result == some(at) }

  for at in reverse 0..line {
    if is_sibling(listing, at, line) { return at }
  }

  none
}

spec fn is_sibling(listing: Listing, sibling: Int, line: Int) -> Bool {
  require 0 <= sibling < line < listing.lines.size

  is_code(listing, sibling)
    and depth_of(listing, sibling) == depth_of(listing, line)
    and is_latest(listing, sibling, line)
}

// Whether all the code after this line and before `end` is deeper than it.
spec fn is_latest(listing: Listing, line: Int, end: Int) -> Bool {
  require 0 <= line < end <= listing.lines.size

  every at in line + 1..end {
    not is_code(listing, at) or depth_of(listing, at) > depth_of(listing, line)
  }
}
