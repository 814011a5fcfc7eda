// Finds blocks by indentation, in any language. A line opens a block if the lines after it are
// indented further. A few common words and brackets then tie a statement's parts together.
part outline_survey, outline_ties, outline_spec, outline_rules, proofs/outline, proofs/insertion

import ./columns { indentation }
import ./comments { Insertion, are_comments, comment_lines, is_comment_line }
import ./conditions { are_firsts, first_lines, first_of }
import ./listing { Line, Listing }
import ./syntax {
  Role, ends_in_colon, ends_switch, has_any_word, is_finished, is_joined, is_margin_note,
  opens_body, opens_brace, role_of, without_comment, word_bytes,
}

// Where one line stands in the outline.
pub data Node {
  // The line that opens the block around this one.
  parent: Size?,
  // The line that this one is understood by: the earlier part of its statement, such as the `if` of
  // an `else`, or otherwise its parent. A wrapped condition's first line stands for all of it.
  heading: Size?,
  // Whether it's part of its heading's statement, and not of a body.
  is_attached: Bool,
  // Whether it's the `{` or the like that starts the body of its heading's statement.
  starts_body: Bool = false,
  // Whether it's more than a blank line, a comment or a note at the margin.
  is_code: Bool = false,
  // The lines after this one and before `body_end` are its block. There may be none.
  body_end: Size,
}

pub type Outline {
  pub readonly nodes: List<Node>,
  // For each line, the first line of the condition that it continues, or else the line itself.
  pub readonly firsts: List<Size>,
}
  claim points_back(@nodes)

pub spec fn points_back(nodes: [Node]) -> Bool {
  every index, node in nodes { node.heading is not some(heading) or heading < index }
}

pub fn Outline.new(listing: Listing) -> Outline {
  claim is_outline_of(result.nodes, listing) and are_firsts(result.firsts, listing)

  survey = Survey.new(listing)
  var nodes = List<Node>()
  nodes.reserve(listing.lines.size)
  for line in 0..listing.lines.size {
    invariant nodes.size == line and is_outline_so_far(nodes, listing)

    tie = survey.tie_of(listing, line)
    node = survey.node_of(listing, line, tie, nodes)
    if tie is :starts_body_of(heading) { attach_after(edit nodes, heading, survey.roles) }
    nodes.push(node)
  }

  Outline { nodes, firsts: take survey.firsts }
}

// The lines between a heading and the start of its body are its parameters or its condition. But a
// comment that's beside the heading isn't under it, and would be shown even when it's folded.
fn attach_after(edit nodes: [Node], heading: Size, roles: [Role]) {
  claim nodes.size == old nodes.size
  claim every at, node in old nodes {
    nodes[at] == Node {
      ..node,
      is_attached: node.is_attached
        or (at > heading and (roles[at] is not :comment or at < nodes[heading].body_end)),
    }
  }

  for index in heading + 1..nodes.size {
    if roles[index] is not :comment or index < nodes[heading].body_end {
      nodes[index].is_attached = true
    }
  }
}

pub fn Outline.is_case(self, listing: Listing, line: Size) -> Bool {
  @nodes[line].is_code and role_of(listing.line_text(line)) is :label
}

// Whether a case's body begins on the case's own line.
pub fn Outline.has_own_body(self, listing: Listing, line: Size) -> Bool {
  @is_case(listing, line) and not ends_in_colon(listing.line_text(line))
}

// Returns the line below this one that starts its statement's body, or else the line itself.
pub fn Outline.body_start(self, listing: Listing, line: Size) -> Size {
  // A start may have one of its own, as `) :` does if initializers and then a `{` follow it.
  var start = line
  for at in line + 1..@nodes.size {
    node = @nodes[at]
    if not node.is_code { continue }

    // The statement is over at the first code that isn't under it.
    heading = node.heading else break
    if heading < line { break }
    if node.starts_body and @goes_back_to(listing, heading, start) { start = at }
  }

  start
}

// Whether a line is `first`, or begins with the `)` that closes it.
fn Outline.goes_back_to(self, listing: Listing, line: Size, first: Size) -> Bool {
  var at = line
  while at > first and @nodes[at].is_attached and @nodes[at].parent == @nodes[first].parent {
    if not listing.line_text(at).trim_start().starts_with(")") { return false }
    at = @nodes[at].heading else return false
  }

  at == first
}

// Returns the lines that open the blocks around a line, from the outermost in. Of a statement with
// several branches, it gives the first line and the branch that the line is in.
pub fn Outline.headings(self, listing: Listing, line: Size) -> List<Size> {
  proved require @nodes.size == listing.lines.size
  claim are_pins(result, @nodes, listing, line)

  var found = List<Size>(), next = @nodes[line].heading, has_branch = false
  while next is some(heading) {
    spec reached = next else -1

    invariant every at in 0..reached { is_under(@nodes, line, at) == is_under(@nodes, reached, at) }
    invariant next is none or has_branch == has_later_branch(@nodes, listing, line, reached)
    invariant every pin in found { pin > reached and is_pin(@nodes, listing, line, pin) }
    invariant every at in reached + 1..@nodes.size {
      found.has(at) or not is_pin(@nodes, listing, line, at)
    }

    invariant every j in 1..found.size { found[j - 1] > found[j] }

    proof later_branch_step(@nodes, listing, line, heading)
    node = @nodes[heading]
    if not node.is_attached {
      found.push(heading)
      has_branch = false
    } else if not has_branch and has_any_word(listing.line_text(heading)) {
      found.push(heading)
      has_branch = true
    }

    // A branch stands in for the earlier ones of its own statement, and for no block around it.
    next = node.heading
    if next is some(outer) and @nodes[outer].parent != node.parent { has_branch = false }
  }

  found.reversed()
}
