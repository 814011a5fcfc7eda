// Finds blocks by indentation, in any language. A line opens a block if the lines after it are
// indented further. A few common words and brackets then tie a statement's parts together.
part outline_spec, outline_rules, proofs/outline, proofs/insertion

import ./comments { Insertion, are_comments, comment_lines, is_comment_line }
import ./conditions { are_firsts, first_lines, first_of }
import ./listing { Line, Listing }
import ./syntax {
  Role, ends_in_colon, ends_switch, has_any_word, is_finished, is_joined, is_margin_note,
  opens_body, opens_brace, role_of, without_comment, word_bytes,
}

pub const tab_width = 8

// Where one line stands in the outline.
pub data Node {
  // The line that opens the block around this one.
  parent: Size?,
  // The line that this one is understood by: the earlier part of its statement, such as the `if` of
  // an `else`, or otherwise its parent. A wrapped condition's first line stands for all of it.
  heading: Size?,
  // Whether it's part of its heading's statement, and not of a body.
  is_attached: Bool,
  // Whether it's the `{` or the like that starts the body of its heading's statement.
  starts_body: Bool = false,
  // Whether it's more than a blank line, a comment or a note at the margin.
  is_code: Bool = false,
  // The lines after this one and before `body_end` are its block. There may be none.
  body_end: Size,
}

pub type Outline {
  pub readonly nodes: List<Node>,
  // For each line, the first line of the condition that it continues, or else the line itself.
  pub readonly firsts: List<Size>,
}
  claim points_back(@nodes)

pub spec fn points_back(nodes: [Node]) -> Bool {
  every index, node in nodes { node.heading is not some(heading) or heading < index }
}

fn roles_of(listing: Listing, is_comment: [Bool], firsts: [Size]) -> List<Role> {
  proved require are_comments(is_comment, listing) and are_firsts(firsts, listing)
  claim are_roles(result, listing)

  List.filled_by(listing.lines.size, index => {
    match role_of(listing.line_text(index)) {
      // The line that ends a condition is code, though it may look like a preprocessor line.
      :filler if firsts[index] < index and firsts.get(index + 1) != some(firsts[index]) =>
        :statement
      :filler => :filler
      role => if is_comment[index] { :comment } else { role }
    }
  })
}

pub fn indentation(line: Str) -> Size {
  claim never panics

  var columns: Size = 0
  for byte in line.bytes {
    match byte {
      ' ' => columns += 1
      '\t' => columns = (columns + 1).round_up(tab_width)
      else => break
    }
  }

  columns
}

pub fn Outline.new(listing: Listing) -> Outline {
  claim is_outline_of(result.nodes, listing) and are_firsts(result.firsts, listing)

  is_comment = comment_lines(listing)
  firsts = first_lines(listing, is_comment)
  roles = roles_of(listing, is_comment, firsts)
  indents = indents_of(listing, roles, firsts)
  ends = body_ends(indents)
  prove every line in 0..ends.size { ends[line] == body_end_of(listing, line) }

  // `path` has the latest line at each depth, from the outermost in. `previous` is the latest code.
  var nodes = List<Node>(), path = List<Size>(), previous: Size? = none

  // For each line, the switch that it's in, if it's no deeper than that.
  var switches = List<Size?>()

  // The first case that shares the body of `previous`, or else that line itself. It heads all the
  // later cases, so that finding the pins takes no longer however many there are.
  var first_case: Size = 0
  for index, role in roles {
    invariant nodes.size == index and is_outline_so_far(nodes, listing)
    invariant is_path(path, listing, index) and previous == previous_code(listing, index)
    invariant switches.size == index and are_switches(switches, listing)
    invariant previous is not some(line) or first_case == first_case_of(listing, line)

    (parent, sibling) = climb(edit path, index, indents, roles, proof_only(listing))
    var node = Node { parent, heading: parent, is_attached: false, body_end: ends[index] }
    var switch: Size? = none
    if role is not :filler | :comment {
      if not (sibling == previous
          and sibling is some(line)
          and shares_body(line, index, roles, listing)) {
        first_case = index
      }

      if sibling is some(line) {
        switch = switch_beside(index, line, previous else line, switches[line], roles, listing)
        if role is :sequel {
          closed = if switch is none { switches[line] } else { none }
          node = Node { ..node, heading: closed else line, is_attached: true }
        } else if role is :body_start and awaits_body(line, previous else line, firsts, listing) {
          node = Node { ..node, heading: line, is_attached: true }
          attach_after(edit nodes, line, roles)
        } else if first_case < index {
          node = Node { ..node, heading: first_case, is_attached: true }
        } else {
          node.heading = switch else parent
        }

        node.starts_body = role is :body_start and (node.is_attached or firsts[index] < index)
      }

      if previous is some(line)
          and node.heading is some(heading)
          and is_part_of(nodes, line, heading) {
        if is_joined(listing.line_text(line), listing.line_text(index)) { node.is_attached = true }
      }

      node.is_code = true
      previous = index
    }

    prove node.heading == leads_to(listing, index)

    if firsts[index] < index {
      node = Node { ..node, heading: firsts[index], is_attached: true }
    } else if node.heading is some(heading) {
      node.heading = firsts[heading]
    }

    prove node.heading == heading_of(listing, index)
    prove node.is_attached == continues(listing, index)
    nodes.push(node)
    switches.push(switch)
  }

  Outline { nodes, firsts }
}

// Moves the path on to a line. Returns its parent, and the code before it at just its depth.
fn climb(
  edit path: List<Size>,
  index: Size,
  indents: [Size],
  roles: [Role],
  listing: ProofOnly<Listing>,
) -> (Size?, Size?) {
  proved require are_depths(indents, listing) and are_roles(roles, listing)
  proved require index < roles.size and is_path(path, listing, index)
  claim is_path(path, listing, index + 1)
  claim result.0 == parent_of(listing, index)
  claim if is_code(listing, index) { result.1 == sibling_of(listing, index) }

  proof depth_facts(listing, index)
  proof unfold is_path(path, listing, index)
  kept = path.partition_point(line => indents[line] < indents[index])
  sibling = if path.get(kept) is some(line)
      and indents[line] == indents[index]
      and roles[line] is not :comment {
    some(line)
  } else {
    none
  }

  path.truncate(kept)
  parent = path.last()
  prove parent_of(listing, index) is not some(line) or is_needed(listing, line, index)

  // The sibling stays on the path, and ahead of a comment, since its statement may go on.
  if roles[index] is :filler | :comment and sibling is some(line) { path.push(line) }
  if roles[index] is not :filler { path.push(index) }
  (parent, sibling)
}

// Whether a body that starts after `previous`, the latest code, belongs to its sibling.
fn awaits_body(sibling: Size, previous: Size, firsts: [Size], listing: Listing) -> Bool {
  last = listing.line_text(previous)

  // A wrapped condition is judged by its last line alone, which may have begun the body already.
  if firsts[previous] == firsts[sibling] {
    return not is_finished(last) and not (firsts[previous] < previous and opens_body(last))
  }

  // If the last line leaves the statement open, it doesn't matter how the first one ends. Otherwise
  // that decides, since parameters may have a trailing comma, or be declared below their function.
  (not is_finished(last) and not opens_brace(last)) or not is_finished(listing.line_text(sibling))
}

// The lines between a heading and the start of its body are its parameters or its condition. But a
// comment that's beside the heading isn't under it, and would be shown even when it's folded.
fn attach_after(edit nodes: [Node], heading: Size, roles: [Role]) {
  claim nodes.size == old nodes.size
  claim every at, node in old nodes {
    nodes[at] == Node {
      ..node,
      is_attached: node.is_attached
        or (at > heading and (roles[at] is not :comment or at < nodes[heading].body_end)),
    }
  }

  for index in heading + 1..nodes.size {
    if roles[index] is not :comment or index < nodes[heading].body_end {
      nodes[index].is_attached = true
    }
  }
}

// Whether a line is this heading, or has been found to continue it.
fn is_part_of(nodes: [Node], line: Size, heading: Size) -> Bool {
  line == heading or (nodes[line].is_attached and nodes[line].heading == some(heading))
}

fn indents_of(listing: Listing, roles: [Role], firsts: [Size]) -> List<Size> {
  proved require are_roles(roles, listing) and are_firsts(firsts, listing)
  claim are_depths(result, listing)

  var indents = List.filled_by(roles.size, index => indentation(listing.line_text(index)))
  var next: Size = 0, next_code: Size = 0
  for index, role in reverse roles {
    invariant next == depth_of(listing, index) and next_code == next_code_depth(listing, index)
    invariant every line in 0..indents.size {
      indents[line]
        == if line < index { indentation(listing.line_text(line)) } else { depth_of(listing, line) }
    }

    // A condition's later lines are at least as deep as its first, so they end no block around it.
    own = max(indents[index], indents[firsts[index]])
    match role {
      // Filler is as deep as what follows it, so it never opens a block or trails behind one.
      :filler => {}
      // A comment may trail behind a block, but mustn't head the code that follows it.
      :comment => next = max(own, next_code)
      :body_start | :sequel | :label | :statement => {
        next = own
        next_code = own
      }
    }

    indents[index] = next
  }

  indents
}

fn body_ends(indents: [Size]) -> List<Size> {
  claim result.size == indents.size
    and every line in 0..indents.size { ends_at(indents, line, result[line]) }

  var ends = List.filled(indents.size, Size(0))
  for index, indent in reverse indents {
    invariant every line in index..indents.size { ends_at(indents, line, ends[line]) }

    var end = index + 1
    while end < indents.size and indents[end] > indent {
      invariant index < end <= indents.size and every at in index + 1..end { indents[at] > indent }

      end = ends[end]
    }

    ends[index] = end
  }

  ends
}

// Cases may be no deeper than their switch. Then it holds the code at that depth from its first
// case up to its closing brace. `earlier` is the switch that holds the line's sibling.
fn switch_beside(
  line: Size,
  sibling: Size,
  previous: Size,
  earlier: Size?,
  roles: [Role],
  listing: Listing,
) -> Size? {
  if roles[line] is :label and roles[sibling] is not :label {
    // A wrapped switch has its brace on its last line.
    if opens_brace(listing.line_text(sibling)) or opens_brace(listing.line_text(previous)) {
      return sibling
    }
  }

  switch = try earlier
  if ends_switch(listing.line_text(line), listing.line_text(sibling)) { none } else { switch }
}

// Whether a line is a case with no body but that of `next`, which is the next code and just as
// deep.
fn shares_body(line: Size, next: Size, roles: [Role], listing: Listing) -> Bool {
  roles[line] is :label and roles[next] is :label and ends_in_colon(listing.line_text(line))
}

pub fn Outline.is_case(self, listing: Listing, line: Size) -> Bool {
  @nodes[line].is_code and role_of(listing.line_text(line)) is :label
}

// Whether a case's body begins on the case's own line.
pub fn Outline.has_own_body(self, listing: Listing, line: Size) -> Bool {
  @is_case(listing, line) and not ends_in_colon(listing.line_text(line))
}

// Returns the line below this one that starts its statement's body, or else the line itself.
pub fn Outline.body_start(self, listing: Listing, line: Size) -> Size {
  // A start may have one of its own, as `) :` does if initializers and then a `{` follow it.
  var start = line
  for at in line + 1..@nodes.size {
    node = @nodes[at]
    if not node.is_code { continue }

    // The statement is over at the first code that isn't under it.
    heading = node.heading else break
    if heading < line { break }
    if node.starts_body and @goes_back_to(listing, heading, start) { start = at }
  }

  start
}

// Whether a line is `first`, or begins with the `)` that closes it.
fn Outline.goes_back_to(self, listing: Listing, line: Size, first: Size) -> Bool {
  var at = line
  while at > first and @nodes[at].is_attached and @nodes[at].parent == @nodes[first].parent {
    if not listing.line_text(at).trim_start().starts_with(")") { return false }
    at = @nodes[at].heading else return false
  }

  at == first
}

// Returns the lines that open the blocks around a line, from the outermost in. Of a statement with
// several branches, it gives the first line and the branch that the line is in.
pub fn Outline.headings(self, listing: Listing, line: Size) -> List<Size> {
  proved require @nodes.size == listing.lines.size
  claim are_pins(result, @nodes, listing, line)

  var found = List<Size>(), next = @nodes[line].heading, has_branch = false
  while next is some(heading) {
    spec reached = next else -1

    invariant every at in 0..reached { is_under(@nodes, line, at) == is_under(@nodes, reached, at) }
    invariant next is none or has_branch == has_later_branch(@nodes, listing, line, reached)
    invariant every pin in found { pin > reached and is_pin(@nodes, listing, line, pin) }
    invariant every at in reached + 1..@nodes.size {
      found.has(at) or not is_pin(@nodes, listing, line, at)
    }

    invariant every j in 1..found.size { found[j - 1] > found[j] }

    proof later_branch_step(@nodes, listing, line, heading)
    node = @nodes[heading]
    if not node.is_attached {
      found.push(heading)
      has_branch = false
    } else if not has_branch and has_any_word(listing.line_text(heading)) {
      found.push(heading)
      has_branch = true
    }

    // A branch stands in for the earlier ones of its own statement, and for no block around it.
    next = node.heading
    if next is some(outer) and @nodes[outer].parent != node.parent { has_branch = false }
  }

  found.reversed()
}
