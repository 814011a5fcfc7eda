// Finds blocks by indentation, in any language. A line opens a block if the lines after it are
// indented further. A few common words and brackets then tie a statement's parts together.
import ./comments { comment_lines }
import ./listing { Listing }

pub const tab_width = 8

// Where one line stands in the outline.
pub data Node {
  // The line that opens the block around this one.
  parent: Size?,
  // The line that this one is understood by: the earlier part of its statement, such as the `if` of
  // an `else`, or otherwise its parent.
  heading: Size?,
  // Whether it's part of its heading's statement, and not of a body.
  is_attached: Bool,
  // The lines after this one and before `body_end` are its block. There may be none.
  body_end: Size,
}

pub type Outline { pub readonly nodes: List<Node> }
  claim points_back(@nodes)

pub spec fn points_back(nodes: [Node]) -> Bool {
  every index, node in nodes { node.heading is not some(heading) or heading < index }
}

// What a line is, to judge by its text.
type Role =
  | filler      // its indentation means nothing
  | comment     // it's in a block, but makes no difference to the code around it
  | body_start  // `{` or `) {`, after a heading
  | sequel      // `}` or `else`
  | label       // `case`
  | statement

fn roles_of(listing: Listing) -> List<Role> {
  is_comment = comment_lines(listing)
  List.filled_by(listing.lines.size, index => {
    role = role_of(listing.line_text(index))
    if is_comment[index] and role is not :filler { :comment } else { role }
  })
}

fn role_of(line: Str) -> Role {
  code = line.trim_start()
  if code.is_empty() or is_margin_note(line) { return :filler }
  if code == "\{" or (code.cut(' ').0 is ")" | "):" and opens_body(code)) { return :body_start }
  if code[0] is '}' | ')' | ']' or code == "end" { return :sequel }
  match first_word(code) {
    "else" | "elif" | "elsif" | "elseif" | "catch" | "except" | "rescue" | "finally" => :sequel
    "case" | "default" => :label
    else => :statement
  }
}

// A comment or a preprocessor line at the margin doesn't end the blocks around it.
fn is_margin_note(line: Str) -> Bool {
  line.starts_with("//") or (line.starts_with("#") and not line.ends_with("\{"))
}

fn opens_body(line: Str) -> Bool { line.ends_with("\{") or line.ends_with(":") }

const word_bytes = ascii_set_where(byte => byte.is_letter() or byte.is_digit() or byte == '_')

fn first_word(code: Str) -> Str { code[..code.skip(0, word_bytes)] }

pub fn indentation(line: Str) -> Size {
  var columns: Size = 0
  for byte in line.bytes {
    match byte {
      ' ' => columns += 1
      '\t' => columns = (columns + 1).round_up(tab_width)
      else => break
    }
  }

  columns
}

pub fn Outline.new(listing: Listing) -> Outline {
  claim result.nodes.size == listing.lines.size

  roles = roles_of(listing)
  indents = indents_of(listing, roles)
  ends = body_ends(indents)

  // `path` has the latest line at each depth, from the outermost in. `previous` is the latest code.
  var nodes = List<Node>(), path = List<Size>(), previous: Size? = none
  for index, role in roles {
    invariant nodes.size == index and points_back(nodes) and every line in path { line < index }

    sibling = climb(edit path, indents, indents[index])
    parent = path.last()
    var node = Node { parent, heading: parent, is_attached: false, body_end: ends[index] }
    if role is :filler | :comment {
      // The sibling stays on the path, and ahead of a comment, since its statement may go on.
      if sibling is some(line) { path.push(line) }
      if role is :comment { path.push(index) }
    } else {
      if sibling is some(line) and roles[line] is not :comment {
        node = after_sibling(node, role, line, nodes, listing)
        if role is :body_start and node.is_attached { attach_after(edit nodes, line, roles) }
      }

      if previous is some(line)
          and node.heading is some(heading)
          and is_part_of(nodes, line, heading) {
        if is_one_condition(listing.line_text(line), listing.line_text(index)) {
          node.is_attached = true
        }
      }

      path.push(index)
      previous = index
    }

    nodes.push(node)
  }

  Outline { nodes }
}

// Removes the lines that are at least this deep from the path. Returns the one at just this depth.
fn climb(edit path: List<Size>, indents: [Size], indent: Size) -> Size? {
  claim every line in path { (old path).has(line) }
  claim result is not some(line) or (old path).has(line)

  kept = path.partition_point(line => indents[line] < indent)
  first = path.get(kept)
  path.truncate(kept)
  if first is some(line) and indents[line] == indent { line } else { none }
}

// The lines between a heading and the start of its body are its parameters or its condition. But a
// comment that's beside the heading isn't under it, and would be shown even when it's folded.
fn attach_after(edit nodes: [Node], heading: Size, roles: [Role]) {
  claim if points_back(old nodes) { points_back(nodes) }

  for index in heading + 1..nodes.size {
    if roles[index] is not :comment or index < nodes[heading].body_end {
      nodes[index].is_attached = true
    }
  }
}

// Whether a line is this heading, or has been found to continue it.
fn is_part_of(nodes: [Node], line: Size, heading: Size) -> Bool {
  line == heading or (nodes[line].is_attached and nodes[line].heading == some(heading))
}

// Filler is as deep as the line that follows it, so it never opens a block or trails behind one.
// A comment may trail behind one, but it's at least as deep as the next code, so it can't head
// that.
fn indents_of(listing: Listing, roles: [Role]) -> List<Size> {
  var indents = List.filled(roles.size, Size(0)), next: Size = 0, next_code: Size = 0
  for index, role in reverse roles {
    if role is not :filler {
      next = indentation(listing.line_text(index))
      if role is :comment { next = max(next, next_code) } else { next_code = next }
    }

    indents[index] = next
  }

  indents
}

fn body_ends(indents: [Size]) -> List<Size> {
  var ends = List.filled(indents.size, Size(0))
  for index, indent in reverse indents {
    var end = index + 1
    while end < indents.size and indents[end] > indent { end = ends[end] }
    ends[index] = end
  }

  ends
}

// Ties a line to `sibling`, the one before it at the same depth, if they belong together.
fn after_sibling(node: Node, role: Role, sibling: Size, nodes: [Node], listing: Listing) -> Node {
  text = listing.line_text(sibling)
  match role {
    // This brace ends a switch whose cases are no deeper than it is.
    :sequel if role_of(text) is :label and not text.ends_with("\{") => Node {
      ..node,
      heading: nodes[sibling].heading,
      is_attached: true,
    }
    :sequel => Node { ..node, heading: sibling, is_attached: true }
    :body_start if text.bytes.last() is not some(',' | ';' | '}') => Node {
      ..node,
      heading: sibling,
      is_attached: true,
    }
    :label => Node { ..node, heading: switch_before(sibling, nodes, listing) else node.heading }
    :body_start | :statement | :filler | :comment => node
  }
}

// A `case` may be no deeper than its `switch`. Then its sibling is that, an earlier case, or the
// brace that ends one.
fn switch_before(sibling: Size, nodes: [Node], listing: Listing) -> Size? {
  node = nodes[sibling]
  text = listing.line_text(sibling)
  if role_of(text) is :label { return node.heading }
  if text.ends_with("\{") { return sibling }
  opener = try node.heading
  if nodes[opener].parent == node.parent and role_of(listing.line_text(opener)) is :label {
    nodes[opener].heading
  } else {
    none
  }
}

// Whether a condition is wrapped from one line onto the next.
fn is_one_condition(line: Str, next: Str) -> Bool {
  is_connective(line.cut_last(' ').1 else "") or is_connective(next.trim_start().cut(' ').0)
}

fn is_connective(word: Str) -> Bool { word is "&&" | "||" | "and" | "or" }

// Returns the lines that open the blocks around a line, from the outermost in. Of a statement with
// several branches, it gives the first line and the branch that the line is in.
pub fn Outline.headings(self, listing: Listing, line: Size) -> List<Size> {
  var found = List<Size>(), next = @nodes[line].heading, has_branch = false
  while next is some(heading) {
    node = @nodes[heading]
    if not node.is_attached {
      found.push(heading)
      has_branch = false
    } else if not has_branch and listing.line_text(heading).find_in(word_bytes) is not none {
      found.push(heading)
      has_branch = true
    }

    next = node.heading
  }

  found.reversed()
}
