// Decides which lines are shown at each level of zoom.
part proofs/zoom

import ./conditions { first_of }
import ./listing { Line, Listing, Tally }
import ./outline {
  Node, Outline, blanks_are_harmless, blanks_go_with_next, is_inside, is_outline_of, is_under,
  points_back,
}

// From the closest to the farthest.
pub table Zoom | title: Str {
  whole        | "every line"
  blocks       | "tested blocks folded"
  misses       | "missed code only"
  summary      | "missed blocks folded"
}

pub fn shown_lines(listing: Listing, outline: Outline, zoom: Zoom) -> List<Bool> {
  require outline.nodes.size == listing.lines.size
  proved require is_outline_of(outline.nodes, listing)
  claim result.size == listing.lines.size

  // Only the summary folds missed code away.
  claim zoom is :summary or shows_misses(result, listing.lines)

  // No line is shown without its heading, nor that without its own, and so on outward.
  claim keeps_headings(result, outline.nodes)

  // A statement's parts, such as the lines of a condition or of a heading, are shown together.
  claim keeps_statements(result, outline.nodes)

  // So a line is shown inside the whole of each condition around it.
  claim every line in 0..result.size {
    result[line] == result[first_of(listing, line)] and every opener in 0..line {
      if result[line] and is_inside(outline.nodes, line, opener) { result[opener] }
    }
  }

  var is_shown = match zoom {
    :whole => List.filled(listing.lines.size, true)
    :blocks => outside_blocks(listing, outline, :tested)
    :misses => listing.lines.map(line => line.has_missed)
    :summary => summary_lines(listing, outline)
  }

  show_headings(edit is_shown, outline.nodes)
  show_attached(edit is_shown, outline.nodes)
  proof blanks_are_harmless(outline.nodes, listing)
  show_spacing(edit is_shown, listing.lines, proof_only(outline.nodes))
  prove every line in 0..is_shown.size {
    is_shown[line] == is_shown[first_of(listing, line)] and every opener in 0..line {
      if is_shown[line] and is_inside(outline.nodes, line, opener) { is_shown[opener] }
    }
  } by {
    conditions_are_kept(is_shown, outline.nodes, listing, line)
  }

  is_shown
}

spec fn shows_misses(is_shown: [Bool], lines: [Line]) -> Bool {
  is_shown.size == lines.size and every at, line in lines { is_shown[at] or not line.has_missed }
}

spec fn keeps_headings(is_shown: [Bool], nodes: [Node]) -> Bool {
  every at in 0..nodes.size { keeps_heading(is_shown, nodes, at) }
}

spec fn keeps_heading(is_shown: [Bool], nodes: [Node], at: Int) -> Bool {
  if is_shown.get(at) == some(true) and nodes.get(at)?.heading is some(heading) {
    is_shown.get(heading) == some(true)
  } else {
    true
  }
}

spec fn keeps_statements(is_shown: [Bool], nodes: [Node]) -> Bool {
  every at, node in nodes {
    if node.is_attached and node.heading is some(heading) {
      is_shown.get(at) == is_shown.get(heading)
    }
  }
}

spec fn only_adds(after: [Bool], before: [Bool]) -> Bool {
  after.size == before.size and every at in 0..before.size { after[at] or not before[at] }
}

type BlockKind = tested | untested

// A block that no range covers is of neither kind. Nor is one missed line, since a fold would take
// as much room and say less.
fn is_of_kind(body: Tally, kind: BlockKind) -> Bool {
  match kind {
    :tested => body.missed == 0 and body.ran > 0
    :untested => body.missed > 1 and body.ran == 0
  }
}

// Marks the lines that aren't inside any block of this kind.
fn outside_blocks(listing: Listing, outline: Outline, kind: BlockKind) -> List<Bool> {
  claim result.size == listing.lines.size
  claim kind is :untested or shows_misses(result, listing.lines)

  var is_outside = List<Bool>(), block_end: Size = 0
  for at in 0..listing.lines.size {
    invariant kind is :untested or every line in 0..listing.lines.size {
      not listing.lines[line].has_missed
        or if line < at { is_outside[line] } else { line >= block_end }
    }

    is_outside.push(at >= block_end)
    body_end = outline.nodes[at].body_end
    if at >= block_end and is_of_kind(listing.tally(at + 1, body_end), kind) {
      block_end = body_end
    }
  }

  is_outside
}

// Marks the missed lines, but of a block in which no line fully ran, just the line that opens it.
fn summary_lines(listing: Listing, outline: Outline) -> List<Bool> {
  is_outside = outside_blocks(listing, outline, :untested)
  List.filled_by(listing.lines.size, at => {
    is_outside[at] and listing.tally(at, outline.nodes[at].body_end).missed > 0
  })
}

fn show_headings(edit is_shown: [Bool], nodes: [Node]) {
  proved require points_back(nodes) and is_shown.size == nodes.size
  claim only_adds(is_shown, old is_shown) and keeps_headings(is_shown, nodes)

  for at, node in reverse nodes {
    if is_shown[at] and node.heading is some(heading) { is_shown[heading] = true }
  }
}

// A statement is shown with the rest of its condition, its other branches and its closing bracket.
fn show_attached(edit is_shown: [Bool], nodes: [Node]) {
  proved require points_back(nodes)
    and is_shown.size == nodes.size
    and keeps_headings(is_shown, nodes)
  claim only_adds(is_shown, old is_shown)
  claim keeps_headings(is_shown, nodes) and keeps_statements(is_shown, nodes)

  for at, node in nodes {
    invariant only_adds(is_shown, old is_shown) and keeps_headings(is_shown, nodes)
    invariant keeps_statements(is_shown, nodes[..at])

    if node.is_attached and node.heading is some(heading) and is_shown[heading] {
      is_shown[at] = true
    }
  }
}

// Blank lines go with the line below them, so that no fold is made of blank lines alone.
fn show_spacing(edit is_shown: [Bool], lines: [Line], nodes: ProofOnly<List<Node>>) {
  proved require blanks_go_with_next(nodes, lines) and is_shown.size == nodes.size
  proved require keeps_headings(is_shown, nodes) and keeps_statements(is_shown, nodes)
  claim only_adds(is_shown, old is_shown)
  claim keeps_headings(is_shown, nodes) and keeps_statements(is_shown, nodes)

  for at, line in reverse lines {
    invariant only_adds(is_shown, old is_shown)
    invariant keeps_headings(is_shown, nodes) and keeps_statements(is_shown, nodes)

    proof if nodes[at].heading is some(heading) {
      headings_are_kept(is_shown, nodes, at + 1, heading)
    }

    if not line.has_code and (at == lines.size - 1 or is_shown[at + 1]) { is_shown[at] = true }
  }
}
