// Decides which lines are shown at each level of zoom.
part narrowing, proofs/zoom

import ./conditions { are_firsts, first_of }
import ./listing { Line, Listing, Tally, missed_among }
import ./outline {
  Node, Outline, blanks_are_harmless, blanks_go_with_next, is_inside, is_outline_of, is_under,
  points_back, statement_of,
}
import ./span { Span }
import ./syntax { ends_loop }

// From the closest to the farthest.
pub table Zoom | title: Str {
  whole        | "every line"
  blocks       | "tested blocks folded"
  misses       | "missed code only"
  summary      | "missed blocks folded"
}

// Returns whether each line is shown at a zoom, until something is folded or opened by hand.
pub fn shown_lines(listing: Listing, outline: Outline, zoom: Zoom, chosen: Span?) -> List<Bool> {
  proved require is_outline_of(outline.nodes, listing) and are_firsts(outline.firsts, listing)
  claim result.size == listing.lines.size

  // A choice changes nothing at the closest zoom. At the others it only folds lines outside it.
  claim if zoomed_lines(listing, outline, zoom) returns was_shown {
    if chosen is some(span) and zoom is not :whole {
      only_folds_outside(result, was_shown, span) and folds_the_rest(result, listing, outline, span)
    } else {
      result == was_shown
    }
  }

  // Missed code is still shown with its headings, and inside the whole of each condition around it.
  claim keeps_context(result, listing, outline.nodes)

  var is_shown = zoomed_lines(listing, outline, zoom)
  proof context_is_kept(is_shown, listing, outline.nodes)
  if chosen is some(span) and zoom is not :whole { narrow(edit is_shown, listing, outline, span) }
  is_shown
}

// Returns whether the zoom alone would show each line, before --lines folds any more.
pub fn zoomed_lines(listing: Listing, outline: Outline, zoom: Zoom) -> List<Bool> {
  require outline.nodes.size == listing.lines.size
  proved require is_outline_of(outline.nodes, listing)
  claim result.size == listing.lines.size

  // Only the summary folds missed code away.
  claim zoom is :summary or shows_misses(result, listing.lines)

  // No line is shown without its heading, nor that without its own, and so on outward.
  claim keeps_headings(result, outline.nodes)

  // A statement's parts, such as the lines of a condition or of a heading, are shown together.
  claim keeps_statements(result, outline.nodes)

  // So a line is shown inside the whole of each condition around it.
  claim every line in 0..result.size {
    result[line] == result[first_of(listing, line)] and every opener in 0..line {
      if result[line] and is_inside(outline.nodes, line, opener) { result[opener] }
    }
  }

  // Code is shown just when the zoom asks for a line of its statement, or for one under that.
  claim every at, line in listing.lines {
    not line.has_code
      or result[at] == is_needed(listing, outline.nodes, zoom, statement_of(outline.nodes, at))
  }

  // Every zoom but the closest folds each tested block. What's left of it is part of its heading.
  claim zoom is :whole or folds_blocks(result, listing, outline.nodes, :tested)
  claim zoom is not :summary or folds_blocks(result, listing, outline.nodes, :untested)

  var is_shown = match zoom {
    :whole => List.filled(listing.lines.size, true)
    :blocks => outside_blocks(listing, outline, :tested)
    :misses => listing.lines.map(line => line.has_missed)
    :summary => summary_lines(listing, outline)
  }

  prove every at in 0..is_shown.size { is_shown[at] == is_wanted(listing, outline.nodes, zoom, at) }
  show_headings(edit is_shown, outline.nodes)
  show_attached(edit is_shown, outline.nodes)
  proof blanks_are_harmless(outline.nodes, listing)
  show_spacing(edit is_shown, listing.lines, proof_only(outline.nodes))
  prove every line in 0..is_shown.size {
    is_shown[line] == is_shown[first_of(listing, line)] and every opener in 0..line {
      if is_shown[line] and is_inside(outline.nodes, line, opener) { is_shown[opener] }
    }
  } by {
    conditions_are_kept(is_shown, outline.nodes, listing, line)
  }

  proof blocks_are_folded(is_shown, listing, outline.nodes, zoom, :tested)
  proof blocks_are_folded(is_shown, listing, outline.nodes, zoom, :untested)

  is_shown
}

// However its parameters are wrapped, a function's heading is shown whole above any of its body.
pub proof fn functions_are_named(
  listing: Listing,
  blocks: Outline,
  zoom: Zoom,
  first: Int,
  start: Int,
  line: Int,
) {
  require is_outline_of(blocks.nodes, listing), outline.is_function_heading(listing, first, start)
  require is_inside(blocks.nodes, line, start)
  claim if zoomed_lines(listing, blocks, zoom) returns is_shown {
    every at in first..start + 1 {
      if is_shown[line] and outline.is_code(listing, at) { is_shown[at] }
    }
  } by {
    outline.functions_keep_their_names(blocks.nodes, listing, first, start)
    if zoomed_lines(listing, blocks, zoom) returns is_shown {
      statements_are_kept(is_shown, blocks.nodes)
    }
  }
}

// Cases that share a body are shown or folded together, and none of it is shown without them all.
// The body is the last case's block, or that of a line under it, such as a `{`.
pub proof fn cases_stay_together(
  listing: Listing,
  blocks: Outline,
  zoom: Zoom,
  first: Int,
  last: Int,
  case: Int,
) {
  require is_outline_of(blocks.nodes, listing), outline.are_shared_cases(listing, first, last)
  require first <= case <= last, outline.is_code(listing, case)
  claim if zoomed_lines(listing, blocks, zoom) returns is_shown {
    is_shown[case] == is_shown[last] and every line in 0..is_shown.size {
      if is_inside(blocks.nodes, line, last) or is_under(blocks.nodes, line, last) {
        is_shown[case] or not is_shown[line]
      }
    }
  } by {
    // Both are in the first case's statement, which is shown or folded whole.
    outline.cases_are_one_statement(blocks.nodes, listing, first, last, case)
    outline.cases_are_one_statement(blocks.nodes, listing, first, last, last)
    if zoomed_lines(listing, blocks, zoom) returns is_shown {
      statements_are_kept(is_shown, blocks.nodes)
      prove every line in 0..is_shown.size {
        if is_under(blocks.nodes, line, last) and is_shown[line] { is_shown[last] }
      }
    }
  }
}

// The lines that a zoom asks for, before their headings are added.
spec fn is_wanted(listing: Listing, nodes: [Node], zoom: Zoom, line: Int) -> Bool {
  require 0 <= line < nodes.size

  match zoom {
    :whole => true
    :blocks => not is_in_block(listing, nodes, :tested, line)
    :misses => listing.lines.get(line)?.has_missed == some(true)
    :summary => not is_in_block(listing, nodes, :untested, line)
      and missed_among(listing.lines.slice(line, nodes[line].body_end) else []) > 0
  }
}

spec fn is_needed(listing: Listing, nodes: [Node], zoom: Zoom, line: Int) -> Bool {
  any wanted in 0..nodes.size {
    is_wanted(listing, nodes, zoom, wanted) and (wanted == line or is_under(nodes, wanted, line))
  }
}

spec fn is_in_block(listing: Listing, nodes: [Node], kind: BlockKind, line: Int) -> Bool {
  any opener in 0..nodes.size {
    is_inside(nodes, line, opener) and opens(listing, nodes, kind, opener)
  }
}

// Whether this line opens a block of the kind.
spec fn opens(listing: Listing, nodes: [Node], kind: BlockKind, opener: Int) -> Bool {
  require 0 <= opener < nodes.size

  body = listing.lines.slice(opener + 1, nodes[opener].body_end) else return false
  match kind {
    :tested => body.any(line => line.has_run) and not body.any(line => line.has_missed)
    :untested => missed_among(body) > 1 and body.all(line => line.has_missed or not line.has_run)
  }
}

// Whether the only code that's shown inside each such block is part of its opener's statement.
spec fn folds_blocks(is_shown: [Bool], listing: Listing, nodes: [Node], kind: BlockKind) -> Bool {
  is_shown.size == nodes.size
    and nodes.size == listing.lines.size
    and every opener in 0..nodes.size {
      not opens(listing, nodes, kind, opener) or every line in opener + 1..nodes[opener].body_end {
        not (is_shown[line] and listing.lines[line].has_code) or statement_of(nodes, line) <= opener
      }
    }
}

spec fn shows_misses(is_shown: [Bool], lines: [Line]) -> Bool {
  is_shown.size == lines.size and every at, line in lines { is_shown[at] or not line.has_missed }
}

spec fn keeps_headings(is_shown: [Bool], nodes: [Node]) -> Bool {
  every at in 0..nodes.size { keeps_heading(is_shown, nodes, at) }
}

spec fn keeps_heading(is_shown: [Bool], nodes: [Node], at: Int) -> Bool {
  if is_shown.get(at) == some(true) and nodes.get(at)?.heading is some(heading) {
    is_shown.get(heading) == some(true)
  } else {
    true
  }
}

spec fn keeps_statements(is_shown: [Bool], nodes: [Node]) -> Bool {
  every at, node in nodes {
    if node.is_attached and node.heading is some(heading) {
      is_shown.get(at) == is_shown.get(heading)
    }
  }
}

spec fn only_adds(after: [Bool], before: [Bool]) -> Bool {
  after.size == before.size and every at in 0..before.size { after[at] or not before[at] }
}

type BlockKind = tested | untested

// A block that no range covers is of neither kind. Nor is one missed line, since a fold would take
// as much room and say less.
fn is_of_kind(body: Tally, kind: BlockKind) -> Bool {
  match kind {
    :tested => body.missed == 0 and body.ran > 0
    :untested => body.missed > 1 and body.ran == 0
  }
}

// Marks the lines that aren't inside any block of this kind.
fn outside_blocks(listing: Listing, outline: Outline, kind: BlockKind) -> List<Bool> {
  proved require is_outline_of(outline.nodes, listing)
  claim result.size == listing.lines.size
  claim every line in 0..result.size {
    result[line] == not is_in_block(listing, outline.nodes, kind, line)
  }

  var is_outside = List<Bool>(), block_end: Size = 0
  spec var folded = 0
  for at in 0..listing.lines.size {
    invariant block_end <= at
      or (0 <= folded < at
        and opens(listing, outline.nodes, kind, folded)
        and outline.nodes[folded].body_end == block_end)
    invariant every opener in 0..at {
      not opens(listing, outline.nodes, kind, opener) or outline.nodes[opener].body_end <= block_end
    }

    is_outside.push(at >= block_end)
    body_end = outline.nodes[at].body_end
    proof tally_gives_kind(listing, outline.nodes, kind, at)
    if at >= block_end and is_of_kind(listing.tally(at + 1, body_end), kind) {
      block_end = body_end
      spec folded = at
    }
  }

  is_outside
}

// Marks the missed lines, but of a block in which no line fully ran, just the line that opens it.
fn summary_lines(listing: Listing, outline: Outline) -> List<Bool> {
  proved require is_outline_of(outline.nodes, listing)

  is_outside = outside_blocks(listing, outline, :untested)
  List.filled_by(listing.lines.size, at => {
    is_outside[at] and listing.tally(at, outline.nodes[at].body_end).missed > 0
  })
}

fn show_headings(edit is_shown: [Bool], nodes: [Node]) {
  proved require points_back(nodes) and is_shown.size == nodes.size
  claim only_adds(is_shown, old is_shown) and keeps_headings(is_shown, nodes)
  claim every line in 0..nodes.size { is_shown[line] == heads_any(old is_shown, nodes, line) }

  for at, node in reverse nodes {
    proof heads_further(old is_shown, nodes, at)
    if is_shown[at] and node.heading is some(heading) { is_shown[heading] = true }
  }

  prove every line in 0..nodes.size {
    every wanted in 0..nodes.size {
      is_shown[line] or not (is_shown[wanted] and is_under(nodes, wanted, line))
    }
  } by {
    headings_are_kept(is_shown, nodes, wanted, line)
  }
}

// A statement is shown with the rest of its condition, its other branches and its closing bracket.
fn show_attached(edit is_shown: [Bool], nodes: [Node]) {
  proved require points_back(nodes)
    and is_shown.size == nodes.size
    and keeps_headings(is_shown, nodes)
  claim only_adds(is_shown, old is_shown)
  claim keeps_headings(is_shown, nodes) and keeps_statements(is_shown, nodes)
  claim every line in 0..nodes.size { is_shown[line] == (old is_shown)[statement_of(nodes, line)] }

  for at, node in nodes {
    if node.is_attached and node.heading is some(heading) and is_shown[heading] {
      is_shown[at] = true
    }
  }
}

// Blank lines go with the line below them, so that no fold is made of blank lines alone.
fn show_spacing(edit is_shown: [Bool], lines: [Line], nodes: ProofOnly<List<Node>>) {
  proved require blanks_go_with_next(nodes, lines) and is_shown.size == nodes.size
  proved require keeps_headings(is_shown, nodes) and keeps_statements(is_shown, nodes)
  claim only_adds(is_shown, old is_shown)
  claim keeps_headings(is_shown, nodes) and keeps_statements(is_shown, nodes)
  claim every at, line in lines { not line.has_code or is_shown[at] == (old is_shown)[at] }

  for at, line in reverse lines {
    proof if nodes[at].heading is some(heading) {
      headings_are_kept(is_shown, nodes, at + 1, heading)
    }

    if not line.has_code and (at == lines.size - 1 or is_shown[at + 1]) { is_shown[at] = true }
  }
}
