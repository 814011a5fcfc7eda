part of zoom

proof fn headings_are_kept(is_shown: [Bool], nodes: [Node], line: Int, heading: Int) {
  require is_shown.size == nodes.size, keeps_headings(is_shown, nodes)
  decreases max(line, 0)
  claim if is_under(nodes, line, heading) and is_shown[line] { is_shown[heading] }

  if is_under(nodes, line, heading) and nodes[line].heading is some(next) {
    headings_are_kept(is_shown, nodes, next, heading)
  }
}

proof fn conditions_are_kept(is_shown: [Bool], nodes: [Node], listing: Listing, line: Int) {
  require is_outline_of(nodes, listing), is_shown.size == nodes.size, 0 <= line < nodes.size
  require keeps_headings(is_shown, nodes), keeps_statements(is_shown, nodes)
  claim is_shown[line] == is_shown[first_of(listing, line)]
  claim every opener in 0..line {
    if is_shown[line] and is_inside(nodes, line, opener) { is_shown[opener] }
  } by {
    if is_inside(nodes, line, opener) {
      outline.openers_are_headings(nodes, listing, line, opener)
      headings_are_kept(is_shown, nodes, line, first_of(listing, opener))
    }
  }
}

spec fn heads_any(is_wanted: [Bool], nodes: [Node], line: Int) -> Bool {
  any wanted in 0..is_wanted.size {
    is_wanted[wanted] and (wanted == line or is_under(nodes, wanted, line))
  }
}

proof fn heads_further(is_wanted: [Bool], nodes: [Node], line: Int) {
  require points_back(nodes), 0 <= line < nodes.size
  claim if nodes[line].heading is some(heading) and heads_any(is_wanted, nodes, line) {
    heads_any(is_wanted, nodes, heading)
  }

  if nodes[line].heading is some(heading) {
    prove every wanted in 0..nodes.size {
      if is_under(nodes, wanted, line) { is_under(nodes, wanted, heading) }
    }
  }
}

proof fn tally_gives_kind(listing: Listing, nodes: [Node], kind: BlockKind, opener: Int) {
  require is_outline_of(nodes, listing), 0 <= opener < nodes.size
  claim is_of_kind(listing.tally(opener + 1, nodes[opener].body_end), kind)
    == opens(listing, nodes, kind, opener)
}

proof fn blocks_are_folded(
  is_shown: [Bool],
  listing: Listing,
  nodes: [Node],
  zoom: Zoom,
  kind: BlockKind,
) {
  require is_outline_of(nodes, listing), is_shown.size == nodes.size
  require every at, line in listing.lines {
    not line.has_code or is_shown[at] == is_needed(listing, nodes, zoom, statement_of(nodes, at))
  }

  claim if zoom is :summary or (kind is :tested and zoom is not :whole) {
    folds_blocks(is_shown, listing, nodes, kind)
  } by {
    prove every opener in 0..nodes.size {
      every line in 0..nodes.size {
        if opens(listing, nodes, kind, opener) and is_inside(nodes, line, opener) {
          not is_needed(listing, nodes, zoom, line)
        }
      }
    } by {
      block_is_not_needed(listing, nodes, zoom, kind, opener, line)
    }
  }
}

proof fn block_is_not_needed(
  listing: Listing,
  nodes: [Node],
  zoom: Zoom,
  kind: BlockKind,
  opener: Int,
  line: Int,
) {
  require is_outline_of(nodes, listing),
    is_inside(nodes, line, opener),
    opens(listing, nodes, kind, opener)
  require zoom is :summary or (kind is :tested and zoom is not :whole)
  claim not is_needed(listing, nodes, zoom, line)

  prove every wanted in 0..nodes.size {
    if is_under(nodes, wanted, line) { is_inside(nodes, wanted, opener) }
  } by {
    outline.headings_are_in_reach(nodes, listing, wanted, line)
  }
}

proof fn statements_are_kept(is_shown: [Bool], nodes: [Node]) {
  require is_shown.size == nodes.size, keeps_statements(is_shown, nodes)
  claim every line in 0..nodes.size { is_shown[line] == is_shown[statement_of(nodes, line)] }
}

proof fn context_is_kept(is_shown: [Bool], listing: Listing, nodes: [Node]) {
  require is_outline_of(nodes, listing)
  require keeps_headings(is_shown, nodes), keeps_conditions(is_shown, listing)
  claim keeps_context(is_shown, listing, nodes)

  prove every line in 0..nodes.size {
    every at in 0..nodes.size {
      if is_shown[line] and is_under(nodes, line, at) { is_shown[at] }
    }
  }

  prove every line in 0..nodes.size {
    every opener in 0..line {
      if is_inside(nodes, line, opener) { is_under(nodes, line, first_of(listing, opener)) }
    }
  } by {
    outline.openers_are_headings(nodes, listing, line, opener)
  }
}

proof fn first_lines_are_kept(is_shown: [Bool], nodes: [Node]) {
  require is_shown.size == nodes.size, keeps_headings(is_shown, nodes)
  claim every line in 0..nodes.size { is_shown[statement_of(nodes, line)] or not is_shown[line] }
}

proof fn conditions_follow_firsts(listing: Listing, nodes: [Node]) {
  require is_outline_of(nodes, listing)
  claim every line, node in nodes {
    first_of(listing, line) == line
      or (node.is_attached and node.heading == some(first_of(listing, line)))
  }
}
