part of zoom

proof fn headings_are_kept(is_shown: [Bool], nodes: [Node], line: Int, heading: Int) {
  require is_shown.size == nodes.size, keeps_headings(is_shown, nodes)
  decreases max(line, 0)
  claim if is_under(nodes, line, heading) and is_shown[line] { is_shown[heading] }

  if is_under(nodes, line, heading) and nodes[line].heading is some(next) {
    headings_are_kept(is_shown, nodes, next, heading)
  }
}

proof fn conditions_are_kept(is_shown: [Bool], nodes: [Node], listing: Listing, line: Int) {
  require is_outline_of(nodes, listing), is_shown.size == nodes.size, 0 <= line < nodes.size
  require keeps_headings(is_shown, nodes), keeps_statements(is_shown, nodes)
  claim is_shown[line] == is_shown[first_of(listing, line)]
  claim every opener in 0..line {
    if is_shown[line] and is_inside(nodes, line, opener) { is_shown[opener] }
  } by {
    if is_inside(nodes, line, opener) {
      outline.openers_are_headings(nodes, listing, line, opener)
      headings_are_kept(is_shown, nodes, line, first_of(listing, opener))
      outline.conditions_are_attached(nodes, listing, opener)
    }
  }

  outline.conditions_are_attached(nodes, listing, line)
}
