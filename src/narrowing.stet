// Folds away the lines that --lines doesn't choose, but for those that the chosen ones depend on.
part of zoom

pub fn narrowed_lines(listing: Listing, outline: Outline, zoom: Zoom, chosen: Span?) -> List<Bool> {
  proved require is_outline_of(outline.nodes, listing)

  var is_shown = shown_lines(listing, outline, zoom)
  if chosen is some(span) and zoom is not :whole { narrow(edit is_shown, listing, outline, span) }
  is_shown
}

fn narrow(edit is_shown: [Bool], listing: Listing, outline: Outline, chosen: Span) {
  proved require is_outline_of(outline.nodes, listing) and is_shown.size == listing.lines.size

  // The cases come first, since one that's missed needs its own conditions.
  is_kept = with_cases(is_shown, listing, outline, chosen)
  var is_context = List.filled_by(is_kept.size, at => is_kept[at] and listing.lines[at].has_missed)
  show_headings(edit is_context, outline.nodes)
  show_conditions(edit is_context, listing, outline, chosen)
  for at, line in reverse listing.lines {
    is_spacing = not line.has_code and is_shown.get(at + 1) != some(false)
    if not (is_kept[at] or is_context[at] or is_spacing) { is_shown[at] = false }
  }
}

// Marks the chosen lines that are shown, and every case above them whose body they're in.
fn with_cases(is_shown: [Bool], listing: Listing, outline: Outline, chosen: Span) -> List<Bool> {
  var is_around = List.filled(outline.nodes.size, false)
  for at in chosen.start..chosen.end {
    if not is_shown[at] { continue }
    if outline.nodes[at].parent is some(parent) { is_around[parent] = true }
    if outline.has_own_body(listing, at) { is_around[at] = true }
  }

  show_headings(edit is_around, outline.nodes)
  show_attached(edit is_around, outline.nodes)
  List.filled_by(is_shown.size, at => {
    is_shown[at]
      and (chosen.has(at) or (at < chosen.start and is_around[at] and outline.is_case(listing, at)))
  })
}

// Adds the rest of each heading. Below the chosen lines, that's only the rest of a wrapped
// condition or the `} while` of a loop, and not a later branch or a closing bracket.
fn show_conditions(edit is_shown: [Bool], listing: Listing, outline: Outline, chosen: Span) {
  for at, node in outline.nodes {
    if node.is_attached and node.heading is some(heading) and is_shown[heading] {
      if at < chosen.start or outline.firsts[at] < at or ends_loop(listing.line_text(at)) {
        is_shown[at] = true
      }
    }
  }
}
