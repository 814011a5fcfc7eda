// Folds away the lines that --lines doesn't choose, but for those that the chosen ones depend on.
part of zoom

fn narrow(edit is_shown: [Bool], listing: Listing, outline: Outline, chosen: Span) {
  proved require is_outline_of(outline.nodes, listing) and are_firsts(outline.firsts, listing)
  proved require keeps_context(is_shown, listing, outline.nodes)
  claim only_folds_outside(is_shown, old is_shown, chosen)
  claim folds_the_rest(is_shown, listing, outline, chosen)
  claim keeps_context(is_shown, listing, outline.nodes)

  // The cases come first, since one that's missed needs its own conditions.
  is_kept = with_cases(is_shown, listing, outline, chosen)
  var is_context = List.filled_by(is_kept.size, at => is_kept[at] and listing.lines[at].has_missed)
  show_headings(edit is_context, outline.nodes)
  show_conditions(edit is_context, listing, outline, chosen)
  proof context_is_kept(is_context, listing, outline.nodes)
  for at, line in reverse listing.lines {
    invariant every other in 0..is_shown.size {
      if other < at or is_kept[other] or is_context[other] {
        is_shown[other] == (old is_shown)[other]
      } else {
        not is_shown[other] or ((old is_shown)[other] and not listing.lines[other].has_code)
      }
    }

    is_spacing = not line.has_code and is_shown.get(at + 1) != some(false)
    if not (is_kept[at] or is_context[at] or is_spacing) { is_shown[at] = false }
  }
}

// Marks the chosen lines that are shown, and every case above them whose body they're in.
fn with_cases(is_shown: [Bool], listing: Listing, outline: Outline, chosen: Span) -> List<Bool> {
  proved require is_outline_of(outline.nodes, listing) and is_shown.size == listing.lines.size
  claim only_folds_outside(result, is_shown, chosen)
  claim every at in 0..result.size { may_keep(listing, outline, chosen, at) or not result[at] }

  var is_around = List.filled(outline.nodes.size, false)
  for at in chosen.start..chosen.end {
    if not is_shown[at] { continue }
    if outline.nodes[at].parent is some(parent) { is_around[parent] = true }
    if outline.has_own_body(listing, at) { is_around[at] = true }
  }

  show_headings(edit is_around, outline.nodes)
  show_attached(edit is_around, outline.nodes)
  List.filled_by(is_shown.size, at => {
    is_shown[at]
      and (chosen.has(at) or (at < chosen.start and is_around[at] and outline.is_case(listing, at)))
  })
}

// Adds the rest of each heading. Below the chosen lines, that's only the rest of a wrapped
// condition or the `} while` of a loop, and not a later branch or a closing bracket.
fn show_conditions(edit is_shown: [Bool], listing: Listing, outline: Outline, chosen: Span) {
  proved require is_outline_of(outline.nodes, listing) and are_firsts(outline.firsts, listing)
  proved require is_shown.size == listing.lines.size and keeps_headings(is_shown, outline.nodes)
  claim only_adds(is_shown, old is_shown)
  claim keeps_headings(is_shown, outline.nodes) and keeps_conditions(is_shown, listing)
  claim every line in 0..is_shown.size {
    (old is_shown)[statement_of(outline.nodes, line)] or not is_shown[line]
  }

  proof first_lines_are_kept(is_shown, outline.nodes)
  proof conditions_follow_firsts(listing, outline.nodes)
  for at, node in outline.nodes {
    if node.is_attached and node.heading is some(heading) and is_shown[heading] {
      if at < chosen.start or outline.firsts[at] < at or ends_loop(listing.line_text(at)) {
        is_shown[at] = true
      }
    }
  }
}

spec fn only_folds_outside(after: [Bool], before: [Bool], chosen: Span) -> Bool {
  only_adds(before, after) and every at in 0..after.size {
    if chosen.start <= at < chosen.end { after[at] == before[at] }
  }
}

// Other code is shown only if it's a case above the choice, or its statement has or heads a missed
// line that's shown and is either chosen or such a case.
spec fn folds_the_rest(is_shown: [Bool], listing: Listing, outline: Outline, chosen: Span) -> Bool {
  is_shown.size == listing.lines.size
    and outline.nodes.size == listing.lines.size
    and every at, line in listing.lines {
      if is_shown[at] and line.has_code and not may_keep(listing, outline, chosen, at) {
        any missed in 0..is_shown.size {
          is_shown[missed]
            and listing.lines[missed].has_missed
            and may_keep(listing, outline, chosen, missed)
            and (missed == statement_of(outline.nodes, at)
              or is_under(outline.nodes, missed, statement_of(outline.nodes, at)))
        }
      }
    }
}

spec fn may_keep(listing: Listing, outline: Outline, chosen: Span, line: Int) -> Bool {
  require 0 <= line < listing.lines.size and outline.nodes.size == listing.lines.size

  line < chosen.end and (line >= chosen.start or outline.is_case(listing, line))
}

spec fn keeps_context(is_shown: [Bool], listing: Listing, nodes: [Node]) -> Bool {
  is_shown.size == listing.lines.size and every missed, line in listing.lines {
    if is_shown[missed] and line.has_missed {
      every at in 0..is_shown.size {
        if is_context_of(listing, nodes, missed, at) { is_shown[at] }
      }
    }
  }
}

spec fn keeps_conditions(is_shown: [Bool], listing: Listing) -> Bool {
  is_shown.size == listing.lines.size
    and every line in 0..is_shown.size { is_shown[line] == is_shown[first_of(listing, line)] }
}

// Whether `at` is one of a line's headings, or is in its own condition or in one around it.
spec fn is_context_of(listing: Listing, nodes: [Node], line: Int, at: Int) -> Bool {
  require 0 <= line < listing.lines.size and 0 <= at < listing.lines.size

  is_under(nodes, line, at)
    or first_of(listing, at) == first_of(listing, line)
    or any opener in 0..line {
      is_inside(nodes, line, opener) and first_of(listing, at) == first_of(listing, opener)
    }
}
