// Gives each line its heading, by the first rule that fits it.
part of outline

// The earlier line that a line goes with, and why. All but the last make them one statement.
type Tie =
  | goes_on_from(Size)    // as `else` or `}` does
  | starts_body_of(Size)  // as `{` does
  | shares_body_of(Size)  // as a case does
  | inside(Size?)         // a switch or a block, if it's in any

fn Tie.line(self) -> Size? {
  match self {
    :goes_on_from(line) | :starts_body_of(line) | :shares_body_of(line) => line
    :inside(opener) => opener
  }
}

fn Survey.tie_of(self, listing: Listing, line: Size) -> Tie {
  proved require is_survey_of(self, listing) and line < listing.lines.size
  claim is_tie_of(result, listing, line)

  parent = @relatives[line].parent
  sibling = @relatives[line].sibling else return :inside(parent)
  if @roles[line] is :sequel {
    // The brace that ends a switch goes with that, and not with its last case.
    ended_switch = if @switches[line] is none { @switches[sibling] } else { none }
    return :goes_on_from(ended_switch else sibling)
  }

  if @roles[line] is :body_start and @awaits_body(listing, sibling, line) {
    return :starts_body_of(sibling)
  }

  // The first case heads all the later ones, so finding the pins takes no longer for many.
  if @first_cases[line] < line { return :shares_body_of(@first_cases[line]) }
  :inside(@switches[line] else parent)
}

// Whether a body that starts on this line belongs to its sibling.
fn Survey.awaits_body(self, listing: Listing, sibling: Size, line: Size) -> Bool {
  proved require is_survey_of(self, listing) and sibling < line < listing.lines.size

  previous = code_before(@roles, line, proof_only(listing)) else sibling
  last = listing.line_text(previous)

  // A wrapped condition is judged by its last line alone, which may have begun the body already.
  if @firsts[previous] == @firsts[sibling] {
    return not is_finished(last) and not (@firsts[previous] < previous and opens_body(last))
  }

  // If the last line leaves the statement open, it doesn't matter how the first one ends. Otherwise
  // that decides, since parameters may have a trailing comma, or be declared below their function.
  (not is_finished(last) and not opens_brace(last)) or not is_finished(listing.line_text(sibling))
}

// A wrapped condition wins over any tie. Its first line heads its other lines, and stands for them
// as a heading. `above` has the nodes of the lines before this one.
fn Survey.node_of(self, listing: Listing, line: Size, tie: Tie, above: [Node]) -> Node {
  proved require is_survey_of(self, listing) and line < listing.lines.size
  proved require is_tie_of(tie, listing, line)
  proved require above.size == line and is_outline_so_far(above, listing)
  claim result.parent == parent_of(listing, line) and result.body_end == body_end_of(listing, line)
  claim result.heading == heading_of(listing, line) and result.is_code == is_code(listing, line)
  claim result.is_attached == continues(listing, line)
  claim result.starts_body == starts_body(listing, line)

  Relatives { parent, sibling } = @relatives[line]
  is_in_condition = @firsts[line] < line
  Node {
    parent,
    heading: if is_in_condition { @firsts[line] } else { tie.line().map(at => @firsts[at]) },
    is_attached: is_in_condition or match tie {
      :goes_on_from(_) | :starts_body_of(_) | :shares_body_of(_) => true
      :inside(opener) => opener is some(heading) and @is_joined_to(listing, line, heading, above)
    },
    // A line such as `):` also starts a body by being the end of its condition.
    starts_body: tie is :starts_body_of(_)
      or (is_in_condition and @roles[line] is :body_start and sibling is not none),
    is_code: @roles[line].is_code(),
    body_end: @body_ends[line],
  }
}

// Whether `&&` or the like ties a line to its heading, or to a line that continues that.
fn Survey.is_joined_to(self, listing: Listing, line: Size, heading: Size, above: [Node]) -> Bool {
  proved require is_survey_of(self, listing) and line < listing.lines.size and above.size == line

  if not @roles[line].is_code() { return false }
  previous = code_before(@roles, line, proof_only(listing)) else return false
  (previous == heading
      or (above[previous].is_attached and above[previous].heading == some(heading)))
    and is_joined(listing.line_text(previous), listing.line_text(line))
}
