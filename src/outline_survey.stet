// What's found out about every line before any is given a heading. Each fact has its own pass.
part of outline

// Each list has an item for each line.
data Survey {
  // The first line of the condition that it continues, or else the line itself.
  firsts: List<Size>,
  roles: List<Role>,
  body_ends: List<Size>,
  relatives: List<Relatives>,
  // The switch that it's in, if it's no deeper than that.
  switches: List<Size?>,
  // The first case that shares its body, or else the line itself.
  first_cases: List<Size>,
}

// The parent opens the block around a line. Only code has a sibling, which is the code before it at
// just its depth in that block.
data Relatives { parent: Size?, sibling: Size? }

fn Survey.new(listing: Listing) -> Survey {
  claim is_survey_of(result, listing)

  is_comment = comment_lines(listing)
  firsts = first_lines(listing, is_comment)
  roles = roles_of(listing, is_comment, firsts)
  indents = indents_of(listing, roles, firsts)
  ends = body_ends(indents)
  relatives = relatives_of(indents, roles, proof_only(listing))
  switches = switches_of(listing, roles, relatives)
  first_cases = first_cases_of(listing, roles, relatives)
  Survey { firsts, roles, body_ends: ends, relatives, switches, first_cases }
}

fn roles_of(listing: Listing, is_comment: [Bool], firsts: [Size]) -> List<Role> {
  proved require are_comments(is_comment, listing) and are_firsts(firsts, listing)
  claim are_roles(result, listing)

  List.filled_by(listing.lines.size, index => {
    match role_of(listing.line_text(index)) {
      // The line that ends a condition is code, though it may look like a preprocessor line.
      :filler if firsts[index] < index and firsts.get(index + 1) != some(firsts[index]) =>
        :statement
      :filler => :filler
      role => if is_comment[index] { :comment } else { role }
    }
  })
}

fn indents_of(listing: Listing, roles: [Role], firsts: [Size]) -> List<Size> {
  proved require are_roles(roles, listing) and are_firsts(firsts, listing)
  claim are_depths(result, listing)

  var indents = List.filled_by(roles.size, index => indentation(listing.line_text(index)))
  var next: Size = 0, next_code: Size = 0
  for index, role in reverse roles {
    invariant next == depth_of(listing, index) and next_code == next_code_depth(listing, index)
    invariant every line in 0..indents.size {
      indents[line]
        == if line < index { indentation(listing.line_text(line)) } else { depth_of(listing, line) }
    }

    // A condition's later lines are at least as deep as its first, so they end no block around it.
    own = max(indents[index], indents[firsts[index]])
    match role {
      // Filler is as deep as what follows it, so it never opens a block or trails behind one.
      :filler => {}
      // A comment may trail behind a block, but mustn't head the code that follows it.
      :comment => next = max(own, next_code)
      :body_start | :sequel | :label | :statement => {
        next = own
        next_code = own
      }
    }

    indents[index] = next
  }

  indents
}

fn body_ends(indents: [Size]) -> List<Size> {
  claim result.size == indents.size
    and every line in 0..indents.size { ends_at(indents, line, result[line]) }

  var ends = List.filled(indents.size, Size(0))
  for index, indent in reverse indents {
    invariant every line in index..indents.size { ends_at(indents, line, ends[line]) }

    var end = index + 1
    while end < indents.size and indents[end] > indent {
      invariant index < end <= indents.size and every at in index + 1..end { indents[at] > indent }

      end = ends[end]
    }

    ends[index] = end
  }

  ends
}

fn relatives_of(indents: [Size], roles: [Role], listing: ProofOnly<Listing>) -> List<Relatives> {
  proved require are_depths(indents, listing) and are_roles(roles, listing)
  claim result.size == roles.size and are_relatives(result, listing)

  // `path` has the latest line at each depth, from the outermost in.
  var relatives = List<Relatives>(), path = List<Size>()
  relatives.reserve(roles.size)
  for index, role in roles {
    invariant relatives.size == index and are_relatives(relatives, listing)
    invariant is_path(path, listing, index)  // No line that could still be a relative has left it.

    (parent, sibling) = climb(edit path, index, indents, roles, listing)
    relatives.push(Relatives { parent, sibling: if role.is_code() { sibling } else { none } })
  }

  relatives
}

// Moves the path on to a line. Returns its parent, and the code before it at just its depth.
fn climb(
  edit path: List<Size>,
  index: Size,
  indents: [Size],
  roles: [Role],
  listing: ProofOnly<Listing>,
) -> (Size?, Size?) {
  proved require are_depths(indents, listing) and are_roles(roles, listing)
  proved require index < roles.size and is_path(path, listing, index)
  claim is_path(path, listing, index + 1)
  claim result.0 == parent_of(listing, index)
  claim if is_code(listing, index) { result.1 == sibling_of(listing, index) }

  proof depth_facts(listing, index)
  proof unfold is_path(path, listing, index)
  kept = path.partition_point(line => indents[line] < indents[index])
  sibling = if path.get(kept) is some(line)
      and indents[line] == indents[index]
      and roles[line] is not :comment {
    some(line)
  } else {
    none
  }

  path.truncate(kept)
  parent = path.last()
  prove parent_of(listing, index) is not some(line) or is_needed(listing, line, index)

  // The sibling stays on the path, and ahead of a comment, since its statement may go on.
  if roles[index] is :filler | :comment and sibling is some(line) { path.push(line) }
  if roles[index] is not :filler { path.push(index) }
  (parent, sibling)
}

// Returns the nearest code above a line.
fn code_before(roles: [Role], line: Size, listing: ProofOnly<Listing>) -> Size? {
  proved require are_roles(roles, listing) and line < roles.size
  claim result == previous_code(listing, line)

  roles[..line].find_last_where(role => role.is_code())
}

// Cases may be no deeper than their switch. Then it holds the code at that depth from its first
// case up to its closing brace.
fn switches_of(listing: Listing, roles: [Role], relatives: [Relatives]) -> List<Size?> {
  proved require are_roles(roles, listing)
  proved require relatives.size == roles.size and are_relatives(relatives, listing)
  claim result.size == roles.size and are_switches(result, listing)

  var switches = List<Size?>.filled(roles.size, none)
  for line, near in relatives {
    invariant are_switches(switches[..line], listing)
    invariant every later in line..switches.size { switches[later] is none }

    sibling = near.sibling else continue
    if is_first_case(listing, roles, line, sibling) {
      switches[line] = sibling
    } else if switches[sibling] is some(switch)
        and not ends_switch(listing.line_text(line), listing.line_text(sibling)) {
      switches[line] = switch
    }
  }

  switches
}

// Whether a line is a case, and its sibling is a switch. A wrapped one has its brace on its last
// line.
fn is_first_case(listing: Listing, roles: [Role], line: Size, sibling: Size) -> Bool {
  proved require are_roles(roles, listing) and sibling < line < roles.size

  if roles[line] is not :label or roles[sibling] is :label { return false }
  last = code_before(roles, line, proof_only(listing)) else sibling
  opens_brace(listing.line_text(sibling)) or opens_brace(listing.line_text(last))
}

// A case that ends at its colon shares the body of the next code, if that's a case at its depth.
fn first_cases_of(listing: Listing, roles: [Role], relatives: [Relatives]) -> List<Size> {
  proved require are_roles(roles, listing)
  proved require relatives.size == roles.size and are_relatives(relatives, listing)
  claim result.size == roles.size
  claim every line in 0..result.size { result[line] == first_case_of(listing, line) }

  var first_cases = List.filled_by(roles.size, line => Size(line))
  for line, near in relatives {
    invariant every at in 0..first_cases.size {
      first_cases[at] == if at < line { first_case_of(listing, at) } else { at }
    }

    if roles[line] is :label
        and near.sibling is some(sibling)
        and roles[sibling] is :label
        and code_before(roles, line, proof_only(listing)) == some(sibling)
        and ends_in_colon(listing.line_text(sibling)) {
      first_cases[line] = first_cases[sibling]
    }
  }

  first_cases
}
