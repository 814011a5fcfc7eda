part of outline

spec fn are_roles(roles: [Role], listing: Listing) -> Bool {
  roles.size == listing.lines.size
    and every line in 0..roles.size { roles[line] == role_at(listing, line) }
}

spec fn are_depths(indents: [Size], listing: Listing) -> Bool {
  indents.size == listing.lines.size
    and every line in 0..indents.size { indents[line] == depth_of(listing, line) }
}

// The path has every line before `end` that can still be a parent or a sibling, in order.
spec fn is_path(path: [Size], listing: Listing, end: Int) -> Bool {
  opaque

  require 0 <= end <= listing.lines.size

  (every line in path {
    line < end
      and role_at(listing, line) is not :filler
      and (not is_code(listing, line) or is_latest(listing, line, end))
  })
    and (every j in 0..path.size {
      every i in 0..j {
        path[i] < path[j]
          and depth_of(listing, path[i]) + Int(is_code(listing, path[j]))
            <= depth_of(listing, path[j])
      }
    })
    and (every line in 0..end { path.has(line) or not is_needed(listing, line, end) })
}

spec fn is_needed(listing: Listing, line: Int, end: Int) -> Bool {
  require 0 <= line < end <= listing.lines.size

  (role_at(listing, line) is not :filler and body_end_of(listing, line) >= end)
    or (is_code(listing, line)
      and is_latest(listing, line, end)
      and depth_of(listing, line) <= next_code_depth(listing, end))
}

proof fn depth_facts(listing: Listing, line: Int) {
  require 0 <= line < listing.lines.size
  decreases listing.lines.size - line
  claim depth_of(listing, line) >= next_code_depth(listing, line) >= 0
  claim if is_code(listing, line) { depth_of(listing, line) == next_code_depth(listing, line) }

  unfold depth_of(listing, line)
  if line + 1 < listing.lines.size { depth_facts(listing, line + 1) }
}

spec fn ends_at(indents: [Size], line: Int, end: Int) -> Bool {
  0 <= line < end <= indents.size
    and (end == indents.size or indents[end] <= indents[line])
    and every at in line + 1..end { indents[at] > indents[line] }
}
