// Which branches were missed, over all of the runs.

// A branch is known by its line, which counts from 0, and by a name that's its own on that line.
pub data Branch { line: Size, name: List<u8> }

// What one run says of a branch.
pub data Outcome { branch: Branch, is_taken: Bool }

// Counts the branches of one line.
pub data BranchTally { missed: Size = 0, total: Size = 0 }

pub type Branches { by_line: Map<Size, BranchTally> }

// Whether some run has the branch, and no run took it.
pub spec fn is_missed(branch: Branch, outcomes: [Outcome]) -> Bool {
  is_named(branch, outcomes) and not is_taken(branch, outcomes)
}

spec fn is_named(branch: Branch, outcomes: [Outcome]) -> Bool {
  any outcome in outcomes { outcome.branch == branch }
}

spec fn is_taken(branch: Branch, outcomes: [Outcome]) -> Bool {
  any outcome in outcomes { outcome.branch == branch and outcome.is_taken }
}

pub spec fn has_missed_branch(line: Int, outcomes: [Outcome]) -> Bool {
  any outcome in outcomes {
    outcome.branch.line == line and is_missed(outcome.branch, outcomes)
  }
}

// The outcomes are those of every run, in any order.
pub fn Branches.new(outcomes: [Outcome]) -> Branches {
  claim every line: Size {
    (result.on(line).missed > 0) == has_missed_branch(line, outcomes)
  }

  Branches { by_line: count_by_line(merge(outcomes)) }
}

fn count_by_line(merged: Map<Branch, Bool>) -> Map<Size, BranchTally> {
  claim every line: Size {
    tally_at(result, line).total == total_on(merged.entry_list(), line)
      and tally_at(result, line).missed == missed_on(merged.entry_list(), line)
  }

  var by_line = Map<Size, BranchTally>()
  for branch, was_taken in merged {
    invariant every line: Size {
      tally_at(by_line, line).total + total_on(_rest.entry_list(), line)
          == total_on(merged.entry_list(), line)
        and tally_at(by_line, line).missed + missed_on(_rest.entry_list(), line)
          == missed_on(merged.entry_list(), line)
    }

    edit tally = by_line.get_or_insert(branch.line, BranchTally {})
    tally.total += 1
    if not was_taken { tally.missed += 1 }
  }

  by_line
}

spec fn tally_at(by_line: Map<Size, BranchTally>, line: Size) -> BranchTally {
  by_line.get(line) else BranchTally {}
}

spec fn total_on(merged: [MapEntry<Branch, Bool>], line: Int) -> Int {
  merged.count(entry => entry.key.line == line)
}

spec fn missed_on(merged: [MapEntry<Branch, Bool>], line: Int) -> Int {
  merged.count(entry => entry.key.line == line and not entry.value)
}

// Returns whether any run took each branch.
fn merge(outcomes: [Outcome]) -> Map<Branch, Bool> {
  claim every branch: Branch { is_merged(result, branch, outcomes) }

  var merged = Map<Branch, Bool>()
  for done, outcome in outcomes {
    invariant every branch: Branch { is_merged(merged, branch, outcomes[..done]) }

    edit was_taken = merged.get_or_insert(outcome.branch, false)
    if outcome.is_taken { was_taken = true }
  }

  merged
}

spec fn is_merged(merged: Map<Branch, Bool>, branch: Branch, outcomes: [Outcome]) -> Bool {
  merged.has(branch) == is_named(branch, outcomes)
    and (merged.get(branch) == some(true)) == is_taken(branch, outcomes)
}

pub fn Branches.on(self, line: Size) -> BranchTally { @by_line.get(line) else BranchTally {} }

// It doesn't matter how the runs are ordered, or how they're split among files.
pub proof fn order_is_ignored(one: [Outcome], other: [Outcome], line: Size) {
  require is_permutation(one, other)
  claim if Branches.new(one) returns first {
    if Branches.new(other) returns second {
      (first.on(line).missed > 0) == (second.on(line).missed > 0)
    }
  }
}
