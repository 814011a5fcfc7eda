// Which branches were missed, over all of the runs.

// A branch is known by its line, which counts from 0, and by a name that's its own on that line.
pub data Branch { line: Size, name: List<u8> }

// What one run says of a branch.
pub data Outcome { branch: Branch, is_taken: Bool }

// Counts the branches of one line.
pub data BranchTally { missed: Size = 0, total: Size = 0 }

pub type Branches { by_line: Map<Size, BranchTally> }

// The outcomes are those of every run, in any order.
pub fn Branches.new(outcomes: [Outcome]) -> Branches {
  var by_line = Map<Size, BranchTally>()
  for branch, is_taken in merge(outcomes) {
    edit tally = by_line.get_or_insert(branch.line, BranchTally {})
    tally.total += 1
    if not is_taken { tally.missed += 1 }
  }

  Branches { by_line }
}

// Returns whether any run took each branch.
fn merge(outcomes: [Outcome]) -> Map<Branch, Bool> {
  var merged = Map<Branch, Bool>()
  for outcome in outcomes {
    edit is_taken = merged.get_or_insert(outcome.branch, false)
    if outcome.is_taken { is_taken = true }
  }

  merged
}

pub fn Branches.on(self, line: Size) -> BranchTally { @by_line.get(line) else BranchTally {} }
