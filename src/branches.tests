fn outcome(line: Size, name: Str, is_taken: Bool) -> Outcome {
  Outcome { branch: Branch { line, name: copy name.bytes }, is_taken }
}

test "a branch is counted once, and is missed only if no run took it" {
  var outcomes: List<Outcome> = [
    outcome(1, "a", true),
    outcome(1, "b", false),
    outcome(1, "a", false),
    outcome(1, "b", false),
  ]
  if each(false, true) { outcomes.reverse() }
  expect Branches.new(outcomes).on(1) == BranchTally { missed: 1, total: 2 }
}

test "a branch isn't taken by one of the same name on another line" {
  branches = Branches.new([outcome(0, "a", true), outcome(1, "a", false)])
  expect [0, 1, 2].map(line => branches.on(line))
    == [BranchTally { total: 1 }, BranchTally { missed: 1, total: 1 }, BranchTally {}]
}
