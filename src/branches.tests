import ./inputs { command_for, disk_with_source, opened, record, report_of, source }
import ./samples { two_functions }
import ./screens { low, screen_after, screen_of }
import ./theme

with Fs, Disk, FileInfo, FileControl = disk_with_source()

fn outcome(line: Size, name: Str, is_taken: Bool) -> Outcome {
  Outcome { branch: Branch { line, name: copy name.bytes }, is_taken }
}

test "a branch is counted once, and is missed only if no run took it" {
  var outcomes: List<Outcome> = [
    outcome(1, "a", true),
    outcome(1, "b", false),
    outcome(1, "a", false),
    outcome(1, "b", false),
  ]
  if each(false, true) { outcomes.reverse() }
  expect Branches.new(outcomes).on(1) == BranchTally { missed: 1, total: 2 }
}

test "a branch isn't taken by one of the same name on another line" {
  branches = Branches.new([outcome(0, "a", true), outcome(1, "a", false)])
  expect [0, 1, 2].map(line => branches.on(line))
    == [BranchTally { total: 1 }, BranchTally { missed: 1, total: 1 }, BranchTally {}]
}

const with_branches = "SF:src/a.c | DA:1,3 | DA:2,3 | DA:3,3 | DA:5,3 | BRDA:2,0,0,3 | BRDA:2,0,1,0 | BRDA:3,e0,0,0 | end_of_record"

test "a line that ran and has a missed branch partly ran" {
  app = opened(command_for([with_branches]))
  expect screen_after(app).summary() == "1 of 4 measured lines missed · 1 run"
  expect screen_after(app).shown_with_marks().filter(gutter => gutter.to_int() is none) == ["~2"]
  expect screen_after(app).frame
    .runs()[2]
    .any(run => run.text == "if (a > 1) \{" and run.style == theme.ran)
  expect screen_after(app, "n").message() == "Line 2: ran 3×, branches missed: 1 of 2"
  expect screen_after(app, "--").shown_with_marks() == ["1", "~2", "4", "6"]
  expect screen_after(app, "\r").text()[2].ends_with("⋯ 1 missed in 4 lines, 1 not measured")
}

test "a branch that another run took isn't missed, wherever that run is" {
  other = record("./src/a.c", "DA:2,1 | BRDA:2,0,0,- | BRDA:2,0,1,1")
  var texts: List<Text> = [with_branches, other]
  if each(false, true) { texts.reverse() }
  if each(false, true) { texts = [texts.join(" | ")] }
  app = opened(command_for(texts))
  expect screen_after(app).summary() == "0 of 4 measured lines missed · 2 runs"
  expect screen_after(app, "j").message() == "Line 2: ran 4×"
}

test "a run that knows of no branches takes none" {
  app = opened(command_for([
    with_branches,
    each("0 {source.size} 1", report_of(["file:///here/src/a.c"])),
  ]))
  expect screen_after(app).summary() == "1 of 11 measured lines missed · 2 runs"
  expect screen_after(app).message() == "Line 1: ran 4×"
  expect screen_after(app, "j").message() == "Line 2: ran 4×, branches missed: 1 of 2"
}

test "branches alone measure their lines, and their names may hold commas" {
  app = opened(command_for([
    record("src/a.c", "BRDA:2,0,f(a, b),2 | BRDA:2,0,f(a, c),- | BRDA:8,0,0,-"),
  ]))
  expect screen_after(app).summary() == "2 of 2 measured lines missed · 1 run"
  expect screen_after(app, "n").message() == "Line 2: ran 2×, branches missed: 1 of 2"
  expect screen_after(app).shown_with_marks()[7] == "✗8"
    and screen_after(app, "jjjjjjj").message() == "Line 8: missed"
}

test "a missed branch makes a missed line for the title, folds, zooms, overview and stepping" {
  branched = two_functions.replace("  a", "  a¬")
  keys = each("\r", "-", "--", "---", "n", "nnN") + "g"
  expect screen_of(branched, keys, (80, 12)).text()
    == screen_of(two_functions.replace("  a", "  a«x»"), keys, (80, 12))
      .text()
      .map(row => row.replace("ax", "a "))
  expect screen_of(branched, each("n", "nnN"), low).message().starts_with("Line 2:")
}
