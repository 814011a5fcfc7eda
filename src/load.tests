// Reading several coverage files, and adding up their runs.
import ./inputs {
  by_lines, command_for, disk_with_source, opened, record, refusal, report_of, save, save_sources,
}
import ./screens { screen_after }

with Fs, Disk, FileInfo, FileControl = disk_with_source()

test "a report from V8 may begin with white space" {
  save_sources(["a.c"])
  save("x.json", "\n  {report_of(["file:///x/a.c"], 10, count: 3)}\n")
  expect screen_after(opened("a.c x.json"), "g", (100, 14)).message() == "Line 1: ran 3×"
}

test "a record in which nothing counts is no run" {
  empty = record("src/a.c", "LF:0")
  expect refusal(command_for([empty])) == "no coverage file has a run of /here/src/a.c"
  app = opened(command_for([empty, by_lines]))
  expect screen_after(app).summary().ends_with("· 1 run")
    and screen_after(app).message() == "No run of this source in 1 file."
}

test "a record that gives no run isn't named as being used" {
  app = opened(command_for([record("/ci/src/a.c", "LF:0"), "0 1 1"]))
  expect screen_after(app).message() == "No run of this source in 1 file."
}

// A generated line of a record. Lines, names and counts are few, so that they often meet.
data Said { line: Place, kind: Kind, count: Few }

type Place = Int where 1 <= it <= 5
type Few = Int where 0 <= it <= 2

table Kind  | name: Str {
  whole     | ""
  first     | "0,0"
  second    | "0,f(a, b)"
  other     | "1,0"
  exception | "e0,0"
}

fn Said.text(self) -> Text {
  if @kind is :whole { return "DA:{@line},{@count}" }
  "BRDA:{@line},{@kind.name},{if @count == 0 and @kind is :first { "-" } else { "{@count}" }}"
}

// A line's count in one run, as README.md gives it.
fn model_count(run: [Said], line: Int) -> Int? {
  here = run.filter(said => said.line == line and said.kind is not :exception)
  given = here.filter(said => said.kind is :whole)
  if here.is_empty() { return none }
  (if given.is_empty() { here } else { given }).sum(said => said.count)
}

// Returns the line's status, and whether it's a missed line. The third is blank.
fn model_line(runs: [List<Said>], line: Int) -> (Text, Bool) {
  if line == 3 { return ("blank", false) }
  counts = runs.filter_map(run => model_count(run, line))
  if counts.is_empty() { return ("not measured", false) }
  if counts.sum() == 0 { return ("missed", true) }

  here = runs.flat_map(run => run).filter(said => said.line == line)
  named = [Kind.first, Kind.second, Kind.other].filter(kind => here.any(said => said.kind == kind))
  missed = named.count(kind => here.all(said => said.kind != kind or said.count == 0))
  if missed == 0 { return ("ran {counts.sum()}×", false) }
  ("ran {counts.sum()}×, branches missed: {missed} of {named.size}", true)
}

type Files = List<List<List<Said>>> where it.size <= 3

test "records match a simple model however they're split, and no fold hides a miss in silence" (
  files: Files,
  last: Said,
) {
  save("src/a.c", "f\n a\n\n b\ng\n")
  all_files = files + [[[Said { ..last, kind: :whole }]]]
  app = opened(command_for(all_files.map(file => {
    file.map(run => record("src/a.c", run.map(said => said.text()).join(" | "))).join(" | ")
  })))

  runs = all_files.flat_map(file => file)
  lines = [1, 2, 3, 4, 5].map(line => model_line(runs, line))
  run_count = runs.count(run => run.any(said => said.kind is not :exception))
  expect screen_after(app).summary().starts_with("{lines.count(line => line.1)} of")
    and app.run_count == run_count
  for index, line in lines {
    expect screen_after(app, "g{"j".repeat(index)}").message() == "Line {index + 1}: {line.0}"
  }

  hidden = lines[1..4].count(line => line.1)
  fold = screen_after(app, "\r").text()[2]
  expect fold.contains("missed in") == (hidden > 0)
  expect hidden == 0 or fold.contains("⋯ {hidden} missed in 3 lines")
}
