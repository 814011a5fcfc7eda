// Opens LCOV files from a fake disk, and reads the screen.
import file_details
import ./inputs {
  by_lines, command_for, disk_with_source, opened, record, refusal, report_of, v8_function,
  v8_range, v8_report, v8_script, save, save_sources, source,
}
import ./screens { screen_after }
import ./theme

with Fs, Disk, FileInfo, FileControl = disk_with_source()

test "a record gives counts to the lines that it names, and leaves the others unmeasured" {
  text = each("", "\u{feff}") + by_lines.replace(" | ", each("\n", "\r\n"))
  expect screen_after(opened(command_for([text]))).text()[..12] == [
    " src/a.c  3 of 7 measured lines missed · 1 run",
    "   1    3│ int f(int a) \{",
    "   2    3│   if (a > 1) \{",
    "   3    3│     x();",
    "   4     │   }",
    "   5    3│   return 0;",
    "   6     │ }",
    "✗  7    0│ int g() \{",
    "✗  8    0│   y();",
    "   9     │   // why",
    "✗ 10    0│   z();",
    "  11     │ }",
  ]
}

test "n takes a missed function as one stop, though its comment isn't measured" {
  app = opened(command_for([by_lines.replace(" | ", each("\n", "\r\n"))]))
  zoom = each("", "--")
  expect screen_after(app, "{zoom}n").message() == "Line 7: missed"
  expect screen_after(app, "{zoom}nn").message() == "No more missed passages below."
}

test "a record in which nothing counts is no run" {
  empty = record("src/a.c", "LF:0")
  expect refusal(command_for([empty])) == "no coverage file has a run of /here/src/a.c"
  app = opened(command_for([empty, by_lines]))
  expect screen_after(app).summary().ends_with("· 1 run")
    and screen_after(app).message() == "No run of this source in 1 file."
}

test "just the lines of a picked record are checked" {
  line = each(
    "DA:0,1",
    "DA:12,1",
    "DA:1",
    "DA:1,-1",
    "DA:1,18446744073709551616",
    "BRDA:12,0,0,1",
    "BRDA:2,0,1",
  )
  expect refusal(command_for([record("src/a.c", line)])).starts_with("file0: line 2: ")
  other = record(each("b.c", "/ci/a.c"), line)
  expect screen_after(opened(command_for(["{by_lines} | {other}"]))).text()
    == screen_after(opened(command_for([by_lines]))).text()
}

test "another source's record needn't be UTF-8" {
  expected = screen_after(opened(command_for([by_lines]))).text()
  Fs.files["file0"].extend(concat(["\nSF:", [0xe9], ".c\nFN:1,", [0xe9], "\nend_of_record\n"]))
  expect screen_after(opened("src/a.c file0")).text() == expected
}

test "a record from another machine is used, and named" {
  app = opened(command_for([record("/ci/src/a.c", "DA:1,9")]))
  expect screen_after(app).message() == "Using the runs of /ci/src/a.c."
  expect screen_after(app, "g").message() == "Line 1: ran 9×"
}

test "records and scripts are picked in one choice" {
  ours = record("/ci/src/a.c", "DA:1,9")
  expect screen_after(opened(command_for([ours, report_of(["file:///ci/src/a.c"]), "0 14 5"])), "g")
      .message()
    == "Line 1: ran 15×"
  expect screen_after(opened(command_for([ours, report_of(["file:///ci/lib/a.c"])])), "g").message()
    == "Line 1: ran 9×"
  expect screen_after(opened(command_for([ours, report_of(["file:///here/src/a.c"])])), "g")
      .message()
    == "Line 1: ran 1×"
  expect refusal(command_for([ours, report_of(["file:///other/src/a.c"])]))
    .ends_with("so choose with --script")
  expect screen_after(
    opened(command_for([ours, report_of(["file:///other/src/a.c"])]) + " --script src/a.c")
  )
    .summary()
    .ends_with("· 2 runs")
}

test "a record that gives no run isn't named as being used" {
  app = opened(command_for([record("/ci/src/a.c", "LF:0"), "0 1 1"]))
  expect screen_after(app).message() == "No run of this source in 1 file."
}

test "any path that leads to the source is its own, so the runs add up with no notice" {
  file_details.make_symlink("src/a.c", "link.c")
  path = each("src/a.c", "./src/a.c", "/here/src/a.c", "../here/src//a.c", "link.c")
  app = opened(command_for([by_lines, record(path, "DA:1,1"), report_of(["file:///here/src/a.c"])]))
  expect screen_after(app).summary().ends_with("· 3 runs")
    and screen_after(app).message() == "Line 1: ran 5×"
}

test "a record whose path leads to another file is left out, unless --script names it" {
  save("a.c", source)
  (outer, inner) = (record("a.c", "DA:1,5"), record("src/a.c", "DA:1,7"))
  (name, count) = each(("a.c", 5), ("src/a.c", 7))
  app = opened(command_for(["{outer} | {inner}"], name))
  expect screen_after(app).summary().ends_with("· 1 run")
    and screen_after(app).message() == "Line 1: ran {count}×"
  expect refusal(command_for([inner], "a.c")) == "no coverage file has a run of /here/a.c"
  expect screen_after(opened(command_for([inner], "a.c") + " --script src/a.c")).message()
    == "Line 1: ran 7×"
}

test "another file's record is left out, though that file is outside the current folder" {
  Fs.files["/ci/src/a.c"] = []
  expect refusal(command_for([record("/ci/src/a.c", "DA:1,9")]))
    .starts_with("no coverage file has a run of")
}

test "--script doesn't take a record just because its path leads to the source" {
  app = opened(command_for([record("src/a.c", "DA:1,7"), "0 14 1"]) + " --script here/src/a.c")
  expect screen_after(app).summary().ends_with("· 1 run")
    and screen_after(app, "g").message() == "Line 1: ran 1×"
}

test "a path that can't be looked up is taken as it's written" {
  Fs.files["/ci/a.c"] = []
  Fs.denied = ["/ci", "/ci/a.c"]
  file_details.make_symlink("loop", "loop")
  path = each("/ci/a.c", "loop/a.c", "src/a.c/a.c", "\0/a.c")
  expect screen_after(opened(command_for([record(path, "DA:1,9")])), "g").message()
    == "Line 1: ran 9×"
}

const with_branches = "SF:src/a.c | DA:1,3 | DA:2,3 | DA:3,3 | DA:5,3 | BRDA:2,0,0,3 | BRDA:2,0,1,0 | BRDA:3,e0,0,0 | end_of_record"

test "a line that ran and has a missed branch partly ran" {
  app = opened(command_for([with_branches]))
  expect screen_after(app).summary() == "1 of 4 measured lines missed · 1 run"
  expect screen_after(app).shown_with_marks().filter(gutter => gutter.to_int() is none) == ["~2"]
  expect screen_after(app).frame
    .runs()[2]
    .any(run => run.text == "if (a > 1) \{" and run.style == theme.ran)
  expect screen_after(app, "n").message() == "Line 2: ran 3×, branches missed: 1 of 2"
  expect screen_after(app, "--").shown_with_marks() == ["1", "~2", "4", "6"]
  expect screen_after(app, "\r").text()[2].ends_with("⋯ 1 missed in 4 lines, 1 not measured")
}

test "a branch that another run took isn't missed, wherever that run is" {
  other = record("./src/a.c", "DA:2,1 | BRDA:2,0,0,- | BRDA:2,0,1,1")
  var texts: List<Text> = [with_branches, other]
  if each(false, true) { texts.reverse() }
  if each(false, true) { texts = [texts.join(" | ")] }
  app = opened(command_for(texts))
  expect screen_after(app).summary() == "0 of 4 measured lines missed · 2 runs"
  expect screen_after(app, "j").message() == "Line 2: ran 4×"
}

test "a run that knows of no branches takes none" {
  app = opened(command_for([
    with_branches,
    each("0 {source.size} 1", report_of(["file:///here/src/a.c"])),
  ]))
  expect screen_after(app).summary() == "1 of 11 measured lines missed · 2 runs"
  expect screen_after(app).message() == "Line 1: ran 4×"
  expect screen_after(app, "j").message() == "Line 2: ran 4×, branches missed: 1 of 2"
}

test "branches alone measure their lines, and their names may hold commas" {
  app = opened(command_for([
    record("src/a.c", "BRDA:2,0,f(a, b),2 | BRDA:2,0,f(a, c),- | BRDA:8,0,0,-"),
  ]))
  expect screen_after(app).summary() == "2 of 2 measured lines missed · 1 run"
  expect screen_after(app, "n").message() == "Line 2: ran 2×, branches missed: 1 of 2"
  expect screen_after(app).shown_with_marks()[7] == "✗8"
    and screen_after(app, "jjjjjjj").message() == "Line 8: missed"
}

test "a plain list's missed lines are one stop across a line that it doesn't cover" {
  save("src/a.c", "a\nb\nc\nd\ne\nf\n")
  app = opened(command_for(["0 1 1 | 2 3 0 | 6 7 0 | 8 9 1 | 10 11 0"]))
  expect ["n", "nn", "nnN"].map(keys => screen_after(app, keys).message())
    == ["Line 2: missed", "Line 6: missed", "Line 2: missed"]
}

// A generated line of a record. Lines, names and counts are few, so that they often meet.
data Said { line: Place, kind: Kind, count: Few }

type Place = Int where 1 <= it <= 5
type Few = Int where 0 <= it <= 2

table Kind  | name: Str {
  whole     | ""
  first     | "0,0"
  second    | "0,f(a, b)"
  other     | "1,0"
  exception | "e0,0"
}

fn Said.text(self) -> Text {
  if @kind is :whole { return "DA:{@line},{@count}" }
  "BRDA:{@line},{@kind.name},{if @count == 0 and @kind is :first { "-" } else { "{@count}" }}"
}

// A line's count in one run, from the ticket's words.
fn model_count(run: [Said], line: Int) -> Int? {
  here = run.filter(said => said.line == line and said.kind is not :exception)
  given = here.filter(said => said.kind is :whole)
  if here.is_empty() { return none }
  (if given.is_empty() { here } else { given }).sum(said => said.count)
}

// Returns the line's status, and whether it's a missed line. The third is blank.
fn model_line(runs: [List<Said>], line: Int) -> (Text, Bool) {
  if line == 3 { return ("blank", false) }
  counts = runs.filter_map(run => model_count(run, line))
  if counts.is_empty() { return ("not measured", false) }
  if counts.sum() == 0 { return ("missed", true) }

  here = runs.flat_map(run => run).filter(said => said.line == line)
  named = [Kind.first, Kind.second, Kind.other].filter(kind => here.any(said => said.kind == kind))
  missed = named.count(kind => here.all(said => said.kind != kind or said.count == 0))
  if missed == 0 { return ("ran {counts.sum()}×", false) }
  ("ran {counts.sum()}×, branches missed: {missed} of {named.size}", true)
}

type Files = List<List<List<Said>>> where it.size <= 3

test "records match a simple model however they're split, and no fold hides a miss in silence" (
  files: Files,
  last: Said,
) {
  save("src/a.c", "f\n a\n\n b\ng\n")
  all_files = files + [[[Said { ..last, kind: :whole }]]]
  app = opened(command_for(all_files.map(file => {
    file.map(run => record("src/a.c", run.map(said => said.text()).join(" | "))).join(" | ")
  })))

  runs = all_files.flat_map(file => file)
  lines = [1, 2, 3, 4, 5].map(line => model_line(runs, line))
  run_count = runs.count(run => run.any(said => said.kind is not :exception))
  expect screen_after(app).summary().starts_with("{lines.count(line => line.1)} of")
    and app.run_count == run_count
  for index, line in lines {
    expect screen_after(app, "g{"j".repeat(index)}").message() == "Line {index + 1}: {line.0}"
  }

  hidden = lines[1..4].count(line => line.1)
  fold = screen_after(app, "\r").text()[2]
  expect fold.contains("missed in") == (hidden > 0)
  expect hidden == 0 or fold.contains("⋯ {hidden} missed in 3 lines")
}

// Each package has a src/index.js, and only b's tests ran its second line.
fn save_packages(a: Str, b: Str) {
  save_sources(["{a}/src/index.js", "{b}/src/index.js"])
  save("{a}/cov/lcov.info", record("src/index.js", "DA:1,1 | DA:2,0"))
  save("{b}/cov/lcov.info", record("src/index.js", "DA:1,1 | DA:2,5"))
}

test "another package's record is left out, though it has the source's relative path" {
  (a, b, command) = each(
    ("/here", "/b", "src/index.js cov/lcov.info ../b/cov/lcov.info"),
    ("a", "b", "a/src/index.js a/cov/lcov.info b/cov/lcov.info"),
  )
  save_packages(a, b)
  app = opened(command)
  expect screen_after(app).summary() == "1 of 2 measured lines missed · 1 run"
  expect screen_after(app).message() == "No run of this source in 1 file."
}

test "--script adds up the records of two packages, if they're written alike" {
  save_packages("a", "b")
  app = opened("a/src/index.js a/cov/lcov.info b/cov/lcov.info --script src/index.js")
  expect screen_after(app).summary() == "0 of 2 measured lines missed · 2 runs"
}

test "a path that leads nowhere from its LCOV file is looked up from the current folder" {
  save_packages("/here", "/b")
  Fs.files["/saved/lcov.info"] = Fs.files["/here/cov/lcov.info"]
  app = opened("src/index.js ../saved/lcov.info")
  expect screen_after(app).summary() == "1 of 2 measured lines missed · 1 run"
  expect screen_after(app).message() == "Line 1: ran 1×"
}

const api_on_ci = "/home/runner/work/shop-frontend/shop-frontend/packages/api/src/index.js"

test "a record from another machine is left out if it fits another package better" {
  // The current folder is the top one, or else the source's package.
  (api, web) = each(("packages/api/", "packages/web/"), ("/api/", ""))
  save_sources(["{api}src/index.js", "{web}src/index.js"])
  save("ci.info", record(api_on_ci, "DA:1,1 | DA:2,1"))
  expect refusal("{web}src/index.js ci.info")
    == "no coverage file has a run of /here/{web}src/index.js"
}

test "a record from another machine is used if no other file fits it better" {
  save("ci.info", record(api_on_ci, "DA:1,1 | DA:2,1"))
  save_sources(["packages/web/src/index.js"])
  package = each("api", "web")
  save_sources(["packages/{package}/src/index.js"])
  app = opened("packages/{package}/src/index.js ci.info")
  expect screen_after(app).summary() == "0 of 2 measured lines missed · 1 run"
  expect screen_after(app).message().starts_with("Using the runs of")
}

test "the first place that has a path decides, from the LCOV file's folder up to the current one" {
  places: List<Text> = ["/x/y/z/", "/x/y/", "/x/", "/", "/here/"]
  first = each(0..places.size)
  ours = each(first..places.size)
  save_sources(places[first..].map(place => "{place}lib/a.js"))
  save("/x/y/z/lib/b.js", "")

  // With many paths to search for, the folders are listed.
  save_sources(["/x/other/a.js"])
  others = "{record("other/a.js", "DA:1,1")} | ".repeat(each(0, 1000))
  save("/x/y/z/lcov.info", others + record(each("lib/a.js", "./lib/a.js"), "DA:1,9"))
  command = "{places[ours]}lib/a.js /x/y/z/lcov.info"
  if ours == first {
    expect screen_after(opened(command)).message() == "Line 1: ran 9×"
  } else {
    expect refusal(command).starts_with("no coverage file has a run of")
  }
}

test "listing the folders loses no path that a lookup would find" {
  Fs.ignores_case = true
  save_sources(["/x/lib/a.js"])
  if each(false, true) { file_details.chmod("/x", 0o100) }
  others = "{record("gone/a.js", "DA:1,1")} | ".repeat(1000)
  save("/x/y/lcov.info", others + record(each("LIB/a.js", "../lib/a.js"), "DA:1,9"))
  expect screen_after(opened("/x/lib/a.js /x/y/lcov.info")).message() == "Line 1: ran 9×"
}

test "an LCOV file's folder is the one that it's really in" {
  save_packages("/here", "/b")
  file_details.make_symlink("/b/cov/lcov.info", "b.info")
  expect screen_after(opened("src/index.js cov/lcov.info b.info")).summary().ends_with("· 1 run")
}

test "a source that's opened by a link has the link's name too" {
  save_packages("/here", "/b")
  io.rename("src/index.js", "src/real.js")
  file_details.make_symlink("real.js", "src/index.js")
  app = opened("src/index.js cov/lcov.info ../b/cov/lcov.info")
  expect screen_after(app).summary() == "1 of 2 measured lines missed · 1 run"
}

test "a record that fits another file better keeps no worse match out, and no script" {
  save_sources(["api/src/a.c"])
  theirs = record(each("/ci/api/src/a.c", "/ci/api/./src/a.c", "ci/api/x/../src/a.c"), "DA:1,9")
  expect screen_after(opened(command_for([theirs, record("/ci/a.c", "DA:1,5")])), "g").message()
    == "Line 1: ran 5×"
  expect screen_after(opened(command_for([theirs, report_of(["file:///ci/api/src/a.c"])])), "g")
      .message()
    == "Line 1: ran 1×"
}

test "a fit that's only as good, or that leads to a folder or to the source, isn't a better one" {
  save_sources(["/src/a.c", "/folder/src/a.c/b.c"])
  file_details.make_symlink("/here", "/link")
  path = each("/ci/src/a.c", "/ci/../ci/./src/a.c", "/ci/folder/src/a.c", "/ci/link/src/a.c")
  expect screen_after(opened(command_for([record(path, "DA:1,9")])), "g").message()
    == "Line 1: ran 9×"
}

test "a path of very many names doesn't keep the source from opening" {
  app = opened(command_for([record("/{"ab/".repeat(200_000)}a.c", "DA:1,9")]))
  expect screen_after(app).message().ends_with("/ab/a.c.")
}

// Packages that are side by side, inside each other, and outside the current folder.
table Package | folder: Str {
  top         | "/here"
  outer       | "/here/a"
  inner       | "/here/a/b"
  namesake    | "/here/lib/a"
  outside     | "/c"
}

// How a package's tests name its source, in an LCOV file that's `depth` folders down in it.
data Writer { package: Package, depth: Few, spelling: Spelling }

type Spelling = from_package | dotted | from_lcov | absolute | on_ci
type Writers = List<Writer> where 1 <= it.size <= 6

fn Writer.path(self) -> Text {
  match @spelling {
    :from_package => "src/index.js"
    :dotted => "./src/index.js"
    :from_lcov => "{"../".repeat(@depth)}src/index.js"
    :absolute => "{@package.folder}/src/index.js"
    :on_ci => "/ci/job{@package.folder}/src/index.js"
  }
}

// This goes by who wrote each record, and looks up no path. Each has its own bit of the count.
test "a source has the counts of its own package's tests, and never another's" (writers: Writers) {
  save_sources(Package.all.map(package => "{package.folder}/src/index.js"))
  ours = each(Package.all)
  var command = "{ours.folder}/src/index.js", local = 0, remote = 0
  for index, writer in writers {
    file = "{writer.package.folder}/{"cov/".repeat(writer.depth)}{index}.info"
    save(file, record(writer.path(), "DA:1,{1 << index}"))
    command.add(" {file}")
    if writer.package != ours { continue }
    if writer.spelling is :on_ci { remote += 1 << index } else { local += 1 << index }
  }

  if local + remote == 0 {
    expect refusal(command).starts_with("no coverage file has a run of")
  } else {
    count = if local > 0 { local } else { remote }
    expect screen_after(opened(command), "g").message() == "Line 1: ran {count}×"
  }
}

test "two files that are joined with no line break are refused, whichever source is opened" {
  save_sources(["one.c", "two.c"])
  one = record("one.c", "DA:1,1 | DA:2,0")
  save("one.info", one)
  save("all.info", "{one}{record("two.c", "DA:2,7")} | ")
  expect screen_after(opened("one.c one.info")).summary().starts_with("1 of 2 ")
  expect refusal("{each("one.c", "two.c")} all.info").starts_with("all.info: line 4: ")
}

fn save_joined_by(joint: Str) {
  save_sources(["one.c", "two.c"])
  save("all.info", "{record("one.c", "DA:1,1")} | {joint}{record("one.c", "DA:1,1 | DA:2,0")} | ")
}

test "a record after a byte-order mark counts" {
  save_joined_by("\u{feff}")
  expect screen_after(opened("one.c all.info")).summary() == "1 of 2 measured lines missed · 2 runs"
}

test "a record that's joined to a comment is refused, whichever source is opened" {
  save_joined_by("# done")
  expect refusal("{each("one.c", "two.c")} all.info").starts_with("all.info: line 5: ")
}

test "a title that's cut off says so, and names no line that wasn't chosen" {
  name = "a_very_long_file_name_for_the_title.c"
  save(name, "a(); | ".repeat(20_000))
  body = List.filled_by(20_000, at => "DA:{at + 1},{at % 2}").join("\n")
  save("all.info", "{record(name, body)} | ".repeat(12))
  app = opened("{name} all.info --lines 10000-19999")
  summary = "5,000 of 10,000 measured lines missed · 12 runs · lines 10000–"
  expect screen_after(app, size: (80, 14)).title_bar() == " …the_title.c  {summary}…"
  expect screen_after(app, size: (120, 14)).title_bar() == " {name}  {summary}19999"
}

test "a path that doesn't fit in the notice keeps its end" {
  save_sources(["packages/api/src/index.js"])
  save("ci.info", record(api_on_ci, "DA:1,1 | DA:2,1"))
  expect screen_after(opened("packages/api/src/index.js ci.info"), size: (80, 14)).status_bar()
    == " Using the runs of …/work/shop-frontend/shop-frontend/packages/api/src/index.js."
}

test "a status that's cut off says so, and shows no part of a count" {
  save("src/a.c", "abcdefghij")
  ranges = List.filled_by(9, at => "{at} {at + 1} {1_000_001 + at}") + ["9 10 0"]
  expect screen_after(opened(command_for([ranges.join(" | ")])), size: (80, 14)).status_bar()
    == " Line 1: ran 1000001×, ran 1000002×, ran 1000003×, ran 1000004×, ran 1000005×, …"
}

// Parts of a name, which take more or fewer columns than they have bytes or characters.
table Piece | text: Str {
  word      | "abc"
  number    | "2027"
  thousands | "1,234"
  wide      | "日本"
  accented  | "e\u{301}"
  control   | "\x01"
}

type Pieces = List<Piece> where it.size <= 8

table StatusKeys | text: Str {
  first_notice   | ""
  counts         | "g"
  fold           | "\rj"
  later_notice   | "N"
}

fn numbers_in(text: Str) -> List<Text> {
  spaced = text.char_list().map(char => if char is '0'..='9' | ',' { "{char}" } else { " " })
  spaced.join("").words().map(word => Text(word.trim_chars(","))).filter(word => word != "")
}

// Compares a bar with what it says when there's room.
fn check_bar(shown: Str, whole: Str) {
  expect numbers_in(shown).all(number => numbers_in(whole).has(number))
  (start, rest) = shown.cut_last_text("…")
  expect if rest is some(end) { whole.ends_with(end) } else { start == whole }
}

test "at any width, a bar shows no part of a number, and loses its end only with a sign" (
  pieces: Pieces,
  count: u64,
  keys: StatusKeys,
) {
  odd = pieces.map(piece => piece.text).join("")
  name = "{odd}.c"
  save(name, "f | {" a | ".repeat(1200)}")
  body = "DA:1,{count} | BRDA:1,0,0,0 | DA:1100,0"
  save("ci.info", record("/ci/{odd}/{name}", body))
  save("none.txt", "")
  app = opened("{name} ci.info none.txt --lines 1-1150")

  whole = screen_after(app, keys.text, (300, 14))
  expect not (whole.title_bar() + whole.status_bar()).contains("…")
  for columns in 1..=130 {
    screen = screen_after(app, keys.text, (columns, 14))
    check_bar(screen.title_bar(), whole.title_bar())
    check_bar(screen.message(), whole.message())
  }
}

// A script that has a source of two lines. `second` is the range for its second line.
fn script(url: Str, second: Text) -> Text {
  v8_script(url, [v8_function("", [v8_range(0, 10, 1), second])])
}

test "a negative count refuses a report only if its script is picked" {
  save_sources(["a.js", "b.js"])
  save("v8.json", v8_report([
    script("file:///ci/a.js", v8_range(5, 9, 0)),
    script("file:///ci/b.js", v8_range(5, 9, -2094967296)),
  ]))
  expect screen_after(opened("a.js v8.json")).summary() == "1 of 2 measured lines missed · 1 run"
  expect refusal("b.js v8.json").starts_with("v8.json: ")
}

test "whatever number a script has, and wherever, it matters only if the script is picked" {
  save_sources(["src/a.js"])
  odd = each("-1", "0.5", "1e999", "-1e999", "18446744073709551616", "9".repeat(400))
  second = each(v8_range(odd, 9, 0), v8_range(5, odd, 0), v8_range(5, 9, odd))
  other = each("/ci/src/b.js", "/ci/lib/a.js")
  var scripts: List<Text> = [script("/ci/src/a.js", v8_range(5, 9, 0)), script(other, second)]
  if each(false, true) { scripts.reverse() }
  save("v8.json", v8_report(scripts))
  app = opened("src/a.js v8.json {each("", "--script src/a.js")}")
  expect screen_after(app).summary() == "1 of 2 measured lines missed · 1 run"
  expect opened("src/a.js v8.json --script {other}") fails BadInput { .. }
}

test "a wrapped condition on the first line is shown whole, after a byte-order mark" {
  save("src/a.c", "{each("", "\u{feff}")}if max(1, |        2) > 5: |     print(1) | ")
  app = opened(command_for([record("src/a.c", "DA:1,1 | DA:2,1 | DA:3,0")]))
  expect screen_after(app, "--").shown_with_marks() == ["1", "2", "✗3"]
}

test "a line that looks empty is blank, and hides no condition" {
  save("src/a.c", "if (a) \{ | {each("\u{a0}", "\u{3000}", "\u{feff}")} |     b(); | } | ")
  app = opened(command_for(["0 22 1 | 9 19 0"]))
  expect screen_after(app).summary().starts_with("1 of 3 measured lines missed")
  expect screen_after(app).shown_with_marks() == ["1", "2", "✗3", "4"]
  expect screen_after(app, "--").shown_with_marks().filter(gutter => gutter != "2")
    == ["1", "✗3", "4"]
}

test "a missed character that can't be seen doesn't make its line a missed one" {
  save("src/a.c", "a();{each("\u{a0}", "\u{3000}", "\u{feff}")} | ")
  expect screen_after(opened(command_for(["0 6 1 | 4 5 0"])))
    .summary()
    .starts_with("0 of 1 measured lines missed")
}

test "the first message counts the files that have no run, and then names a path that was guessed" {
  save_sources(["a.c"])
  for name in ["ci.info", "copy.info"] { save(name, "{record("/ci/a.c", "DA:1,2 | DA:2,0")} | ") }
  save("none.txt", "# nothing | ")
  command = "a.c ci.info none.txt copy.info"
  (app, unused) = (opened(command), "No run of this source in 1 file.")
  expect screen_after(app, size: (100, 14)).title_bar()
    == " a.c  1 of 2 measured lines missed · 2 runs"
  expect screen_after(app, size: (100, 14)).message() == "{unused} Using the runs of /ci/a.c."
  expect screen_after(app, "g", (100, 14)).message() == "Line 1: ran 4×"
  expect screen_after(app, size: (58, 14)).message() == "{unused} Using the runs of …/a.c."
  expect screen_after(opened("{command} --script a.c"), size: (100, 14)).message() == "{unused}"
}

test "a report from V8 may begin with white space" {
  save_sources(["a.c"])
  save("x.json", "\n  {report_of(["file:///x/a.c"], 10, count: 3)}\n")
  expect screen_after(opened("a.c x.json"), "g", (100, 14)).message() == "Line 1: ran 3×"
}

test "the status bar gives a line's first 20 counts, and says if there are more" {
  (letters, more) = each((20, ""), (21, ", …"))
  save("src/a.c", "a".repeat(letters))
  ranges = List.filled_by(letters, at => "{at} {at + 1} {at % 2 + 1} | ")
  counts = List.filled(10, "ran 1×, ran 2×").join(", ")
  expect screen_after(opened(command_for([ranges.join("")])), size: (200, 14)).message()
    == "Line 1: {counts}{more}"
}
