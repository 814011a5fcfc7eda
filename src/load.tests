// Opens LCOV files from a fake disk, and reads the screen.
import file_details
import system { FakeDisk, FakeEnv }
import extra/term_ui as ui
import extra/tui { Frame }
import ./view

const source = "int f(int a) \{\n  if (a > 1) \{\n    x();\n  }\n  return 0;\n}\nint g() \{\n  y();\n  // why\n  z();\n}\n"

fn disk_with_source() -> FakeDisk {
  var disk = FakeDisk.new()
  disk.files["src/a.c"] = copy source.bytes
  disk
}

with Env = FakeEnv { vars: Map(), arguments: [] },
  Fs, Disk, FileInfo, FileControl = disk_with_source()

data Arguments { files: List<cli.File> }

Arguments is cli.Cli { files as "FILE" }

// Saves each text as a coverage file, with a line break for " | ", and opens them.
fn opened(texts: [Text], name: Str = "src/a.c", ending: Text? = none) -> App {
  Env.arguments = [name]
  for index, text in texts {
    Fs.files["file{index}"] = copy text.replace(" | ", "\n").bytes
    Env.arguments.push("file{index}")
  }

  reopened(ending)
}

fn reopened(ending: Text? = none) -> App {
  files = cli.read<Arguments>("missed").files
  open(files[0], files[1..], ending)
}

fn refusal(texts: [Text], name: Str = "src/a.c") -> Text {
  _ = opened(texts, name) catch e { return "{e}" }
  panic("it opened")
}

fn frame_after(take app: App, keys: Str) -> Frame {
  var shown = app, session = ui.Session.new((59, 14))
  _ = session.render((edit provider) => with ui.View = edit provider { view.show(edit shown) })
  session.send_keys(keys, uses_alt: false)
  session.render((edit provider) => with ui.View = edit provider { view.show(edit shown) })
}

fn screen_after(app: App, keys: Str = "") -> List<Text> {
  frame_after(app, keys).text().lines().map(line => Text(line.trim_end()))
}

fn title(app: App) -> Text { screen_after(app)[0].cut_text("  ").1 else "" }

// Returns the status bar without its hints.
fn status_after(app: App, keys: Str = "") -> Text {
  screen_after(app, keys)[13].trim().cut_text("  ").0
}

fn record(path: Str, body: Str) -> Text { "SF:{path} | {body} | end_of_record" }

const by_lines = "TN:t | SF:src/a.c | FN:1,f | DA:1,3 | DA:2,1,abc | DA:2,2 | DA:3,3 | DA:5,3 | DA:7,0 | DA:8,0 | DA:10,0 | LF:99 | end_of_record"

test "a record gives counts to the lines that it names, and leaves the others unmeasured" {
  text = each("", "\u{feff}") + by_lines.replace(" | ", each("\n", "\r\n"))
  expect screen_after(opened([text]))[..12] == [
    " src/a.c  3 of 7 measured lines missed · 1 run",
    "   1    3│ int f(int a) \{",
    "   2    3│   if (a > 1) \{",
    "   3    3│     x();",
    "   4     │   }",
    "   5    3│   return 0;",
    "   6     │ }",
    "✗  7    0│ int g() \{",
    "✗  8    0│   y();",
    "   9     │   // why",
    "✗ 10    0│   z();",
    "  11     │ }",
  ]
}

test "n takes a missed function as one stop, though its comment isn't measured" {
  app = opened([by_lines.replace(" | ", each("\n", "\r\n"))])
  zoom = each("", "--")
  expect status_after(app, "{zoom}n") == "Line 7: missed"
  expect status_after(app, "{zoom}nn") == "No more missed passages below."
}

test "a record in which nothing counts is no run" {
  empty = record("src/a.c", "LF:0")
  expect refusal([empty]) == "no coverage file has a run of /here/src/a.c"
  app = opened([empty, by_lines])
  expect title(app).ends_with("· 1 run") and status_after(app) == "No run of this source in 1 file."
}

test "just the lines of a picked record are checked" {
  line = each("DA:0,1", "DA:12,1", "DA:1", "DA:1,-1", "DA:1,18446744073709551616")
  expect refusal([record("src/a.c", line)]).starts_with("file0: line 2: ")
  other = record(each("b.c", "/ci/a.c"), line)
  expect screen_after(opened(["{by_lines} | {other}"])) == screen_after(opened([by_lines]))
}

test "another source's record needn't be UTF-8" {
  expected = screen_after(opened([by_lines]))
  Fs.files["file0"].extend(concat(["\nSF:", [0xe9], ".c\nFN:1,", [0xe9], "\nend_of_record\n"]))
  expect screen_after(reopened()) == expected
}

// A report from V8, in which all of the source ran once.
fn report(path: Str) -> Text {
  range = "\{\"startOffset\":0,\"endOffset\":{source.size},\"count\":1}"
  function = "\{\"functionName\":\"\",\"ranges\":[{range}]}"
  "\{\"result\":[\{\"url\":\"file://{path}\",\"functions\":[{function}]}]}"
}

test "a record from another machine is used, and named" {
  app = opened([record("/ci/src/a.c", "DA:1,9")])
  expect status_after(app) == "Using the runs of /ci/src/a.c."
  expect status_after(app, "g") == "Line 1: ran 9×"
}

test "records and scripts are picked in one choice" {
  ours = record("/ci/src/a.c", "DA:1,9")
  expect status_after(opened([ours, report("/ci/src/a.c"), "0 14 5"]), "g") == "Line 1: ran 15×"
  expect status_after(opened([ours, report("/ci/lib/a.c")]), "g") == "Line 1: ran 9×"
  expect status_after(opened([ours, report("/here/src/a.c")]), "g") == "Line 1: ran 1×"
  expect refusal([ours, report("/other/src/a.c")]).ends_with("so choose with --script")
  expect title(opened([ours, report("/other/src/a.c")], ending: "src/a.c")).ends_with("· 2 runs")
}

test "a record that gives no run isn't named as being used" {
  app = opened([record("/ci/src/a.c", "LF:0"), "0 1 1"])
  expect status_after(app) == "No run of this source in 1 file."
}

test "any path that leads to the source is its own, so the runs add up with no notice" {
  file_details.make_symlink("src/a.c", "link.c")
  path = each("src/a.c", "./src/a.c", "/here/src/a.c", "../here/src//a.c", "link.c")
  app = opened([by_lines, record(path, "DA:1,1"), report("/here/src/a.c")])
  expect title(app).ends_with("· 3 runs") and status_after(app) == "Line 1: ran 5×"
}

test "a record whose path leads to another file is left out, unless --script names it" {
  Fs.files["a.c"] = copy source.bytes
  (outer, inner) = (record("a.c", "DA:1,5"), record("src/a.c", "DA:1,7"))
  (name, count) = each(("a.c", 5), ("src/a.c", 7))
  app = opened(["{outer} | {inner}"], name)
  expect title(app).ends_with("· 1 run") and status_after(app) == "Line 1: ran {count}×"
  expect refusal([inner], "a.c") == "no coverage file has a run of /here/a.c"
  expect status_after(opened([inner], "a.c", "src/a.c")) == "Line 1: ran 7×"
}

test "another file's record is left out, though that file is outside the current folder" {
  Fs.files["/ci/src/a.c"] = []
  expect refusal([record("/ci/src/a.c", "DA:1,9")]).starts_with("no coverage file has a run of")
}

test "--script doesn't take a record just because its path leads to the source" {
  app = opened([record("src/a.c", "DA:1,7"), "0 14 1"], ending: "here/src/a.c")
  expect title(app).ends_with("· 1 run") and status_after(app, "g") == "Line 1: ran 1×"
}

test "a path that can't be looked up is taken as it's written" {
  Fs.files["/ci/a.c"] = []
  Fs.denied = ["/ci", "/ci/a.c"]
  file_details.make_symlink("loop", "loop")
  path = each("/ci/a.c", "loop/a.c", "src/a.c/a.c", "\0/a.c")
  expect status_after(opened([record(path, "DA:1,9")]), "g") == "Line 1: ran 9×"
}
