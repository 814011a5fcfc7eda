// The program from end to end: its command line, its exit codes and what it prints as it ends.
// These tests run the real main on a fake terminal. Time is simulated, so waiting takes no time.
import sockets { FakeSignals }
import system { FakeDisk, FakeEnv, FakeLog, FakeStdin, FakeStdout }
import unix { FakeTerminal }
import ./inputs { arguments_of, report_of, save }

fn disk_with_files() -> FakeDisk {
  var disk = FakeDisk.new()
  disk.files["cart.js"] = copy "if (a)\n  b()\n".bytes
  disk.files["one.txt"] = copy "0 13 1\n9 12 0\n".bytes
  disk.files["two.txt"] = copy "0 6 2\n".bytes
  disk
}

with Env = FakeEnv { vars: Map(), arguments: ["cart.js", "one.txt", "two.txt"] },
  Fs, Disk, FileInfo = disk_with_files(),
  Log = FakeLog.new(),
  Signals = FakeSignals.new(),
  Stdin = FakeStdin { input: [], stays_open: true },
  Stdout, Console = FakeStdout.new(),
  Terminal = FakeTerminal.new()

test "q quits, and the terminal is put back" {
  // If the q were lost, the program would rightly keep running.
  run_as_written()
  Stdin.after(2s, "q")
  expect main() == 0 and Terminal.mode is :normal
  expect Stdout.out.contains("1 of 2 measured lines missed · 2 runs")
  expect Stdout.out.contains("Line 1: ran 3×")
}

test "Ctrl-C isn't a success" {
  run_as_written()
  Stdin.after(1s, "\x03")
  expect main() == 130
}

test "the terminal is put back after SIGTERM" {
  run_as_written()  // If the signal were lost, the program would rightly keep running.
  Signals.after(1s, :term)
  _ = main()
  expect Terminal.mode is :normal and Signals.exit_signal == :term
}

test "it says so if there's no terminal" {
  Terminal.attached = false
  expect main() == 1 and Log.lines.any(line => line.contains("can't use the terminal"))
}

// Returns what the program says as it ends with 1.
fn error_from_main() -> Text {
  // If the files were accepted, the program would need a way to end.
  Stdin.after(1s, "q")
  expect main() == 1 and Stdout.out.is_empty()
  Log.lines.join("\n")
}

test "a range that doesn't fit the source is refused, with its file and line" {
  save("two.txt", "0 6 2\n0 14 1\n")
  expect error_from_main()
    == "missed: two.txt: line 2: a range ends at 14, but the source's length is 13"
}

test "a source that isn't UTF-8 is refused" {
  Fs.files["cart.js"] = [0xff]
  expect error_from_main().contains("UTF-8")
}

test "a list that isn't UTF-8 is refused" {
  Fs.files["two.txt"] = concat(["0 6 2 # ", [0xff]])
  expect error_from_main().contains("two.txt") and Log.lines[0].contains("UTF-8")
}

test "a record that doesn't fit the source is refused, with its file and line" {
  save("two.txt", "SF:cart.js\nDA:3,1\nend_of_record\n")
  expect error_from_main() == "missed: two.txt: line 2: the source's lines are 1 to 2, and not 3"
}

test "an LCOV file that was cut short is refused, whichever source's record that was in" {
  save("two.txt", "SF:cart.js\nDA:1,1\nend_of_record\nSF:b.c\nDA:1,1")
  expect error_from_main() == "missed: two.txt: line 4: this record has no end_of_record"
}

test "a file that's missing is refused" {
  Env.arguments = ["cart.js", "three.txt"]
  expect error_from_main().contains("no such file")
}

test "it needs a source and some coverage" {
  Env.arguments = ["cart.js"]
  expect main() == 2
}

test "the usage names every kind of coverage file, and --lines" {
  Env.arguments = ["--help"]
  _ = cli.read<Options>("missed", prints_help: false) catch e {
    words = each("LCOV", "V8", "START END COUNT", "--lines FIRST-LAST")
    expect e.help.map(line => "{line}").join(" ").contains(words)
    return
  }

  panic("it gave no help")
}

// Saves a report from V8 in which each of these scripts ran once.
fn save_report(name: Str, urls: [Text], length: Int = 13) { save(name, report_of(urls, length)) }

fn first_screen(arguments: List<Text>) -> Text {
  Env.arguments = arguments.map(argument => argument)
  Stdin.after(1s, "q")
  expect main() == 0
  Stdout.out.utf8_lossy()
}

test "V8's runs of the source are added to the others, and a file with none is mentioned" {
  run_as_written()
  own = "file://{io.real_path("cart.js")}"
  save_report("a.json", [own, "file:///other/cart.js", "{own}?again"])
  save_report("b.json", ["file:///other/cart.js"])
  screen = first_screen(["cart.js", "one.txt", "a.json", "b.json"])
  expect screen.contains("0 of 2 measured lines missed · 3 runs")
  expect screen.contains("No run of this source in 1 file.") and not screen.contains("Using")
}

test "a script from another folder is used, and named" {
  run_as_written()
  save_report("a.json", ["file:///ci/cart.js"])
  expect first_screen(["cart.js", "a.json"]).contains("Using the runs of /ci/cart.js.")
}

test "two scripts that could be the source are refused" {
  save_report("one.txt", ["file:///x/cart.js", "file:///y/cart.js"])
  expect error_from_main().contains("choose with --script")
}

test "--script adds up the scripts that it names" {
  run_as_written()
  save_report("a.json", ["file:///x/out/app.js", "file:///y/out/app.js", "file:///x/app.js"])
  expect first_screen(["cart.js", "a.json", "--script", "out/app.js"]).contains("· 2 runs")
}

test "reports that never mention the source are refused" {
  for name in ["one.txt", "two.txt"] { save_report(name, ["file:///x/till.js"]) }
  expect error_from_main().contains("no coverage file has a run of")
}

test "a report from before the source was edited is refused" {
  save_report("one.txt", ["file:///x/cart.js"], length: 12)
  expect error_from_main()
    == "missed: one.txt: file:///x/cart.js: the script that ran has length 12, but the source has 13, so they differ"
}

test "a list counts an emoji as one character, and V8 counts it as two" {
  run_as_written()
  save("cart.js", "😀ab")
  save("one.txt", "1 2 5\n")
  save_report("a.json", ["file://{io.real_path("cart.js")}"], length: 4)
  expect first_screen(["cart.js", "one.txt", "a.json"]).contains("Line 1: ran 1×, ran 6×, ran 1×")
}

test "a coverage file of either kind may begin with a byte-order mark" {
  run_as_written()
  save_report("a.json", ["file://{io.real_path("cart.js")}"])
  for name in ["one.txt", "a.json"] { Fs.files[name] = concat(["\u{feff}", Fs.files[name]]) }
  expect first_screen(["cart.js", "one.txt", "a.json"]).contains("Line 1: ran 2×")
}

fn save_lists_for_two_lines() {
  save("cart.js", "a\nb\n")
  Fs.files["one.txt"] = []
  save("two.txt", "# nothing")
  save("three.txt", "0 2 0")
}

test "lists with no range in them are left out, and mentioned" {
  run_as_written()
  save_lists_for_two_lines()
  screen = first_screen(["cart.js", "one.txt", "two.txt", "three.txt"])
  expect screen.contains("1 of 1 measured lines missed · 1 run")
  expect screen.contains("No run of this source in 2 files.")
}

test "lists with no range in them are refused if there's no other run" {
  run_as_written()
  save_lists_for_two_lines()
  expect error_from_main() == "missed: no coverage file has a run of {io.real_path("cart.js")}"
}

test "a list whose only range is empty is a run" {
  run_as_written()
  save_lists_for_two_lines()
  save("one.txt", "4 4 0")
  screen = first_screen(["cart.js", "one.txt"])
  expect screen.contains("· 1 run") and not screen.contains("No run")
}

table ListLine | text: Str   | is_range: Bool {
  blank        | ""          | false
  spaces       | " \t\r"     | false
  comment      | "# 0 6 1"   | false
  indented     | "  #"       | false
  range        | "0 6 1 # a" | true
  missed       | "9 12 0"    | true
  empty_range  | "4 4 0"     | true
}

// A report lists the source some number of times, which may be none.
type Coverage = list(lines: List<ListLine>, has_byte_order_mark: Bool) | report(Few)
type Few = Size where it <= 2
type Coverages = List<Coverage> where 1 <= it.size <= 4

test "every coverage file is either counted in the title or mentioned as having no run" (
  files: Coverages,
) {
  run_as_written()
  var arguments: List<Text> = ["cart.js"], runs = List<Size>()
  for index, file in files {
    name = "file{index}"
    arguments.push(name)
    match file {
      :list(lines, has_mark) => {
        text = lines.map(line => line.text).join("\n")
        Fs.files[name] = concat([if has_mark { "\u{feff}" } else { "" }, text])
        runs.push(if lines.any(line => line.is_range) { 1 } else { 0 })
      }
      :report(count) => {
        save_report(name, List.filled(count, "file://{io.real_path("cart.js")}"))
        runs.push(count)
      }
    }
  }

  if runs.sum() == 0 {
    Env.arguments = arguments.map(argument => argument)
    expect error_from_main() == "missed: no coverage file has a run of {io.real_path("cart.js")}"
    return
  }

  screen = first_screen(arguments)
  unused = runs.count(count => count == 0)
  expect screen.contains("· {runs.sum().with_noun("run", "runs")} ")
  expect screen.contains("No run of") == (unused > 0)
  expect unused == 0 or screen.contains("this source in {unused.with_noun("file", "files")}.")
}

fn save_sixteen_lines() { save("cart.js", "if (a)\n  b()\n{"c\n".repeat(14)}") }

test "--lines chooses the lines, up to the source's last" {
  run_as_written()
  save_sixteen_lines()
  screen = first_screen(["cart.js", "one.txt", "--lines", "2-16"])
  expect screen.contains("1 of 1 measured lines missed · 1 run · lines 2–16")
  expect screen.contains("Line 2: missed")
}

const huge = "99999999999999999999"

test "--lines of another form, with a 0 or in the wrong order is a bad command line" {
  value = each("0-3", "9-7", "7-", "1,3", "x", "0", "", "-3", "{huge}9-{huge}8")
  Env.arguments = ["cart.js", "one.txt", "--lines", "{value}"]
  expect main() == 2 and Log.lines[0].contains("--lines")
}

test "a line that the source lacks is refused, with the number that it has" {
  save_sixteen_lines()
  value = each("7-17", "17", "1-{huge}", "{huge}8-{huge}9")
  Env.arguments = ["cart.js", "one.txt", "--lines", "{value}"]
  expect error_from_main() == "missed: --lines goes past the end of cart.js, which has 16 lines"
}

test "a bad list is reported before a bad record, and either or a lack of runs before --lines" {
  save("a.c", "a();\nb();\n")
  save("bad.info", "SF:a.c\nDA:3,1\nend_of_record\n")
  save("bad.txt", "0 11 1\n")
  save("none.txt", "# nothing\n")
  (command, message) = each(
    ("a.c bad.info bad.txt", "bad.txt: line 1: a range ends at 11, but the source's length is 10"),
    ("a.c bad.info --lines 3", "bad.info: line 2: the source's lines are 1 to 2, and not 3"),
    ("a.c none.txt --lines 3", "no coverage file has a run of /here/a.c"),
  )
  Env.arguments = arguments_of(command)
  expect error_from_main() == "missed: {message}"
}

test "two paths that could be the source are named in the order of their files" {
  save("a.c", "a();\nb();\n")
  save("x.json", "\n  {report_of(["file:///x/a.c"], 10, count: 3)}\n")
  save("y.info", "SF:/y/a.c\nDA:1,1\nDA:2,0\nend_of_record\n")
  (files, paths) =
    each(("x.json y.info", "/x/a.c and /y/a.c"), ("y.info x.json", "/y/a.c and /x/a.c"))
  Env.arguments = arguments_of("a.c {files}")
  expect error_from_main() == "missed: both {paths} could be the source, so choose with --script"
}
