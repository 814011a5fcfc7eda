// Opens sources with some of their lines chosen, as --lines does, and reads the screen.
import ./app { App }
import ./inputs { command_for, disk_with_source, opened, save }
import ./samples
import ./screens { app_of, screen_after, screen_of }

const source = """
  int f(int a) \{
    if (a > 1) \{
      x();
    }
    return 0;
  }
  int g(int b) \{
    if (b) \{
      y();
    }
    return 1;
  }
  int h() \{
    z();
    w();
  }
  """

const coverage = "SF:a.c | DA:1,3 | DA:2,3 | DA:3,0 | DA:5,3 | DA:7,2 | DA:8,2 | DA:9,0 | DA:11,2 | DA:13,0 | DA:14,0 | DA:15,0 | end_of_record"

with Fs, Disk, FileInfo, FileControl = disk_with_source()

// Opens that source as a.c. An empty `lines` chooses none.
fn choose(lines: Str) -> App {
  save("a.c", source)
  opened(command_for([coverage], "a.c") + if lines.is_empty() { "" } else { " --lines {lines}" })
}

test "it opens with every line shown and marked, and the cursor on the first that's chosen" {
  app = choose("7-12")
  expect screen_after(app).message() == "Line 7: ran 2×"
  expect screen_after(app).shown().size == 16
  expect screen_after(app).rows().filter(row => row.mark == "✗").filter_map(row => row.number)
    == [3, 9, 13, 14, 15]
}

test "a long source opens with the chosen lines at the top, so long as the window stays full" {
  long = "a\n".repeat(100)
  size = (58, 18)
  expect screen_after(app_of(long, "40-50"), "", size).shown()[0] == 40
  expect screen_after(app_of(long, "100"), "", size).shown()[0] == 85
}

test "the title counts just the chosen lines, and says which they are" {
  expect screen_after(choose("7-12")).summary()
    == "1 of 4 measured lines missed · 1 run · lines 7–12"
  expect screen_after(choose("13-16")).summary()
    == "3 of 3 measured lines missed · 1 run · lines 13–16"
  expect screen_after(choose(each("14", "14-14"))).summary()
    == "1 of 1 measured lines missed · 1 run · line 14"
  expect screen_after(choose("1-16")).summary()
    == "5 of 11 measured lines missed · 1 run · lines 1–16"
  expect screen_after(choose("16")).summary() == "0 of 0 measured lines missed · 1 run · line 16"
  expect screen_after(choose("")).summary() == "5 of 11 measured lines missed · 1 run"
}

test "n and N go only to missed code in the chosen lines" {
  (app, zoom) = (choose("7-12"), each("", "--"))
  expect screen_after(app, zoom + each("n", "gn", "GN")).message() == "Line 9: missed"
  expect screen_after(app, "{zoom}nn").message() == "No more missed passages below."
  expect screen_after(app, "{zoom}nN").message() == "No more missed passages above."
}

test "a passage that begins before the chosen lines has its stop at its first miss among them" {
  expect screen_after(choose(each("14", "14-14", "14-16")), each("gn", "GN")).message()
    == "Line 14: missed"
  expect screen_after(app_of("a\n«b»\n‹c›\n«d»\ne", "3-5"), "n").message() == "Line 4: missed"
}

test "n stops at a fold only if a miss that it hides is chosen" {
  expect screen_after(choose("3-4"), "g\rn").message().starts_with("Lines 2–5: 1 missed")
  expect screen_after(choose("4-9"), "g\rn").message() == "Line 9: missed"
}

test "a fold of misses that aren't chosen doesn't take the stop of a chosen one beside it" {
  expect screen_after(app_of("f\n «a»\n b\n«c»", "3-4"), "g\rn").message() == "Line 4: missed"
}

test "n and N don't step along a long line that isn't chosen" {
  long = "«a»{"-".repeat(100)}«far»"
  app = app_of("{long}\n«b»\n{long}", "2")
  expect screen_after(app, each("gn", "GllN")).message() == "Line 2: missed"
}

test "zooming out folds the lines that aren't chosen, and Enter or zooming in brings them back" {
  app = choose("7-12")
  expect screen_after(app, "-").shown() == [7, 8, 9, 10, 11, 12]
  expect screen_after(app, "--").shown() == [7, 8, 9, 10, 12]
  expect screen_after(app, "--g\r").shown() == [1, 2, 3, 4, 5, 6, 7, 8, 9, 10, 12]
  expect screen_after(app, "--g\r++").shown().size == 16
  expect screen_after(choose("13-16"), "---").shown() == [13, 16]
}

test "a fold of lines that aren't chosen says what it hides" {
  expect screen_after(choose("7-12"), "-g").message()
    == "Lines 1–6: 1 missed in 6 lines, 2 not measured"
}

test "choosing every line changes no zoom" {
  keys = "-".repeat(each(0..4))
  expect screen_after(choose("1-16"), keys).text()[1..]
    == screen_after(choose(""), keys).text()[1..]
}

test "missed code that's shown keeps its conditions, and nothing else that isn't chosen" {
  expect screen_after(choose(each("9", "7-9")), each("-", "--", "---")).shown() == [7, 8, 9]
  expect screen_after(choose("11"), "-").shown() == [11]
  expect screen_after(choose("8"), "--").shown() == [8]
  expect screen_after(choose("14-15"), "--").shown() == [13, 14, 15]
  expect screen_after(choose("14-15"), "---").shown() == []
}

// Returns the lines that are shown after zooming out once.
fn narrowed(text: Str, lines: Str) -> List<Int> { screen_after(app_of(text, lines), "-").shown() }

test "missed code keeps the branches before its own, and not those after it" {
  text = "if a\n  b\nelif c\n  «d»\nelse\n  «e»"
  expect narrowed(text, "4") == [1, 3, 4]
}

test "missed code keeps a wrapped heading, and the whole of a condition that it's part of" {
  text = "int f(int a,\n  int b)\n\{\n  x();\n  if (a &&\n    «b» &&\n    c) \{\n    y();\n  }\n}"
  expect narrowed(text, "6") == [1, 2, 3, 5, 6, 7]
}

test "missed code keeps a loop's condition that's below it" {
  expect narrowed("do \{\n  «a»;\n  b;\n} while (c &&\n  d);\ne;", "2") == [1, 2, 4, 5]
}

test "a body that ran keeps the cases that share it, and their switch too if one was missed" {
  text = "switch (k) \{\ncase 0:\n  a;\ncase 1:\ncase 2:\ncase 3:\n  b;\n  «c;»\n}"
  expect narrowed(text, "7") == [4, 5, 6, 7]
  expect narrowed(text.replace("case 2:", "«case 2:»"), "7") == [1, 4, 5, 6, 7]
  expect narrowed(text, "5") == [5]
}

test "a body on its case's own line keeps the cases that share it" {
  text = "switch (k) \{\ncase 0: a; break;\ncase 1:\ncase 2: b; break;\ncase 3: «c;»\n}"
  expect narrowed(text, "4") == [3, 4]
  expect narrowed(text, "5") == [1, 5]
}

test "a blank line above the chosen ones isn't made into a fold of its own" {
  expect narrowed("f\n\n  «a»\n\n  b", "3") == [1, 2, 3]
}

type Sample = List<samples.SampleLine> where 1 <= it.size <= 16

test "choosing changes no line's count, mark or tint" (lines: Sample, one: u8, other: u8) {
  sample = samples.source_of(lines)
  chosen = app_of(sample, "{samples.span_between(one, other, lines.size)}")
  expect screen_after(chosen, "g").frame.runs()[1..17] == screen_of(sample, "g").frame.runs()[1..17]
}
