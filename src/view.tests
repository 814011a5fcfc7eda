// What the screen shows, and what each key does.
import ./samples
import ./screens { low, screen_of }

const letters = "a\nb\nc\nd\ne\nf\ng\nh\ni\nj\n"

test "the screen has a summary, the source, and the counts of the cursor's line" {
  expect screen_of("a «b» ‹c›\n«d»\n‹e›\nf", size: low).text() == [
    " a.c  2 of 3 measured lines missed · 1 run",
    "~ 1    1│ a b c",
    "✗ 2    0│ d",
    "  3     │ e",
    "  4    1│ f",
    " Line 1: ran 1×, missed, not measured              ? help",
  ]
}

test "the status bar gives the missed branches of a line that ran, even in part" {
  expect screen_of("a¬¬", size: low).message() == "Line 1: ran 1×, branches missed: 2 of 2"
  expect screen_of("a «b»¬", size: low).message()
    == "Line 1: ran 1×, missed, branches missed: 1 of 1"
  expect screen_of("«a»¬", size: low).message() == "Line 1: missed"
  expect screen_of(" ¬", size: low).message() == "Line 1: blank"
}

test "a missed branch makes a missed line for the title, folds, zooms, overview and stepping" {
  branched = two_functions.replace("  a", "  a¬")
  keys = each("\r", "-", "--", "---", "n", "nnN") + "g"
  expect screen_of(branched, keys, (80, 12)).text()
    == screen_of(two_functions.replace("  a", "  a«x»"), keys, (80, 12))
      .text()
      .map(row => row.replace("ax", "a "))
  expect screen_of(branched, each("n", "nnN"), low).message().starts_with("Line 2:")
}

test "the window follows the cursor, and stops at the ends" {
  expect screen_of(letters, "jjj", low).code() == ["a", "b", "c", "d"]
  expect screen_of(letters, "jjjjk", low).code() == ["b", "c", "d", "e"]
  expect screen_of(letters, "Gj", low).code() == ["g", "h", "i", "j"]
  expect screen_of(letters, "Ggk", low).code() == ["a", "b", "c", "d"]
  expect ui.highlighted_text(screen_of(letters, "\x1b[B", low).frame).trim() == "2    1"
}

test "paging moves by a window" {
  expect screen_of(letters, " ", low).code() == ["e", "f", "g", "h"]
  expect screen_of(letters, "  ", low).code() == ["g", "h", "i", "j"]
  expect screen_of(letters, "Gb", low).code() == ["c", "d", "e", "f"]
  expect screen_of(letters, "   ", low).message().starts_with("Line 10:")
}

test "the text scrolls sideways" {
  expect screen_of("0123456789abc", "l", low).code() == ["‹9abc"]
  expect screen_of("0123456789abc", "lhh", low).code() == ["0123456789abc"]
}

test "an empty file can be shown" {
  expect screen_of("", "jG ", low).message().starts_with("Line 1: blank")
}

const six_lines: (Int, Int) = (58, 8)
const nested = "class\n def\n  a\n  b\n  c\n  d\n  e\n  f\n next\n  g\nh\ni\nj\nk\nl\nm\nn"

test "opening lines are pinned once they scroll off, until their blocks end" {
  expect screen_of(nested, "jjjjj", six_lines).pins() == []
  expect screen_of(nested, "jjjjjj", six_lines).pins().map(pin => pin.text) == ["class", " def"]
  expect screen_of(nested, "jjjjjj", six_lines).code() == ["  b", "  c", "  d", "  e"]
  expect screen_of(nested, "j".repeat(12), six_lines).pins().map(pin => pin.text) == ["class"]
  expect screen_of(nested, "G", six_lines).pins() == []
}

test "paging skips no line, though pins take up room" {
  expect screen_of(nested, " ", six_lines).code() == ["  e", "  f", " next", "  g"]
  expect screen_of(nested, "  b", six_lines).code() == ["  e", "  f", " next", "  g"]
  expect screen_of(nested, " b", six_lines).code().last() == some("  d")
}

test "pins take a third of the window at most, and say how many are left out" {
  source = "a\n b\n  c\n   d\n    e\n" + "     x\n".repeat(20)
  expect screen_of(source, "G", (58, 11)).pins().map(pin => pin.text.replace(" ", ""))
    == ["a", "d+2more", "e"]
}

const two_functions = "f\n  a\n  b\ng\n  c\n  if x\n    «d»\n    «e»"

test "- zooms out a level at a time, and + zooms back in" {
  expect screen_of(two_functions, "-").code()
    == ["f", "  ⋯ 2 lines, none missed", "g", "  c", "  if x", "    d", "    e"]
  expect screen_of(two_functions, "--").code()
    == ["⋯ 3 lines, none missed", "g", "  ⋯ 1 line, none missed", "  if x", "    d", "    e"]
  expect screen_of(two_functions, "-----").code().last() == some("    ⋯ 2 missed in 2 lines")
  expect screen_of(two_functions, "-----+++").code() == screen_of(two_functions).code()
}

test "the cursor comes back to its line after zooming out and in" {
  expect screen_of(two_functions, "jj--", low)
    .message()
    .starts_with("Lines 1–3: 3 lines, none missed")
  expect screen_of(two_functions, "jjjj--", low)
    .message()
    .starts_with("Line 5: 1 line, none missed")
  expect screen_of(two_functions, "jj--++", low).message().starts_with("Line 3:")
}

test "Enter folds the block that a line opens or is in, and opens it again" {
  expect screen_of(two_functions, each("jjj\r", "jjjj\r")).code()
    == ["f", "  a", "  b", "g", "  ⋯ 2 missed in 4 lines"]
  expect screen_of(two_functions, each("jjj\r\r", "jjjj\r\r", "-\r")).code().size == 8
  expect screen_of(letters, "\r", low).message().starts_with("This line isn't in a block.")
}

test "a fold says that it hides missed code, however narrow or far scrolled the window is" {
  expect screen_of("f\n                «a»", "\rlll", (20, 4)).text()[2] == "✗ ⋮     │ ⋯ 1 missed"
  expect screen_of("f\n «a»", "\r", (1, 4)).text()[2] == "✗"
}

test "a wide screen has an overview, which marks all the lines behind a fold as in the window" {
  source = "a\n".repeat(99) + "«b»"
  expect screen_of(source, size: (60, 6)).text()[1..5].map(row => row.contains("┃"))
    == [true, false, false, false]
  expect screen_of(source, "--", (60, 6)).text()[1..5].all(row => row.contains("┃"))
}

test "any text can be drawn at any size" (source: Text, columns: u8, rows: u8, zooms: u8) {
  _ = screen_of(source, "{"-".repeat(zooms % 4)}l\r ", (Int(columns), Int(rows % 40)))
}

test "n and N step through the passages of missed code, and say when there are no more" {
  source = "a\n«b\n\nc»\nd\n‹e›\nf «g»\nh"
  expect screen_of(source, "n", low).message().starts_with("Line 2:")
  expect screen_of(source, each("nn", "GN", "nnnjp"), low).message().starts_with("Line 7:")
  expect screen_of(source, "nnN", low).message().starts_with("Line 2:")
  expect screen_of(source, "nnn", low).message().starts_with("No more missed passages below.")
  expect screen_of(source, "nN", low).message().starts_with("No more missed passages above.")
}

test "n and N take missed lines as one stop across lines that aren't measured" {
  source = "a\n«b»\n‹c›\n«d»\ne\n«f»\n"
  zoom = each("", "--")
  expect screen_of(source, zoom + each("n", "nnN"), low).message().starts_with("Line 2:")
  expect screen_of(source, "{zoom}nn", low).message().starts_with("Line 6:")
}

test "a line that ran parts two stops, though it's in a fold with one of them" {
  expect screen_of("f\n «a»\n b\n‹}›\n«g»", "\rnn", low).message().starts_with("Line 5:")
  expect screen_of("f\n b\n «a»\n‹}›\n«g»", "\rnn", low).message().starts_with("No more")
  expect screen_of("x\n«a»\n‹f›\n b\n «c»", "jj\rgnn", low).message().starts_with("Lines 4–5:")
}

test "a fold with a miss is one stop with the missed line right beside it" {
  expect screen_of("f\n «a»\n b\n\n«g»", "\rnn", low).message().starts_with("No more")
}

test "missed code beyond the edge has its own stop, after a line that isn't measured" {
  source = "a\n«b»\n‹c›\n{"-".repeat(100)}«far»\n‹d›\n«e»"
  expect screen_of(source, "nn", low).message().starts_with("Line 4:")
  expect screen_of(source, "nnn", low).message().starts_with("Line 6:")
}

test "n stops at a fold that hides missed code" {
  expect screen_of(two_functions, "jjj\rgn", low).message().starts_with("Lines 5–8: 2 missed")
}

test "n and N scroll along a long line to its missed code" {
  source = "a\n{"-".repeat(100)}«first»{"-".repeat(100)}«second»\nb\n«last»"
  expect screen_of(source, each("n", "nnN"), low).code().any(row => row.contains("first"))
  expect screen_of(source, "nn", low).code().any(row => row.contains("second"))
  expect screen_of(source, "nnn", low).code().has("last")
}

test "n stops at missed code beyond the edge, on any line of a passage" {
  expect screen_of("a\n«b»\n{"-".repeat(100)}«far»", "nn", low)
    .code()
    .any(row => row.contains("far"))
}

test "N stops at missed code beyond the edge, when it comes from below" {
  expect screen_of("«b»{"-".repeat(100)}«far»\nc", "GN", low).code().any(row => row.contains("far"))
}

test "the status bar names the zoom" {
  expect screen_of(letters).status_bar().contains("every line")
  expect screen_of(two_functions, "-").status_bar().contains("tested blocks folded")
}

test "? shows the keys, until any key closes it without doing anything else" {
  expect screen_of(letters, "?", (80, 24)).frame.text().contains("zoom out or in")
  expect screen_of(letters, each("?j", "??", "?q"), (80, 24)).text()
    == screen_of(letters, size: (80, 24)).text()
}

test "the help explains the mark on a line with a missed branch" {
  expect screen_of(letters, "?", (80, 24)).frame
    .text()
    .contains("~ green    ran, but a branch was missed")
}

const commented_else = "def f(a):\n    if a:\n        x()\n    # otherwise\n    else:\n"

test "an else keeps its if, though a comment is between them" {
  expect screen_of("{commented_else}        «go()»", "--").shown() == [1, 2, 5, 6]
}

test "the if is pinned, and not the comment before its else" {
  expect screen_of(commented_else + "        «go()»\n".repeat(30), "G", (58, 14)).pinned()
    == [1, 2, 5]
}

test "an else keeps its if across a comment of several lines" {
  source = """
    int f(int a)
    \{
        if (a) \{
            x();
        }
        /* why
         * more
         */
        else \{
            «go();»
        }
        return 1;
    }
    """
  expect screen_of(source, "--").shown() == [1, 2, 3, 5, 9, 10, 11, 13]
}

test "a case keeps its switch across a comment" {
  source = """
    func f() \{
      switch k \{
      case 1:
        a()
      // two
      case 2:
        «go()»
      }
    }
    """
  expect screen_of(source, "--").shown() == [1, 2, 6, 7, 8, 9]
}

test "a condition that's wrapped by backslashes is shown whole" {
  source = """
    def f(a):
        while a > 0 and \\
              ok(a) and \\
              a < 9:
            «go()»
        return 1
    """
  expect screen_of(source, "--").shown() == [1, 2, 3, 4, 5]
}

test "a condition that's wrapped inside brackets is shown whole, without its tested body" {
  expect screen_of("if (check(a,\n          b)) \{\n    x();\n    «go();»\n}", "--").shown()
    == [1, 2, 4, 5]
}

test "a condition is shown whole, though its second line isn't indented" {
  expect screen_of("if (a > 0 &&\na < 9) \{\n    «go();»\n}", "--").shown() == [1, 2, 3, 4]
}

test "a bracket continues no condition if it's in quotes or in a call" {
  source = """
    class A \{
      #run(c) \{
        each(c, () => \{
          setup()
          if (c == '(')
            x()
          else
            «y()»
        })
      }
    }
    """
  expect screen_of(source, "--").shown() == [1, 2, 3, 5, 7, 8, 9, 10, 11]
}

const wrapped_function =
  "static int parse(struct a *x,\n                 int n)\n\{\n    setup();\n    if (n < 0)\n"

test "a function keeps its name, though its parameters are wrapped after a comma" {
  expect screen_of("{wrapped_function}        «return -1;»\n    return 0;\n}", "--").shown()
    == [1, 2, 3, 5, 6, 8]
}

test "a wrapped function's name is pinned, and not its brace" {
  source = "{wrapped_function}{"        «return -1;»\n".repeat(30)}    return 0;\n}"
  expect screen_of(source, "G", (58, 14)).pinned() == [1, 5]
}

test "a wrapped method keeps its name across a comment" {
  source = """
    class A
    \{
        public int Parse(string s,
                         int n)
        // why
        \{
            x();
            «go();»
        }
    }
    """
  expect screen_of(source, "--").shown() == [1, 2, 3, 4, 6, 8, 9, 10]
}

test "the summary names a wrapped function that was missed, and folds one that was tested" {
  source = """
    int f(int a,
          int b)
    \{
        x();
    }
    int g(int a,
          int b)
    \{
        «x();»
        «y();»
    }
    """
  expect screen_of(source, "---").code() == [
    "⋯ 5 lines, none missed",
    "int g(int a,",
    "      int b)",
    "\{",
    "    ⋯ 2 missed in 2 lines",
    "}",
  ]
}

test "a wrapped switch is shown above its missed case" {
  source = """
    switch (g(a,
              b))
    \{
      case 1:
        x();
      case 2:
        «go();»
    }
    """
  expect screen_of(source, "--").shown() == [1, 2, 3, 6, 7, 8]
}

test "a function keeps its name, though its closing bracket starts the body" {
  expect screen_of("def f(a,\n      b\n):\n    x()\n    «go()»", "--").shown() == [1, 2, 3, 5]
}

test "a block stands alone after a wrapped statement that's finished" {
  source = """
    void f()
    \{
        log(a,
            b);
        \{
            x();
            «go();»
        }
    }
    """
  expect screen_of(source, "--").shown() == [1, 2, 5, 7, 8, 9]
}

test "a function keeps its name, though its parameters are declared below it" {
  source = "int f(a, b)\n    int a;\n    int b;\n\{\n    x();\n    «go();»\n}"
  expect screen_of(source, "--").shown() == [1, 2, 3, 4, 6, 7]
}

// These all fit in the window.
type Sample = List<samples.SampleLine> where it.size < 18
type Keys = List<Key> where it.size <= 12

table Key   | text: Str {
  down      | "j"
  up        | "k"
  end       | "G"
  next_miss | "n"
  right     | "l"
  zoom_out  | "-"
  zoom_in   | "+"
  enter     | "\r"
}

// Reads the screen as she would: a gap in the lines' numbers has to be made up by the folds there.
test "the screen accounts for every line and every miss, whatever keys are pressed" (
  last: samples.SampleLine,
  rest: Sample,
  keys: Keys,
) {
  lines = rest + [last]
  screen = screen_of(samples.source_of(lines), "{keys.map(key => key.text).join("")}g", (58, 20))
  var next: Size = 0
  for row in screen.rows() {
    numbers = row.text.words().filter_map(word => word.to_int())
    says_missed = row.text.contains("missed in")
    size = if row.number is not none { 1 } else if says_missed { numbers[1] } else { numbers[0] }
    missed =
      lines[next..next + size].count(line => line.reach is :missed and line.word is not :blank)
    if row.number is some(number) {
      expect number == next + 1
    } else {
      expect says_missed == (missed > 0)
      expect missed == 0 or numbers[0] == missed
    }

    expect (row.mark == "✗") == (missed > 0)
    next += size
  }

  expect next == lines.size
}

// Returns the numbers of the lines that these keys leave folded.
fn folded_after(source: Str, keys: Str) -> List<Int> {
  shown = screen_of(source, keys).shown()
  List.filled_by(source.lines().size, at => at + 1).filter(number => not shown.has(number))
}

fn enter_on(line: Int) -> Text { "{"j".repeat(line - 1)}\r" }

test "Enter on a method's name folds its body, though the brace is below, and opens it again" {
  source = """
    class A
    \{
        int f()
        \{
            x();
            «y();»
        }
        int g()
        \{
            x();
        }
    }
    """
  expect folded_after(source, enter_on(3)) == [5, 6]
  expect screen_of(source, enter_on(3)).code()[4].trim() == "⋯ 1 missed in 2 lines"
  expect screen_of(source, enter_on(3), low).message().starts_with("Line 3:")
  expect folded_after(source, "{enter_on(3)}\r") == []
}

test "Enter on a wrapped function's name folds its body, and on a parameter folds those" {
  source = "def f(\n    a,\n    b,\n):\n    x()\n    y()"
  expect folded_after(source, enter_on(1)) == [5, 6]
  expect folded_after(source, enter_on(2)) == [2, 3]
}

test "Enter on a branch folds its own body" {
  source = "if (a)\n\{\n    x();\n}\nelse\n// why\n\{\n    y();\n}"
  expect folded_after(source, enter_on(1)) == [3]
  expect folded_after(source, enter_on(5)) == [8]
}

test "Enter before a block that stands alone folds the block around both" {
  source = "void f()\n\{\n    x();\n    \{\n        y();\n    }\n}"
  expect folded_after(source, enter_on(3)) == [3, 4, 5, 6]
}

test "Enter on a name whose body is empty folds the block around it, as on its brace" {
  source = "class A\n\{\n    A()\n    \{\n    }\n}"
  expect folded_after(source, enter_on(each(3, 4))) == [3, 4, 5]
}

test "Enter on a condition brings back a body whose brace was folded with it" {
  source = "if (a &&\n    b)\n    \{\n    x();\n    }"
  expect folded_after(source, enter_on(1)) == [2, 3, 4, 5]
  expect folded_after(source, "\r\r") == []
}

fn shared_cases(missed_lines: Size) -> Text {
  cases = "  case 0:\n    x()\n    break\n  case 1:\n  // two\n  case 2:\n  default:\n"
  "switch (k) \{\n{cases}    if (a)\n{"      «go()»\n".repeat(missed_lines)}}"
}

test "a body is shown with every case that shares it" {
  expect folded_after(shared_cases(1), "--").filter(line => line != 6) == [2, 3, 4]
}

test "the first and the last of the cases that share a body are pinned above it" {
  expect screen_of(shared_cases(30), "G", (58, 20)).pinned() == [1, 5, 8, 9]
}

test "a case shares the next one's body if a comment follows its colon, but not if code does" {
  source = "switch (k) \{\ncase 0: x(); break;\ncase 1: // one\ncase 2:\n    «go();»\n}"
  expect folded_after(source, "--") == [2]
}

const long_block = "f\n" + "  a\n".repeat(29)

test "a key that has another name does the same" {
  // The first keys leave it room to move.
  (first, key, same) = each(
    ("", "\x1b[6~", " "),
    ("G", "\x1b[5~", "b"),
    ("", "\x1b[F", "G"),
    ("G", "\x1b[H", "g"),
    ("G", "\x1b[A", "k"),
    ("l", "\x1b[D", "h"),
    ("", "\x1b[C", "l"),
    ("-", "=", "+"),
  )
  screen = screen_of(long_block, first + key, (100, 14)).frame.runs()
  expect screen == screen_of(long_block, first + same, (100, 14)).frame.runs()
  expect screen != screen_of(long_block, first, (100, 14)).frame.runs()
}

test "+ forgets a fold that was made by hand, even at the closest zoom" {
  expect screen_of(long_block, "\rj", (100, 14)).message().starts_with("Lines 2–30: ")
  expect screen_of(long_block, "\r+", (100, 14)).frame.runs()
    == screen_of(long_block, size: (100, 14)).frame.runs()
}

test "n finds the column that missed code is drawn at, after several tabs" {
  source = "x\na\tb{"\t".repeat(8)}«c»\n"
  expect screen_of(source, "", (58, 14)).code()[1] == "a{" ".repeat(7)}b{" ".repeat(38)}›"
  expect screen_of(source, "n", (58, 14)).code()[1] == "‹{" ".repeat(15)}c"
}
