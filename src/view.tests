// What the screen shows, and how the keys move and zoom it. bars.tests has the title and the status
// bar, misses.tests has n and N, and folding.tests has Enter.
import ./inputs { command_for, disk_with_source, opened, save }
import ./samples { two_functions }
import ./screens { Screen, low, screen_after, screen_of }

with Fs, Disk, FileInfo, FileControl = disk_with_source()

const letters = "a\nb\nc\nd\ne\nf\ng\nh\ni\nj\n"

test "the screen has a summary, the source, and the counts of the cursor's line" {
  expect screen_of("a «b» ‹c›\n«d»\n‹e›\nf", size: low).text() == [
    " a.c  2 of 3 measured lines missed · 1 run",
    "~ 1    1│ a b c",
    "✗ 2    0│ d",
    "  3     │ e",
    "  4    1│ f",
    " Line 1: ran 1×, missed, not measured              ? help",
  ]
}

test "the window follows the cursor, and stops at the ends" {
  expect screen_of(letters, "jjj", low).code() == ["a", "b", "c", "d"]
  expect screen_of(letters, "jjjjk", low).code() == ["b", "c", "d", "e"]
  expect screen_of(letters, "Gj", low).code() == ["g", "h", "i", "j"]
  expect screen_of(letters, "Ggk", low).code() == ["a", "b", "c", "d"]
  expect ui.highlighted_text(screen_of(letters, "\x1b[B", low).frame).trim() == "2    1"
}

test "paging moves by a window" {
  expect screen_of(letters, " ", low).code() == ["e", "f", "g", "h"]
  expect screen_of(letters, "  ", low).code() == ["g", "h", "i", "j"]
  expect screen_of(letters, "Gb", low).code() == ["c", "d", "e", "f"]
  expect screen_of(letters, "   ", low).message().starts_with("Line 10:")
}

test "the text scrolls sideways" {
  expect screen_of("0123456789abc", "l", low).code() == ["‹9abc"]
  expect screen_of("0123456789abc", "lhh", low).code() == ["0123456789abc"]
}

test "an empty file can be shown" {
  expect screen_of("", "jG ", low).message().starts_with("Line 1: blank")
}

const six_lines: (Int, Int) = (58, 8)
const nested = "class\n def\n  a\n  b\n  c\n  d\n  e\n  f\n next\n  g\nh\ni\nj\nk\nl\nm\nn"

test "opening lines are pinned once they scroll off, until their blocks end" {
  expect screen_of(nested, "jjjjj", six_lines).pins() == []
  expect screen_of(nested, "jjjjjj", six_lines).pins().map(pin => pin.text) == ["class", " def"]
  expect screen_of(nested, "jjjjjj", six_lines).code() == ["  b", "  c", "  d", "  e"]
  expect screen_of(nested, "j".repeat(12), six_lines).pins().map(pin => pin.text) == ["class"]
  expect screen_of(nested, "G", six_lines).pins() == []
}

test "paging skips no line, though pins take up room" {
  expect screen_of(nested, " ", six_lines).code() == ["  e", "  f", " next", "  g"]
  expect screen_of(nested, "  b", six_lines).code() == ["  e", "  f", " next", "  g"]
  expect screen_of(nested, " b", six_lines).code().last() == some("  d")
}

test "pins take a third of the window at most, and say how many are left out" {
  source = "a\n b\n  c\n   d\n    e\n" + "     x\n".repeat(20)
  expect screen_of(source, "G", (58, 11)).pins().map(pin => pin.text.replace(" ", ""))
    == ["a", "d+2more", "e"]
}

test "- zooms out a level at a time, and + zooms back in" {
  expect screen_of(two_functions, "-").code()
    == ["f", "  ⋯ 2 lines, none missed", "g", "  c", "  if x", "    d", "    e"]
  expect screen_of(two_functions, "--").code()
    == ["⋯ 3 lines, none missed", "g", "  ⋯ 1 line, none missed", "  if x", "    d", "    e"]
  expect screen_of(two_functions, "-----").code().last() == some("    ⋯ 2 missed in 2 lines")
  expect screen_of(two_functions, "-----+++").code() == screen_of(two_functions).code()
}

test "the cursor comes back to its line after zooming out and in" {
  expect screen_of(two_functions, "jj--", low)
    .message()
    .starts_with("Lines 1–3: 3 lines, none missed")
  expect screen_of(two_functions, "jjjj--", low)
    .message()
    .starts_with("Line 5: 1 line, none missed")
  expect screen_of(two_functions, "jj--++", low).message().starts_with("Line 3:")
}

test "a fold says that it hides missed code, however narrow or far scrolled the window is" {
  expect screen_of("f\n                «a»", "\rlll", (20, 4)).text()[2] == "✗ ⋮     │ ⋯ 1 missed"
  expect screen_of("f\n «a»", "\r", (1, 4)).text()[2] == "✗"
}

test "a wide screen has an overview, which marks all the lines behind a fold as in the window" {
  source = "a\n".repeat(99) + "«b»"
  expect screen_of(source, size: (60, 6)).text()[1..5].map(row => row.contains("┃"))
    == [true, false, false, false]
  expect screen_of(source, "--", (60, 6)).text()[1..5].all(row => row.contains("┃"))
}

test "any text can be drawn at any size" (source: Text, columns: u8, rows: u8, zooms: u8) {
  _ = screen_of(source, "{"-".repeat(zooms % 4)}l\r ", (Int(columns), Int(rows % 40)))
}

test "? shows the keys, until any key closes it without doing anything else" {
  expect screen_of(letters, "?", (80, 24)).frame.text().contains("zoom out or in")
  expect screen_of(letters, each("?j", "??", "?q"), (80, 24)).text()
    == screen_of(letters, size: (80, 24)).text()
}

test "the help explains the mark on a line with a missed branch" {
  expect screen_of(letters, "?", (80, 24)).frame
    .text()
    .contains("~ green    ran, but a branch was missed")
}

// These all fit in the window.
type Sample = List<samples.SampleLine> where it.size < 18
type Keys = List<Key> where it.size <= 12

table Key   | text: Str {
  down      | "j"
  up        | "k"
  end       | "G"
  next_miss | "n"
  right     | "l"
  zoom_out  | "-"
  zoom_in   | "+"
  enter     | "\r"
}

// Reads the screen as she would: a gap in the lines' numbers has to be made up by the folds there.
test "the screen accounts for every line and every miss, whatever keys are pressed" (
  last: samples.SampleLine,
  rest: Sample,
  keys: Keys,
) {
  lines = rest + [last]
  screen = screen_of(samples.source_of(lines), "{keys.map(key => key.text).join("")}g", (58, 20))
  var next: Size = 0
  for row in screen.rows() {
    numbers = row.text.words().filter_map(word => word.to_int())
    says_missed = row.text.contains("missed in")
    size = if row.number is not none { 1 } else if says_missed { numbers[1] } else { numbers[0] }
    missed =
      lines[next..next + size].count(line => line.reach is :missed and line.word is not :blank)
    if row.number is some(number) {
      expect number == next + 1
    } else {
      expect says_missed == (missed > 0)
      expect missed == 0 or numbers[0] == missed
    }

    expect (row.mark == "✗") == (missed > 0)
    next += size
  }

  expect next == lines.size
}

// Shows a line that opens a block of 29 more.
fn long_block_after(keys: Str) -> Screen {
  save("src/a.c", "f\n" + "  a\n".repeat(29))
  screen_after(opened(command_for(["0 118 1 | "])), keys, (100, 14))
}

test "a key that has another name does the same" {
  // The first keys leave it room to move.
  (first, key, same) = each(
    ("", "\x1b[6~", " "),
    ("G", "\x1b[5~", "b"),
    ("", "\x1b[F", "G"),
    ("G", "\x1b[H", "g"),
    ("G", "\x1b[A", "k"),
    ("l", "\x1b[D", "h"),
    ("", "\x1b[C", "l"),
    ("-", "=", "+"),
  )
  screen = long_block_after(first + key).frame.runs()
  expect screen == long_block_after(first + same).frame.runs()
  expect screen != long_block_after(first).frame.runs()
}

test "+ forgets a fold that was made by hand, even at the closest zoom" {
  expect long_block_after("\rj").message().starts_with("Lines 2–30: ")
  expect long_block_after("\r+").frame.runs() == long_block_after("").frame.runs()
}
