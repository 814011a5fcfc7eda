// Opens sources of a million lines, and a minified one that's a single line of 5 MB.
import ./driver { Driver }

const tested =
  "  function tésted(a) \{\n    if (a) \{\n      return compute(a, a + 1)\n    }\n  }\n"

const wrapped = "  if (f(a,\nb)) x()\n  /* why */\n  else\n    compute()\n"

const parameters = "  int f(int a,\n        int b)\n  \{\n    compute();\n  }\n"

// Neither the condition nor the comment ever ends.
const unclosed = "  if (a,\n  /* b\n  '\n  c\n  compute()\n"

// Opens `count` copies of a piece of code in a wrapper. Every 50,000th has a missed call.
fn open_copies(piece: Str, count: Size, lines: Str? = none) -> Driver {
  head = "wrapper \{ "
  source = "{head}{if piece.has('\n') { "\n" } else { " " }}{piece.repeat(count)}}\n"
  length = piece.char_count()
  call = (piece.cut_text("compute").0).char_count()
  var ranges = "0 {source.char_count()} 1\n"
  for index in 0..count {
    start = head.size + 1 + index * length
    ranges.add("{start} {start + length} 7\n")
    ranges.add("{start + call} {start + call + 7} {if index % 50_000 == 49_999 { 0 } else { 3 }}\n")
  }

  Driver.start(source, ranges, lines)
}

// Opens a million measured lines, in 100 MB of LCOV that's mostly other sources' records. Every
// 50,000th function has a missed branch.
fn open_lcov() -> Driver {
  var ours = "SF:source.js\n", other = ""
  for line in 1..=1_000_000 {
    ours.add("DA:{line},7\n")
    if line % 5 == 2 {
      ours.add(
        "BRDA:{line},0,0,7\nBRDA:{line},0,1,{if line % 250_000 == 249_997 { 0 } else { 1 }}\n"
      )
    }
  }

  for line in 1..=1000 { other.add("DA:{line},1\n") }
  var coverage = "TN:\n{ours}end_of_record\n"
  while coverage.size < 100_000_000 {
    coverage.add("SF:lib/{coverage.size}/source.js\n{other}end_of_record\n")
  }

  Driver.start(tested.repeat(200_000), coverage)
}

fn main() {
  var branched = open_lcov()
  branched.expect_after("", "4 of 1,000,000 measured lines missed · 1 run")
  branched.expect_after("--n", "Line 249997: ran 7×, branches missed: 1 of 2")
  branched.quit()

  var long = open_copies(tested, 200_000)
  long.expect_after("", "4 of 1,000,002 measured lines missed")
  long.expect_after("n", "Line 249999: ran 7×, missed, ran 7×")
  long.expect_after("", "1    1║ wrapper")
  long.expect_after("--g", "⋯ 249,995 lines, none missed")
  long.expect_after("j\r", "2    7│   function")
  long.expect_after("++G", "Line 1000002: ran 1×")
  long.quit()

  var narrowed = open_copies(tested, 200_000, "499999-900000")
  narrowed.expect_after("", "2 of 400,002 measured lines missed · 1 run · lines 499999–900000")
  narrowed.expect_after("--g", "499998    7│     if (a)")
  narrowed.expect_after("", "⋯ 1 missed in 499,995 lines")
  narrowed.expect_after("nn", "Line 749999: ran 7×, missed")
  narrowed.expect_after("++n", "No more missed passages below.")
  narrowed.quit()

  var commented = open_copies(wrapped, 200_000)
  commented.expect_after("--", "249997    7│   if (f(a,")
  commented.expect_after("", "249998    7│ b)) x()")
  commented.quit()

  var named = open_copies(parameters, 200_000)
  named.expect_after("--", "249997    7│   int f(int a,")
  named.expect_after("", "249998    7│         int b)")
  named.expect_after("++gj\r", "⋯ 1 line, none missed")
  named.quit()

  var endless = open_copies(unclosed, 200_000)
  endless.expect_after("--G", "Line 1000002: ran 1×")
  endless.expect_after("", "2    7║   if (a,")
  endless.quit()

  var shared = open_copies("  case compute:\n", 1_000_000)
  shared.expect_after("--Gkk", "Line 1000000: ran 7×")
  shared.expect_after("", "2    7║   case compute:")
  shared.quit()

  var wide = open_copies(tested.replace("\n", ""), 70_000)
  wide.expect_after("", "1 of 1 measured lines missed")
  wide.expect_after("n", "‹")
  wide.expect_after("n", "No more missed passages below.")
  wide.quit()
}
