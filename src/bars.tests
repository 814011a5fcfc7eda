// What the title and the status bar say, and how they're cut to fit.
import ./inputs { api_on_ci, command_for, disk_with_source, opened, record, save, save_sources }
import ./samples { two_functions }
import ./screens { low, screen_after, screen_of }

with Fs, Disk, FileInfo, FileControl = disk_with_source()

test "the status bar gives the missed branches of a line that ran, even in part" {
  expect screen_of("a¬¬", size: low).message() == "Line 1: ran 1×, branches missed: 2 of 2"
  expect screen_of("a «b»¬", size: low).message()
    == "Line 1: ran 1×, missed, branches missed: 1 of 1"
  expect screen_of("«a»¬", size: low).message() == "Line 1: missed"
  expect screen_of(" ¬", size: low).message() == "Line 1: blank"
}

test "the status bar names the zoom" {
  expect screen_of("a").status_bar().contains("every line")
  expect screen_of(two_functions, "-").status_bar().contains("tested blocks folded")
}

test "the first message counts the files that have no run, and then names a path that was guessed" {
  save_sources(["a.c"])
  for name in ["ci.info", "copy.info"] { save(name, "{record("/ci/a.c", "DA:1,2 | DA:2,0")} | ") }
  save("none.txt", "# nothing | ")
  command = "a.c ci.info none.txt copy.info"
  (app, unused) = (opened(command), "No run of this source in 1 file.")
  expect screen_after(app, size: (100, 14)).title_bar()
    == " a.c  1 of 2 measured lines missed · 2 runs"
  expect screen_after(app, size: (100, 14)).message() == "{unused} Using the runs of /ci/a.c."
  expect screen_after(app, "g", (100, 14)).message() == "Line 1: ran 4×"
  expect screen_after(app, size: (58, 14)).message() == "{unused} Using the runs of …/a.c."
  expect screen_after(opened("{command} --script a.c"), size: (100, 14)).message() == "{unused}"
}

test "the status bar gives a line's first 20 counts, and says if there are more" {
  (letters, more) = each((20, ""), (21, ", …"))
  save("src/a.c", "a".repeat(letters))
  ranges = List.filled_by(letters, at => "{at} {at + 1} {at % 2 + 1} | ")
  counts = List.filled(10, "ran 1×, ran 2×").join(", ")
  expect screen_after(opened(command_for([ranges.join("")])), size: (200, 14)).message()
    == "Line 1: {counts}{more}"
}

test "a title that's cut off says so, and names no line that wasn't chosen" {
  name = "a_very_long_file_name_for_the_title.c"
  save(name, "a(); | ".repeat(20_000))
  body = List.filled_by(20_000, at => "DA:{at + 1},{at % 2}").join("\n")
  save("all.info", "{record(name, body)} | ".repeat(12))
  app = opened("{name} all.info --lines 10000-19999")
  summary = "5,000 of 10,000 measured lines missed · 12 runs · lines 10000–"
  expect screen_after(app, size: (80, 14)).title_bar() == " …the_title.c  {summary}…"
  expect screen_after(app, size: (120, 14)).title_bar() == " {name}  {summary}19999"
}

test "a path that doesn't fit in the notice keeps its end" {
  save_sources(["packages/api/src/index.js"])
  save("ci.info", record(api_on_ci, "DA:1,1 | DA:2,1"))
  expect screen_after(opened("packages/api/src/index.js ci.info"), size: (80, 14)).status_bar()
    == " Using the runs of …/work/shop-frontend/shop-frontend/packages/api/src/index.js."
}

test "a status that's cut off says so, and shows no part of a count" {
  save("src/a.c", "abcdefghij")
  ranges = List.filled_by(9, at => "{at} {at + 1} {1_000_001 + at}") + ["9 10 0"]
  expect screen_after(opened(command_for([ranges.join(" | ")])), size: (80, 14)).status_bar()
    == " Line 1: ran 1000001×, ran 1000002×, ran 1000003×, ran 1000004×, ran 1000005×, …"
}

// Parts of a name, which take more or fewer columns than they have bytes or characters.
table Piece | text: Str {
  word      | "abc"
  number    | "2027"
  thousands | "1,234"
  wide      | "日本"
  accented  | "e\u{301}"
  control   | "\x01"
}

type Pieces = List<Piece> where it.size <= 8

table StatusKeys | text: Str {
  first_notice   | ""
  counts         | "g"
  fold           | "\rj"
  later_notice   | "N"
}

fn numbers_in(text: Str) -> List<Text> {
  spaced = text.char_list().map(char => if char is '0'..='9' | ',' { "{char}" } else { " " })
  spaced.join("").words().map(word => Text(word.trim_chars(","))).filter(word => word != "")
}

// Compares a bar with what it says when there's room.
fn check_bar(shown: Str, whole: Str) {
  expect numbers_in(shown).all(number => numbers_in(whole).has(number))
  (start, rest) = shown.cut_last_text("…")
  expect if rest is some(end) { whole.ends_with(end) } else { start == whole }
}

test "at any width, a bar shows no part of a number, and loses its end only with a sign" (
  pieces: Pieces,
  count: u64,
  keys: StatusKeys,
) {
  odd = pieces.map(piece => piece.text).join("")
  name = "{odd}.c"
  save(name, "f | {" a | ".repeat(1200)}")
  body = "DA:1,{count} | BRDA:1,0,0,0 | DA:1100,0"
  save("ci.info", record("/ci/{odd}/{name}", body))
  save("none.txt", "")
  app = opened("{name} ci.info none.txt --lines 1-1150")

  whole = screen_after(app, keys.text, (300, 14))
  expect not (whole.title_bar() + whole.status_bar()).contains("…")
  for columns in 1..=130 {
    screen = screen_after(app, keys.text, (columns, 14))
    check_bar(screen.title_bar(), whole.title_bar())
    check_bar(screen.message(), whole.message())
  }
}
