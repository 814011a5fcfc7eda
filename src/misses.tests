// Where n and N stop.
import ./inputs { by_lines, command_for, disk_with_source, opened, save }
import ./samples { marked, two_functions }
import ./screens { low, screen_after, screen_of }

with Fs, Disk, FileInfo, FileControl = disk_with_source()

fn columns_in(source: Str) -> List<Size> {
  columns(marked(source), Row { start: 0, end: 1, fold: none })
}

test "missed code begins at its first visible character, counted in screen columns" {
  expect columns_in("«  ab»日本«c d»") == [2, 8]
  expect columns_in("a«b»c\td\t«e»") == [1, 16]
  expect columns_in("a« »b") == []
  expect columns_in("a«\u{a0}\u{3000}b»c«\u{a0}»") == [4]
}

test "n and N step through the passages of missed code, and say when there are no more" {
  source = "a\n«b\n\nc»\nd\n‹e›\nf «g»\nh"
  expect screen_of(source, "n", low).message().starts_with("Line 2:")
  expect screen_of(source, each("nn", "GN", "nnnjp"), low).message().starts_with("Line 7:")
  expect screen_of(source, "nnN", low).message().starts_with("Line 2:")
  expect screen_of(source, "nnn", low).message().starts_with("No more missed passages below.")
  expect screen_of(source, "nN", low).message().starts_with("No more missed passages above.")
}

test "n and N take missed lines as one stop across lines that aren't measured" {
  source = "a\n«b»\n‹c›\n«d»\ne\n«f»\n"
  zoom = each("", "--")
  expect screen_of(source, zoom + each("n", "nnN"), low).message().starts_with("Line 2:")
  expect screen_of(source, "{zoom}nn", low).message().starts_with("Line 6:")
}

test "a line that ran parts two stops, though it's in a fold with one of them" {
  expect screen_of("f\n «a»\n b\n‹}›\n«g»", "\rnn", low).message().starts_with("Line 5:")
  expect screen_of("f\n b\n «a»\n‹}›\n«g»", "\rnn", low).message().starts_with("No more")
  expect screen_of("x\n«a»\n‹f›\n b\n «c»", "jj\rgnn", low).message().starts_with("Lines 4–5:")
}

test "a fold with a miss is one stop with the missed line right beside it" {
  expect screen_of("f\n «a»\n b\n\n«g»", "\rnn", low).message().starts_with("No more")
}

test "missed code beyond the edge has its own stop, after a line that isn't measured" {
  source = "a\n«b»\n‹c›\n{"-".repeat(100)}«far»\n‹d›\n«e»"
  expect screen_of(source, "nn", low).message().starts_with("Line 4:")
  expect screen_of(source, "nnn", low).message().starts_with("Line 6:")
}

test "n stops at a fold that hides missed code" {
  expect screen_of(two_functions, "jjj\rgn", low).message().starts_with("Lines 5–8: 2 missed")
}

test "n and N scroll along a long line to its missed code" {
  source = "a\n{"-".repeat(100)}«first»{"-".repeat(100)}«second»\nb\n«last»"
  expect screen_of(source, each("n", "nnN"), low).code().any(row => row.contains("first"))
  expect screen_of(source, "nn", low).code().any(row => row.contains("second"))
  expect screen_of(source, "nnn", low).code().has("last")
}

test "n stops at missed code beyond the edge, on any line of a passage" {
  expect screen_of("a\n«b»\n{"-".repeat(100)}«far»", "nn", low)
    .code()
    .any(row => row.contains("far"))
}

test "N stops at missed code beyond the edge, when it comes from below" {
  expect screen_of("«b»{"-".repeat(100)}«far»\nc", "GN", low).code().any(row => row.contains("far"))
}

test "n finds the column that missed code is drawn at, after several tabs" {
  save("src/a.c", "x | a\tb{"\t".repeat(8)}c | ")
  app = opened(command_for(["0 15 1 | 13 14 0 | "]))
  expect screen_after(app, "", (58, 14)).code()[1] == "a{" ".repeat(7)}b{" ".repeat(38)}›"
  expect screen_after(app, "n", (58, 14)).code()[1] == "‹{" ".repeat(15)}c"
}

test "n takes a missed function as one stop, though its comment isn't measured" {
  app = opened(command_for([by_lines.replace(" | ", each("\n", "\r\n"))]))
  zoom = each("", "--")
  expect screen_after(app, "{zoom}n").message() == "Line 7: missed"
  expect screen_after(app, "{zoom}nn").message() == "No more missed passages below."
}

test "a plain list's missed lines are one stop across a line that it doesn't cover" {
  save("src/a.c", "a\nb\nc\nd\ne\nf\n")
  app = opened(command_for(["0 1 1 | 2 3 0 | 6 7 0 | 8 9 1 | 10 11 0"]))
  expect ["n", "nn", "nnN"].map(keys => screen_after(app, keys).message())
    == ["Line 2: missed", "Line 6: missed", "Line 2: missed"]
}
