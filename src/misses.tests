import ./inputs { by_lines, command_for, disk_with_source, opened, save }
import ./samples { marked }
import ./screens { screen_after }

with Fs, Disk, FileInfo, FileControl = disk_with_source()

fn columns_in(source: Str) -> List<Size> {
  columns(marked(source), Row { start: 0, end: 1, fold: none })
}

test "missed code begins at its first visible character, counted in screen columns" {
  expect columns_in("«  ab»日本«c d»") == [2, 8]
  expect columns_in("a«b»c\td\t«e»") == [1, 16]
  expect columns_in("a« »b") == []
  expect columns_in("a«\u{a0}\u{3000}b»c«\u{a0}»") == [4]
}

test "n takes a missed function as one stop, though its comment isn't measured" {
  app = opened(command_for([by_lines.replace(" | ", each("\n", "\r\n"))]))
  zoom = each("", "--")
  expect screen_after(app, "{zoom}n").message() == "Line 7: missed"
  expect screen_after(app, "{zoom}nn").message() == "No more missed passages below."
}

test "a plain list's missed lines are one stop across a line that it doesn't cover" {
  save("src/a.c", "a\nb\nc\nd\ne\nf\n")
  app = opened(command_for(["0 1 1 | 2 3 0 | 6 7 0 | 8 9 1 | 10 11 0"]))
  expect ["n", "nn", "nnN"].map(keys => screen_after(app, keys).message())
    == ["Line 2: missed", "Line 6: missed", "Line 2: missed"]
}
