// White space and the byte-order mark, which can't be seen and aren't code.
import ./counts
import ./inputs { command_for, disk_with_source, opened, record, save }
import ./listing
import ./outline { Outline }
import ./samples { Depth, Reach, marked }
import ./screens { screen_after, screen_of }

with Fs, Disk, FileInfo, FileControl = disk_with_source()

// The byte-order mark, and Unicode's White_Space apart from the line feed.
const unseen: Str = "\u{feff}\t\u{b}\u{c}\r \u{85}\u{a0}\u{1680}\u{2000}\u{2001}\u{2002}\u{2003}\u{2004}\u{2005}\u{2006}\u{2007}\u{2008}\u{2009}\u{200a}\u{2028}\u{2029}\u{202f}\u{205f}\u{3000}"

fn unseen_at(position: u8) -> Text {
  chars = unseen.char_list()
  "{chars[position % chars.size]}"
}

test "a character is code just when it isn't white space or a byte-order mark" {
  chars =
    List.filled_by(0x10100, at => at).filter_map(at => Char.of(u32(at))).filter(c => c != '\n')
  text = chars.map(char => "{char}\n").join("")
  lines = listing.lines_of(text, counts.Counts.total([]))
  for at, char in chars { expect lines[at].has_code != unseen.contains("{char}") }
}

test "only spaces and tabs indent" {
  source = "a\n{each("\u{a0}", "\u{3000}", "\u{feff}")}  b\n"
  expect Outline.new(marked(source)).nodes[1].parent is none
}

test "a wrapped condition on the first line is shown whole, after a byte-order mark" {
  save("src/a.c", "{each("", "\u{feff}")}if max(1, |        2) > 5: |     print(1) | ")
  app = opened(command_for([record("src/a.c", "DA:1,1 | DA:2,1 | DA:3,0")]))
  expect screen_after(app, "--").shown_with_marks() == ["1", "2", "✗3"]
}

test "a line that looks empty is blank, and hides no condition" {
  save("src/a.c", "if (a) \{ | {each("\u{a0}", "\u{3000}", "\u{feff}")} |     b(); | } | ")
  app = opened(command_for(["0 22 1 | 9 19 0"]))
  expect screen_after(app).summary().starts_with("1 of 3 measured lines missed")
  expect screen_after(app).shown_with_marks() == ["1", "2", "✗3", "4"]
  expect screen_after(app, "--").shown_with_marks().filter(gutter => gutter != "2")
    == ["1", "✗3", "4"]
}

test "a missed character that can't be seen doesn't make its line a missed one" {
  save("src/a.c", "a();{each("\u{a0}", "\u{3000}", "\u{feff}")} | ")
  expect screen_after(opened(command_for(["0 6 1 | 4 5 0"])))
    .summary()
    .starts_with("0 of 1 measured lines missed")
}

// A piece of a line, which is code if it has no `space`.
data Piece { space: u8?, reach: Reach }

fn line_of(pieces: [Piece], spell: fn(u8) -> Text) -> Text {
  pieces
    .map(piece => {
      text = if piece.space is some(position) { spell(position) } else { Text("é") }
      "{piece.reach.before}{text}{piece.reach.after}"
    })
    .join("")
}

test "whatever its count, such a character does to its line's totals just what a space does" (
  pieces: List<Piece>,
) {
  branch = each("", "¬")
  odd = marked(line_of(pieces, position => unseen_at(position)) + branch)
  plain = marked(line_of(pieces, _ => Text(" ")) + branch)
  expect odd.tally(0, 1) == plain.tally(0, 1) and odd.lines[0].has_run == plain.lines[0].has_run
}

table Code  | text: Str {
  blank     | ""
  plain     | "x();"
  opener    | "if (a) \{"
  unclosed  | "if f(a,"
  closing   | "b):"
  otherwise | "else"
  closer    | "}"
  label     | "case 1:"
  slashes   | "// why"
  opening   | "/* why"
  ending    | "*/"
  note      | "#if A"
}

// A blank line is filled with `spaces`.
data Drawn { depth: Depth, code: Code, reach: Reach, spaces: List<u8> }

type Source = List<Drawn> where it.size <= 8

fn source_of(lines: [Drawn], has_spaces: Bool) -> Text {
  lines
    .map(line => {
      spaces = if has_spaces and line.code is :blank { line.spaces } else { [] }
      text = line.code.text + spaces.map(position => unseen_at(position)).join("")
      "{line.reach.before}{" ".repeat(line.depth)}{text}{line.reach.after}\n"
    })
    .join("")
}

test "a mark at the start, and white space on blank lines, change no block and no screen" (
  lines: Source,
  reach: Reach,
) {
  plain = source_of(lines, false)
  odd = each("", "{reach.before}\u{feff}{reach.after}") + source_of(lines, true)
  expect Outline.new(marked(odd)).nodes == Outline.new(marked(plain)).nodes
  for keys in ["", "--", "\rn"] {
    expect screen_of(odd, keys, (70, 10)).frame.runs()
      == screen_of(plain, keys, (70, 10)).frame.runs()
  }
}
