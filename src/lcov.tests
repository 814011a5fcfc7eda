import ./inputs {
  by_lines, bytes_of, command_for, disk_with_source, opened, record, refusal, save, save_sources,
}
import ./samples { marked }
import ./screens { screen_after }

with Fs, Disk, FileInfo, FileControl = disk_with_source()

// Returns the count of each line of a source that has three, if the record is a run.
fn counts_of(body: Str) -> List<counts.Count?>? {
  source = marked("a\n  bé \nc\n").lines
  run = try records(bytes_of("SF:a.c | {body} | end_of_record"))[0].run(source)
  source.map(line => {
    (count, change) = run.counts.stretch_at(line.start)
    expect change is not some(end) or end >= line.end
    count
  })
}

test "a file is LCOV if its first line that says anything begins with TN: or SF:" {
  expect is_lcov(bytes_of(each("TN:", "SF:a.c", " \r | # why |   # because | TN:t | 0 1 1")))
  expect not is_lcov(bytes_of(each("", "# SF:a.c", "0 1 1 | SF:a.c", " SF:a.c", "DA:1,1 | TN:")))
}

test "a record goes from its path to end_of_record, and other lines outside it are ignored" {
  text = "TN: | SF:a b.c | DA:1,1 | end_of_record | LF:2 | end_of_record | SF:c | end_of_record"
  expect records(bytes_of(text.replace(" | ", each("\n", "\r\n")))) == [
    Record { path: "a b.c", number: 2, body: bytes_of("DA:1,1\n") },
    Record { path: "c", number: 7, body: [] },
  ]
}

test "a count outside any record is refused, and so is text after a record's end" {
  line = each("DA:2,2", "BRDA:2,e0,0,0", "\u{feff}DA:", "end_of_record ", "end_of_recordTN:")
  expect records(bytes_of("SF:a | end_of_record | {line} | SF:b | end_of_record")) fails BadLine {
    number: 3,
    ..,
  }
}

test "a record with no counts is refused if its start is hidden, and a mere mention isn't" {
  expect records(bytes_of("TN:tSF:a | LF:0 | end_of_record")) fails BadLine { number: 3, .. }
  expect records(bytes_of("# SF:a | SF:b | end_of_record | end_of_record | # SF:c")).size == 1
}

test "a byte-order mark is ignored at the start of any line" {
  text = " | # why | SF:a.c | DA:1,1 | BRDA:1,0,0,0 | end_of_record"
  marked_text = text.replace(" | ", "\n" + "\u{feff}".repeat(each(1, 2)))
  expect is_lcov(marked_text) and records(marked_text) == records(bytes_of(text))
}

test "a record without its end is refused, wherever it is" {
  rest = each("", " | DA:1,1 | end_of_rec", " | SF:c | end_of_record")
  expect records(bytes_of("SF:a | end_of_record | SF:b{rest}")) fails BadLine { number: 3, .. }
}

test "a count goes to the whole of its line, and two for one line add up" {
  expect counts_of("DA:2,1,abc | FN:1,f | DA:3,0 | DA:2,2 | LF:99") == [none, some(3), some(0)]
}

test "a record with no count in it is no run" {
  expect counts_of(each("", "LF:0", "FNDA:1,f", "BRDA:1,e0,0,1")) is none
}

test "a line that can't be read, or that the source lacks, is refused" {
  line = each("DA:0,1", "DA:4,1", "DA:", "DA:1", "DA:1,", "DA:1,-1", "DA:1,-", "DA:1,1.5", "DA:x,1")
  expect counts_of("DA:1,1 | {line}") fails BadLine { number: 3, .. }
}

test "a line's count has a limit, however it's reached" {
  most = u64.max_value()
  expect counts_of("DA:1,{most} | DA:1,0 | DA:2,1") == [some(counts.Count(most)), some(1), none]
  expect counts_of("DA:1,18446744073709551616") fails BadLine { number: 2, .. }
  expect counts_of("DA:1,{most} | DA:1,1") fails BadLine { number: 3, .. }
}

test "a line with no count of its own gets the sum of its branches, apart from exceptions" {
  branches = "BRDA:1,0,0,2 | BRDA:1,0,1,3 | BRDA:1,e0,0,4 | BRDA:2,0,0,9 | BRDA:3,0,0,-"
  expect counts_of(each("DA:2,0 | {branches}", "{branches} | DA:2,0"))
    == [some(5), some(0), some(0)]
}

test "a branch that can't be read, or whose line the source lacks, is refused" {
  fields =
    each("0,0,0,1", "4,0,0,1", "4,e0,0,1", "2,0,1", "2,0,1,", "2,0,1,-1", "2,e0,1,x", ",0,0,1")
  expect counts_of("DA:1,1 | BRDA:{fields}") fails BadLine { number: 3, .. }
}

test "the sum of a line's branches has the same limit, but only if it's the line's count" {
  branches = "BRDA:1,0,0,{u64.max_value()} | BRDA:1,0,1,1"
  expect counts_of(branches) fails BadLine { number: 3, .. }
  expect counts_of("{branches} | DA:1,7") == [some(7), none, none]
}

test "any text in a record is read or refused, and never panics" (text: Text) {
  _ = counts_of(each("", "DA:", "DA:1,", "BRDA:", "BRDA:1,0,") + text) catch BadLine(_) { none }
}

// A whole LCOV file, with the ways that one may begin and end.
data Whole { head: Head, first: Body, rest: Bodies, tail: Tail }

type Bodies = List<Body> where it.size <= 2
type Wholes = List<Whole> where 1 <= it.size <= 3

table Head | text: Str {
  bare     | ""
  mark     | "\u{feff}"
  name     | "TN:t\n"
  comment  | "\u{feff}# why\n"
  blank    | "\r\n"
}

table Body | text: Str {
  line     | "DA:1,0\n"
  branch   | "FN:1,end_of_record\nBRDA:1,0,0,0\n"
  empty    | ""
}

table Tail | text: Str {
  lf       | "\n"
  crlf     | "\r\n"
  bare     | ""
  cr       | "\r"
  space    | "\n "
  mark     | "\n\u{feff}"
  comment  | "\n# done"
  name     | "\nTN:"
}

// Even a record in which nothing counts mustn't be lost, since it can keep a worse match out.
test "whole files that are joined have the records that they have apart, or are refused" (
  wholes: Wholes,
) {
  var joined = "", expected = List<(Text, List<u8>)>()
  for whole in wholes {
    var texts = List<Text>()
    for body in [whole.first] + whole.rest {
      path = "{expected.size}.c"
      texts.push("SF:{path}\n{body.text}end_of_record")
      expected.push((path, bytes_of(body.text)))
    }

    joined.add("{whole.head.text}{texts.join("\n")}{whole.tail.text}")
  }

  expect is_lcov(joined)
  found = records(joined) catch BadLine(_) {
    expect wholes[..wholes.size - 1].any(whole => whole.tail is not :lf | :crlf)
    return
  }

  expect found.map(record => (record.path, record.body)) == expected
}

test "a record gives counts to the lines that it names, and leaves the others unmeasured" {
  text = each("", "\u{feff}") + by_lines.replace(" | ", each("\n", "\r\n"))
  expect screen_after(opened(command_for([text]))).text()[..12] == [
    " src/a.c  3 of 7 measured lines missed · 1 run",
    "   1    3│ int f(int a) \{",
    "   2    3│   if (a > 1) \{",
    "   3    3│     x();",
    "   4     │   }",
    "   5    3│   return 0;",
    "   6     │ }",
    "✗  7    0│ int g() \{",
    "✗  8    0│   y();",
    "   9     │   // why",
    "✗ 10    0│   z();",
    "  11     │ }",
  ]
}

test "just the lines of a picked record are checked" {
  line = each(
    "DA:0,1",
    "DA:12,1",
    "DA:1",
    "DA:1,-1",
    "DA:1,18446744073709551616",
    "BRDA:12,0,0,1",
    "BRDA:2,0,1",
  )
  expect refusal(command_for([record("src/a.c", line)])).starts_with("file0: line 2: ")
  other = record(each("b.c", "/ci/a.c"), line)
  expect screen_after(opened(command_for(["{by_lines} | {other}"]))).text()
    == screen_after(opened(command_for([by_lines]))).text()
}

test "another source's record needn't be UTF-8" {
  expected = screen_after(opened(command_for([by_lines]))).text()
  Fs.files["file0"].extend(concat(["\nSF:", [0xe9], ".c\nFN:1,", [0xe9], "\nend_of_record\n"]))
  expect screen_after(opened("src/a.c file0")).text() == expected
}

test "two files that are joined with no line break are refused, whichever source is opened" {
  save_sources(["one.c", "two.c"])
  one = record("one.c", "DA:1,1 | DA:2,0")
  save("one.info", one)
  save("all.info", "{one}{record("two.c", "DA:2,7")} | ")
  expect screen_after(opened("one.c one.info")).summary().starts_with("1 of 2 ")
  expect refusal("{each("one.c", "two.c")} all.info").starts_with("all.info: line 4: ")
}

fn save_joined_by(joint: Str) {
  save_sources(["one.c", "two.c"])
  save("all.info", "{record("one.c", "DA:1,1")} | {joint}{record("one.c", "DA:1,1 | DA:2,0")} | ")
}

test "a record after a byte-order mark counts" {
  save_joined_by("\u{feff}")
  expect screen_after(opened("one.c all.info")).summary() == "1 of 2 measured lines missed · 2 runs"
}

test "a record that's joined to a comment is refused, whichever source is opened" {
  save_joined_by("# done")
  expect refusal("{each("one.c", "two.c")} all.info").starts_with("all.info: line 5: ")
}
