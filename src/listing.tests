import ./samples { marked }

fn reach(source: Str) -> List<(Bool, Bool)> {
  marked(source).lines.map(line => (line.has_missed, line.has_run))
}

fn texts(source: Str) -> List<Text> {
  listing = marked(source)
  List.filled_by(listing.lines.size, index => Text(listing.line_text(index)))
}

test "lines end at LF or CR LF, and the last needn't end" {
  expect texts("a\r\n\n b") == ["a", "", " b"]
  expect texts("a\n") == ["a"]
  expect texts("") == [""]
}

test "a line may have run, been missed, or both" {
  expect reach("a\n«b»\nc «d»") == [(false, true), (true, false), (true, true)]
}

test "text that no range covers is neither missed nor run" {
  expect reach("‹a\nb› «c»\n‹d› e") == [(false, false), (true, false), (false, true)]
}

test "white space doesn't decide anything about a line" {
  expect reach("a« \r\n\t\n  »b\n  «c»")
    == [(false, true), (false, false), (false, true), (true, false)]
}

test "a missed branch makes a line that ran a missed one too, and changes no other line" {
  expect reach("a¬\n«b¬»\n ¬\n‹c¬›")
    == [(true, true), (true, false), (false, false), (false, false)]
}

test "a line's stretches stop before its line break" {
  listing = marked("x\n «é»‹b›c \r\n")
  parts = listing.stretches(1).map(part => (listing.text[part.start..part.end], part.count))
  expect parts == [(" ", some(1)), ("é", some(0)), ("b", none), ("c", some(1))]
}

test "a tally counts a partly missed line as missed, and leaves out blank ones" {
  listing = marked("a\nb «c»\n«d»\n\n‹e›\nf")
  expect listing.tally(0, 6) == Tally { missed: 2, ran: 2, unmeasured: 1 }
  expect listing.tally(2, 4) == Tally { missed: 1 }
}
