// The plain format for one run. Each line is `START END COUNT`, and # begins a comment.
import ./counts { Counts, Range }
import ./offsets { Offsets }

pub data BadLine { number: Size, reason: LogLine }

BadLine is Shown {
  fn text(self) -> LogLine { "line {@number}: {@reason}" }
}

pub fn read(list: Str, offsets: Offsets) -> Counts {
  var ranges = List<Range>()
  for index, line in list.lines() {
    (content, _) = line.cut('#')
    if content.is_blank() { continue }

    range = parse_range(content) else fail BadLine {
      number: index + 1,
      reason: "expected START END COUNT, as three whole numbers in range",
    }

    ranges.push(offsets.in_bytes(range) catch e {
      fail BadLine { number: index + 1, reason: "{e}" }
    })
  }

  Counts.of_run(ranges)
}

fn parse_range(line: Str) -> Range? {
  [start, end, count] = line.words().list() else return none
  Range {
    start: try Size.of(try start.to_u64()),
    end: try Size.of(try end.to_u64()),
    count: try count.to_u64(),
  }
}
