// The plain format for one run. Each line is `START END COUNT`, and # begins a comment.
import ./bad_input { BadLine }
import ./counts { Counts, Range }
import ./offsets { Offsets }

// A list with no range in it is no run.
pub fn read(list: Str, offsets: Offsets) -> Counts? {
  // One bad line is enough to refuse the list, and nothing else is.
  claim succeeds == every line in list.lines() { is_acceptable(line, offsets) }
  claim if succeeds { (result is none) == ranges_on(list.lines()).is_empty() }
  claim if succeeds and result is some(run) { offsets.resolves(ranges_on(list.lines()), 0, run) }

  var ranges = List<Range>()
  lines = list.lines()
  for index, line in lines {
    invariant offsets.converts_all(ranges_on(lines[..index]), 0, ranges)

    (content, _) = line.cut('#')
    if content.is_blank() { continue }

    range = parse_range(content) else fail BadLine {
      number: index + 1,
      reason: "expected START END COUNT, as three whole numbers in range",
    }

    ranges.push(offsets.in_bytes(range) catch e {
      fail BadLine { number: index + 1, reason: "{e}" }
    })
  }

  if ranges.is_empty() { return none }
  offsets.resolve(ranges, proof_only(ranges_on(lines)))
}

spec fn ranges_on(lines: [Str]) -> List<Range> {
  lines.filter_map(line => if line.cut('#').0.is_blank() {
    none
  } else {
    parse_range(line.cut('#').0)
  })
}

spec fn is_acceptable(line: Str, offsets: Offsets) -> Bool {
  (content, _) = line.cut('#')
  content.is_blank() or (parse_range(content) is some(range) and offsets.fits(range, 0))
}

fn parse_range(line: Str) -> Range? {
  spec words = line.word_list()
  claim (result is not none)
    == (words.size == 3
      and is_number(words[0], 1 << 56)
      and is_number(words[1], 1 << 56)
      and is_number(words[2], (1 << 64) - 1))
  claim if result is some(range) {
    words.map(word => value_of_digits(word, 10)) == [range.start, range.end, Int(range.count)]
  }

  [start, end, count] = line.words().list() else return none
  Range {
    start: try Size.of(try start.to_u64()),
    end: try Size.of(try end.to_u64()),
    count: try count.to_u64(),
  }
}

spec fn is_number(word: [u8], limit: Int) -> Bool {
  word.size > 0 and (every byte in word { byte.is_digit() }) and value_of_digits(word, 10) <= limit
}
