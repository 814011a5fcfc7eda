// The coverage that many test tools write. A file has a record for each source, which gives counts
// to whole lines. It's read as bytes, since other sources' records needn't be UTF-8.
import ./counts { Counts, Range }
import ./listing { Line }
import ./range_list { BadLine }

pub fn is_lcov(content: [u8]) -> Bool {
  first = content.split('\n').first_where(line => not is_blank_or_comment(line)) else return false
  first.starts_with("TN:") or first.starts_with("SF:")
}

fn is_blank_or_comment(line: [u8]) -> Bool {
  line.cut('#').0.utf8() is some(text) and text.is_blank()
}

// `number` is that of the `SF:` line in the coverage file, and `body` has the lines after it.
pub data Record { path: Text, number: Size, body: List<u8> }

// Finds the records, and leaves their lines unread.
pub fn records(content: [u8]) -> List<Record> {
  var found = List<Record>(), open: Record? = none, number: Size = 0
  for raw in content.split('\n') {
    number += 1
    line = raw.strip_suffix("\r") else raw
    if line.strip_prefix("SF:") is some(path) {
      if open is not none { break }
      open = Record { path: path.utf8_lossy(), number, body: [] }
    } else if line == "end_of_record".bytes {
      if open.take() is some(record) { found.push(record) }
    } else if edit open is some(record) {
      record.body.extend(line)
      record.body.push('\n')
    }
  }

  if open is some(record) {
    fail BadLine { number: record.number, reason: "this record has no end_of_record" }
  }

  found
}

// What line `number` of the coverage file says of a `line` of the source, which counts from 0.
data Entry { number: Size, line: Size, count: u64 }

// A record in which nothing counts is no run.
pub fn Record.run(self, source: [Line]) -> Counts? {
  entries = @entries(source.size)
  if entries.is_empty() { return none }
  spread(add_up(entries), source)
}

fn Record.entries(self, line_count: Size) -> List<Entry> {
  var entries = List<Entry>(), number = @number
  for text in @body.split('\n') {
    number += 1
    fields = text.strip_prefix("DA:") else continue
    (line, count) = parse_line(fields)
      else fail BadLine { number, reason: "expected DA:LINE,COUNT, with whole numbers in range" }
    if not (1 <= line <= line_count) {
      fail BadLine { number, reason: "the source's lines are 1 to {line_count}, and not {line}" }
    }

    entries.push(Entry { number, line: line - 1, count })
  }

  entries
}

fn parse_line(fields: [u8]) -> (Size, u64)? {
  (line, rest) = fields.cut(',')
  (count, _) = (try rest).cut(',')
  (try Size.of(try line.to_u64()), try count.to_u64())
}

// Returns the count of each line that has an entry.
fn add_up(entries: [Entry]) -> Map<Size, u64> {
  var sums = Map<Size, u64>()
  for entry in entries {
    sums[entry.line] = (sums.get(entry.line) else 0).checked_add(entry.count) else fail BadLine {
      number: entry.number,
      reason: "this takes a line's count above {u64.max_value()}",
    }
  }

  sums
}

// Gives each line's count to all of its text.
fn spread(sums: Map<Size, u64>, source: [Line]) -> Counts {
  Counts.of_run(sums.map((line, count) => Range {
    start: source[line].start,
    end: source[line].end,
    count,
  }))
}
