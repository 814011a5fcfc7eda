// The coverage that many test tools write. A file has a record for each source, which gives counts
// to whole lines and their branches. It's read as bytes, since other records needn't be UTF-8.
import ./bad_input { BadLine }
import ./branches { Branch, Outcome }
import ./counts { Counts, Range, count_at }
import ./listing { Line, are_in_order }

pub fn is_lcov(content: [u8]) -> Bool {
  first = content.split('\n').first_where(line => not is_blank_or_comment(line)) else return false
  text_of(first).starts_with("TN:") or text_of(first).starts_with("SF:")
}

// Each of several files that were joined may have begun with a byte-order mark.
fn text_of(line: [u8]) -> [u8] {
  var text = line.strip_suffix("\r") else line
  while text.strip_prefix("\u{feff}") is some(rest) { text = rest }
  text
}

fn is_blank_or_comment(line: [u8]) -> Bool {
  line.cut('#').0.utf8() is some(text) and text.is_blank()
}

// `number` is that of the `SF:` line in the coverage file, and `body` has the lines after it.
pub data Record { path: Text, number: Size, body: List<u8> }

// Finds the records, and leaves their lines unread. If files were joined with no line break, one's
// first line is at the end of another's last, and a record that's hidden there mustn't be lost.
pub fn records(content: [u8]) -> List<Record> {
  var found = List<Record>(), open: Record? = none, number: Size = 0
  var has_hidden_start = false
  for raw in content.split('\n') {
    number += 1
    line = text_of(raw)
    if line.strip_prefix("SF:") is some(path) {
      if open is not none { break }
      open = Record { path: path.utf8_lossy(), number, body: [] }
      has_hidden_start = false
    } else if line.strip_prefix("end_of_record") is some(rest) {
      if not rest.is_empty() {
        fail BadLine { number, reason: "there's text after end_of_record" }
      }

      if has_hidden_start {
        fail BadLine { number, reason: "this record's SF: doesn't begin a line" }
      }

      if open.take() is some(record) { found.push(record) }
    } else if edit open is some(record) {
      record.body.extend(line)
      record.body.push('\n')
    } else if line.starts_with("DA:") or line.starts_with("BRDA:") {
      fail BadLine { number, reason: "this count is outside any record" }
    } else if line.contains("SF:") {
      has_hidden_start = true
    }
  }

  if open is some(record) {
    fail BadLine { number: record.number, reason: "this record has no end_of_record" }
  }

  found
}

// What line `number` of the coverage file says of a `line` of the source, which counts from 0. The
// count is that of the whole line, or of the branch that has this name there.
data Entry { number: Size, line: Size, count: u64, branch: [u8]? }

pub data Run { counts: Counts, outcomes: List<Outcome> }

// A record in which nothing counts is no run.
pub fn Record.run(self, source: [Line]) -> Run? {
  proved require are_in_order(source)
  claim if @entries(source.size) returns entries {
    succeeds == (every line: Size { count_of(entries, line) <= u64.max_value() })
      and (fails or (result is none) == entries.is_empty())
  } else {
    fails
  }

  // Each line that's named has its count from end to end, and no other line has any.
  claim if succeeds and result is some(run) {
    if @entries(source.size) returns entries {
      every line, span in source {
        every at in span.start..span.end {
          (count_at(run.counts.steps, at) is not none) == is_named(entries, line)
            and (count_at(run.counts.steps, at) else 0) == count_of(entries, line)
        }
      }
    }
  }

  entries = @entries(source.size)
  if entries.is_empty() { return none }
  Run { counts: spread(line_counts(entries), source), outcomes: outcomes_of(entries) }
}

spec fn is_named(entries: [Entry], line: Int) -> Bool {
  any entry in entries { entry.line == line }
}

// The sum of a line's own counts if it has any, and otherwise that of its branches.
spec fn count_of(entries: [Entry], line: Int) -> Int {
  if any entry in entries { entry.line == line and entry.branch is none } {
    entries.sum(entry => if entry.line == line and entry.branch is none { entry.count } else { 0 })
  } else {
    sum_on(entries, line)
  }
}

spec fn sum_on(entries: [Entry], line: Int) -> Int {
  entries.sum(entry => if entry.line == line { entry.count } else { 0 })
}

// Returns the entries that count.
fn Record.entries(self, line_count: Size) -> List<Entry> {
  claim if succeeds {
    every entry in result { entry.line < line_count }
  }

  var entries = List<Entry>(), number = @number
  for text in @body.split('\n') {
    number += 1
    fields = if text.strip_prefix("DA:") is some(rest) {
      parse_line(rest)
        else fail BadLine { number, reason: "expected DA:LINE,COUNT, with whole numbers in range" }
    } else if text.strip_prefix("BRDA:") is some(rest) {
      parse_branch(rest) else fail BadLine {
        number,
        reason: "expected BRDA:LINE,BLOCK,BRANCH,TAKEN, with whole numbers in range",
      }
    } else {
      continue
    }

    Fields { line, count, branch } = fields
    if not (1 <= line <= line_count) {
      fail BadLine { number, reason: "the source's lines are 1 to {line_count}, and not {line}" }
    }

    is_for_exception = branch is some(name) and name.starts_with("e")
    if not is_for_exception {
      entries.push(Entry { number, line: line - 1, count, branch })
    }
  }

  entries
}

// These are as they're written, so `line` counts from 1. A branch's name is `BLOCK,BRANCH`.
data Fields { line: Size, count: u64, branch: [u8]? }

fn parse_line(text: [u8]) -> Fields? {
  (line, some(rest)) = text.cut(',') else return none
  Fields { line: try Size.of(try line.to_u64()), count: try rest.cut(',').0.to_u64(), branch: none }
}

// BRANCH may hold commas, so TAKEN is found from the end.
fn parse_branch(text: [u8]) -> Fields? {
  (line, some(rest)) = text.cut(',') else return none
  (name, some(taken)) = rest.cut_last(',') else return none
  if not name.has(',') { return none }
  count = if taken == "-".bytes { 0 } else { try taken.to_u64() }
  Fields { line: try Size.of(try line.to_u64()), count, branch: name }
}

fn outcomes_of(entries: [Entry]) -> List<Outcome> {
  entries.filter_map(entry => Outcome {
    branch: Branch { line: entry.line, name: copy (try entry.branch) },
    is_taken: entry.count > 0,
  })
}

// A line's branches only make up its count if it has none of its own.
fn line_counts(entries: [Entry]) -> Map<Size, u64> {
  claim succeeds == every line: Size { count_of(entries, line) <= u64.max_value() }
  claim if succeeds {
    every line: Size {
      result.has(line) == is_named(entries, line)
        and (result.get(line) else 0) == count_of(entries, line)
    }
  }

  counted =
    Set.of(entries.filter_map(entry => if entry.branch is none { entry.line } else { none }))
  add_up(entries.filter(entry => entry.branch is none or not counted.has(entry.line)))
}

// Returns the count of each line that has an entry.
fn add_up(entries: [Entry]) -> Map<Size, u64> {
  claim succeeds == every line: Size { sum_on(entries, line) <= u64.max_value() }
  claim if succeeds { are_sums(result, entries) }

  var sums = Map<Size, u64>()
  for done, entry in entries {
    invariant are_sums(sums, entries[..done])

    sums[entry.line] = (sums.get(entry.line) else 0).checked_add(entry.count) else fail BadLine {
      number: entry.number,
      reason: "this takes a line's count above {u64.max_value()}",
    }
  }

  sums
}

spec fn are_sums(sums: Map<Size, u64>, entries: [Entry]) -> Bool {
  every line: Size {
    sums.has(line) == is_named(entries, line) and (sums.get(line) else 0) == sum_on(entries, line)
  }
}

// Gives each line's count to all of its text.
fn spread(sums: Map<Size, u64>, source: [Line]) -> Counts {
  proved require are_in_order(source) and every line, _ in sums { line < source.size }
  claim every line, span in source {
    every at in span.start..span.end {
      (count_at(result.steps, at) is not none) == sums.has(line)
        and (count_at(result.steps, at) else 0) == (sums.get(line) else 0)
    }
  }

  Counts.of_run(sums.map((line, count) => Range {
    start: source[line].start,
    end: source[line].end,
    count,
  }))
}
