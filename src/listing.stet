// The source text as lines, and what the tests reached on each. Code is whatever isn't white space.
import ./branches { Branches }
import ./counts { Count, Counts, count_at }
import ./spaces { is_space_at }

// `start` and `end` are in bytes, and include the line break. A line that ran and has a missed
// branch both `has_run` and `has_missed`, like any other that partly ran.
pub data Line { start: Size, end: Size, has_code: Bool, has_missed: Bool, has_run: Bool }

// Counts lines. One that's partly missed counts as missed, and a blank one isn't counted.
pub data Tally { missed: Size = 0, ran: Size = 0, unmeasured: Size = 0 }

pub type Listing {
  pub readonly text: Text,
  pub readonly counts: Counts,
  pub readonly branches: Branches,
  pub readonly lines: List<Line>,
  // The tally of the lines before each line, and lastly of them all.
  totals: List<Tally>,
}
  // Every byte is on a line.
  claim @lines.size > 0 and is_unbroken(@lines, @text.size)
  claim every line in @lines { is_one_line(line, @text.bytes) }
  claim every at, line in @lines {
    is_right(line, @text.bytes, @counts, @branches.on(at).missed > 0)
  }
  // A line that no run measures is never missed, whatever its branches say.
  claim every line in @lines {
    not line.has_missed
      or any at in line.start..line.end { count_at(@counts.steps, at) is not none }
  }
  claim @totals.size == @lines.size + 1
  claim every at, total in @totals { is_tally_of(total, @lines[..at]) }

pub spec fn missed_among(lines: [Line]) -> Int { lines.count(line => line.has_missed) }

pub spec fn is_tally_of(tally: Tally, lines: [Line]) -> Bool {
  tally.missed == missed_among(lines)
    and tally.ran == lines.count(line => line.has_run and not line.has_missed)
    and tally.unmeasured
      == lines.count(line => line.has_code and not line.has_run and not line.has_missed)
}

spec fn is_unbroken(lines: [Line], end: Int) -> Bool {
  last = lines.last() else return end == 0
  lines[0].start == 0
    and last.end == end
    and every i in 1..lines.size { lines[i].start == lines[i - 1].end }
}

pub spec fn are_in_order(lines: [Line]) -> Bool {
  every j in 0..lines.size {
    every i in 0..j { lines[i].end <= lines[j].start }
  }
}

// A line ends at its first line break, or else where the text does.
spec fn is_one_line(line: Line, text: [u8]) -> Bool {
  line.start <= line.end <= text.size
    and (line.end == text.size or (line.start < line.end and text[line.end - 1] == '\n'))
    and every at in line.start..line.end - 1 { text[at] != '\n' }
}

// A miss is a count of 0, or a missed branch on a line that ran. Text that no run covers has no
// count.
spec fn is_right(line: Line, text: [u8], counts: Counts, has_missed_branch: Bool) -> Bool {
  line.start <= line.end <= text.size
    and line.has_code == (any at in line.start..line.end { not is_space_at(text, at) })
    and line.has_run == (any at in line.start..line.end {
      not is_space_at(text, at) and count_at(counts.steps, at) is some(count) and count > 0
    })
    and line.has_missed
      == ((line.has_run and has_missed_branch) or any at in line.start..line.end {
        not is_space_at(text, at) and count_at(counts.steps, at) == some(0)
      })
}

pub fn Listing.new(take text: Text, take counts: Counts, take branches: Branches) -> Listing {
  claim result.text == old text and result.counts.steps == (old counts).steps
  claim identical(result.branches, old branches)

  var lines = lines_of(text, counts)
  for at, edit line in lines {
    if line.has_run and branches.on(at).missed > 0 { line.has_missed = true }
  }

  Listing { text, counts, branches, totals: running_totals(lines), lines }
}

// Returns the lines as their counts alone have them. An empty text has one empty line.
pub fn lines_of(text: Str, counts: Counts) -> List<Line> {
  claim result.size > 0 and is_unbroken(result, text.size) and are_in_order(result)
  claim every line in result { is_one_line(line, text.bytes) }
  claim every line in result { is_right(line, text.bytes, counts, false) }

  var lines = List<Line>(), start: Size = 0
  while start < text.size or lines.is_empty() {
    invariant start <= text.size and is_unbroken(lines, start)
    invariant are_in_order(lines) and every line in lines { line.end <= start }

    end = if text.bytes[start..].find('\n') is some(at) { start + at + 1 } else { text.size }
    lines.push(measure(text.bytes, counts, start, end))
    start = end
  }

  lines
}

fn running_totals(lines: [Line]) -> List<Tally> {
  claim result.size == lines.size + 1
  claim every at, total in result { is_tally_of(total, lines[..at]) }

  var tally = Tally {}, totals: List<Tally> = [Tally {}]
  for line in lines {
    if line.has_missed {
      tally.missed += 1
    } else if line.has_run {
      tally.ran += 1
    } else if line.has_code {
      tally.unmeasured += 1
    }

    totals.push(tally)
  }

  totals
}

pub fn Listing.tally(self, start: Size, end: Size) -> Tally {
  require start <= end <= @lines.size
  claim is_tally_of(result, @lines[start..end])

  (before, after) = (@totals[start], @totals[end])
  Tally {
    missed: after.missed - before.missed,
    ran: after.ran - before.ran,
    unmeasured: after.unmeasured - before.unmeasured,
  }
}

fn measure(text: [u8], counts: Counts, start: Size, end: Size) -> Line {
  require start <= end <= text.size
  claim result.start == start and result.end == end and is_right(result, text, counts, false)

  var line = Line { start, end: start, has_code: false, has_missed: false, has_run: false }
  while line.end < end {
    stretch = stretch_from(text, counts, line.end, end)
    if stretch.has_code { line.has_code = true }
    if stretch.is_missed_code() { line.has_missed = true }
    if stretch.has_code and stretch.count is some(count) and count > 0 { line.has_run = true }
    line.end = stretch.end
  }

  line
}

// A part of a line that has one count.
pub data Stretch { start: Size, end: Size, count: Count?, has_code: Bool }

pub fn Stretch.is_missed_code(self) -> Bool { @has_code and @count == some(0) }

fn stretch_from(text: [u8], counts: Counts, start: Size, limit: Size) -> Stretch {
  require start < limit <= text.size
  claim result.start == start and start < result.end <= limit
  claim every at in start..result.end { count_at(counts.steps, at) == result.count }
  claim result.has_code == any at in start..result.end { not is_space_at(text, at) }

  (count, change) = counts.stretch_at(start)
  end = min(change else limit, limit)
  var at = start
  while at < end and is_space_at(text, at) { at += 1 }
  Stretch { start, end, count, has_code: at < end }
}

// Returns the parts of a line from left to right, which make up its `line_text`.
pub fn Listing.stretches(self, index: Size) -> List<Stretch> {
  claim every stretch in result {
    every at in stretch.start..stretch.end { count_at(@counts.steps, at) == stretch.count }
  }

  var stretches = List<Stretch>(), start = @text_start(index)
  end = start + @line_text(index).size
  while start < end {
    stretch = stretch_from(@text.bytes, @counts, start, end)
    stretches.push(stretch)
    start = stretch.end
  }

  stretches
}

// Returns a line from its `text_start`, without the ASCII white space at its end. A blank line has
// no text.
pub fn Listing.line_text(self, index: Size) -> Str {
  require index < @lines.size
  claim never panics
  claim result.size <= @lines[index].end - @lines[index].start
  claim result.is_empty() == not @lines[index].has_code

  line = @lines[index]
  if not line.has_code { return "" }
  @text[@text_start(index)..line.end].trim_end()
}

const byte_order_mark: Str = "\u{feff}"

// Returns where a line's text starts. A byte-order mark that begins the source isn't part of it.
fn Listing.text_start(self, index: Size) -> Size {
  require index < @lines.size

  if index == 0 and @text.starts_with(byte_order_mark) {
    byte_order_mark.size
  } else {
    @lines[index].start
  }
}
