// How often each part of a text ran. Positions are offsets into the text, which this module never
// sees.

// The text from `start` up to `end` ran `count` times, apart from any ranges inside it.
pub data Range { start: Size, end: Size, count: u64 }

// Each run adds less than 2^64, so there's room for more runs than could ever be read.
pub type Count = i128

// The count changes at `start`. It's none for text that no range covers.
pub data Step { start: Size, count: Count? }

// A count for every position. Of several steps at one position, the last one holds.
pub type Counts { pub readonly steps: List<Step> }
  claim is_in_order(@steps)

spec fn is_in_order(steps: [Step]) -> Bool {
  every j in 0..steps.size {
    every i in 0..j { steps[i].start <= steps[j].start }
  }
}

// What a list of steps means.
pub spec fn count_at(steps: [Step], position: Int) -> Count? {
  last = steps.last() else return none
  if last.start <= position { last.count } else { count_at(steps[..steps.size - 1], position) }
}

spec fn Range.contains(self, position: Int) -> Bool { @start <= position < @end }

// Of two ranges that share a position, this is the inner one, or they're the same.
spec fn Range.is_as_deep_as(self, other: Range) -> Bool {
  @start > other.start or (@start == other.start and @end <= other.end)
}

// Whether `count` is that of the innermost range around the position, or none if there's no range.
pub spec fn is_innermost_count(count: Count?, ranges: [Range], position: Int) -> Bool {
  found = count else return every range in ranges { not range.contains(position) }
  any inner in 0..ranges.size {
    is_innermost(ranges, inner, position) and ranges[inner].count == found
  }
}

// Of several ranges that are the same, the one that's listed last is the innermost.
pub spec fn is_innermost(ranges: [Range], inner: Int, position: Int) -> Bool {
  range = ranges.get(inner) else return false
  range.contains(position) and every at, other in ranges {
    if other.contains(position) {
      range.is_as_deep_as(other) and (at <= inner or not other.is_as_deep_as(range))
    }
  }
}

fn Range.comes_before(self, other: Range) -> Bool {
  @start < other.start or (@start == other.start and @end > other.end)
}

// Resolves the ranges of one run, which may be in any order.
pub fn Counts.of_run(take ranges: List<Range>) -> Counts {
  claim every position: Size {
    is_innermost_count(count_at(result.steps, position), old ranges, position)
  }

  // The sort is stable, so of two equal ranges, the one that was listed later stays the inner one.
  ranges.sort_with((a, b) => a.comes_before(b))
  prove every position: Size {
    is_innermost_count(last_around(ranges, position), old ranges, position)
  } by {
    last_is_innermost(ranges, position)
  }

  Counts { steps: sweep(ranges) }
}

proof fn last_is_innermost(ranges: [Range], position: Int) {
  require every j in 0..ranges.size {
    every i in 0..j { ranges[j].is_as_deep_as(ranges[i]) }
  }

  claim is_innermost_count(last_around(ranges, position), ranges, position)

  if ranges.size > 0 { last_is_innermost(ranges[..ranges.size - 1], position) }
}

// The count of the last range in the list that contains the position.
spec fn last_around(ranges: [Range], position: Int) -> Count? {
  last = ranges.last() else return none
  if last.contains(position) {
    Count(last.count)
  } else {
    last_around(ranges[..ranges.size - 1], position)
  }
}

// Goes through the ranges from left to right, with a stack of those that have begun.
fn sweep(ranges: [Range]) -> List<Step> {
  proved require every j in 0..ranges.size {
    every i in 0..j { ranges[i].start <= ranges[j].start }
  }

  claim is_in_order(result)
  claim every position: Size { count_at(result, position) == last_around(ranges, position) }

  var steps = List<Step>(), open = List<Range>(), reached: Size = 0, next: Size = 0
  loop {
    invariant every step in steps { step.start <= reached }
    invariant every range in open { range.start <= reached }
    invariant every i in next..ranges.size { reached <= ranges[i].start }
    invariant every position: Size {
      if position < reached {
        count_at(steps, position) == last_around(ranges[..next], position)
      } else {
        last_around(open, position) == last_around(ranges[..next], position)
          and count_at(steps, position) == top_count(open)
      }
    }

    if open.last() is some(top) and (next == ranges.size or top.end <= ranges[next].start) {
      reached = max(reached, top.end)
      _ = open.pop()
    } else if next < ranges.size {
      reached = ranges[next].start
      open.push(ranges[next])
      next += 1
    } else {
      return steps
    }

    steps.push(Step { start: reached, count: top_count(open) })
  }
}

fn top_count(open: [Range]) -> Count? { Count((try open.last()).count) }

// Adds up separate runs. A run that doesn't cover a position says nothing about it.
pub fn Counts.total(runs: [Counts]) -> Counts {
  claim every position: Size { is_total(count_at(result.steps, position), runs, position) }

  if runs.is_empty() { return Counts { steps: [] } }
  if runs is [only] { return only }

  // Adding one run at a time would read the whole sum again for each.
  half = runs.size / 2
  Counts.total(runs[..half]).plus(Counts.total(runs[half..]))
}

spec fn is_total(count: Count?, runs: [Counts], position: Int) -> Bool {
  (count is none) == (every run in runs { count_at(run.steps, position) is none })
    and (count else 0) == runs.sum(run => count_at(run.steps, position) else 0)
}

fn Counts.plus(self, other: Counts) -> Counts {
  claim every position: Size {
    is_sum(
      count_at(result.steps, position),
      count_at(@steps, position),
      count_at(other.steps, position),
    )
  }

  var steps = List<Step>(), position: Size = 0
  loop {
    invariant every earlier: Size {
      if earlier < position {
        is_sum(count_at(steps, earlier), count_at(@steps, earlier), count_at(other.steps, earlier))
      }
    }

    (ours, our_end) = @stretch_at(position)
    (theirs, their_end) = other.stretch_at(position)
    steps.push(Step { start: position, count: sum(ours, theirs) })
    position = earliest(our_end, their_end) else return Counts { steps }
  }
}

spec fn is_sum(count: Count?, a: Count?, b: Count?) -> Bool {
  (count is none) == (a is none and b is none) and (count else 0) == (a else 0) + (b else 0)
}

fn sum(a: Count?, b: Count?) -> Count? {
  if a is some(first) and b is some(second) { first + second } else { a else b }
}

fn earliest(a: Size?, b: Size?) -> Size? {
  if a is some(first) and b is some(second) { min(first, second) } else { a else b }
}

// Returns the count at a position, and the first position after it where the count may differ.
pub fn Counts.stretch_at(self, position: Size) -> (Count?, Size?) {
  claim result.1 is not some(end) or end > position
  claim every later: Size {
    if later >= position and (result.1 is not some(end) or later < end) {
      count_at(@steps, later) == result.0
    }
  }

  passed = @steps.partition_point(step => step.start <= position)
  (@steps.get(passed - 1)?.count, @steps.get(passed)?.start)
}
