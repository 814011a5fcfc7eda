// Positions are few, so that generated ranges often nest, touch, overlap and repeat.
type Position = Size where it <= 12
data SmallRange { one: Position, other: Position, count: u64 }

fn ranges_of(small: [SmallRange]) -> List<Range> {
  small.map(each => range(min(each.one, each.other), max(each.one, each.other), each.count))
}

fn range(start: Size, end: Size, count: u64) -> Range { Range { start, end, count } }

// Has a character for each position: its count, or a dot if it has none.
fn picture(counts: Counts, size: Size) -> Text {
  var text = ""
  for position in 0..size {
    text.add(if counts.stretch_at(position).0 is some(count) { "{count}" } else { "." })
  }

  text
}

// The rule, worked out for one position at a time.
fn model_count(ranges: [Range], position: Size) -> Count? {
  var best: Range? = none
  for candidate in ranges {
    if position < candidate.start or position >= candidate.end { continue }
    if best is some(held) and (held.start, -held.end) > (candidate.start, -candidate.end) {
      continue
    }

    best = candidate
  }

  Count((try best).count)
}

test "a character takes the count of the innermost range, in whatever order they're listed" {
  var ranges: List<Range> = [range(1, 9, 1), range(2, 7, 0), range(4, 5, 7)]
  expect picture(Counts.of_run(ranges), 10) == ".10070011."
  ranges.reverse()
  expect picture(Counts.of_run(ranges), 10) == ".10070011."
}

test "an inner range may share an end with the one around it" {
  expect picture(Counts.of_run([range(0, 2, 5), range(4, 6, 0), range(0, 6, 1)]), 7) == "551100."
}

test "of two equal ranges the later one counts, and an empty range counts for nothing" {
  expect picture(Counts.of_run([range(0, 3, 1), range(0, 3, 0), range(1, 1, 9)]), 4) == "000."
}

test "where ranges overlap partly, the one that starts later counts" {
  expect picture(Counts.of_run([range(2, 6, 2), range(0, 4, 1), range(0, 8, 3)]), 9) == "11222233."
}

test "a run with no ranges covers nothing" { expect picture(Counts.of_run([]), 3) == "..." }

test "a run agrees with the model" (small: List<SmallRange>) {
  ranges = ranges_of(small)
  counts = Counts.of_run(ranges)
  for position in 0..=13 {
    expect counts.stretch_at(position).0 == model_count(ranges, position)
  }
}

test "runs add up, and one that doesn't cover a character says nothing about it" {
  first = Counts.of_run([range(0, 4, 1), range(1, 3, 0)])
  second = Counts.of_run([range(2, 7, 2), range(5, 6, 0)])
  expect picture(Counts.total([first, second]), 8) == "1023202."
  expect picture(Counts.total([]), 2) == ".."
}

test "an inner range of one run doesn't override the outer range of another" {
  runs = [Counts.of_run([range(0, 3, 4)]), Counts.of_run([range(1, 2, 0)])]
  expect picture(Counts.total(runs), 3) == "444"
}

test "the largest counts add up exactly" {
  run = Counts.of_run([range(0, 1, u64.max_value())])
  expect picture(Counts.total([run, run, run]), 1) == "55340232221128654845"
}

test "a total agrees with the model" (small: List<List<SmallRange>>) {
  runs = small.map(each => ranges_of(each))
  total = Counts.total(runs.map(ranges => Counts.of_run(ranges)))
  for position in 0..=13 {
    found = runs.filter_map(ranges => model_count(ranges, position))
    expect total.stretch_at(position).0 == if found.is_empty() { none } else { some(found.sum()) }
  }
}

// Time that grew with the runs times the ranges would pass the test's limit.
test "many runs are added up quickly and exactly, however their ranges are shared out" {
  size = 50_000
  reach = each(1, 100, size)
  ranges = List.filled_by(size, at => range(at, at + reach, 1))
  var runs = ranges.map(own => Counts.of_run([own]))
  runs.insert(each(0, size), Counts.of_run(ranges))
  total = Counts.total(runs)
  for at in 0..size {
    expect total.stretch_at(at).0 == some(Count(min(at + 1, reach) + 1))
  }
}
