// The coverage that V8 writes, as under Node's NODE_V8_COVERAGE. A file lists every script that a
// process loaded, so the source's has to be picked out.
import json { Json }
import ./counts { Counts, Range }
import ./offsets { Offsets }

data Report { result: List<Script> }

pub data Script { url: Text, functions: List<Function> }
pub data Function { function_name: Text, ranges: List<RawRange> }

// V8's counts can overflow, so these may be any numbers. They're checked if the script is picked.
pub data RawRange { start_offset: Figure, end_offset: Figure, count: Figure }

// Any number, which is only kept if it's whole and in range. That takes less room than its text.
pub data Figure { value: u64? }

Report is Json
Script is Json
Function is Json { casing = :camel }
RawRange is Json { casing = :camel }

pub Figure is StandIn {
  // -1 stands for every number that isn't kept.
  fn stand_in(self) -> json.Number {
    value = @value else return json.Number.from_int(-1)
    json.Number.of("{value}") else panic("digits make a number")
  }

  fn from_stand_in(take number: json.Number) -> Figure? {
    Figure { value: number.source.to_u64() else json.try_decode<u64>(number.source) }
  }
}

pub fn read(report: Str) -> List<Script> { json.decode<Report>(report).result }

// A script is named by a URL, or sometimes by a plain path.
pub fn Script.path(self) -> Text {
  (_, some(address)) = @url.cut_text("://") else return @url
  encoded = address.cut('#').0.cut('?').0
  encoded.percent_decode() else encoded
}

pub data BadNumber {}

BadNumber is Shown {
  fn text(self) -> LogLine { "a count or an offset is negative, too large or not whole" }
}

pub data OtherText { recorded: Size, actual: Size }

OtherText is Shown {
  fn text(self) -> LogLine {
    "the script that ran has length {@recorded}, but the source has {@actual}, so they differ"
  }
}

// `offsets` has to count UTF-16 units. V8 lists a function before those inside it, as
// `Counts.of_run` needs for equal ranges.
pub fn Script.counts(self, offsets: Offsets) -> Counts {
  claim if are_sound(@functions) and @skipped_units(offsets) returns origin {
    succeeds == (every range in ranges_of(@functions) { offsets.fits(range, origin) })
      and (fails or offsets.resolves(ranges_of(@functions), origin, result))
  } else {
    fails
  }

  var ranges = @ranges()
  skipped = @skipped_units(offsets)
  for edit range in ranges { range = offsets.in_bytes(range, skipped) }
  offsets.resolve(ranges, proof_only(ranges_of(@functions)), skipped)
}

// Returns every function's ranges, still in V8's units.
fn Script.ranges(self) -> List<Range> {
  claim succeeds == are_sound(@functions)
  claim if succeeds { result == ranges_of(@functions) }

  var ranges = List<Range>()
  for function in @functions {
    for raw in function.ranges { ranges.push(raw.checked() else fail BadNumber {}) }
  }

  ranges
}

fn RawRange.checked(self) -> Range? {
  Range {
    start: try Size.of(try @start_offset.value),
    end: try Size.of(try @end_offset.value),
    count: try @count.value,
  }
}

spec fn are_sound(functions: [Function]) -> Bool {
  every function in functions {
    every raw in function.ranges { raw.checked() is not none }
  }
}

spec fn ranges_of(functions: [Function]) -> List<Range> {
  functions.flat_map(function => function.ranges.filter_map(raw => raw.checked()))
}

// Checks that the script is as long as the source. Node leaves out an ES module's byte-order mark,
// so the script may begin one unit into the source.
fn Script.skipped_units(self, offsets: Offsets) -> Size {
  claim if succeeds {
    result == 0 or (result == 1 and offsets.text.starts_with("\u{feff}"))
  }

  claim if succeeds and @length() is some(length) { result + length == offsets.length }
  claim if @length() is not some(length) or length == offsets.length { succeeds and result == 0 }

  recorded = @length() else return 0
  if recorded == offsets.length { return 0 }
  if recorded == offsets.length - 1 and offsets.text.starts_with("\u{feff}") { return 1 }
  fail OtherText { recorded, actual: offsets.length }
}

// The script's top level is a nameless function, which V8 leaves out of a process's later reports.
fn Script.length(self) -> Size? {
  first = try @functions.first()
  whole = try (try first.ranges.first()).checked()
  if first.function_name.is_empty() and whole.start == 0 { whole.end } else { none }
}
