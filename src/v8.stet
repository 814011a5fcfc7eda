// The coverage that V8 writes, as under Node's NODE_V8_COVERAGE. A file lists every script that a
// process loaded, so the source's has to be picked out.
import json { Json }
import ./counts { Counts, Range }
import ./offsets { Offsets }

data Report { result: List<Listed> }

// A script as the report lists it. V8's counts can overflow, so its numbers may be anything.
pub data Listed { url: Text, functions: List<ListedFunction> }
pub data ListedFunction { function_name: Text, ranges: List<ListedBlock> }
pub data ListedBlock { start_offset: Figure, end_offset: Figure, count: Figure }

// Any number, which is only kept if it's whole and in range. That takes less room than its text.
pub data Figure { value: u64? }

Report is Json
Listed is Json
ListedFunction is Json { casing = :camel }
ListedBlock is Json { casing = :camel }

pub Figure is StandIn {
  fn stand_in(self) -> json.Number { panic("a report is never written") }

  fn from_stand_in(take number: json.Number) -> Figure? {
    Figure { value: number.source.to_u64() else json.try_decode<u64>(number.source) }
  }
}

pub fn read(report: Str) -> List<Listed> { json.decode<Report>(report).result }

// A script that was picked, and whose numbers are sound.
pub data Script { functions: List<Function> }
pub data Function { function_name: Text, ranges: List<Block> }
pub data Block { start_offset: Size, end_offset: Size, count: u64 }

pub data BadNumber {}

BadNumber is Shown {
  fn text(self) -> LogLine { "a count or an offset is negative, too large or not whole" }
}

pub fn Listed.checked(self) -> Script {
  functions = @functions.map(function => Function {
    function_name: function.function_name,
    ranges: function.ranges.map(block => block.checked() else fail BadNumber {}),
  })

  Script { functions }
}

fn ListedBlock.checked(self) -> Block? {
  Block {
    start_offset: try Size.of(try @start_offset.value),
    end_offset: try Size.of(try @end_offset.value),
    count: try @count.value,
  }
}

// A script is named by a URL, or sometimes by a plain path.
pub fn Listed.path(self) -> Text {
  (_, some(address)) = @url.cut_text("://") else return @url
  encoded = address.cut('#').0.cut('?').0
  encoded.percent_decode() else encoded
}

pub data OtherText { recorded: Size, actual: Size }

OtherText is Shown {
  fn text(self) -> LogLine {
    "the script that ran has length {@recorded}, but the source has {@actual}, so they differ"
  }
}

// `offsets` has to count UTF-16 units. V8 lists a function before those inside it, as
// `Counts.of_run` needs for equal ranges.
pub fn Script.counts(self, offsets: Offsets) -> Counts {
  claim if @skipped_units(offsets) returns origin {
    succeeds == (every range in ranges_of(@functions) { offsets.fits(range, origin) })
      and (fails or offsets.resolves(ranges_of(@functions), origin, result))
  } else {
    fails
  }

  skipped = @skipped_units(offsets)
  var ranges = List<Range>()
  for done, function in @functions {
    invariant offsets.converts_all(ranges_of(@functions[..done]), skipped, ranges)
    invariant every range in ranges_of(@functions[..done]) { offsets.fits(range, skipped) }

    for at, block in function.ranges {
      spec given = ranges_of(@functions[..done]) + function.ranges[..at].map(each => each.range())

      invariant offsets.converts_all(given, skipped, ranges)
      invariant every range in given { offsets.fits(range, skipped) }

      ranges.push(offsets.in_bytes(block.range(), skipped))
    }
  }

  offsets.resolve(ranges, proof_only(ranges_of(@functions)), skipped)
}

fn Block.range(self) -> Range {
  Range { start: @start_offset, end: @end_offset, count: @count }
}

spec fn ranges_of(functions: [Function]) -> List<Range> {
  functions.flat_map(function => function.ranges.map(block => block.range()))
}

// Checks that the script is as long as the source. Node leaves out an ES module's byte-order mark,
// so the script may begin one unit into the source.
fn Script.skipped_units(self, offsets: Offsets) -> Size {
  claim if succeeds {
    result == 0 or (result == 1 and offsets.text.starts_with("\u{feff}"))
  }

  claim if succeeds and @length() is some(length) { result + length == offsets.length }
  claim if @length() is not some(length) or length == offsets.length { succeeds and result == 0 }

  recorded = @length() else return 0
  if recorded == offsets.length { return 0 }
  if recorded == offsets.length - 1 and offsets.text.starts_with("\u{feff}") { return 1 }
  fail OtherText { recorded, actual: offsets.length }
}

// The script's top level is a nameless function, which V8 leaves out of a process's later reports.
fn Script.length(self) -> Size? {
  first = try @functions.first()
  whole = try first.ranges.first()
  if first.function_name.is_empty() and whole.start_offset == 0 { whole.end_offset } else { none }
}
