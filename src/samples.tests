// Builds listings for tests.
import ./branches { Branch, Branches, Outcome }
import ./counts { Counts, Range }
import ./listing { Listing }
import ./span { Span }

// Reads source text in which «…» marks code that was missed, and ‹…› text that no range covers. The
// rest ran once. A ¬ gives its line a branch that was missed.
pub fn marked(source: Str) -> Listing {
  var text = "", ranges = List<Range>(), count: u64? = 1, outcomes = List<Outcome>()
  for char in source.chars {
    match char {
      '«' => count = 0
      '‹' => count = none
      '»' | '›' => count = 1
      '¬' => outcomes.push(Outcome {
        branch: Branch { line: text.count("\n"), name: copy "{outcomes.size}".bytes },
        is_taken: false,
      })
      else => {
        start = text.size
        text.push_char(char)
        if count is some(times) { ranges.push(Range { start, end: text.size, count: times }) }
      }
    }
  }

  Listing.new(text, Counts.of_run(ranges), Branches.new(outcomes))
}

// The first is fully tested, and the second has a missed block.
pub const two_functions = "f\n  a\n  b\ng\n  c\n  if x\n    «d»\n    «e»"

// A line of a generated source, which may be nonsense in any language.
pub data SampleLine { depth: Depth, word: Word, reach: Reach }

pub type Depth = Size where it <= 3

pub table Word | code: Str {
  plain        | "x"
  blank        | ""
  opener       | "if a \{"
  wrapped      | "b &&"
  listed       | "c,"
  finished     | "d;"
  otherwise    | "else"
  brace        | "\{"
  resumed      | ") \{"
  closer       | "}"
  label        | "case 1:"
}

pub table Reach | before: Str | after: Str {
  ran           | ""          | ""
  missed        | "«"         | "»"
  unmeasured    | "‹"         | "›"
}

pub fn source_of(lines: [SampleLine]) -> Text {
  lines
    .map(line => "{line.reach.before}{" ".repeat(line.depth)}{line.word.code}{line.reach.after}\n")
    .join("")
}

// Returns the lines between two generated positions, in a source of this size.
pub fn span_between(one: u8, other: u8, size: Size) -> Span {
  (a, b) = (Int(one) % size, Int(other) % size)
  Span { start: min(a, b), end: max(a, b) + 1 }
}
