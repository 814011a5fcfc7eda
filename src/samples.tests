// Builds listings for tests.
import ./counts { Counts, Range }
import ./listing { Listing }

// Reads source text in which «…» marks code that was missed, and ‹…› text that no range covers. The
// rest ran once.
pub fn marked(source: Str) -> Listing {
  var text = "", ranges = List<Range>(), count: u64? = 1
  for char in source.chars {
    match char {
      '«' => count = 0
      '‹' => count = none
      '»' | '›' => count = 1
      else => {
        start = text.size
        text.push_char(char)
        if count is some(times) { ranges.push(Range { start, end: text.size, count: times }) }
      }
    }
  }

  Listing.new(text, Counts.of_run(ranges))
}

// A line of a generated source, which may be nonsense in any language.
pub data SampleLine { depth: Depth, word: Word, reach: Reach }

pub type Depth = Size where it <= 3

pub table Word | code: Str {
  plain        | "x"
  blank        | ""
  opener       | "if a \{"
  wrapped      | "b &&"
  listed       | "c,"
  finished     | "d;"
  otherwise    | "else"
  brace        | "\{"
  resumed      | ") \{"
  closer       | "}"
  label        | "case 1:"
}

pub table Reach | before: Str | after: Str {
  ran           | ""          | ""
  missed        | "«"         | "»"
  unmeasured    | "‹"         | "›"
}

pub fn source_of(lines: [SampleLine]) -> Text {
  lines
    .map(line => "{line.reach.before}{" ".repeat(line.depth)}{line.word.code}{line.reach.after}\n")
    .join("")
}
