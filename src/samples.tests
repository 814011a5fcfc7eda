// Builds listings for tests.
import ./counts { Counts, Range }
import ./listing { Listing }

// Reads source text in which «…» marks code that was missed, and ‹…› text that no range covers. The
// rest ran once.
pub fn marked(source: Str) -> Listing {
  var text = "", ranges = List<Range>(), count: u64? = 1
  for char in source.chars {
    match char {
      '«' => count = 0
      '‹' => count = none
      '»' | '›' => count = 1
      else => {
        start = text.size
        text.push_char(char)
        if count is some(times) { ranges.push(Range { start, end: text.size, count: times }) }
      }
    }
  }

  Listing.new(text, Counts.of_run(ranges))
}
