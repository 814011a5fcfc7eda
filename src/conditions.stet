// Finds the conditions that are wrapped over several lines. Indentation plays no part in this.
import ./comments { is_margin_note }
import ./listing { Listing }

// A condition that may run on. `last` is its latest line, and `brackets` counts those left open.
data Unfinished { first: Size, last: Size, brackets: Size }

// Returns for each line the first line of the condition that it continues, or else the line itself.
// Blank lines and comments in the middle of a condition go with it.
pub fn first_lines(listing: Listing, is_comment: [Bool]) -> List<Size> {
  claim result.size == listing.lines.size and every index, first in result { first <= index }

  var firsts = List.filled_by(listing.lines.size, index => Size(index))
  var unfinished: Unfinished? = none
  for index, line in listing.lines {
    invariant unfinished is not some(earlier) or earlier.first <= earlier.last < index

    if is_comment[index] or not line.has_code { continue }
    text = listing.line_text(index)
    var condition = Unfinished { first: index, last: index, brackets: 0 }
    if unfinished is some(earlier) {
      // A preprocessor line may stand between two lines that are joined.
      if earlier.brackets == 0 and is_margin_note(text) { continue }
      above = listing.line_text(earlier.last)
      if earlier.brackets > 0 or above.ends_with("\\") or is_joined(above, text) {
        firsts[earlier.last + 1..index + 1].fill(earlier.first)
        condition = Unfinished { ..earlier, last: index }
      }
    }

    unfinished = if not opens_body(text) and (condition.first < index or begins_condition(text)) {
      Unfinished { ..condition, brackets: brackets_after(text, condition.brackets) }
    } else {
      none
    }
  }

  firsts
}

pub fn opens_body(line: Str) -> Bool { line.ends_with("\{") or line.ends_with(":") }

// Whether `&&` or the like ties a line to the next. A body is never tied to its heading.
pub fn is_joined(line: Str, next: Str) -> Bool {
  not opens_body(line)
    and (is_connective(line.cut_last(' ').1 else "") or is_connective(next.trim_start().cut(' ').0))
}

fn is_connective(word: Str) -> Bool { word is "&&" | "||" | "and" | "or" }

pub const word_bytes = ascii_set_where(byte => byte.is_letter() or byte.is_digit() or byte == '_')

pub fn first_word(code: Str) -> Str { code[..code.skip(0, word_bytes)] }

const blanks_and_braces = ascii_set(" \t}")

// The keyword may come after `}`, and then after `else`, `async` or a label.
fn begins_condition(line: Str) -> Bool {
  code = line[line.skip(0, blanks_and_braces)..]
  var word = first_word(code), rest = code[word.size..]
  if word is "else" | "async" or rest.starts_with(":") {
    rest = rest.trim_prefix(":").trim_start()
    word = first_word(rest)
    rest = rest[word.size..]
  }

  // What follows the word tells it from a name, as in `for.each(`.
  word is "if" | "elif" | "while" | "for"
    and rest.get(0) is none | some(' ' | '\t' | '(' | '!' | '\\')
}

// Returns how many round brackets are open at the end of a line, given how many were at its start.
// A quote that isn't closed on its line, as in `1'000` or `<'a>`, hides no brackets.
fn brackets_after(line: Str, at_start: Size) -> Size {
  var open = at_start, open_before_quote = at_start, quote: u8? = none, is_escaped = false
  for byte in line.bytes {
    if byte == '(' { open += 1 }
    if byte == ')' and open > 0 { open -= 1 }
    if quote is none and byte is '"' | '\'' | '`' {
      quote = byte
      open_before_quote = open
    } else if quote == some(byte) and not is_escaped {
      quote = none
      open = open_before_quote
    }

    is_escaped = byte == '\\' and not is_escaped
  }

  open
}
