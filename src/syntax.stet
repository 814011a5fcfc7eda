// What one line's text says, by the words and marks that many languages share. Nothing here knows
// where a line is in its file. The specs use these too, so they're only tested.

// What a line is, to judge by its text.
pub type Role =
  | filler      // its indentation means nothing
  | comment     // it's in a block, but makes no difference to the code around it
  | body_start  // `{` or `) {`, after a heading
  | sequel      // `}` or `else`
  | label       // `case`
  | statement

pub fn Role.is_code(self) -> Bool { self is not :filler | :comment }

pub fn role_of(line: Str) -> Role {
  claim if line.trim_start() == "\{" or line.trim_start() == ") \{" or line.trim_start() == "):" {
    result is :body_start
  }

  unindented = line.trim_start()
  if unindented.is_empty() or is_margin_note(line) { return :filler }
  code = without_comment(unindented)
  if code == "\{" or (opens_body(code) and code.cut(' ').0 is ")" | "):") { return :body_start }
  if code.get(0) is some('}' | ')' | ']') or code == "end" { return :sequel }
  match first_word(code) {
    "else" | "elif" | "elsif" | "elseif" | "catch" | "except" | "rescue" | "finally" => :sequel
    "case" | "default" => :label
    else => :statement
  }
}

// A comment or a preprocessor line at the margin doesn't end the blocks around it.
pub fn is_margin_note(line: Str) -> Bool {
  line.starts_with("//") or (line.starts_with("#") and not line.ends_with("\{"))
}

// These go by how a line's code ends.

pub fn opens_body(line: Str) -> Bool { without_comment(line).bytes.last() is some('{' | ':') }

pub fn ends_in_colon(line: Str) -> Bool { without_comment(line).ends_with(":") }

pub fn opens_brace(line: Str) -> Bool { without_comment(line).ends_with("\{") }

// Whether a line ends as a statement, a block or an item of a list does.
pub fn is_finished(line: Str) -> Bool {
  without_comment(line).bytes.last() is some(',' | ';' | '}')
}

// A brace beside the cases is the switch's own, unless it closes its sibling's.
pub fn ends_switch(line: Str, sibling: Str) -> Bool {
  line.trim_start().starts_with("}") and not opens_brace(sibling)
}

// Whether `&&` or the like ties a line to the next. A body is never tied to its heading.
pub fn is_joined(line: Str, next: Str) -> Bool {
  not opens_body(line)
    and (is_connective(without_comment(line).cut_last(' ').1 else "")
      or is_connective(next.trim_start().cut(' ').0))
}

fn is_connective(word: Str) -> Bool { word is "&&" | "||" | "and" | "or" }

// These go by its words.

pub const word_bytes = ascii_set_where(byte => byte.is_letter() or byte.is_digit() or byte == '_')

fn first_word(code: Str) -> Str { code[..code.skip(0, word_bytes)] }

pub fn has_any_word(line: Str) -> Bool { without_comment(line).find_in(word_bytes) is not none }

const blanks_and_braces = ascii_set(" \t}")

// Whether a line that closes a block has its loop's condition, as `} while (a);` does.
pub fn ends_loop(line: Str) -> Bool {
  first_word(line[line.skip(0, blanks_and_braces)..]) == "while"
}

// The keyword may come after `}`, and then after `else`, `async` or a label.
pub fn begins_condition(line: Str) -> Bool {
  claim not (result and is_margin_note(line))

  code = line[line.skip(0, blanks_and_braces)..]
  var word = first_word(code), rest = code[word.size..]
  if word is "else" | "async" or rest.starts_with(":") {
    rest = rest.trim_prefix(":").trim_start()
    word = first_word(rest)
    rest = rest[word.size..]
  }

  // What follows the word tells it from a name, as in `for.each(`.
  word is "if" | "elif" | "while" | "for"
    and rest.get(0) is none | some(' ' | '\t' | '(' | '!' | '\\')
}

// These have to know what's inside quotes.

// Follows the quotes in a line, a byte at a time. `open` is the one that hasn't been closed yet.
data Quotes { open: u8? = none, is_escaped: Bool = false }

type QuoteEdge = opens | closes

fn Quotes.read(edit self, byte: u8) -> QuoteEdge? {
  was_escaped = @is_escaped
  @is_escaped = byte == '\\' and not was_escaped
  if @open is none and byte is '"' | '\'' | '`' {
    @open = byte
    :opens
  } else if @open == some(byte) and not was_escaped {
    @open = none
    :closes
  } else {
    none
  }
}

// Returns a line of code without the comments at its end. Marks inside quotes don't count.
pub fn without_comment(line: Str) -> Str {
  claim never panics
  claim result.size <= line.size
  claim line.has('/') or line.has('#') or result == line

  if not line.has('/') and not line.has('#') { return line }

  // `end` is where the latest code ends, and `comment_end` is where the latest `/* … */` does.
  var end: Size = 0, comment_end: Size = 0, quotes = Quotes {}
  for at, byte in line.bytes {
    if at < comment_end { continue }
    if quotes.open is none and byte is '/' | '#' and begins_comment(line.bytes, at, end) {
      rest = line.bytes[at..].strip_prefix("/*") else break
      comment_end = at + (rest.find_bytes("*/") else break) + "/**/".size
      continue
    }

    _ = quotes.read(byte)
    if not byte.is_space() { end = at + 1 }
  }

  line.first_bytes(end)
}

// `//` is Python's division too, so it only counts where there's nothing before it to divide.
fn begins_comment(line: [u8], at: Size, code_end: Size) -> Bool {
  last = line[..code_end].last() else return false
  if at == code_end and last is not '{' | ';' { return false }
  line[at..].starts_with("# ")
    or line[at..].starts_with("/*")
    or (line[at..].starts_with("//") and last is '{' | '(' | ':' | ';' | ',' | '&' | '|')
}

// Returns how many round brackets are open at the end of a line, given how many were at its start.
// A quote that isn't closed on its line, as in `1'000` or `<'a>`, hides no brackets.
pub fn brackets_after(line: Str, at_start: Size) -> Size {
  require at_start + line.size <= Size.largest()
  claim never panics
  claim result <= at_start + line.size

  var open = at_start, open_before_quote = at_start, quotes = Quotes {}
  for byte in without_comment(line).bytes {
    if byte == '(' { open += 1 }
    if byte == ')' and open > 0 { open -= 1 }
    match quotes.read(byte) {
      some(:opens) => open_before_quote = open
      some(:closes) => open = open_before_quote
      none => {}
    }
  }

  open
}
