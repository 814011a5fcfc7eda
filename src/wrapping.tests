// Conditions that are wrapped over several lines.
import ./outline { Outline }
import ./samples { marked }
import ./screens { screen_of }
import ./zoom { Zoom, zoomed_lines }

test "a condition that's wrapped by backslashes is shown whole" {
  source = """
    def f(a):
        while a > 0 and \\
              ok(a) and \\
              a < 9:
            «go()»
        return 1
    """
  expect screen_of(source, "--").shown() == [1, 2, 3, 4, 5]
}

test "a condition that's wrapped inside brackets is shown whole, without its tested body" {
  expect screen_of("if (check(a,\n          b)) \{\n    x();\n    «go();»\n}", "--").shown()
    == [1, 2, 4, 5]
}

test "a condition is shown whole, though its second line isn't indented" {
  expect screen_of("if (a > 0 &&\na < 9) \{\n    «go();»\n}", "--").shown() == [1, 2, 3, 4]
}

test "a bracket continues no condition if it's in quotes or in a call" {
  source = """
    class A \{
      #run(c) \{
        each(c, () => \{
          setup()
          if (c == '(')
            x()
          else
            «y()»
        })
      }
    }
    """
  expect screen_of(source, "--").shown() == [1, 2, 3, 5, 7, 8, 9, 10, 11]
}

// The tests below generate nested statements whose conditions are wrapped in every way, and at any
// indentation. The source is built from its parts, so it's known which lines belong to each.

// A later branch comes after a plain `if`.
table Keyword | text: Str   | is_branch: Bool {
  plain_if    | "if"        | false
  while_loop  | "while"     | false
  for_loop    | "for"       | false
  elif        | "elif"      | true
  else_if     | "else if"   | true
  cuddled     | "} else if" | true
}

// What ends one line of a condition, what begins the next, and what closes it in the end.
table Wrap | ending: Str | start: Str | closing: Str {
  bracket  | " f(a,"     | ""         | ")"
  clause   | " (a;"      | ""         | ")"
  quoted   | " f(')',"   | "\"(\", "  | ")"
  escaped  | ` f("\")",` | ""         | ")"
  slash    | " + \\"     | ""         | ""
  trailing | " &&"       | ""         | ""
  worded   | " or"       | ""         | ""
  leading  | ""          | "|| "      | ""
  spelled  | ""          | "and "     | ""
}

// How the body is begun.
table Opening | ending: Str {
  brace       | " \{"
  colon       | ":"
  own_line    | ""
  bare        | ""
}

type Column = Size where it <= 14

// A later line of a condition. It may have a comment and a blank line above it.
data Continuation { wrap: Wrap, column: Column, is_commented: Bool, is_missed: Bool }

// Its body is a line that ran, and then the next statement.
data Statement { keyword: Keyword, continuations: List<Continuation>, opening: Opening }

// `pins` are the lines to pin above a statement's body, and `tested` is the line that ran in it.
data Written { condition: List<Size>, pins: List<Size>, tested: Size }

fn write(edit lines: List<Text>, statement: Statement, pad: Str) -> Written {
  var pins = List<Size>()
  if statement.keyword.is_branch {
    pins.push(lines.size)
    lines.append(["{pad}if (a)", "{pad}  x()"])
  }

  pins.push(lines.size)
  var condition: List<Size> = [lines.size], text = "{pad}{statement.keyword.text} a", closing = ""
  for each in statement.continuations {
    lines.push("{text}{each.wrap.ending}")
    if each.is_commented { lines.append(["", "{" ".repeat(each.column)}// not (this:"]) }
    condition.push(lines.size)
    text = "{" ".repeat(each.column)}{each.wrap.start}{if each.is_missed { "«b»" } else { "b" }}"
    closing.add(each.wrap.closing)
  }

  lines.push("{text}{closing}{statement.opening.ending}")
  if statement.opening is :own_line { lines.push("{pad}\{") }
  lines.push("{pad}    x()")
  Written { condition, pins, tested: lines.size - 1 }
}

test "a condition is shown or folded whole, is pinned by its first line, and leaves out its body" (
  statements: List<Statement>,
  is_missed: Bool,
) {
  var lines: List<Text> = ["function"], written = List<Written>(), pad = "    "
  for statement in statements {
    written.push(write(edit lines, statement, pad))
    pad.add("    ")
  }

  lines.push("{pad}{if is_missed { "«go()»" } else { "go()" }}")
  listing = marked(lines.join("\n"))
  outline = Outline.new(listing)
  expect outline.headings(listing, lines.size - 1) == [0] + written.flat_map(each => each.pins)

  for zoom in Zoom.all {
    is_shown = zoomed_lines(listing, outline, zoom)
    last_miss = List
      .filled_by(lines.size, at => is_shown[at] and listing.lines[at].has_missed)
      .find_last_where(is_shown_miss => is_shown_miss)
    for each in written {
      // Each statement is around all that comes after its first line.
      first = each.condition[0]
      if last_miss is some(miss) and miss >= first { expect is_shown[first] }
      expect each.condition.all(at => is_shown[at] == is_shown[first])
      if zoom is :misses { expect not is_shown[each.tested] }
    }
  }
}
