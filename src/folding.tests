// What Enter folds and opens.
import ./app { App, Window }
import ./samples { marked, two_functions }
import ./screens { folded_after, low, screen_of }

test "Enter folds the block that a line opens or is in, and opens it again" {
  expect screen_of(two_functions, each("jjj\r", "jjjj\r")).code()
    == ["f", "  a", "  b", "g", "  ⋯ 2 missed in 4 lines"]
  expect screen_of(two_functions, each("jjj\r\r", "jjjj\r\r", "-\r")).code().size == 8
  expect screen_of("a\nb", "\r", low).message().starts_with("This line isn't in a block.")
}

fn enter_on(line: Int) -> Text { "{"j".repeat(line - 1)}\r" }

test "Enter on a method's name folds its body, though the brace is below, and opens it again" {
  source = """
    class A
    \{
        int f()
        \{
            x();
            «y();»
        }
        int g()
        \{
            x();
        }
    }
    """
  expect folded_after(source, enter_on(3)) == [5, 6]
  expect screen_of(source, enter_on(3)).code()[4].trim() == "⋯ 1 missed in 2 lines"
  expect screen_of(source, enter_on(3), low).message().starts_with("Line 3:")
  expect folded_after(source, "{enter_on(3)}\r") == []
}

test "Enter on a wrapped function's name folds its body, and on a parameter folds those" {
  source = "def f(\n    a,\n    b,\n):\n    x()\n    y()"
  expect folded_after(source, enter_on(1)) == [5, 6]
  expect folded_after(source, enter_on(2)) == [2, 3]
}

test "Enter on a branch folds its own body" {
  source = "if (a)\n\{\n    x();\n}\nelse\n// why\n\{\n    y();\n}"
  expect folded_after(source, enter_on(1)) == [3]
  expect folded_after(source, enter_on(5)) == [8]
}

test "Enter before a block that stands alone folds the block around both" {
  source = "void f()\n\{\n    x();\n    \{\n        y();\n    }\n}"
  expect folded_after(source, enter_on(3)) == [3, 4, 5, 6]
}

test "Enter on a name whose body is empty folds the block around it, as on its brace" {
  source = "class A\n\{\n    A()\n    \{\n    }\n}"
  expect folded_after(source, enter_on(each(3, 4))) == [3, 4, 5]
}

test "Enter on a condition brings back a body whose brace was folded with it" {
  source = "if (a &&\n    b)\n    \{\n    x();\n    }"
  expect folded_after(source, enter_on(1)) == [2, 3, 4, 5]
  expect folded_after(source, "\r\r") == []
}

// The tests below generate statements inside and after one another, with their headings in every
// layout. The source is built from its parts, so it's known which lines are each one's body.

// A heading's first lines, then the line that starts its body, if that's another, and its last
// line.
table Layout | heading: Str                   | start: Str  | closer: Str {
  one_line   | "f(a) \{"                      | ""          | "}"
  indented   | "def f(a):"                    | ""          | ""
  below      | "f(a)"                         | "\{"        | "}"
  remarked   | "f(a) /* why; */"              | "\{ // why" | "}"
  comma      | "f(a,\n  b)"                   | "\{"        | "}"
  declared   | "f(a)\n  int a;"               | "\{"        | "}"
  bracket    | "f(\n  a"                      | ") \{"      | "}"
  colon      | "def f(\n  a,\n  b,"           | "):"        | ""
  typed      | "def f(\n  a"                  | ") -> int:" | ""
  closed     | "f(\n  a\n) const"             | "\{"        | "}"
  curried    | "f(\n  a\n)(\n  b\n)"          | "\{"        | "}"
  members    | "F(\n  a\n) :\n  b(a)"         | "\{"        | "}"
  object     | "f(\n  \{\n    a\n  }"         | ") \{"      | "}"
  callback   | "f(\n  g(a)\n  \{\n    b\n  }" | ") \{"      | "}"
  condition  | "if (a &&\n  b)"               | "\{"        | "}"
  flush      | "if (a,\nb)"                   | "\{"        | "}"
  spread     | "if (\n  a\n)"                 | "\{"        | "}"
  listed     | "for a in (\n  b,"             | "):"        | ""
  branch     | "else"                         | "\{"        | "}"
  label      | "case 1:"                      | "\{"        | "}"
}

// Lines that aren't code. Each PAD is their indentation.
table Aside | text: Str {
  blank     | ""
  comment   | "PAD// why;"
  starred   | "PAD/* f()\nPAD\{\nPAD */"
  directive | "#endif"
}

// It comes after leaving `exits` of the bodies that are open.
data Statement { exits: samples.Depth, layout: Layout, asides: List<Aside>, is_missed: Bool }
type Statements = List<Statement> where it.size <= 8

// The body is the lines after `start` and before `end`.
data Written { first: Size, start: Size, end: Size, layout: Layout }

fn write(edit lines: List<Text>, text: Str, depth: Size) {
  for line in text.split('\n') { lines.push("{"    ".repeat(depth)}{line}") }
}

// Closes the open statements, until just `depth` of them are left.
fn close(edit lines: List<Text>, edit open: List<Written>, depth: Size) -> List<Written> {
  var closed = List<Written>()
  while open.size > depth and open.pop() is some(inner) {
    closed.push(Written { ..inner, end: lines.size })
    if not inner.layout.closer.is_empty() { write(edit lines, inner.layout.closer, open.size) }
  }

  closed
}

fn source_of(statements: [Statement]) -> (Text, List<Written>) {
  var lines = List<Text>(), open = List<Written>(), written = List<Written>()
  for each in statements {
    written.append(close(edit lines, edit open, max(open.size - each.exits, 0)))
    first = lines.size
    write(edit lines, each.layout.heading, open.size)
    if not each.layout.start.is_empty() {
      for aside in each.asides {
        write(edit lines, aside.text.replace("PAD", "    ".repeat(open.size)), 0)
      }

      write(edit lines, each.layout.start, open.size)
    }

    open.push(Written { first, start: lines.size - 1, end: lines.size, layout: each.layout })
    write(edit lines, if each.is_missed { "«x();»" } else { "x();" }, open.size)
  }

  written.append(close(edit lines, edit open, 0))
  (lines.join("\n"), written)
}

const window = Window { columns: 20, rows: 9 }

fn press_enter_on(edit app: App, line: Size) {
  app.act(:first, window)
  for _ in 0..app.rows.count(row => row.end <= line) { app.act(:down, window) }
  app.act(:toggle_fold, window)
}

fn folds_of(app: App) -> List<(Size, Size)> {
  app.rows.filter(row => row.fold is not none).map(row => (row.start, row.end))
}

test "Enter on a statement's first line folds just its body, and then opens it" (
  statements: Statements,
) {
  (source, written) = source_of(statements)
  var app = App.new("", 1, marked(source))
  for each in written {
    for line in [each.first, each.start] {
      press_enter_on(edit app, line)
      expect folds_of(app) == [(each.start + 1, each.end)]
      expect app.rows[app.cursor()].start == line
      app.act(:toggle_fold, window)
      expect folds_of(app) == []
    }
  }
}

test "Enter on a first line does as it does on the body's start, whatever is folded already" (
  statements: Statements,
  zoom_outs: samples.Depth,
  earlier: List<u8>,
) {
  (source, written) = source_of(statements)
  var app = App.new("", 1, marked(source))
  for _ in 0..zoom_outs { app.act(:zoom_out, window) }
  for line in earlier { press_enter_on(edit app, Int(line) % app.listing.lines.size) }
  for each in written {
    if app.rows.any(row => row.fold is not none and row.start <= each.first < row.end) { continue }
    var on_first = copy app, on_start = copy app
    press_enter_on(edit on_first, each.first)
    press_enter_on(edit on_start, each.start)
    expect on_first.rows == on_start.rows
    expect on_first.rows[on_first.cursor()].start == each.first
  }
}
