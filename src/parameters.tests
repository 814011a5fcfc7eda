// Functions whose parameters are wrapped over several lines.
import ./outline { Outline }
import ./samples { marked }
import ./screens { screen_of }
import ./span { Span }
import ./zoom { Zoom, shown_lines, zoomed_lines }

const wrapped_function =
  "static int parse(struct a *x,\n                 int n)\n\{\n    setup();\n    if (n < 0)\n"

test "a function keeps its name, though its parameters are wrapped after a comma" {
  expect screen_of("{wrapped_function}        «return -1;»\n    return 0;\n}", "--").shown()
    == [1, 2, 3, 5, 6, 8]
}

test "a wrapped function's name is pinned, and not its brace" {
  source = "{wrapped_function}{"        «return -1;»\n".repeat(30)}    return 0;\n}"
  expect screen_of(source, "G", (58, 14)).pinned() == [1, 5]
}

test "a wrapped method keeps its name across a comment" {
  source = """
    class A
    \{
        public int Parse(string s,
                         int n)
        // why
        \{
            x();
            «go();»
        }
    }
    """
  expect screen_of(source, "--").shown() == [1, 2, 3, 4, 6, 8, 9, 10]
}

test "the summary names a wrapped function that was missed, and folds one that was tested" {
  source = """
    int f(int a,
          int b)
    \{
        x();
    }
    int g(int a,
          int b)
    \{
        «x();»
        «y();»
    }
    """
  expect screen_of(source, "---").code() == [
    "⋯ 5 lines, none missed",
    "int g(int a,",
    "      int b)",
    "\{",
    "    ⋯ 2 missed in 2 lines",
    "}",
  ]
}

test "a function keeps its name, though its closing bracket starts the body" {
  expect screen_of("def f(a,\n      b\n):\n    x()\n    «go()»", "--").shown() == [1, 2, 3, 5]
}

test "a block stands alone after a wrapped statement that's finished" {
  source = """
    void f()
    \{
        log(a,
            b);
        \{
            x();
            «go();»
        }
    }
    """
  expect screen_of(source, "--").shown() == [1, 2, 5, 7, 8, 9]
}

test "a function keeps its name, though its parameters are declared below it" {
  source = "int f(a, b)\n    int a;\n    int b;\n\{\n    x();\n    «go();»\n}"
  expect screen_of(source, "--").shown() == [1, 2, 3, 4, 6, 7]
}

// The tests below generate nested functions and calls, with their parameters wrapped in every way.
// The source is built from its parts, so it's known which lines belong to each.

// How much deeper than its statement a line is.
type Depth = Size where 1 <= it <= 9

// Lines that aren't code. Each PAD is their indentation.
table Aside | text: Str {
  blank     | ""
  comment   | "PAD// why;"
  hash      | "PAD# one,"
  starred   | "PAD/* f() \{\nPAD * }\nPAD */"
  margin    | "// old,"
  directive | "#endif"
}

table Parameter | text: Str {
  typed         | "int a"
  missed        | "a = «b»"
  nested        | "void (*g)(a, b)"
  braced        | "a = f(\{})"
}

// A parameter that begins a line, with the asides above it, and any others on that line.
data Wrapped { asides: List<Aside>, depth: Depth, first: Parameter, others: List<Parameter> }

// With no parameters on its first line, it's wrapped straight after the bracket.
data Signature { on_first_line: List<Parameter>, wrapped: List<Wrapped> }

// What ends the last parameter's line, and the line that starts the body.
table Opening | closing: Str | start: Str {
  brace       | ")"          | "\{"
  qualified   | ") const"    | "\{"
  bracket     | ""           | ") \{"
  colon       | ""           | "):"
}

// Its body is a line that ran, and then the next function.
data Function { signature: Signature, asides: List<Aside>, opening: Opening }

fn write_asides(edit lines: List<Text>, asides: [Aside], pad: Str) {
  for aside in asides {
    for line in aside.text.replace("PAD", pad).split('\n') { lines.push(line) }
  }
}

// Returns the lines of code that it wrote.
fn write(edit lines: List<Text>, signature: Signature, closing: Str, pad: Str) -> List<Size> {
  var code: List<Size> = [lines.size]
  var text = "{pad}f({signature.on_first_line.map(each => each.text).join(", ")}"
  for each in signature.wrapped {
    lines.push(if text.ends_with("(") { text } else { "{text}," })
    deeper = "{pad}{" ".repeat(each.depth)}"
    write_asides(edit lines, each.asides, deeper)
    code.push(lines.size)
    text = "{deeper}{each.first.text}{each.others.map(other => ", {other.text}").join("")}"
  }

  lines.push("{text}{closing}")
  code
}

test "a function's heading is shown whole with its body, and is pinned by its first line" (
  functions: List<Function>,
  missed_lines: Depth,
) {
  var lines = List<Text>(), headings = List<List<Size>>(), tested = List<Size>(), pad = ""
  for each in functions {
    var heading = write(edit lines, each.signature, each.opening.closing, pad)
    write_asides(edit lines, each.asides, pad)
    heading.push(lines.size)
    headings.push(heading)
    lines.push("{pad}{each.opening.start}")
    pad.add("    ")
    tested.push(lines.size)
    lines.push("{pad}x()")
  }

  lines.grow_by(missed_lines, "{pad}«go()»")
  listing = marked(lines.join("\n"))
  outline = Outline.new(listing)
  expect outline.headings(listing, lines.size - 1) == headings.map(heading => heading[0])

  for zoom in Zoom.all {
    is_shown = zoomed_lines(listing, outline, zoom)
    expect headings.flat_map(heading => heading).filter(at => not is_shown[at]) == []
    if zoom is :misses { expect tested.filter(at => is_shown[at]) == [] }
  }

  // So it is when only the last missed line is chosen.
  narrowed = shown_lines(listing, outline, :misses, Span { start: lines.size - 1, end: lines.size })
  expect headings.flat_map(heading => heading).filter(at => not narrowed[at]) == []
}

// A call ends a statement, an item of a list, or a function that has its body on its last line.
test "a block stands alone after a finished statement whose first line ends in a comma" (
  first: Parameter,
  wrapped: List<Wrapped>,
  asides: List<Aside>,
) {
  var lines: List<Text> = ["outer"]
  _ = write(
    edit lines,
    Signature { on_first_line: [first], wrapped },
    each(");", "),", ") \{}"),
    "  ",
  )
  write_asides(edit lines, asides, "  ")
  lines.append(["  \{", "    «go()»"])
  listing = marked(lines.join("\n"))
  expect Outline.new(listing).headings(listing, lines.size - 1) == [0, lines.size - 2]
}
