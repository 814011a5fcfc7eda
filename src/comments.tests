// Comment lines, which change no block. remarks.tests has the comments at the ends of lines.
import ./outline { Outline }
import ./samples { marked }
import ./screens { screen_of }
import ./zoom { Zoom, zoomed_lines, zoomed }

fn comments_in(source: Str) -> List<Bool> { comment_lines(marked(source)) }

test "a comment line begins with two slashes, or with a hash that stands alone" {
  expect comments_in(each("//", "  //a", "\t# a \{", "  #", "#\r\n")) == [true]
  expect comments_in(each("a // b", "a # b", "  #run(c) \{", "#if A", "* a", "")) == [false]
}

test "a block comment counts if it has its lines to itself" {
  expect comments_in("a\n  /* b\nc\n  */ \nd\n/**/") == [false, true, true, true, false, true]
  expect comments_in("/*/\na */") == [true, true]
  expect comments_in(each("/* a */ b", "/* a */ b /* c */", "a /* b */")) == [false]
  expect comments_in(each("/* a\n*/ b", "a /* b\n*/", "/* a */ b\nc */")) == [false, false]
}

test "a block comment that never ends isn't one" {
  expect comments_in("/*) a\nb\n# c") == [false, false, true]
}

const commented_else = "def f(a):\n    if a:\n        x()\n    # otherwise\n    else:\n"

test "an else keeps its if, though a comment is between them" {
  expect screen_of("{commented_else}        «go()»", "--").shown() == [1, 2, 5, 6]
}

test "the if is pinned, and not the comment before its else" {
  expect screen_of(commented_else + "        «go()»\n".repeat(30), "G", (58, 14)).pinned()
    == [1, 2, 5]
}

test "an else keeps its if across a comment of several lines" {
  source = """
    int f(int a)
    \{
        if (a) \{
            x();
        }
        /* why
         * more
         */
        else \{
            «go();»
        }
        return 1;
    }
    """
  expect screen_of(source, "--").shown() == [1, 2, 3, 5, 9, 10, 11, 13]
}

test "a case keeps its switch across a comment" {
  source = """
    func f() \{
      switch k \{
      case 1:
        a()
      // two
      case 2:
        «go()»
      }
    }
    """
  expect screen_of(source, "--").shown() == [1, 2, 6, 7, 8, 9]
}

test "a missed comment is shown in the block that it's in" {
  expect zoomed("if a \{\n  b\n  «// c»\n}", :misses) == ["if a \{", "⋯0", "  // c", "}"]
  expect zoomed("f\n  if a\n «# b»\n    c", :misses) == ["f", "  if a", " # b", "⋯0"]
}

test "a comment before an opening brace is folded with its statement" {
  expect zoomed("f\n  if a\n  // b\n  \{\n    c\n  }\n  «d»", :misses) == ["f", "⋯0", "  d"]
}

// Each PAD is the comment's indentation. Some of these hold what would matter in code.
table CommentForm | text: Str {
  slashes         | "PAD// why"
  old_code        | "PAD//if a \{"
  hash            | "PAD# this or"
  hash_and_brace  | "PAD# else \{"
  lone_hash       | "PAD#"
  spaced          | "\nPAD# why\n"
  one_line        | "PAD/* why */"
  starred         | "PAD/**\nPAD * why\nPAD */"
  ragged          | "PAD/*/ why\ncase 1:\n\nPAD  }\n// more\nPADelse */"
}

data Comment { form: CommentForm, depth: samples.Depth }

// A generated line, and the comments that go before it.
data Commented { comments: List<Comment>, line: samples.SampleLine }

// Returns the source, and the place in it of each of the generated lines.
fn with_comments(lines: [Commented], reach: samples.Reach) -> (Text, List<Size>) {
  var source = "", places = List<Size>()
  for each in lines {
    for comment in each.comments {
      text = comment.form.text.replace("PAD", " ".repeat(comment.depth))
      source.add("{reach.before}{text}{reach.after}\n")
    }

    places.push(source.count("\n"))
    source.add(samples.source_of([each.line]))
  }

  (source, places)
}

test "comments change neither the pins of any code nor which code is shown" (
  lines: List<Commented>,
) {
  (source, places) = with_comments(lines, :unmeasured)
  (plain, commented) = (marked(samples.source_of(lines.map(each => each.line))), marked(source))
  (plain_outline, outline) = (Outline.new(plain), Outline.new(commented))
  code = List.filled_by(lines.size, at => at).filter(at => lines[at].line.word is not :blank)
  for at in code {
    expect outline.headings(commented, places[at])
      == plain_outline.headings(plain, at).map(heading => places[heading])
  }

  for zoom in Zoom.all {
    was_shown = zoomed_lines(plain, plain_outline, zoom)
    is_shown = zoomed_lines(commented, outline, zoom)
    expect code.filter(at => is_shown[places[at]]) == code.filter(at => was_shown[at])
  }
}
