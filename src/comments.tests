import ./samples { marked }
import ./screens { screen_of }

fn comments_in(source: Str) -> List<Bool> { comment_lines(marked(source)) }

test "a comment line begins with two slashes, or with a hash that stands alone" {
  expect comments_in(each("//", "  //a", "\t# a \{", "  #", "#\r\n")) == [true]
  expect comments_in(each("a // b", "a # b", "  #run(c) \{", "#if A", "* a", "")) == [false]
}

test "a block comment counts if it has its lines to itself" {
  expect comments_in("a\n  /* b\nc\n  */ \nd\n/**/") == [false, true, true, true, false, true]
  expect comments_in("/*/\na */") == [true, true]
  expect comments_in(each("/* a */ b", "/* a */ b /* c */", "a /* b */")) == [false]
  expect comments_in(each("/* a\n*/ b", "a /* b\n*/", "/* a */ b\nc */")) == [false, false]
}

test "a block comment that never ends isn't one" {
  expect comments_in("/*) a\nb\n# c") == [false, false, true]
}

test "a line's code ends before its comments" {
  code = each("  if (a) \{", "case '#':", `f("it's \" # ",`, "é /* b */ &&", "a // 2;")
  comment = each(" // why", "\t# it's", " /* why */", " /**/ // why", " /*/ why")
  expect without_comment("{code}{comment}") == code
  expect without_comment("x();// why") == "x();"
}

test "what only looks like a comment is kept" {
  line = each("if f(a) // 2:", "a && #b in c", "get http://a/*", `f(/a\//)`, "'a, // b'", "  # a")
  expect without_comment(line) == line
}

const commented_else = "def f(a):\n    if a:\n        x()\n    # otherwise\n    else:\n"

test "an else keeps its if, though a comment is between them" {
  expect screen_of("{commented_else}        «go()»", "--").shown() == [1, 2, 5, 6]
}

test "the if is pinned, and not the comment before its else" {
  expect screen_of(commented_else + "        «go()»\n".repeat(30), "G", (58, 14)).pinned()
    == [1, 2, 5]
}

test "an else keeps its if across a comment of several lines" {
  source = """
    int f(int a)
    \{
        if (a) \{
            x();
        }
        /* why
         * more
         */
        else \{
            «go();»
        }
        return 1;
    }
    """
  expect screen_of(source, "--").shown() == [1, 2, 3, 5, 9, 10, 11, 13]
}

test "a case keeps its switch across a comment" {
  source = """
    func f() \{
      switch k \{
      case 1:
        a()
      // two
      case 2:
        «go()»
      }
    }
    """
  expect screen_of(source, "--").shown() == [1, 2, 6, 7, 8, 9]
}
