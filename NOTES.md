# Notes

## Open questions
None.

## Rules that must always hold
1. Within one run, a character takes the count of the innermost range that contains it.
2. Separate runs add up exactly.
3. Text that no range covers is never counted as missed, and nor is a line that no run measures.
4. A fold never hides missed code, or a line with a missed branch, without saying so. A blank line is
   never missed.
5. Missed code that's shown after zooming out is inside the whole of its surrounding conditions,
   within the limits in README.md.
6. The pinned lines are the ones that open the blocks around the text below them.
7. Ranges and LCOV lines that don't fit the source file are refused, and never cut down to fit.
8. Putting a comment line between the parts of a statement never changes which lines of code are
   its headings. A comment is never the heading of a line of code.
9. Wrapping a function's parameters after a comma, between any two of them, never stops its first
   line from being shown and pinned above its missed code, within the limits in README.md.
10. Enter on a function's first line folds its body, if there's a line in it, and leaves its heading
    shown, whether the `{` ends that line or stands alone below it. Enter again brings it back.
11. A case's body is never shown after zooming out without every case that shares it, within the
    limits in README.md.
12. A branch is missed just when no run took it, however the runs are ordered or split among files.
13. `--lines` never changes a line's count, mark or tint.
14. With `--lines`, `n` and `N` never stop on a row that has no missed line among those chosen.
15. Without `--script`, a record that README.md's two rules give to another file never changes the
    source's counts.
16. Whole LCOV files that are joined give the counts that they'd give apart in that folder, or are
    refused.
17. The title and the status bar never show part of a number, and never lose their end without a
    `…`.
18. Unicode's white space and the byte-order mark never make a line missed or measured, and a mark
    at the source's start changes no comment, condition or block.

## Other rules
- Of two ranges that overlap partly, the one that starts later counts. Of two that are the same, the
  one that's listed later counts, which V8 relies on for a function that fills its whole file. V8
  also gives a class's static and instance initializers the same range, so static code in a class
  with no instances can show as missed.
- Missed white space has its count like any character, but it doesn't make its line a missed one.
  U+200B and the other zero-width characters aren't white space, apart from the byte-order mark.
- A V8 script whose length isn't the source's is refused. An edit that keeps the length can't be
  noticed. Nor can any edit that the ranges still fit, in a plain list or in one of a process's
  later reports, which give no length.
- Each time that V8 lists the script is one run. A V8 or LCOV file with no run of the source is left
  out, and the status bar counts it at the start, together with the lists that have no range. It
  also says if a run's path isn't the source's own.
- It's an error if no file has a run, or if two paths of scripts or records match the source's
  equally well.
- An LCOV record is picked by its path alone, so one in which nothing counts can still keep a worse
  match out. A path that can't be looked up, as in a folder that's closed to the user, leads nowhere
  from there. One that leads to a folder is left out, but a folder is never a better fit.
- An LCOV file's own folder is the one that it's really in, once links are followed. A source that's
  opened by a link has both the link's file name and its own. `.` and `..` aren't names in an
  ending.
- An LCOV record is cut short if the file ends, or another `SF:` comes, before its `end_of_record`.
  All that follows a `DA:` line's second field is ignored, and even a space after `end_of_record` is
  more text.
- Outside any record, lines other than `DA:` and `BRDA:` are ignored. But for rule 16, an
  `end_of_record` there refuses the file if it follows a line with `SF:` in its middle.
- A branch for an exception doesn't count, but its line has to be readable and to fit the source.
  BLOCK and BRANCH are compared as text.
- A bad file ends the program with 1, a bad command line with 2, and Ctrl-C with 130.
- A count is from 0 to 2^64 - 1 in each run. The gutter rounds one of 10,000 or more down, as `12k`.
- In totals, a line that partly ran counts as missed, as does one that ran and has a missed branch.
  A measured line is one with code that has a count. Comments count as code there, and in the marks.
- The status bar gives a line's branches only if some of the line ran and a branch was missed.
- A block is fully tested if some of it ran and none was missed. Its fold says how many of its lines
  no range covers.
- The farthest zoom folds a block that has several missed lines and no line that fully ran.
- Zooming forgets the folds that were opened or closed by hand.
- Tabs stop at every eighth column. Blank lines don't open or end a block, and nor do lines that
  begin with `//` or `#` at the margin, except for a `#` line that ends in `{`.
- A comment line is in the block that its indentation puts it in, or in the next code's if that's
  deeper. It's shown or folded like any other line there.
- A statement that's shown keeps its other branches' opening lines (`else`, `catch` and the like),
  its wrapped condition and its closing bracket. But `--lines` folds those that aren't chosen, unless
  rule 5, 9 or 11 needs them, since those rules win over it.
- Blank lines, comments and preprocessor lines in the middle of a wrapped condition are shown with
  it. Its later lines count toward the block that they're indented in, when a zoom decides whether
  that's tested or missed, and Enter folds them with that block.
- A branch is pinned with the first line of its statement, and not with the branches between.
- A block among a function's wrapped parameters, such as a callback, is pinned like any other. But a
  line with no word in it, such as `{`, isn't pinned if it continues a statement.
- Pins take at most a third of the window. Beyond that, the middle ones give way to `+N more`.
- `n` and `N` take missed lines as one stop if only blank or unmeasured lines are between them,
  folded or not. A fold that hides missed lines is also one stop with a missed row right beside it,
  whatever else it hides. But a line with missed code near or beyond the window's edge is a stop by
  itself, which they step along. They don't wrap around.
- A line that's cut off ends in `‹` or `›`, which is red if there's missed code under or beyond it.
- A terminal of under 60 columns has no overview. A title that doesn't fit shortens the file's name,
  down to 12 columns, and then loses its end, which is where it names the chosen lines.
- The path in "Using the runs of" gives up all of itself, if need be, before that message loses its
  end. Digits in a name or a path are a number too, as is `1,234` or `18.20`.
- The help is drawn over the rest of the screen, and on a low terminal that includes the bars.
- The numbers in `--lines` are digits alone, and may begin with zeros. However large one is, it's
  just a line that the source lacks. An empty source has one line.
- With `--lines`, the window opens with the first chosen line at its top, or as near as keeps it full.
- With `--lines`, a fold's label, the pins and the overview still go by every line, chosen or not.
  `n` and `N` go by just the chosen lines in a fold.
