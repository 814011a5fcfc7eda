# Notes

## Open questions
1. Should Enter on a function whose body is empty do nothing? Today it does as on the `{`, which
   folds the block around the function, so rule 10 has that exception.

## Rules that must always hold
1. Within one run, a character takes the count of the innermost range that contains it.
2. Separate runs add up exactly.
3. Text that no range covers is never counted as missed.
4. A fold never hides missed code without saying so.
5. Missed code that's shown after zooming out is inside the whole of its surrounding conditions,
   within the limits in README.md.
6. The pinned lines are the ones that open the blocks around the text below them.
7. Ranges that don't fit the source file are refused, and never cut down to fit.
8. Putting a comment line between the parts of a statement never changes which lines of code are
   its headings. A comment is never the heading of a line of code.
9. Wrapping a function's parameters after a comma, between any two of them, never stops its first
   line from being shown and pinned above its missed code, within the limits in README.md.
10. Enter on a function's first line folds its body, if there's a line in it, and leaves its heading
    shown, whether the `{` ends that line or stands alone below it. Enter again brings it back.
11. A case's body is never shown after zooming out without every case that shares it, within the
    limits in README.md.

## Other rules
- Of two ranges that overlap partly, the one that starts later counts. Of two that are the same, the
  one that's listed later counts, which V8 relies on for a function that fills its whole file. V8
  also gives a class's static and instance initializers the same range, so static code in a class
  with no instances can show as missed.
- Missed white space has its count like any character, but it doesn't make its line a missed one.
- A V8 script whose length isn't the source's is refused. An edit that keeps the length can't be
  noticed. Nor can any edit that the ranges still fit, in a plain list or in one of a process's
  later reports, which give no length.
- Each time that V8 lists the script is one run. A V8 file without the script is left out, and the
  status bar counts it at the start, together with the lists that have no range. It also says if the
  script's path isn't the source's own.
- It's an error if no file has a run, or if two scripts' paths match the source's equally well.
- A bad file ends the program with 1, a bad command line with 2, and Ctrl-C with 130.
- A count is from 0 to 2^64 - 1 in each run. The gutter rounds one of 10,000 or more down, as `12k`.
- In totals, a line that partly ran counts as missed. A measured line is one with code in a range.
  Comments count as code there, and in the marks.
- A block is fully tested if some of it ran and none was missed. Its fold says how many of its lines
  no range covers.
- The farthest zoom folds a block that has several missed lines and no line that fully ran.
- Zooming forgets the folds that were opened or closed by hand.
- Tabs stop at every eighth column. Blank lines don't open or end a block, and nor do lines that
  begin with `//` or `#` at the margin, except for a `#` line that ends in `{`.
- A comment line is in the block that its indentation puts it in, or in the next code's if that's
  deeper. It's shown or folded like any other line there.
- A statement that's shown keeps its other branches' opening lines (`else`, `catch` and the like),
  its wrapped condition and its closing bracket.
- Blank lines, comments and preprocessor lines in the middle of a wrapped condition are shown with
  it. Its later lines count toward the block that they're indented in, when a zoom decides whether
  that's tested or missed, and Enter folds them with that block.
- A branch is pinned with the first line of its statement, and not with the branches between.
- A block among a function's wrapped parameters, such as a callback, is pinned like any other. But a
  line with no word in it, such as `{`, isn't pinned if it continues a statement.
- Pins take at most a third of the window. Beyond that, the middle ones give way to `+N more`.
- `n` and `N` take missed lines that are side by side as one stop. But a line with missed code near
  or beyond the window's edge is a stop by itself, which they step along. They don't wrap around.
- A line that's cut off ends in `‹` or `›`, which is red if there's missed code under or beyond it.
- A terminal of under 60 columns has no overview.
