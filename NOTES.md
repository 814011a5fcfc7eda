# Notes

## Open questions
None.

## Rules that must always hold
1. Within one run, a character takes the count of the innermost range that contains it.
2. Separate runs add up exactly, and a branch is missed just when no run took it. It makes no
   difference how the runs are ordered or split among files. Whole LCOV files that are joined give
   the counts that they'd give apart in that folder, or are refused.
3. Text that no run measures is never counted as missed. Unicode's white space and the byte-order
   mark never make a line missed or measured, so a blank line is never missed.
4. Ranges and LCOV lines that don't fit the source file are refused, and never cut down to fit.
5. Without `--script`, a record that README.md's two rules give to another file never changes the
   source's counts.
6. A fold never hides missed code, or a line with a missed branch, without saying so.
7. After zooming out, missed code is shown with the whole of the conditions around it, and with its
   function's first line, wherever the parameters are wrapped after a comma. A case's body, missed
   or not, is shown with every case that shares it. This holds within the limits in README.md, and
   wins over `--lines`.
8. The pinned lines are the ones that open the blocks around the text below them. A function whose
   parameters are wrapped is pinned by its first line, within the same limits.
9. A comment line never heads code, and putting one between the parts of a statement changes none
   of its headings. A byte-order mark at the source's start changes no comment, condition or block.
10. Enter on a function's first line folds its body, if there's a line in it, and leaves its heading
    shown, whether the `{` ends that line or stands alone below it. Enter again brings it back.
11. `--lines` never changes a line's count, mark or tint, and with it, `n` and `N` never stop on a
    row that has no missed line among those chosen.
12. The title and the status bar never show part of a number, and never lose their end without a
    `…`.

## Other rules
### Counts
- Of two ranges that overlap partly, the one that starts later counts.
- A count is from 0 to 2^64 - 1 in each run. The gutter rounds one of 10,000 or more down, as `12k`.
- Missed white space has its count like any character. U+200B and the other zero-width characters
  aren't white space, apart from the byte-order mark.
- A measured line is one with code that has a count. Comments count as code there, and in the marks.
- An edit to the source can't be noticed if it keeps a V8 script's length. Nor can any edit that the
  ranges still fit, in a plain list or in one of a process's later reports, which give no length.

### LCOV
- A record is picked by its path alone, so one in which nothing counts can still keep a worse match
  out.
- A path that can't be looked up, as in a folder that's closed to the user, leads nowhere from
  there. One that leads to a folder is left out, but a folder is never a better fit.
- An LCOV file's own folder is the one that it's really in, once links are followed. A source that's
  opened by a link has both the link's file name and its own. `.` and `..` aren't names in an
  ending.
- A record is cut short if the file ends, or another `SF:` comes, before its `end_of_record`. Even a
  space after `end_of_record` is more text.
- Outside any record, lines other than `DA:` and `BRDA:` are ignored. But an `end_of_record` there
  refuses the file if it follows a line with `SF:` in its middle, since joining hid that record.
- All that follows a `DA:` line's second field is ignored. A branch's BLOCK and BRANCH are compared
  as text. The line of an exception's branch still has to be readable and to fit the source.

### Blocks and zooms
- Tabs stop at every eighth column.
- Blank lines neither open nor end a block, and nor do lines that begin with `//` or `#` at the
  margin, except for a `#` line that ends in `{`.
- A comment line is in the block that its indentation puts it in, or in the next code's if that's
  deeper.
- A block is fully tested if some of it ran and none was missed. Its fold says how many of its lines
  no range covers.
- Zooming forgets the folds that were opened or closed by hand.
- A statement that's shown keeps its other branches' opening lines (`else`, `catch` and the like)
  and its closing bracket. But `--lines` folds those that aren't chosen, unless rule 7 needs them.
- Blank lines, comments and preprocessor lines in the middle of a wrapped condition are shown with
  it. Its later lines count toward the block that they're indented in, when a zoom decides whether
  that's tested or missed, and Enter folds them with that block.

### The screen
- A branch is pinned with the first line of its statement, and not with the branches between.
- Pins take at most a third of the window. Beyond that, the middle ones give way to `+N more`.
- For `n` and `N`, it makes no difference whether the lines between two misses are folded. A fold
  that hides missed lines is one stop with a missed row right beside it, whatever else it hides.
  They don't wrap around.
- A line that's cut off ends in `‹` or `›`, which is red if there's missed code under or beyond it.
- The status bar gives a line's first 20 counts, and then `…` if there are more. It gives the line's
  branches only if some of it ran and a branch was missed.
- A terminal of under 60 columns has no overview. A title that doesn't fit shortens the file's name,
  down to 12 columns, and then loses its end, which is where it names the chosen lines.
- The path in "Using the runs of" gives up all of itself, if need be, before that message loses its
  end. Digits in a name or a path are a number too, as is `1,234` or `18.20`.
- The help is drawn over the rest of the screen, and on a low terminal that includes the bars.
- The numbers in `--lines` are digits alone, and may begin with zeros. However large one is, it's
  just a line that the source lacks. An empty source has one line.
- With `--lines`, the window opens with the first chosen line at its top, or as near as keeps it
  full.
