# Notes

## Open questions
- **Which format are the lists in?** SPEC.md names none. The program reads the JSON that V8 writes,
  whose ranges nest just as SPEC.md describes, and a plain list that any script can write.
- **Which range is innermost when neither is inside the other?** Of two that overlap partly, the one
  that starts later counts. Of two that are the same, the one that's listed later counts, which V8
  relies on for a function that fills its whole file.
- **Is missed white space missed code?** No. It has its count like any character, but it doesn't
  make its line a missed one, since ranges often begin or end in the space beside code that ran.

## Rules that must always hold
1. Within one run, a character takes the count of the innermost range that contains it.
2. Separate runs add up exactly.
3. Text that no range covers is never counted as missed.
4. A fold never hides missed code without saying so.
5. Missed code that's shown after zooming out is still inside its surrounding conditions.
6. The pinned lines are the ones that open the blocks around the text below them.
7. Ranges that don't fit the source file are refused, and never drawn on the wrong text.
