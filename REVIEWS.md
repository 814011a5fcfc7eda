# Reviews

## 2027-01-07, at f830da2
I read the code and its claims, and ran the built program on a terminal. I tried:
- Node 22's own V8 and LCOV output, with emoji, byte-order marks, CRLF, odd file names and later
  reports.
- Files that were joined, given twice, cut short, linked, piped or replaced while in use, and two
  packages side by side.
- 504 pieces of real source with random LCOV and `--lines`. At every zoom, the totals, the folds'
  counts and the stops of `n` and `N` agreed with a separate model.
- Bad values for `--lines`, control characters, and random keys on terminals as small as 1 by 1.
- Files of up to a million lines, with long chains of branches, cases and conditions, and a 5 MB
  line. Nothing panicked, and no key took much over half a second.

### Bugs
**1. Joined LCOV files can give the source another file's counts, with no warning.** The first file
here has no line break at its end, and is accepted by itself.

    printf 'a();\nb();\n' > one.c
    printf 'c();\nd();\n' > two.c
    printf 'SF:one.c\nDA:1,1\nDA:2,0\nend_of_record' > one.info
    printf 'SF:two.c\nDA:2,7\nend_of_record\n' > two.info
    cat one.info two.info > all.info
    tmp/main one.c all.info

- Right: refuse the file, since README.md says "Any record without its `end_of_record` is refused",
  or else show line 2 as missed, as `tmp/main one.c one.info two.info` does. No test ran `b();`.
- Seen: "0 of 2 measured lines missed · 1 run", and "Line 2: ran 7×", which is two.c's count. `n`
  finds nothing, and there's no notice.

**2. An indented preprocessor line ends a block, so missed code loses its condition.** This one is
minor. In the LCOV, line 4 has a count of 0 and the others have 1. Press `-` twice.

    int f(int a) {
        if (a) {
      #ifdef X
            b();
      #endif
        }
    }

- Right: `if (a) {` is shown, as it is when the `#` is at the margin. Rule 5 asks for it, and
  README.md says that preprocessor lines "don't end a block". NOTES.md says so only of those at the
  margin, and README.md takes an indented `#this` for code, so the owner may prefer to mend the words.
- Seen: lines 1, 3, 4 and 7 are shown, and `if (a) {` is folded. An indented `#ifdef` between a `}`
  and its `else` hides the `if` too.

### For the owner to decide
I saw each of these. They follow from the written rules, but could hurt a user. The first three can
hide a miss.
1. **Two packages' LCOV is added up.** Packages a and b each have a record `SF:src/index.js`. In a,
   `missed src/index.js lcov.info ../b/lcov.info` gives a's missed line b's count, with no notice.
   From the folder above it does the same, and says only "Using the runs of src/index.js."
2. **LCOV covers a miss in part of a line.** A line that a list marks `~` turns green when LCOV gives
   that line a count.
3. **Stale LCOV goes unnoticed.** With a line put in at the top of the source, every mark is one line
   off, and the missed line shows as not measured.
4. **A record can be left out with no notice.** In one file with both `SF:one.c` and `SF:/ci/one.c`,
   only the first counts, so a line that only the second ran shows as missed.
5. **Some of Node's own output is refused or wrong.**
   - An unedited .ts file that Node 22 ran is refused, since "the script that ran has length 213, but
     the source has 183".
   - After a loop of 2.2 billion turns, V8 writes a negative count. The whole file is then refused,
     even for a source whose own script is sound.
   - `static x = f(1)` shows as missed, though it ran, in a class with an instance field and no
     instances.
6. **Missed code can be shown without its condition.** README.md names the first two of these.
   - After a label or a long string's text at the margin, it loses its function and every `if`.
   - A condition that's wrapped after `>` loses its second line.
   - A `do` loop loses a `while (a);` that's on the line below its `}`, as in GNU's style.
   - A shell's `then` or `do` on its own line is shown without its `if` or `for`, and Ruby's `when`
     without its `case`. A Rust arm that's wrapped at `|` keeps only its last pattern.
7. **A title that's cut off can name the wrong lines.** At 80 columns, with a long file name, 12 runs
   and `--lines 10000-19999`, it ends in "lines 10000–199", with no sign of the cut.
8. **`--lines` leaves some other lines shown,** which is NOTES.md's open question. On the ticket's
   a.c, `--lines 9` shows 7, 8 and 9 after zooming out, though the ticket folds all but 9.

## 2027-01-07, a second look, at 61d2142
The code is as it was for the review above, whose findings stand. I ran the built program on a
terminal, and tried what that review didn't:
- 240 generated sources with tabs, wide characters and up to three plain lists, under random keys.
  The text, tint, marks and red edges agreed with a separate model, cell by cell. Paging down and
  paging up showed the same lines, and every missed one.
- 120 sources with long lines, at 20 to 130 columns. `n` and `N` each brought every miss into sight.
- Some hundreds of Python's and Node's own library files with random misses, comparing what a zoom
  keeps with the conditions that a parser finds. On Node's I also checked the pins, and Enter twice
  on 461 functions. What differed was within README.md's limits. For Python, I left out blocks that
  a less indented line ends early.
- Signals, Ctrl-Z and `fg`, a closed terminal, resizing, pasting, the help and `NO_COLOR`.
- Odd values for `--script`, swapped arguments, 285 MB of V8's JSON, and 3,000 runs of the largest
  count. Nothing panicked.

### Bugs
Both need a byte-order mark, so they should be rare.

**1. In joined LCOV files, a record after a byte-order mark is lost, with no warning.** Unlike the
first bug above, every file here ends in a line break.

    printf 'a();\nb();\n' > a.c
    printf 'SF:a.c\nDA:1,1\nend_of_record\n' > one.info
    printf '\357\273\277SF:a.c\nDA:1,1\nDA:2,0\nend_of_record\n' > two.info
    cat one.info two.info > all.info
    tmp/main a.c all.info

- Right: "1 of 2 measured lines missed · 2 runs", as `tmp/main a.c one.info two.info` gives, since
  separate runs add up exactly. Or else refuse the file. NOTES.md ignores lines outside any record,
  but these are a record when two.info is read alone.
- Seen: "0 of 1 measured lines missed · 1 run". Line 2 has no count or mark, `n` finds nothing, and
  there's no notice. It's right if two.info begins with `TN:`.

**2. After a byte-order mark, a wrapped condition on the first line loses its later lines.** This one
is minor. Press `-` twice.

    printf '\357\273\277if max(1,\n       2) > 5:\n    print(1)\n' > b.py
    printf 'SF:b.py\nDA:1,1\nDA:2,1\nDA:3,0\nend_of_record\n' > b.info
    tmp/main b.py b.info

- Right: all three lines are shown, as they are without the mark. Rule 5 asks for the whole
  condition, and README.md's only limit for such a mark is about a comment.
- Seen: line 2, `2) > 5:`, is folded.

### For the owner to decide
I saw each of these. They follow from the written rules, but could hurt a user.
1. **A file that no test loaded can look fully tested.** With LCOV from another machine whose only
   record is `SF:/…/packages/api/src/index.js`, packages/web/src/index.js takes its counts,
   and shows "0 of 2 measured lines missed". The only sign is "Using the runs of …", which goes at
   the first key. At 80 columns, a long path loses its end, which is what tells the files apart.
2. **Missed code can be shown under a condition that wasn't compiled.** With `-DFAST`, gcov gives
   the first `if` here a count of 1, the second none, and `puts` 0. After `-` twice, `puts` is shown
   under `if (a < 0) {`, and the real condition and all three `#` lines are folded.

       #ifdef FAST
           if (a > 1) {
       #else
           if (a < 0) {
       #endif
               puts("x");
           }

3. **The status bar is cut off with no sign,** as the title is. On one line of Node's output with
   several `?:` in a busy loop, it listed six counts at 80 columns, and never reached "missed".
4. **Only ASCII white space is blank.** A line with just a no-break space, U+3000 or a byte-order
   mark looks empty, but in a range of count 0 it's marked `✗` and counts as missed.
