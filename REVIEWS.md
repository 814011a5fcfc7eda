# Reviews

## 2027-01-07, at f830da2
I read the code and its claims, and ran the built program on a terminal. I tried:
- Node 22's own V8 and LCOV output, with emoji, byte-order marks, CRLF, odd file names and later
  reports.
- Files that were joined, given twice, cut short, linked, piped or replaced while in use, and two
  packages side by side.
- 504 pieces of real source with random LCOV and `--lines`. At every zoom, the totals, the folds'
  counts and the stops of `n` and `N` agreed with a separate model.
- Bad values for `--lines`, control characters, and random keys on terminals as small as 1 by 1.
- Files of up to a million lines, with long chains of branches, cases and conditions, and a 5 MB
  line. Nothing panicked, and no key took much over half a second.

### Bugs
**1. Joined LCOV files can give the source another file's counts, with no warning.** The first file
here has no line break at its end, and is accepted by itself.

    printf 'a();\nb();\n' > one.c
    printf 'c();\nd();\n' > two.c
    printf 'SF:one.c\nDA:1,1\nDA:2,0\nend_of_record' > one.info
    printf 'SF:two.c\nDA:2,7\nend_of_record\n' > two.info
    cat one.info two.info > all.info
    tmp/main one.c all.info

- Right: refuse the file, since README.md says "Any record without its `end_of_record` is refused",
  or else show line 2 as missed, as `tmp/main one.c one.info two.info` does. No test ran `b();`.
- Seen: "0 of 2 measured lines missed · 1 run", and "Line 2: ran 7×", which is two.c's count. `n`
  finds nothing, and there's no notice.

**2. An indented preprocessor line ends a block, so missed code loses its condition.** This one is
minor. In the LCOV, line 4 has a count of 0 and the others have 1. Press `-` twice.

    int f(int a) {
        if (a) {
      #ifdef X
            b();
      #endif
        }
    }

- Right: `if (a) {` is shown, as it is when the `#` is at the margin. Rule 5 asks for it, and
  README.md says that preprocessor lines "don't end a block". NOTES.md says so only of those at the
  margin, and README.md takes an indented `#this` for code, so the owner may prefer to mend the words.
- Seen: lines 1, 3, 4 and 7 are shown, and `if (a) {` is folded. An indented `#ifdef` between a `}`
  and its `else` hides the `if` too.

### For the owner to decide
I saw each of these. They follow from the written rules, but could hurt a user. The first three can
hide a miss.
1. **Two packages' LCOV is added up.** Packages a and b each have a record `SF:src/index.js`. In a,
   `missed src/index.js lcov.info ../b/lcov.info` gives a's missed line b's count, with no notice.
   From the folder above it does the same, and says only "Using the runs of src/index.js."
2. **LCOV covers a miss in part of a line.** A line that a list marks `~` turns green when LCOV gives
   that line a count.
3. **Stale LCOV goes unnoticed.** With a line put in at the top of the source, every mark is one line
   off, and the missed line shows as not measured.
4. **A record can be left out with no notice.** In one file with both `SF:one.c` and `SF:/ci/one.c`,
   only the first counts, so a line that only the second ran shows as missed.
5. **Some of Node's own output is refused or wrong.**
   - An unedited .ts file that Node 22 ran is refused, since "the script that ran has length 213, but
     the source has 183".
   - After a loop of 2.2 billion turns, V8 writes a negative count. The whole file is then refused,
     even for a source whose own script is sound.
   - `static x = f(1)` shows as missed, though it ran, in a class with an instance field and no
     instances.
6. **Missed code can be shown without its condition.** README.md names the first two of these.
   - After a label or a long string's text at the margin, it loses its function and every `if`.
   - A condition that's wrapped after `>` loses its second line.
   - A `do` loop loses a `while (a);` that's on the line below its `}`, as in GNU's style.
   - A shell's `then` or `do` on its own line is shown without its `if` or `for`, and Ruby's `when`
     without its `case`. A Rust arm that's wrapped at `|` keeps only its last pattern.
7. **A title that's cut off can name the wrong lines.** At 80 columns, with a long file name, 12 runs
   and `--lines 10000-19999`, it ends in "lines 10000–199", with no sign of the cut.
8. **`--lines` leaves some other lines shown,** which is NOTES.md's open question. On the ticket's
   a.c, `--lines 9` shows 7, 8 and 9 after zooming out, though the ticket folds all but 9.
