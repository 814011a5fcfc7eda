# missed

`missed` is a terminal viewer that shows what the tests never reached in a source file. Use it
before a review, when the file is too long to read through. It tints the code by whether it ran, and
zooming out folds the tested code away, which leaves each miss inside the conditions that guard it.
It works on any language that indents its blocks.

## Try it
Build it, and open the example with the coverage of two test runs:

    stet build
    tmp/main example/cart.js example/nz.json example/au.json

Press `-` twice to zoom out. A terminal of 80 columns and 24 rows then shows this:

     example/cart.js  17 of 45 measured lines missed · 2 runs
       ⋮     │ ⋯ 2 lines, none missed                                   ┃⣛⡛⠛⠛⠒⠒⠂
       3     │                                                          ┃⡹⠿⠿⠆
       4    2│ class Cart {                                             ┃⢲⣶⣶⣆⣀⣀    ▊
       ⋮     │   ⋯ 4 lines, none missed                                 ┃⠜⠒⠒⠒⠒⠒⠒⠒  ▍
       9     │                                                          ┃⢹⣿⣶⣒⣒⠂    █
      10    4│   add(name, quantity = 1) {                              ┃⡸⠓⠒⠒      █
    ~ 11    4│     if (!(name in prices)) {                             ┃⢲⣶⣄⣀⣀⣀
    ✗ 12    0│       throw new Error(`We don't sell ${name}`)           ┃⡸⠭⠉⠉⠉
    ✗ 13    0│     }                                                    ┃⢲⣶⣤⣤⣀⣀    ▍
       ⋮     │     ⋯ 1 line, none missed                                ┊⠘⣿⡿⠿⠟     ▊
      15    4│   }                                                      ┊⢸⣒⠂       ▌
      16     │                                                          ┊⢥⣄⣀⣀⣀⡀
    ✗ 17    0│   remove(name) {                                         ┊⣃⣀⣀⡀
    ✗ 18    0│     const quantity = this.items.get(name)                ┊
    ✗ 19    0│     if (quantity > 1) {                                  ┊
    ✗ 20    0│       this.items.set(name, quantity - 1)                 ┊
    ✗ 21    0│     } else {                                             ┊
    ✗ 22    0│       this.items.delete(name)                            ┊
    ✗ 23    0│     }                                                    ┊
    ✗ 24    0│   }                                                      ┊
       ⋮     │   ⋯ 8 lines, none missed                                 ┊
      33     │                                                          ┊
     Lines 1–2: 2 lines, none missed  missed code only (-/+) · n next miss · ? help

Code that ran is green, missed code is on red, and text that no run measures is plain. `✗` marks a
missed line, and `~` marks one that partly ran, or that ran and has a missed branch. Both count as
missed. Beside the mark are the line's number and its highest count, and the status bar has the
exact counts along the cursor's line. Each `⋯` is a fold, which says what it hides.

As you scroll, the lines that open the blocks around you stay pinned at the top. On the right is an
overview of the whole file. There `┃` is the window, and the red gauge is the share of lines that
were missed.

| Keys | What they do |
|-|-|
| `n`, `N` or `p` | go to the next or previous missed code |
| `-`, `+` | zoom: every line, tested blocks folded, missed code only, missed blocks folded too |
| Enter | fold the block at the cursor, or open a fold |
| `j` `k` `h` `l` or the arrows | move, and scroll sideways |
| Space, `b`, `g`, `G` or Page Down, Page Up, Home, End | move by a page, or to an end |
| `?`, `q` | help, quit |

## Use it on your own code
Run your tests with coverage turned on. Then give the viewer one source file, and any number of
coverage files, whose runs it adds up. Node writes coverage into the folder that `NODE_V8_COVERAGE`
names, so this works as it stands:

    NODE_V8_COVERAGE=tmp/coverage node -e "new (require('./example/cart.js').Cart)('NZ').total()"
    tmp/main example/cart.js tmp/coverage/*.json

In your own project, put your tests' command, such as `node --test`, in place of `node -e …`. Empty
that folder after you edit the source, since the old runs no longer fit it.

For other languages, have your coverage tool write LCOV. The usual commands are `coverage lcov` for
Python, `lcov --capture` for C and `cargo llvm-cov --lcov` for Rust. Give that file in the same way.
You can also write a plain list of ranges yourself, as "Coverage files" shows.

The viewer finds the source's runs by their paths. If it can't tell which are yours, add
`--script src/cart.js` to take every run whose path ends that way.

To review just part of a file, choose its lines. The title then counts only those, `n` and `N` stay
among them, and zooming out folds the rest:

    tmp/main example/cart.js example/nz.json example/au.json --lines 34-45

## What you can rely on
These are proved for every input:
- **The counts are exact.** Within one run, a character takes the count of the innermost range that
  contains it, and separate runs add up exactly.
- **Text that no run measures is never counted as missed.**
- **A fold never hides missed code without saying so.** Its label begins with the exact number of
  missed lines in it.
- **Zooming out keeps missed code in its context.** A missed line is shown with the lines that open
  the blocks around it, and with the whole of their conditions. Only the farthest zoom, `--lines` or
  your own Enter can fold a missed line, and only Enter can take its context away.

The compiler also checks that a path in an LCOV record is only ever looked up, with `stat`. It's
never used to open a file or to list a folder.

The rest is only tested. That includes reading the files' text, picking the source's runs out of
them, the keys, and drawing the screen. The program isn't proved never to crash. It also knows no
language, and finds blocks and conditions by indentation and a few common words. So in some layouts,
missed code is shown without a condition that guards it.

That's all that you need to start. The rest of this page has the exact rules and their limits, and
ends with the full lists of what's proved and what's tested.

## Moving about, and `--lines`
Missed lines with only blank or unmeasured lines between them are one stop for `n` and `N`. Missed
code near or beyond the window's edge has its own stops.

A title or a status that doesn't fit ends in `…`, and never in part of a number. A file's name or
path loses its start to a `…` first.

`--lines FIRST-LAST` chooses those lines, numbered from 1, both ends included. `--lines N` chooses
one.
- The viewer opens with every line shown, and the cursor on the first chosen line. No line's count,
  mark or tint changes.
- Every other zoom folds the lines that aren't chosen, and shows or folds the chosen ones as it
  would anyway. Enter opens any fold.
- Some lines outside the choice stay. Missed code that's shown keeps its headings and the whole of
  its conditions, and a case's body keeps the cases that share it. Blank lines may stay too.
- `n` and `N` go only to missed code in the chosen lines, or to a fold that hides some. A passage
  that begins before them has its stop at its first missed line among them.
- The title counts only the chosen lines: `1 of 4 measured lines missed · 1 run · lines 7–12`. A
  fold's label, the pins and the overview go by every line, chosen or not.

A value of any other form, a 0, or a FIRST above LAST ends the program with 2. A line that the
source lacks ends it with 1, and the message says how many lines there are.

## Coverage files
The source has to be in UTF-8. A bad file ends the program with 1, a bad command line
with 2, and Ctrl-C with 130.

### Plain lists
A plain list is one run. Each line is `START END COUNT`, and `#` begins a comment. Offsets count
Unicode characters from 0, line breaks included, and END is just past the range. A list with no
range in it is no run.

    printf '0 30 1\n3 9 0  # missed\n' > tmp/run.txt
    tmp/main example/cart.js tmp/run.txt

### V8's JSON
This is what Node writes. Each time that it lists the source's script is one run.
- After billions of turns of a loop, V8 may write a negative count. That refuses the file if its
  script is picked, but the numbers in any other script never do.
- A script that isn't as long as the source is refused. That includes a .ts file that Node ran.
- A class's static initializers can show as missed, though they ran, if it has no instances.

### LCOV
A file is LCOV if its first line, apart from blank lines and `#` comments, begins with `TN:` or
`SF:`. A record goes from `SF:PATH` to `end_of_record`, and only its `DA:` and `BRDA:` lines count.
Each picked record is one run, unless nothing in it counts.
- `DA:LINE,COUNT` gives a count to a whole line, numbered from 1, and two for one line add up. A
  line that the record doesn't name isn't measured by that run.
- `BRDA:LINE,BLOCK,BRANCH,TAKEN` names a branch by its first three fields. A TAKEN of `-` is 0, and
  a BLOCK that begins with `e` is for an exception, and doesn't count. A line with branches but no
  `DA:` gets the sum of their TAKENs.
- A branch is missed if no run took it. A line that ran and has one counts as missed, unless it's
  blank. It stays green, and the status bar says why: `Line 2: ran 3×, branches missed: 1 of 2`.
- A picked record is refused if one of those lines can't be read, has a LINE that the source lacks,
  or takes a line's count above 2^64 - 1. Any record without its `end_of_record` is refused.
- Whole files may be joined, as with `cat`, and then count as they would apart in that folder. A
  byte-order mark at the start of any line is ignored. But a file that lacked its last line break
  can hide the next one's record. So whichever source you open, a file is refused if it has text
  after an `end_of_record`, or a `DA:` or `BRDA:` line outside any record.

LCOV has these limits:
- An edit to the source goes unnoticed if the lines still fit. Checksums aren't compared.
- A whole line's count covers what another run missed in part of it. So adding LCOV to V8's JSON can
  hide a miss that the JSON alone would show.
- Only LCOV can say that a branch was taken, so no list or V8 file makes up for a missed one. Nor
  does a run from a tool or a build that names the same branch differently.
- The viewer can't show where in its line a missed branch is.
- A file that's cut short between two records looks whole.

### Which runs are the source's
A plain list always is. Of V8's scripts and LCOV's records, in one choice among both, the viewer
picks those with the source's file name whose path ends most like its own. If that isn't the
source's own path, the status bar names it at the start, and it also counts the files of any kind
that were left out for having no run. It's an error if two paths match equally well, or if no file
has a run.

To choose for yourself, or to add up runs from several machines, `--script PATH` takes every script
and record whose path ends in PATH, and looks none of them up.

Without `--script`, a record's path is looked up first. If it leads to the source, it's the source's
own path, and if it leads to another file, the record is left out. Two rules apply to a record that
has the source's file name. Any other is looked up just from the current folder.
1. A relative path is looked up from the LCOV file's own folder, then from each folder above that,
   and last from the current folder. The first place that has it decides.
2. A path that leads nowhere is left out if it fits another file better. That's when one of its
   endings, with more names than it shares with the source's real path, leads to another file from
   a folder that's above the source, at any height. So `/ci/packages/api/src/index.js` isn't taken
   for packages/web/src/index.js, as long as packages/api/src/index.js is there.

Picking has these limits:
- Only the best match counts. A file that has both `SF:one.c` and `SF:/ci/one.c` loses the second
  with no notice, unless `--script` takes both.
- Only `/` separates the names in a path.
- The first rule goes by where the LCOV file is now. If it was moved out of its package, or comes
  through a pipe, its paths may lead to another package's files. Your source's record is then left
  out, and needs `--script`, or another's record counts as your source's.
- The second rule needs the other file to be there, under the names that the path ends in. If it was
  deleted or renamed, or the path has too few names to tell the two apart, the record still counts,
  and the only sign is "Using the runs of", which goes at the first key. An unrelated file that fits
  better can also keep your source's own record out, which then needs `--script`.
- Neither rule applies to V8's scripts.

## How blocks are found
The viewer knows no language, and doesn't go by a file's extension. A line opens a block if the
lines after it are indented further. So a line at the margin, such as a label or part of a long
string, ends the blocks around it, and missed code after `out:` or `public:` is shown without the
name of its function or class. Blank lines, comment lines and the lines of a wrapped condition don't
end a block. What this section says of every zoom is without `--lines`, which can fold the part of a
statement that isn't chosen.
- Only preprocessor lines at the margin leave a block open. An indented `#ifdef` is code, so it can
  end a block, or part an `else` from its `if`.
- With an `if` in each arm of an `#ifdef`, the body is shown under the last, even if that one wasn't
  compiled.
- A `do` loop can lose a `while (a);` that's on the line below its `}`. A shell's `then` or `do` on
  its own line is shown without its `if` or `for`, and Ruby's `when` without its `case`. A Rust arm
  that's wrapped at `|` keeps only its last pattern.

**White space** is Unicode's, and the byte-order mark. It never makes a line missed or measured, and
a line with nothing else on it is blank. A mark at the source's start changes no comment, condition
or block. Offsets still count all of these characters.
- Only spaces and tabs indent. On a line that isn't blank, the rules below read a no-break space or
  the like as they would any other character.

**A comment line** never heads code, or separates the parts of a statement, such as an `if` and its
`else`. It's one that begins, after its indentation, with `//` or with `#` and a space, or is `#`
alone, or belongs to a `/* … */` comment that has its lines to itself.
- Other comments are taken for code, such as `-- this`, an indented `#this`, a docstring, or a
  `/* … */` that shares a line with anything else.
- Code or a string's text that begins a line in one of those ways is taken for a comment.

**A comment at the end of a line** is left out when the rules below read that line. It follows a
space, `{` or `;`, outside quotes, and begins with `/*`, with `#` and a space, or with `//`.
- Python divides with `//`, so that only counts if the code before it ends in `{`, `(`, `:`, `;`,
  `,`, `&` or `|`. Any other comment is read as code, as in `if (a) // why`. So `if (a) // sad :(`
  leaves a bracket open, which can hide the next block's opening line.

**The condition** of an `if`, `elif`, `else if`, `while` or `for` runs on to the next line while a
round bracket in it is open, or its line ends in `\`, or `&&`, `||`, `and` or `or` ends its line or
begins the next, set off by a space. Brackets inside quotes don't count. At the latest, it ends at a
line that ends in `{` or `:`. Every zoom shows or folds its lines together, and the first is pinned.
- The keyword has to begin its line, or follow just `}`, `else`, `async` or a label. So `x = if`
  doesn't count, and nor do other words, such as `switch`, `elsif` or `until`. A zoom may fold the
  later lines of a wrapped `switch` or `case a,`.
- A condition is cut short if it's wrapped in any other way, as after `+` or `>`, or in `[…]` or
  `{…}`, or if one of its lines ends in `{` or `:`, as a callback's may.
- Quotes are `'`, `"` and backticks, and have to be closed on the same line.
- All of a line's code is read, even a body that follows the condition there. So a condition runs on
  too far after a stray `(` in a regular expression, through the rest of a C macro whose lines end
  in `\`, and after a comment that's read as code, if that has a stray `(` or ends in `or`.

**A line that starts a body** is `{` alone, or one such as `) {`, `):` or `) -> int:`. It belongs to
the statement above it at the same indentation if the last line of code before it doesn't end in
`,`, `;`, `{` or `}`. Blank lines, comment lines and preprocessor lines at the margin are passed
over. Every zoom shows that heading's lines of code with the body, and the first is pinned.
- After any other last line, it belongs there only if the statement's first line doesn't end in `,`,
  `;` or `}`. So a block stands alone after `x();` or a call that's wrapped after a comma, and so
  does an item in a list. But a function that's wrapped after a comma loses its name if its last
  line ends in `,`, `;` or `}`, as with a trailing comma or an initializer such as `: size{0}`.
- A wrapped condition goes by its last line alone, and takes no further body after a `{` or a `:`.
- The statement is taken to begin at the nearest line that's indented just as the body's start is.
  So its later lines have to be indented further than its first, and a function loses its name to a
  `where` that's no deeper, as in Rust.
- A block is taken for the body of a statement before it that needs no semicolon.
- No other line starts a body. After `){`, or a `)` with the `{` below it, the first line is shown
  and pinned, but wrapped parameters may be folded.
- A line such as `) -> int:`, which has a word in it, is pinned as well as the first.

**Enter** folds or opens the block that a line opens, or else folds the one that it's in. On a
statement's first line, it does what it does on the line that starts that statement's body, which
may be the `):` that ends its condition, or a `{` below its `)`. A branch such as `else` goes by its
own body.
- An empty body is no block, so Enter on its heading folds the block around it.
- Where the rule above gives the first line no body, as with `){` or Rust's `where`, Enter goes by
  that line's indentation alone.

**A `case` or `default`** is under its `switch`, even if it's no deeper. So is any other code beside
it, from the first case up to a `}` that closes no `{` at that indentation.
- Such a switch is lost if other code stands beside it before its first case, and ends early at a
  `}` whose `{` is on a line that's indented further.

**Cases share a body** when a `case` or `default` line's code ends in `:`, and the next line of code
is a `case` or `default` line at the same indentation. Blank lines, comment lines and preprocessor
lines at the margin are passed over, and may be shown or folded. Every zoom shows or folds those
cases together. The first and the last are pinned above the body, and none between.
- In a language in which an empty case does nothing, such as Go, it's still taken to share the next
  one's body.
- A case that has code of its own and then falls through shares nothing. Nor does one that's
  followed by a `fallthrough`, a label or an indented `#if`, or whose `:` is on a later line.
- Code that's no deeper than its cases is under the switch, and may be shown without any of them,
  unless it's a `{` that starts their body.
- If the last case's own line begins an `if` or a `try`, a later branch of that is pinned instead.

## What's proved, in full
The limits in "What you can rely on" apply to all of this. A comment, condition, block or heading is
one that "How blocks are found" gives, which may be less than the language means by it.

**Counts**
- A plain list is accepted just when each of its lines is blank, a comment or a range that fits the
  source. A V8 script of the source's length is accepted just when all of its ranges fit, and one
  that gives another length is refused, unless a byte-order mark makes up the difference. A range
  fits if it isn't backward, past the end or inside a character, and none is ever cut down. Reading
  a script's numbers, and refusing one that's negative, too large or not whole, are only tested.
- An accepted list gives a run just when it has a range, which may be an empty one.
- Within one run, each character takes the count of the innermost range that contains it, by the
  offsets that the file gives. Of two equal ranges, that's the later one.
- Runs add up exactly, and a character has no count only if no run covers it.
- An LCOV record gives each line that it names the sum of its `DA:` counts, or of its TAKENs if it
  has none, and gives no other line a count. It's refused if a sum is too large, and is no run if no
  line counts. Finding where the record ends, reading its lines, and refusing one that the source
  lacks are only tested.
- A line has a missed branch just when some run names a branch there that no run took, in whatever
  order the runs come. Gathering each record's branches, and the numbers in `1 of 2`, are only
  tested.
- A line counts as missed exactly when something on it other than white space has a count of 0, or
  has a higher count and the line has a missed branch. So a line that no run measures is never a
  missed one, and nor is a blank line. Which characters are white space is only tested.

**Folds**
- Through any zooming and folding by hand, every line is either shown or in one fold, and each fold
  holds the exact numbers of lines in it that were missed, that ran and that weren't measured. A
  line that ran and has a missed branch is among the missed.
- A fold's label begins with `N missed`, with the exact number, just when it hides missed lines. The
  label's other numbers and words are only tested.

**Blocks and pins**
- Comments, wrapped conditions, blocks and headings are found by the rules above, as they're written
  out in src/comments.stet, src/conditions.stet and src/outline_spec.stet. Reading a single line's
  text, such as whether it begins with `if`, is only tested.
- A line's block holds the code after it for as long as all of that is indented further. A label, a
  string's text or an indented `#if` counts as code, and so can end the block early.
- Code's headings include the opening line of each block around it, or the first line of a wrapped
  condition. They never include a line in a block that has ended.
- The pins are the headings of the window's top row, from the outermost in. Each block around that
  row has its opening line pinned, or its condition's first, unless that continues a statement and
  has no word in it, like `{`. Pins that there's no room for are counted exactly.
- A comment line never heads code. Putting in comment lines changes no code's headings or pins,
  unless they open or close a `/* … */` around other lines.

**Zooming without `--lines`,** until something is folded or opened by hand
- No zoom but the farthest folds a missed line.
- A line is shown with all of its headings, and with every line of each condition around it. A
  wrapped condition is shown or folded whole.
- A function's body is shown with all of its wrapped parameters, and its first line is pinned unless
  that continues another statement. This holds if:
  - the body starts on a line such as `{` or `) {`, indented as the function's first line is,
  - the lines between are indented further, and
  - the line before that start doesn't end in `,`, `;`, `{` or `}`.

  Otherwise parameters may be folded, as they are when the last one's line ends in `int b) {`.
- Cases that share a body are shown or folded together, and no line under the last of them is shown
  without them all. This leaves out a line that's also part of a wrapped condition.
- Every zoom but the closest folds each fully tested block, apart from blank lines and lines that
  continue its opening statement. The farthest does the same for each block that has several missed
  lines and none that fully ran.
- No code is shown but what the zoom asks for, its headings, and the rest of their statements.

**With `--lines`**
- Choosing lines changes no line's count, or whether it ran or was missed. Nor does any key.
- `n` and `N` never move the cursor to a row that has no missed line among those chosen.

**Zooming with `--lines`,** until something is folded or opened by hand
- The closest zoom is the same as without the option.
- At the other zooms, the option only folds more lines, and never a chosen one.
- A missed line that's shown still has all of its headings, and every line of its own condition and
  of each one around it.
- Zooming out folds all the code that isn't chosen, with two exceptions. A `case` line above the
  choice may stay. So may the statements around a missed line that's shown, if that line is chosen
  or is such a `case`.

## What's only tested, in full
- Reading the files, decoding JSON, picking V8's script and finding its length, and that each run is
  added once, with its offsets read in the right unit. So is the notice of files that have no run.
- Telling LCOV from the other kinds, finding its records, looking up their paths and picking them.
  So are reading their `DA:` and `BRDA:` lines, and leaving out exceptions. Whole files are compared
  with a simple model, however their records are split among them. Generated cases also check that a
  source gets only its own package's counts, and that joining files loses no record.
- What a line's own text says: how far it's indented, where its code ends and a comment begins, and
  whether it begins a condition, leaves a bracket open, is joined to the next, ends a statement or a
  switch, ends in a colon, or is a branch, a case or a body's start.
- That the rule for cases puts each under the right switch and pins the first and last that share a
  body, and that a comment at the end of a line changes no heading.
- Which lines Enter folds or opens, and which blank lines a zoom shows.
- What ends up on the screen, including the tint, the marks, the folds, the pins and the overview.
  The title and the status bar are read at every width up to 130 columns.
- That a byte-order mark at the source's start changes no comment, condition or block.
- The keys, scrolling, and where stepping finds the next missed code.
- Reading the value of `--lines`, where the cursor starts, and the title's totals.
- With `--lines`, that `n` and `N` find every stop and scroll sideways only on a chosen line, that a
  body keeps the cases that share it, and which lines stay beyond the headings and conditions.
- That a million lines can be opened and moved through.

## Speed
These were measured by hand, and vary with the machine.
- A million lines with 400,000 ranges open in under a second, or in under two if the ranges are
  shared among 2,000 runs.
- A key then takes up to about 50 ms, or about 100 ms to zoom with `--lines`. It takes up to half a
  second on a minified line of several megabytes, or to step over a million missed lines in a row.
- A million measured lines in 100 MB of LCOV open in about a second, if the rest of the file is
  other sources' records of ordinary size.
- LCOV with millions of branches or of tiny records takes several seconds. 93 MB with 2.4 million
  one-line runs has taken from 4 to 10. Other sources' records are slowest if they have the source's
  file name, and their first name is in several of the folders to look in.
