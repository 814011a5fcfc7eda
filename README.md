# missed

A terminal viewer that shows what the tests never reached in a source file. It tints the text by
how often it ran, pins the opening lines of the blocks that you're in, and draws a miniature of the
whole file. Zooming out folds the tested code away.

    stet build
    tmp/main example/cart.js example/nz.json example/au.json

After zooming out twice, part of that looks like this:

       4    2║ class Cart {                                             ┊⣛⡛⠛⠛⠒⠒⠂
       ⋮     │   ⋯ 8 lines, none missed                                 ┊⠜⠒⠒⠒⠒⠒⠒⠒  ▍
      33     │                                                          ┊⢹⣿⣶⣒⣒⠂    █
      34    2│   shipping() {                                           ┃⡸⠓⠒⠒      █
      35    2│     if (this.country === 'NZ') {                         ┃⢲⣶⣄⣀⣀⣀
    ~ 36    1│       return this.subtotal() >= 5000 ? 0 : 600           ┃⡸⠭⠉⠉⠉
      37    1│     } else if (this.country === 'AU') {                  ┃⢲⣶⣤⣤⣀⣀    ▍
    ~ 38    1│       if (this.items.has('kettle')) {                    ┃⠘⣿⡿⠿⠟     ▊
    ✗ 39    0│         console.warn('Heavy parcel')                     ┃⢸⣒⠂       ▌

Code that ran is green, missed code is on red, and text that no range covers is plain. `✗` marks a
missed line, and `~` one that partly ran. The gutter has each line's number and highest count, and
the status bar has the exact counts along the cursor's line. In the overview, `┃` is the window, and
the red gauge is the share of lines that were missed.

| Keys | What they do |
|-|-|
| `n`, `N` or `p` | go to the next or previous missed code |
| `-`, `+` | zoom: every line, tested blocks folded, missed code only, missed blocks folded too |
| Enter | fold the block at the cursor, or open a fold |
| `j` `k` `h` `l` or the arrows | move, and scroll sideways |
| Space, `b`, `g`, `G` or Page Down, Page Up, Home, End | move by a page, or to an end |
| `?`, `q` | help, quit |

## Coverage files
Give the source, in UTF-8, and then any number of files of either kind. Their runs are added up.

**A plain list** is one run. Each line is `START END COUNT`, and `#` begins a comment. Offsets count
Unicode characters from 0, line breaks included, and END is just past the range.

    printf '0 30 1\n3 9 0  # missed\n' > tmp/run.txt
    tmp/main example/cart.js tmp/run.txt

**V8's JSON** is what Node writes into the folder that `NODE_V8_COVERAGE` names. The viewer picks
the script whose path ends most like the source's. To choose for yourself, or to add up runs from
several machines, `--script src/cart.js` takes every script whose path ends that way.

## How blocks are found
The viewer knows no language. A line opens a block if the lines after it are indented further. So a
line at the margin, such as a label or part of a long string, ends the blocks around it. Blank
lines, comment lines, preprocessor lines and the lines of a wrapped condition don't.

**A comment line** never heads code, or separates the parts of a statement, such as an `if` and its
`else`. It's one that begins, after its indentation, with `//` or with `#` and a space, or is `#`
alone, or belongs to a `/* … */` comment that has its lines to itself.
- Other comments are taken for code, such as `-- this`, an indented `#this`, a docstring, or a
  `/* … */` that shares a line with anything else.
- Code or a string's text that begins a line in one of those ways is taken for a comment.

**The condition** of an `if`, `elif`, `else if`, `while` or `for` runs on to the next line while a
round bracket in it is open, or its line ends in `\`, or `&&`, `||`, `and` or `or` ends its line or
begins the next, set off by a space. Brackets inside quotes don't count. At the latest, it ends at a
line that ends in `{` or `:`. Every zoom shows or folds its lines together, and the first is pinned.
- The keyword has to begin its line, or follow just `}`, `else`, `async` or a label. So `x = if`
  doesn't count, and nor do other words, such as `switch`, `elsif` or `until`.
- A condition is cut short if it's wrapped in any other way, as after a `+` or in `[…]` or `{…}`, or
  if one of its lines ends in `{` or `:`, as a callback's may.
- Quotes are `'`, `"` and backticks, and have to be closed on the same line.
- The whole of a line is read, even a comment or a body that follows the condition there. So a
  condition runs on too far after a stray `(` in such a comment or in a regular expression, after a
  comment that ends in `or`, and through the rest of a C macro whose lines end in `\`.

**A line that starts a body** is `{` alone, or one such as `) {`, `):` or `) -> int:`. It belongs to
the statement above it at the same indentation if the last line of code before it doesn't end in
`,`, `;`, `{` or `}`. Blank lines, comment lines and preprocessor lines at the margin are passed
over. Every zoom shows that heading's lines of code with the body, and the first is pinned.
- After any other last line, it belongs there only if the statement's first line doesn't end in `,`,
  `;` or `}`. So a block stands alone after `x();` or a call that's wrapped after a comma, and so
  does an item in a list. But a function that's wrapped after a comma loses its name if its last
  line ends in `,`, `;` or `}`, as with a trailing comma or an initializer such as `: size{0}`.
- A wrapped condition goes by its last line alone, and takes no further body after a `{` or a `:`.
- The statement is taken to begin at the nearest line that's indented just as the body's start is.
  So its later lines have to be indented further than its first.
- The whole of the last line is read, even a comment at its end. So a block is taken for the body of
  a statement that's followed by such a comment, or that needs no semicolon.
- No other line starts a body. After `){`, or a `)` with the `{` below it, the first line is shown
  and pinned, but wrapped parameters may be folded. A wrapped `switch` whose last line ends in `{`
  is lost if its cases are no deeper than it is.
- A line such as `) -> int:`, which has a word in it, is pinned as well as the first.

## What's proved
- Within one run, each position takes the count of the innermost range that contains it.
- Runs add up exactly, and a position has no count only if no run covers it.
- A line is marked as missed exactly when something on it other than white space has a count of 0.
  So text that no range covers never makes a missed line.
- Every line is either shown or in one fold, and each fold holds the exact number of missed lines
  that it hides.
- No zoom but the farthest folds a missed line, and no zoom shows a line without the headings that
  were found for it.

## What's only tested
- Reading the files, picking V8's script, converting offsets, refusing ranges that don't fit, and
  which of two equal ranges counts.
- Finding blocks, headings, comments and the ends of conditions, that the lines of a condition or of
  a function's heading are shown together, that tested blocks do get folded, and folding by hand.
- All that's drawn, including the tint, a fold's label, the pins and the overview, and the keys.
- Size. A million lines with 400,000 ranges open in under a second, and a key then takes from 2 to
  50 ms. On a minified line of several megabytes, a key takes up to half a second.
