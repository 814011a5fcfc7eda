// The command line. The comments on `Options` are its help.
import cli
import ./span { Span }

// Shows what the tests missed in a source file. A COVERAGE file is LCOV, with its branches, or JSON
// from V8, or else one run with a line "START END COUNT" for each range of characters.
pub data Options {
  source: cli.File,
  coverage: Files,
  script: Text?,  // add up every V8 script and LCOV record whose path ends in PATH
  lines: Span?,   // narrow the view to these lines, numbered from 1, or to one line N
}

pub type Files = List<cli.File> where it.size > 0, "needs at least one file"

pub Options is cli.Cli {
  source as "SOURCE",
  coverage as "COVERAGE",
  script as "--script PATH",
  lines as "--lines FIRST-LAST"
}
