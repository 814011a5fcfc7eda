// Reads the source file and its runs.
import cli
import io
import system
import ./app { App }
import ./bad_input { BadInput }
import ./branches { Branches, Outcome }
import ./counts { Counts }
import ./lcov
import ./listing { Line, Listing }
import ./lookup
import ./notice { Caveats, Notice }
import ./offsets { Offsets }
import ./options { Options }
import ./picking { Candidate, Target }
import ./range_list
import ./span { Span }
import ./v8

pub fn open(options: Options) -> App {
  text = io.read_text(options.source.path())
  runs = read_runs(text, options.coverage, Target.new(options.source, options.script))
  measured = Listing.new(text, Counts.total(runs.counts), Branches.new(runs.outcomes))
  if options.lines is some(span) { check_choice(span, measured, options.source) }

  unused_files = options.coverage.size - runs.files.size
  notice = Notice.on_opening(Caveats { unused_files, guessed_path: runs.guessed_path })
  App.new(options.source.text(), runs.counts.size, measured, notice, options.lines)
}

fn check_choice(span: Span, measured: Listing, source: cli.File) {
  if span.end <= measured.lines.size { return }
  size = system.unquoted_line(measured.lines.size.with_noun("line", "lines"))
  fail BadInput { message: "--lines goes past the end of {source}, which has {size}" }
}

// The source's runs, and the positions of the coverage files that they're from.
data Runs {
  counts: List<Counts> = [],
  outcomes: List<Outcome> = [],
  files: Set<Size> = Set(),
  // The path of the scripts and records, if it isn't the source's own.
  guessed_path: Text? = none,
}

fn Runs.add(edit self, file: Size, take counts: Counts, take outcomes: List<Outcome> = []) {
  @counts.push(counts)
  @outcomes.append(outcomes)
  @files.add(file)
}

// A list is always the source's. Scripts and records can't be picked until every file is read.
fn read_runs(text: Str, coverage: [cli.File], target: Target) -> Runs {
  // A path from a record only ever gets a stat. `read_file` and `Places.new` do more, but the only
  // paths that they're given are from the command line.
  claim never uses files except [io.stat, read_file, lookup.Places.new]

  characters = Offsets.new(text, :character)
  var runs = Runs {}, candidates = List<Candidate>()
  for index, file in coverage {
    match take read_file(file, characters) {
      :list(run) => if take run is some(counts) { runs.add(index, counts) }
      :scripts(scripts) => candidates.append(target.among_scripts(scripts, index))
      :records(records) => candidates.append(target.among_records(records, index, file))
    }
  }

  runs.add_picked(target.pick(candidates), text, coverage, target)
  if runs.counts.is_empty() {
    fail BadInput { message: "no coverage file has a run of {target}" }
  }

  runs
}

type Contents = list(Counts?) | scripts(List<v8.Script>) | records(List<lcov.Record>)

// Tells the three formats apart by how they begin.
fn read_file(file: cli.File, characters: Offsets) -> Contents {
  bytes = io.read(file.path())
  if lcov.is_lcov(bytes) {
    return :records(lcov.records(bytes) catch e { fail fault_in(file, "{e}") })
  }

  unmarked = bytes.strip_prefix("\u{feff}") else bytes[..]
  content = unmarked.utf8() else fail io.error(file.path(), :not_utf8)
  if content.trim_start().starts_with("\{") {
    :scripts(v8.read(content) catch e { fail fault_in(file, "{e}") })
  } else {
    :list(range_list.read(content, characters) catch e { fail fault_in(file, "{e}") })
  }
}

// Only now are a script's numbers and a record's lines checked, so no other source's can matter.
fn Runs.add_picked(
  edit self,
  picked: [Candidate],
  text: Str,
  coverage: [cli.File],
  target: Target,
) {
  // Each of these takes a pass over the source, so it isn't made until it's needed.
  var known_units: Offsets? = none, lines = List<Line>()
  for candidate in picked {
    file = coverage[candidate.file]
    match candidate.coverage {
      :script(script) => {
        units = known_units.take() else Offsets.new(text, :utf16)
        counts = script.counts(units) catch e {
          fail BadInput { message: "{file}: {script.url}: {e}" }
        }

        @add(candidate.file, counts)
        known_units = units
      }
      :record(record) => {
        if lines.is_empty() { lines = listing.lines_of(text, Counts.total([])) }
        run = (record.run(lines) catch e { fail fault_in(file, "{e}") }) else continue
        @add(candidate.file, take run.counts, take run.outcomes)
      }
    }

    if target.is_guess(candidate.path) { @guessed_path = candidate.path }
  }
}

fn fault_in(file: cli.File, reason: LogLine) -> BadInput {
  BadInput { message: "{file}: {reason}" }
}
