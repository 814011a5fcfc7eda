// Reads the source file and its runs.
import cli
import io
import system
import ./app { App }
import ./branches { Branches, Outcome }
import ./counts { Counts }
import ./lcov
import ./listing { Line, Listing }
import ./offsets { Offsets }
import ./range_list
import ./span { Span }
import ./v8

pub data BadInput { message: LogLine }

BadInput is Shown {
  fn text(self) -> LogLine { @message }
}

// A script or a record that may be the source's, and the position of the coverage file that it's
// from. It's picked by `path`.
data Candidate { file: Size, path: Text, coverage: Coverage }

type Coverage = script(v8.Script) | record(lcov.Record)

// `ending` picks scripts and records by the end of their paths, in place of the source's own path.
pub fn open(source: cli.File, coverage: [cli.File], ending: Text?, chosen_lines: Span?) -> App {
  text = io.read_text(source.path())
  path = ending else io.real_path(source.path())
  characters = Offsets.new(text, :character)
  var runs = List<Counts>(), candidates = List<Candidate>(), used_files = Set<Size>()
  for index, file in coverage {
    bytes = io.read(file.path())
    unmarked = bytes.strip_prefix("\u{feff}") else bytes[..]
    if lcov.is_lcov(unmarked) {
      records = lcov.records(unmarked) catch e { fail BadInput { message: "{file}: {e}" } }
      for record in take records {
        found = if ending is none {
          look_up(record.path, source, path) else continue
        } else {
          record.path
        }

        if v8.has_same_name(found, path) {
          candidates.push(Candidate { file: index, path: found, coverage: :record(record) })
        }
      }

      continue
    }

    content = unmarked.utf8() else fail io.error(file.path(), :not_utf8)
    {
      if content.trim_start().starts_with("\{") {
        for script in take v8.read(content, path) {
          candidates.push(Candidate { file: index, path: script.path(), coverage: :script(script) })
        }
      } else if range_list.read(content, characters) is some(run) {
        runs.push(run)
        used_files.add(index)
      }
    } catch e {
      fail BadInput { message: "{file}: {e}" }
    }
  }

  chosen = choose(candidates.map(each => each.path), path, is_ending: ending is not none)
  units = Offsets.new(text, :utf16)
  var lines = List<Line>(), outcomes = List<Outcome>(), guessed_paths = Set<Text>()
  for candidate in candidates {
    if not chosen.has(candidate.path) { continue }
    file = coverage[candidate.file]
    match candidate.coverage {
      :script(script) => runs.push(script.counts(units) catch e {
        fail BadInput { message: "{file}: {script.url}: {e}" }
      })
      :record(record) => {
        // Only a record needs the lines this early, so they aren't found until then.
        if lines.is_empty() { lines = listing.lines_of(text, Counts.total([])) }
        run = (record.run(lines) catch e { fail BadInput { message: "{file}: {e}" } }) else continue
        runs.push(take run.counts)
        outcomes.append(take run.outcomes)
      }
    }

    used_files.add(candidate.file)
    if ending is none and candidate.path != path { guessed_paths.add(candidate.path) }
  }

  if runs.is_empty() {
    fail BadInput { message: "no coverage file has a run of {path}" }
  }

  measured = Listing.new(text, Counts.total(runs), Branches.new(outcomes))
  if chosen_lines is some(span) and span.end > measured.lines.size {
    size = system.unquoted_line(measured.lines.size.with_noun("line", "lines"))
    fail BadInput { message: "--lines goes past the end of {source}, which has {size}" }
  }

  notice = describe_choice(coverage.size - used_files.size, guessed_paths.keys())
  App.new(source.text(), runs.size, measured, notice, chosen_lines)
}

// Returns the path that a record is picked by, or none if it's known to be another file's. A path
// from another machine may lead nowhere, or into a folder that's closed to the user.
fn look_up(written: Str, source: cli.File, own_path: Str) -> Text? {
  // A coverage file chooses this path, so what's there is never opened.
  claim never uses files except [io.stat]

  found = (io.stat(system.any_path(written)) catch _ { none }) else return Text(written)
  if io.stat(source.path()) is some(own) and own.is_same_file(found) { own_path } else { none }
}

// Runs with different paths are only added up if the user asks, since they may be of different
// files.
fn choose(paths: [Text], wanted: Str, is_ending: Bool) -> List<Text> {
  if is_ending {
    return Set.of(paths.filter(path => v8.ends_in(path, wanted))).keys()
  }

  closest = v8.closest_paths(paths, wanted)
  if closest is [one, other, ..] {
    fail BadInput { message: "both {one} and {other} could be the source, so choose with --script" }
  }

  closest
}

// Tells the user about coverage that was left out, or matched by a guess.
fn describe_choice(unused_files: Size, guessed_paths: [Text]) -> Text {
  var sentences = guessed_paths.map(path => "Using the runs of {path}.")
  if unused_files > 0 {
    sentences.insert(0, "No run of this source in {unused_files.with_noun("file", "files")}.")
  }

  sentences.join(" ")
}
