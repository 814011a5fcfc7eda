// Reads the source file and its runs.
import cli
import io
import system
import ./app { App, Notice }
import ./bad_input { BadInput }
import ./branches { Branches, Outcome }
import ./counts { Counts }
import ./lcov
import ./listing { Line, Listing }
import ./lookup { Places, Source }
import ./offsets { Offsets }
import ./path_names { ends_in, has_same_name, shared_names }
import ./range_list
import ./span { Span }
import ./v8

// A script or a record that may be the source's, and the position of the coverage file that it's
// from. It's picked by `path`, which ends in `shared_names` of the source's names.
data Candidate { file: Size, path: Text, shared_names: Size, coverage: Coverage }

fn Candidate.new(file: Size, take path: Text, take coverage: Coverage, source: Str) -> Candidate {
  Candidate { file, shared_names: shared_names(path, source), path, coverage }
}

type Coverage = script(v8.Listed) | record(lcov.Record)

// `ending` picks scripts and records by the end of their paths, in place of the source's own path.
pub fn open(source: cli.File, coverage: [cli.File], ending: Text?, chosen_lines: Span?) -> App {
  text = io.read_text(source.path())
  path = ending else io.real_path(source.path())
  own = if ending is none { Source.new(source, path) } else { none }
  characters = Offsets.new(text, :character)
  var runs = List<Counts>(), candidates = List<Candidate>(), used_files = Set<Size>()
  for index, file in coverage {
    bytes = io.read(file.path())
    if lcov.is_lcov(bytes) {
      records = lcov.records(bytes) catch e { fail BadInput { message: "{file}: {e}" } }
      var places = Places.new(file)
      for record in take records {
        found = if own is some(ours) {
          ours.look_up(record.path, edit places) else continue
        } else {
          record.path
        }

        if has_same_name(found, path) {
          candidates.push(Candidate.new(index, found, :record(record), path))
        }
      }

      continue
    }

    unmarked = bytes.strip_prefix("\u{feff}") else bytes[..]
    content = unmarked.utf8() else fail io.error(file.path(), :not_utf8)
    {
      if content.trim_start().starts_with("\{") {
        for script in take v8.read(content, path) {
          candidates.push(Candidate.new(index, script.path(), :script(script), path))
        }
      } else if range_list.read(content, characters) is some(run) {
        runs.push(run)
        used_files.add(index)
      }
    } catch e {
      fail BadInput { message: "{file}: {e}" }
    }
  }

  if own is some(ours) {
    candidates = closest(candidates, ours)
  } else {
    candidates.retain(each => ends_in(each.path, path))
  }

  units = Offsets.new(text, :utf16)
  var lines = List<Line>(), outcomes = List<Outcome>(), guessed_path: Text? = none
  for candidate in candidates {
    file = coverage[candidate.file]
    match candidate.coverage {
      :script(script) => runs.push(script.checked().counts(units) catch e {
        fail BadInput { message: "{file}: {script.url}: {e}" }
      })
      :record(record) => {
        // Only a record needs the lines this early, so they aren't found until then.
        if lines.is_empty() { lines = listing.lines_of(text, Counts.total([])) }
        run = (record.run(lines) catch e { fail BadInput { message: "{file}: {e}" } }) else continue
        runs.push(take run.counts)
        outcomes.append(take run.outcomes)
      }
    }

    used_files.add(candidate.file)
    if ending is none and candidate.path != path { guessed_path = candidate.path }
  }

  if runs.is_empty() {
    fail BadInput { message: "no coverage file has a run of {path}" }
  }

  measured = Listing.new(text, Counts.total(runs), Branches.new(outcomes))
  if chosen_lines is some(span) and span.end > measured.lines.size {
    size = system.unquoted_line(measured.lines.size.with_noun("line", "lines"))
    fail BadInput { message: "--lines goes past the end of {source}, which has {size}" }
  }

  notice = Notice { text: describe_unused(coverage.size - used_files.size), guessed_path }
  App.new(source.text(), runs.size, measured, notice, chosen_lines)
}

// Returns the candidates whose paths end most like the source's, since the tests may have run
// elsewhere. Runs with different paths are only added up if the user asks, since they may be of
// different files.
fn closest(take candidates: List<Candidate>, source: Source) -> List<Candidate> {
  // A better fit takes many lookups to find, so it's only sought for a path that would be picked.
  candidates.sort_by_int(each => -each.shared_names)
  var picked = List<Candidate>(), fits_another = Map<Text, Bool>()
  for candidate in take candidates {
    if picked.first() is some(first) and candidate.shared_names < first.shared_names { break }
    path = candidate.path
    if candidate.coverage is :record(_)
        and fits_another.get_or_insert_by(path, () => source.fits_another(path)) {
      continue
    }

    if picked.first() is some(first) and first.path != path {
      fail BadInput {
        message: "both {first.path} and {path} could be the source, so choose with --script",
      }
    }

    picked.push(candidate)
  }

  picked
}

fn describe_unused(files: Size) -> Text {
  if files == 0 {
    ""
  } else {
    "No run of this source in {files.with_noun("file", "files")}."
  }
}
