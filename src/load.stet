// Reads the source file and its runs.
import cli
import io
import ./app { App }
import ./counts { Counts }
import ./listing { Listing }
import ./offsets { Offsets }
import ./range_list
import ./v8

pub data BadInput { message: LogLine }

BadInput is Shown {
  fn text(self) -> LogLine { @message }
}

// A script that may be the source, and the position of the coverage file that it's from.
data Candidate { file: Size, script: v8.Script }

// `ending` picks V8's scripts by the end of their paths, in place of the source's own path.
pub fn open(source: cli.File, coverage: [cli.File], ending: Text?) -> App {
  text = io.read_text(source.path())
  path = ending else io.real_path(source.path())
  characters = Offsets.new(text, :character)
  var runs = List<Counts>(), candidates = List<Candidate>(), unused_files = Set<Size>()
  for index, file in coverage {
    content = io.read_text(file.path()).trim_prefix("\u{feff}")
    {
      if content.trim_start().starts_with("\{") {
        for script in take v8.read(content, path) {
          candidates.push(Candidate { file: index, script })
        }

        unused_files.add(index)
      } else if range_list.read(content, characters) is some(run) {
        runs.push(run)
      } else {
        unused_files.add(index)
      }
    } catch e {
      fail BadInput { message: "{file}: {e}" }
    }
  }

  chosen = choose(candidates.map(each => each.script.path()), path, is_ending: ending is not none)
  units = Offsets.new(text, :utf16)
  for Candidate { file, script } in candidates {
    if not chosen.has(script.path()) { continue }
    runs.push(script.counts(units) catch e {
      fail BadInput { message: "{coverage[file]}: {script.url}: {e}" }
    })

    _ = unused_files.swap_remove(file)
  }

  if runs.is_empty() {
    fail BadInput { message: "no coverage file has a run of {path}" }
  }

  notice =
    describe_choice(unused_files.size, chosen.filter(each => ending is none and each != path))
  App.new(source.text(), runs.size, Listing.new(text, Counts.total(runs)), notice)
}

// Two scripts with different paths are only added up if the user asks, since they may be different
// files.
fn choose(paths: [Text], wanted: Str, is_ending: Bool) -> List<Text> {
  if is_ending {
    return Set.of(paths.filter(path => v8.ends_in(path, wanted))).keys()
  }

  closest = v8.closest_paths(paths, wanted)
  if closest is [one, other, ..] {
    fail BadInput { message: "both {one} and {other} could be the source, so choose with --script" }
  }

  closest
}

// Tells the user about coverage that was left out, or matched by a guess.
fn describe_choice(unused_files: Size, guessed_paths: [Text]) -> Text {
  var sentences = guessed_paths.map(path => "Using the runs of {path}.")
  if unused_files > 0 {
    sentences.insert(0, "No run of this source in {unused_files.with_noun("file", "files")}.")
  }

  sentences.join(" ")
}
