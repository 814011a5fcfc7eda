// Picks the source's own out of V8's scripts and LCOV's records, in one choice among both.
import cli
import ./bad_input { BadInput }
import ./lcov
import ./lookup { Places, Source }
import ./path_names { ends_in, has_same_name, shared_names }
import ./v8

// What their paths are compared with: the source itself, or else the ending that --script gives.
pub type Target = source(Source) | ending(Text)

pub fn Target.new(source: cli.File, ending: Text?) -> Target {
  if ending is some(names) { :ending(names) } else { :source(Source.new(source)) }
}

pub Target is Shown {
  fn text(self) -> Text {
    match self {
      :source(source) => source.real_path
      :ending(ending) => ending
    }
  }
}

// A script or a record that may be the source's. `file` is the position of its coverage file.
pub data Candidate { file: Size, path: Text, coverage: Coverage }

pub type Coverage = script(v8.Script) | record(lcov.Record)

fn Target.could_be(self, path: Str) -> Bool {
  match self {
    :source(source) => has_same_name(path, source.real_path)
    :ending(ending) => ends_in(path, ending)
  }
}

pub fn Target.among_scripts(self, take scripts: List<v8.Script>, file: Size) -> List<Candidate> {
  var found = List<Candidate>()
  for script in take scripts {
    path = script.path()
    if @could_be(path) {
      found.push(Candidate { file, path, coverage: :script(script) })
    }
  }

  found
}

// A record's path is first looked up, from where its LCOV file is. --script looks up none.
pub fn Target.among_records(
  self,
  take records: List<lcov.Record>,
  file: Size,
  location: cli.File,
) -> List<Candidate> {
  searches = records.count(record => self is :source(source) and source.needs_search(record.path))
  places = Places.new(location, searches)
  var found = List<Candidate>()
  for record in take records {
    path: Str = match self {
      :source(source) => source.look_up(record.path, places) else continue
      :ending(_) => record.path
    }

    if @could_be(path) {
      found.push(Candidate { file, path, coverage: :record(record) })
    }
  }

  found
}

// Returns the candidates that count, in the order that they were given.
pub fn Target.pick(self, take candidates: List<Candidate>) -> List<Candidate> {
  match self {
    :source(source) => closest(candidates, source)
    :ending(_) => candidates
  }
}

// Whether a path that was picked only resembles the source's, which the reader has to be told.
pub fn Target.is_guess(self, path: Str) -> Bool {
  self is :source(source) and path != source.real_path
}

// Returns the candidates whose paths end most like the source's, since the tests may have run
// elsewhere. Runs with different paths are only added up if the user asks, since they may be of
// different files.
fn closest(take candidates: List<Candidate>, source: Source) -> List<Candidate> {
  // A better fit takes many lookups to find, so it's only sought for a path that would be picked.
  candidates.sort_by_int(each => -shared_names(each.path, source.real_path))
  var picked = List<Candidate>(), best: Size = 0, fits_another = Map<Text, Bool>()
  for candidate in take candidates {
    path = candidate.path
    shared = shared_names(path, source.real_path)
    if shared < best { break }
    if candidate.coverage is :record(_)
        and fits_another.get_or_insert_by(path, () => source.fits_another(path)) {
      continue
    }

    if picked.first() is some(first) and first.path != path {
      fail BadInput {
        message: "both {first.path} and {path} could be the source, so choose with --script",
      }
    }

    best = shared
    picked.push(candidate)
  }

  picked
}
