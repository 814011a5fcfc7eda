// Finds which file an LCOV record's path stands for. A coverage file chooses these paths, so what
// they lead to is never opened.
import cli
import io
import system
import unicode
import ./path_names { file_name, folders_above, names_in, shared_names }

// It has two file names if the path on the command line is a link.
pub type Source { pub readonly real_path: Text, real_name: Text, given_name: Text, stat: io.Stat? }

pub fn Source.new(file: cli.File) -> Source {
  real_path = io.real_path(file.path())
  Source {
    real_name: file_name(real_path),
    given_name: file_name(file.text()),
    real_path,
    stat: io.stat(file.path()),
  }
}

fn Source.is_at(self, found: io.Stat) -> Bool { @stat is some(own) and own.is_same_file(found) }

// Whether a record's path is looked up from each of the places, and not just the current folder.
pub fn Source.needs_search(self, written: Str) -> Bool {
  name = file_name(written)
  not written.starts_with("/") and (name == @real_name or name == @given_name)
}

// Returns the path that a record is picked by, or none if it's known to be another file's. A path
// that leads nowhere is taken as it's written.
pub fn Source.look_up(self, written: Str, places: Places) -> Str? {
  claim never uses files except [io.stat]

  found = if @needs_search(written) { places.find(written) } else { stat(written) }
  if @is_at(found else return written) { @real_path } else { none }
}

// The system looks up no path that's longer than this.
const max_path_bytes = 4096

// Whether an ending of the path, with more names than it shares with the source's, leads to another
// file from a folder above the source.
pub fn Source.fits_another(self, path: Str) -> Bool {
  claim never uses files except [io.stat]

  names = names_in(path)
  for start in reverse 0..names.size - shared_names(names.join("/"), @real_path) {
    ending = names[start..].join("/")
    if ending.size > max_path_bytes { break }
    for folder in folders_above(@real_path) {
      found = stat(folder + ending) else continue
      if found.kind is not :folder and not @is_at(found) { return true }
    }
  }

  false
}

// The folders that one LCOV file's relative paths are looked up from, in order.
pub type Places { folders: List<Folder> }

// `names` has the keys of what's in the folder, if it was listed.
data Folder { path: Text, names: Set<Text>? }

// A file may have millions of paths to search for. With this many, it pays to list each folder
// first, and to try only those that have a path's first name.
const searches_worth_listing = 1000

// This is all that lists a folder, so it's told how many paths there are, and never what they are.
// The current folder comes last. It's the only one for a pipe that's in no folder.
pub fn Places.new(lcov: cli.File, searches: Size) -> Places {
  var paths = folders_above(io.real_path(lcov.path()) catch _ { "" })
  paths.push_unique("{io.real_path(".") catch _ { "." }}/")
  folders = paths.map(path => Folder {
    path,
    names: if searches >= searches_worth_listing { keys_in(path) } else { none },
  })

  Places { folders }
}

fn Places.find(self, path: Str) -> io.Stat? {
  first = unicode.name_key(path.cut('/').0)
  for folder in @folders {
    if folder.names is some(names) and not names.has(first) { continue }
    if stat(folder.path + path) is some(found) { return found }
  }

  none
}

// Some disks ignore case, so these keys do too. A folder may allow lookups but no listing.
fn keys_in(folder: Str) -> Set<Text>? {
  names = io.list_names(system.any_path(folder)) catch _ { return none }
  Set.of(names.map(name => unicode.name_key(name)) + [".", ".."])
}

// A path from another machine may lead nowhere, or into a folder that's closed to the user.
fn stat(path: Str) -> io.Stat? {
  io.stat(system.any_path(path)) catch _ { none }
}
