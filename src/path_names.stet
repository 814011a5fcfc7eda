// Takes paths apart and compares them, as text. Only `/` separates their names.

pub fn has_same_name(a: Str, b: Str) -> Bool { file_name(a) == file_name(b) }

pub fn file_name(path: Str) -> Str { path.cut_last('/').1 else path }

// Counts the names that two paths share at their ends.
pub fn shared_names(a: Str, b: Str) -> Size {
  var ours = a, theirs = b, shared: Size = 0
  loop {
    name = file_name(ours)
    if name != file_name(theirs) { return shared }
    shared += 1

    // Go on to their folders, unless one of them has no more.
    if name.size == ours.size or name.size == theirs.size { return shared }
    ours = ours[..ours.size - name.size - 1]
    theirs = theirs[..theirs.size - name.size - 1]
  }
}

// Returns whether the path's last names are those of `ending`.
pub fn ends_in(path: Str, ending: Str) -> Bool {
  shared_names(path, ending) == ending.count("/") + 1
}

// `.` and `..` aren't names, so they make no ending longer.
pub fn names_in(path: Str) -> List<Str> {
  var names = List<Str>()
  for name in path.split('/') {
    match name {
      "" | "." => {}
      ".." => _ = names.pop()
      else => names.push(name)
    }
  }

  names
}

// Returns the folders that a real path is in, from the nearest up. Each ends in a slash.
pub fn folders_above(path: Str) -> List<Text> {
  var folders = List<Text>(), rest = path
  while rest.cut_last('/') is (folder, some(_)) {
    folders.push("{folder}/")
    rest = folder
  }

  folders
}
