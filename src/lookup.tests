// Which file an LCOV record's path stands for.
import file_details
import ./inputs {
  api_on_ci, by_lines, command_for, disk_with_source, opened, record, refusal, report_of, save,
  save_sources, source,
}
import ./screens { screen_after }

with Fs, Disk, FileInfo, FileControl = disk_with_source()

test "any path that leads to the source is its own, so the runs add up with no notice" {
  file_details.make_symlink("src/a.c", "link.c")
  path = each("src/a.c", "./src/a.c", "/here/src/a.c", "../here/src//a.c", "link.c")
  app = opened(command_for([by_lines, record(path, "DA:1,1"), report_of(["file:///here/src/a.c"])]))
  expect screen_after(app).summary().ends_with("· 3 runs")
    and screen_after(app).message() == "Line 1: ran 5×"
}

test "a record whose path leads to another file is left out, unless --script names it" {
  save("a.c", source)
  (outer, inner) = (record("a.c", "DA:1,5"), record("src/a.c", "DA:1,7"))
  (name, count) = each(("a.c", 5), ("src/a.c", 7))
  app = opened(command_for(["{outer} | {inner}"], name))
  expect screen_after(app).summary().ends_with("· 1 run")
    and screen_after(app).message() == "Line 1: ran {count}×"
  expect refusal(command_for([inner], "a.c")) == "no coverage file has a run of /here/a.c"
  expect screen_after(opened(command_for([inner], "a.c") + " --script src/a.c")).message()
    == "Line 1: ran 7×"
}

test "another file's record is left out, though that file is outside the current folder" {
  Fs.files["/ci/src/a.c"] = []
  expect refusal(command_for([record("/ci/src/a.c", "DA:1,9")]))
    .starts_with("no coverage file has a run of")
}

test "a path that can't be looked up is taken as it's written" {
  Fs.files["/ci/a.c"] = []
  Fs.denied = ["/ci", "/ci/a.c"]
  file_details.make_symlink("loop", "loop")
  path = each("/ci/a.c", "loop/a.c", "src/a.c/a.c", "\0/a.c")
  expect screen_after(opened(command_for([record(path, "DA:1,9")])), "g").message()
    == "Line 1: ran 9×"
}

// Each package has a src/index.js, and only b's tests ran its second line.
fn save_packages(a: Str, b: Str) {
  save_sources(["{a}/src/index.js", "{b}/src/index.js"])
  save("{a}/cov/lcov.info", record("src/index.js", "DA:1,1 | DA:2,0"))
  save("{b}/cov/lcov.info", record("src/index.js", "DA:1,1 | DA:2,5"))
}

test "another package's record is left out, though it has the source's relative path" {
  (a, b, command) = each(
    ("/here", "/b", "src/index.js cov/lcov.info ../b/cov/lcov.info"),
    ("a", "b", "a/src/index.js a/cov/lcov.info b/cov/lcov.info"),
  )
  save_packages(a, b)
  app = opened(command)
  expect screen_after(app).summary() == "1 of 2 measured lines missed · 1 run"
  expect screen_after(app).message() == "No run of this source in 1 file."
}

test "--script adds up the records of two packages, if they're written alike" {
  save_packages("a", "b")
  app = opened("a/src/index.js a/cov/lcov.info b/cov/lcov.info --script src/index.js")
  expect screen_after(app).summary() == "0 of 2 measured lines missed · 2 runs"
}

test "a path that leads nowhere from its LCOV file is looked up from the current folder" {
  save_packages("/here", "/b")
  Fs.files["/saved/lcov.info"] = Fs.files["/here/cov/lcov.info"]
  app = opened("src/index.js ../saved/lcov.info")
  expect screen_after(app).summary() == "1 of 2 measured lines missed · 1 run"
  expect screen_after(app).message() == "Line 1: ran 1×"
}

test "a record from another machine is left out if it fits another package better" {
  // The current folder is the top one, or else the source's package.
  (api, web) = each(("packages/api/", "packages/web/"), ("/api/", ""))
  save_sources(["{api}src/index.js", "{web}src/index.js"])
  save("ci.info", record(api_on_ci, "DA:1,1 | DA:2,1"))
  expect refusal("{web}src/index.js ci.info")
    == "no coverage file has a run of /here/{web}src/index.js"
}

test "a record from another machine is used if no other file fits it better" {
  save("ci.info", record(api_on_ci, "DA:1,1 | DA:2,1"))
  save_sources(["packages/web/src/index.js"])
  package = each("api", "web")
  save_sources(["packages/{package}/src/index.js"])
  app = opened("packages/{package}/src/index.js ci.info")
  expect screen_after(app).summary() == "0 of 2 measured lines missed · 1 run"
  expect screen_after(app).message().starts_with("Using the runs of")
}

test "the first place that has a path decides, from the LCOV file's folder up to the current one" {
  places: List<Text> = ["/x/y/z/", "/x/y/", "/x/", "/", "/here/"]
  first = each(0..places.size)
  ours = each(first..places.size)
  save_sources(places[first..].map(place => "{place}lib/a.js"))
  save("/x/y/z/lib/b.js", "")

  // With many paths to search for, the folders are listed.
  save_sources(["/x/other/a.js"])
  others = "{record("other/a.js", "DA:1,1")} | ".repeat(each(0, 1000))
  save("/x/y/z/lcov.info", others + record(each("lib/a.js", "./lib/a.js"), "DA:1,9"))
  command = "{places[ours]}lib/a.js /x/y/z/lcov.info"
  if ours == first {
    expect screen_after(opened(command)).message() == "Line 1: ran 9×"
  } else {
    expect refusal(command).starts_with("no coverage file has a run of")
  }
}

test "listing the folders loses no path that a lookup would find" {
  Fs.ignores_case = true
  save_sources(["/x/lib/a.js"])
  if each(false, true) { file_details.chmod("/x", 0o100) }
  others = "{record("gone/a.js", "DA:1,1")} | ".repeat(1000)
  save("/x/y/lcov.info", others + record(each("LIB/a.js", "../lib/a.js"), "DA:1,9"))
  expect screen_after(opened("/x/lib/a.js /x/y/lcov.info")).message() == "Line 1: ran 9×"
}

test "an LCOV file's folder is the one that it's really in" {
  save_packages("/here", "/b")
  file_details.make_symlink("/b/cov/lcov.info", "b.info")
  expect screen_after(opened("src/index.js cov/lcov.info b.info")).summary().ends_with("· 1 run")
}

test "a source that's opened by a link has the link's name too" {
  save_packages("/here", "/b")
  io.rename("src/index.js", "src/real.js")
  file_details.make_symlink("real.js", "src/index.js")
  app = opened("src/index.js cov/lcov.info ../b/cov/lcov.info")
  expect screen_after(app).summary() == "1 of 2 measured lines missed · 1 run"
}

test "a fit that's only as good, or that leads to a folder or to the source, isn't a better one" {
  save_sources(["/src/a.c", "/folder/src/a.c/b.c"])
  file_details.make_symlink("/here", "/link")
  path = each("/ci/src/a.c", "/ci/../ci/./src/a.c", "/ci/folder/src/a.c", "/ci/link/src/a.c")
  expect screen_after(opened(command_for([record(path, "DA:1,9")])), "g").message()
    == "Line 1: ran 9×"
}

test "a path of very many names doesn't keep the source from opening" {
  app = opened(command_for([record("/{"ab/".repeat(200_000)}a.c", "DA:1,9")]))
  expect screen_after(app).message().ends_with("/ab/a.c.")
}

// Packages that are side by side, inside each other, and outside the current folder.
table Package | folder: Str {
  top         | "/here"
  outer       | "/here/a"
  inner       | "/here/a/b"
  namesake    | "/here/lib/a"
  outside     | "/c"
}

// How a package's tests name its source, in an LCOV file that's `depth` folders down in it.
data Writer { package: Package, depth: Depth, spelling: Spelling }

type Depth = Int where 0 <= it <= 2
type Spelling = from_package | dotted | from_lcov | absolute | on_ci
type Writers = List<Writer> where 1 <= it.size <= 6

fn Writer.path(self) -> Text {
  match @spelling {
    :from_package => "src/index.js"
    :dotted => "./src/index.js"
    :from_lcov => "{"../".repeat(@depth)}src/index.js"
    :absolute => "{@package.folder}/src/index.js"
    :on_ci => "/ci/job{@package.folder}/src/index.js"
  }
}

// This goes by who wrote each record, and looks up no path. Each has its own bit of the count.
test "a source has the counts of its own package's tests, and never another's" (writers: Writers) {
  save_sources(Package.all.map(package => "{package.folder}/src/index.js"))
  ours = each(Package.all)
  var command = "{ours.folder}/src/index.js", local = 0, remote = 0
  for index, writer in writers {
    file = "{writer.package.folder}/{"cov/".repeat(writer.depth)}{index}.info"
    save(file, record(writer.path(), "DA:1,{1 << index}"))
    command.add(" {file}")
    if writer.package != ours { continue }
    if writer.spelling is :on_ci { remote += 1 << index } else { local += 1 << index }
  }

  if local + remote == 0 {
    expect refusal(command).starts_with("no coverage file has a run of")
  } else {
    count = if local > 0 { local } else { remote }
    expect screen_after(opened(command), "g").message() == "Line 1: ran {count}×"
  }
}
