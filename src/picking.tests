// Which scripts and records are taken for the source's. lookup.tests has where paths lead.
import ./inputs { command_for, disk_with_source, opened, record, refusal, report_of, save_sources }
import ./screens { screen_after }

with Fs, Disk, FileInfo, FileControl = disk_with_source()

test "a record from another machine is used, and named" {
  app = opened(command_for([record("/ci/src/a.c", "DA:1,9")]))
  expect screen_after(app).message() == "Using the runs of /ci/src/a.c."
  expect screen_after(app, "g").message() == "Line 1: ran 9×"
}

test "records and scripts are picked in one choice" {
  ours = record("/ci/src/a.c", "DA:1,9")
  expect screen_after(opened(command_for([ours, report_of(["file:///ci/src/a.c"]), "0 14 5"])), "g")
      .message()
    == "Line 1: ran 15×"
  expect screen_after(opened(command_for([ours, report_of(["file:///ci/lib/a.c"])])), "g").message()
    == "Line 1: ran 9×"
  expect screen_after(opened(command_for([ours, report_of(["file:///here/src/a.c"])])), "g")
      .message()
    == "Line 1: ran 1×"
  expect refusal(command_for([ours, report_of(["file:///other/src/a.c"])]))
    .ends_with("so choose with --script")
  expect screen_after(
    opened(command_for([ours, report_of(["file:///other/src/a.c"])]) + " --script src/a.c")
  )
    .summary()
    .ends_with("· 2 runs")
}

test "--script doesn't take a record just because its path leads to the source" {
  app = opened(command_for([record("src/a.c", "DA:1,7"), "0 14 1"]) + " --script here/src/a.c")
  expect screen_after(app).summary().ends_with("· 1 run")
    and screen_after(app, "g").message() == "Line 1: ran 1×"
}

test "a record that fits another file better keeps no worse match out, and no script" {
  save_sources(["api/src/a.c"])
  theirs = record(each("/ci/api/src/a.c", "/ci/api/./src/a.c", "ci/api/x/../src/a.c"), "DA:1,9")
  expect screen_after(opened(command_for([theirs, record("/ci/a.c", "DA:1,5")])), "g").message()
    == "Line 1: ran 5×"
  expect screen_after(opened(command_for([theirs, report_of(["file:///ci/api/src/a.c"])])), "g")
      .message()
    == "Line 1: ran 1×"
}
