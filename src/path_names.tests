test "two paths share the names that they both end in" {
  paths: List<Text> = ["/ci/lib/a.js", "/ci/src/a.js", "/app/src/a.js", "/app/src/b.js"]
  expect paths.map(path => shared_names(path, "/app/src/a.js")) == [1, 2, 4, 0]
  expect paths.map(path => shared_names(path, "/app/a.js")) == [1, 1, 1, 0]
}

test "an ending is made of whole names" {
  expect ends_in("/ci/src/a.js", each("a.js", "src/a.js", "/ci/src/a.js"))
  expect not ends_in("/ci/src/a.js", each("rc/a.js", "lib/a.js", "/src/a.js"))
}
