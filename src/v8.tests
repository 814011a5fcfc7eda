import ./bad_input { BadInput }
import ./inputs {
  disk_with_source, opened, refusal, save, save_sources, v8_function, v8_range, v8_report,
  v8_script,
}
import ./screens { screen_after }

with Fs, Disk, FileInfo, FileControl = disk_with_source()

const source = "f('😀');g()"

fn counts_of(text: Str, functions: [Text]) -> Text {
  [script] = read(v8_report([v8_script("a.js", functions)])) else panic("no script")
  run = script.counts(Offsets.new(text, :utf16))
  var picture = "", byte: Size = 0
  for char in text.chars {
    picture.add(if run.stretch_at(byte).0 is some(count) { "{count}" } else { "." })
    byte += char.utf8_size()
  }

  picture
}

fn function(name: Str, start: Int, end: Int, count: any Shown) -> Text {
  v8_function(name, [v8_range(start, end, count)])
}

test "offsets are in UTF-16 units" {
  expect counts_of(source, [function("", 0, 11, 1), function("g", 8, 11, 0)]) == "1111111000"
}

test "a function that fills its file is inside the script" {
  expect counts_of("abc", [function("", 0, 3, 1), function("f", 0, 3, 0)]) == "000"
}

test "a report with no top level covers just its functions" {
  expect counts_of(source, [function("f", 0, 1, 2)]) == "2........."
  expect counts_of(source, [function("", 1, 2, 2)]) == ".2........"
}

test "a byte-order mark may or may not have been counted" {
  expect counts_of("\u{feff}ab", [function("", 0, 3, 1), function("f", 1, 2, 0)]) == "101"
  expect counts_of("\u{feff}ab", [function("", 0, 2, 1), function("f", 0, 1, 0)]) == ".01"
}

test "coverage of a longer or a shorter text is refused" {
  expect counts_of(source, [function("", 0, each(10, 12), 1)]) fails OtherText { actual: 11, .. }
}

test "a range that makes no sense is refused" {
  expect counts_of(source, [function("f", 1, 12, 1)]) fails offsets.BadRange.past_end(12, 11)
  expect counts_of(source, [function("f", 1, 2, -1)]) fails BadNumber {}
}

test "a whole number may be written with a point, and a count may be the largest" {
  (written, count) = each(("7.0", u64(7)), ("18446744073709551615", u64.max_value()))
  expect counts_of("a", [function("f", 0, 1, written)]) == "{count}"
}

test "a bad number is reported before a wrong length, and that before a range that doesn't fit" {
  (too_long, past_end) = (function("", 0, 12, 1), function("f", 1, 13, 1))
  expect counts_of(source, [too_long, past_end, function("g", 1, 2, -1)]) fails BadNumber {}
  expect counts_of(source, [too_long, past_end]) fails OtherText { .. }
}

test "a figure reads back as it's written" (figure: Figure) {
  expect json.decode<Figure>(json.encode(figure)) == figure
}

test "a report of the wrong shape is refused, whichever script that's in" {
  script = each(
    `{"url":"b.js","functions":1}`,
    v8_script("b.js", ["\{}"]),
    v8_script("b.js", [function("f", 0, 1, "null")]),
  )
  expect read(v8_report([script])) fails json.Error { .. }
}

test "a URL's query and escapes aren't part of its path" {
  expect Script { url: "file:///my%20app/a.js?v=2#x", functions: [] }.path() == "/my app/a.js"
  expect Script { url: "/100%25/a.js", functions: [] }.path() == "/100%25/a.js"
}

// A script that has a source of two lines. `second` is the range for its second line.
fn script(url: Str, second: Text) -> Text {
  v8_script(url, [v8_function("", [v8_range(0, 10, 1), second])])
}

test "a negative count refuses a report only if its script is picked" {
  save_sources(["a.js", "b.js"])
  save("v8.json", v8_report([
    script("file:///ci/a.js", v8_range(5, 9, 0)),
    script("file:///ci/b.js", v8_range(5, 9, -2094967296)),
  ]))
  expect screen_after(opened("a.js v8.json")).summary() == "1 of 2 measured lines missed · 1 run"
  expect refusal("b.js v8.json")
    == "v8.json: file:///ci/b.js: a count or an offset is negative, too large or not whole"
}

test "whatever number a script has, and wherever, it matters only if the script is picked" {
  save_sources(["src/a.js"])
  odd = each("-1", "0.5", "1e999", "-1e999", "18446744073709551616", "9".repeat(400))
  second = each(v8_range(odd, 9, 0), v8_range(5, odd, 0), v8_range(5, 9, odd))
  other = each("/ci/src/b.js", "/ci/lib/a.js")
  var scripts: List<Text> = [script("/ci/src/a.js", v8_range(5, 9, 0)), script(other, second)]
  if each(false, true) { scripts.reverse() }
  save("v8.json", v8_report(scripts))
  app = opened("src/a.js v8.json {each("", "--script src/a.js")}")
  expect screen_after(app).summary() == "1 of 2 measured lines missed · 1 run"
  expect opened("src/a.js v8.json --script {other}") fails BadInput { .. }
}
