// Writes sources and coverage files for tests, and opens them from a fake disk. In their text,
// " | " stands for a line break. The current folder is /here.
import cli
import system { FakeDisk, FakeEnv }
import ./app { App }
import ./load
import ./options { Options }

// The source src/a.c, and a record of it.
pub const source = "int f(int a) \{\n  if (a > 1) \{\n    x();\n  }\n  return 0;\n}\nint g() \{\n  y();\n  // why\n  z();\n}\n"

pub const by_lines = "TN:t | SF:src/a.c | FN:1,f | DA:1,3 | DA:2,1,abc | DA:2,2 | DA:3,3 | DA:5,3 | DA:7,0 | DA:8,0 | DA:10,0 | LF:99 | end_of_record"

pub fn disk_with_source() -> FakeDisk {
  var disk = FakeDisk.new()
  disk.files["src/a.c"] = copy source.bytes
  disk
}

with Fs, Disk, FileInfo, FileControl = disk_with_source()

pub fn bytes_of(text: Str) -> List<u8> { copy text.replace(" | ", "\n").bytes }

pub fn save(path: Str, text: Str) { Fs.files[path] = bytes_of(text) }

// Saves a source of two lines at each path.
pub fn save_sources(paths: [Text]) {
  for path in paths { save(path, "a(); | b(); | ") }
}

// Saves the texts as file0, file1 and so on, and returns a command line that opens them.
pub fn command_for(coverage: [Text], source_path: Str = "src/a.c") -> Text {
  var command = Text(source_path)
  for index, text in coverage {
    save("file{index}", text)
    command.add(" file{index}")
  }

  command
}

pub fn arguments_of(command: Str) -> List<Text> { command.words().map(word => Text(word)) }

pub fn opened(command: Str) -> App {
  with Env = FakeEnv { vars: Map(), arguments: arguments_of(command) } {
    load.open(cli.read<Options>("missed"))
  }
}

pub fn refusal(command: Str) -> Text {
  _ = opened(command) catch e { return "{e}" }
  panic("it opened")
}

pub fn record(path: Str, body: Str) -> Text { "SF:{path} | {body} | end_of_record" }

// The parts of V8's JSON. A number may be given as text, so that it can be any at all.
pub fn v8_range(start: any Shown, end: any Shown, count: any Shown) -> Text {
  "\{\"startOffset\":{start},\"endOffset\":{end},\"count\":{count}}"
}

pub fn v8_function(name: Str, ranges: [Text]) -> Text {
  "\{\"functionName\":\"{name}\",\"ranges\":[{ranges.join(",")}],\"isBlockCoverage\":true}"
}

pub fn v8_script(url: Str, functions: [Text]) -> Text {
  "\{\"url\":\"{url}\",\"functions\":[{functions.join(",")}]}"
}

pub fn v8_report(scripts: [Text]) -> Text { "\{\"result\":[{scripts.join(",")}]}" }

// A report in which the whole of each script ran `count` times.
pub fn report_of(urls: [Text], length: Int = source.size, count: Int = 1) -> Text {
  v8_report(urls.map(url => v8_script(url, [v8_function("", [v8_range(0, length, count)])])))
}

// Where a package's source was when its tests ran on another machine.
pub const api_on_ci = "/home/runner/work/shop-frontend/shop-frontend/packages/api/src/index.js"
