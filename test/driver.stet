// Runs the built program, PROGRAM, on a terminal of its own, for the scripts in this folder.
import exec
import io
import tasks
import extra/tui

// `screen` is a terminal emulator, which plays the program's output.
pub type Driver { child: exec.Child, screen: tui.Pane }

// Saves the two texts as files, and opens them. `lines` is the value for --lines.
pub fn Driver.start(source: Str, coverage: Str, lines: Str? = none) -> Driver {
  io.save("source.js", source)
  io.save("coverage", coverage)
  program = Env.get("PROGRAM") else panic("PROGRAM isn't set")
  options = exec.Start {
    input: :terminal,
    output: :terminal,
    rows: 24,
    columns: 80,
    input_permit: exec.any_input(),
  }

  var words: List<Text> = ["source.js", "coverage"]
  if lines is some(value) { words.push("--lines={value}") }
  :started(child) =
    exec.start(exec.any_program(program, words), options) else panic("it didn't start")
  Driver { child, screen: tui.Pane.new(80, 24, 0) }
}

// Types the keys, and waits until the screen shows the text.
pub fn Driver.expect_after(edit self, keys: Str, text: Str) {
  terminal = Exec.stream(@child, :input) else panic("it has no terminal")
  terminal.add(keys.bytes)
  while not @screen.frame(0).text().contains(text) {
    output = tasks.limit_waits(60s, () => terminal.next()) catch _ { none }
    _ = @screen.push(output else panic("it didn't show {text}, but {@screen.frame(0).text()}"))
  }
}

pub fn Driver.quit(take self) {
  terminal = Exec.stream(@child, :input) else panic("it has no terminal")
  terminal.add("q".bytes)

  // Read to the end, since it can't end while the terminal's buffer is full.
  while tasks.limit_waits(60s, () => terminal.next()) is not none {}
  if not exec.wait_for_end(@child) is :exited(0) { panic("it didn't end cleanly") }
}
