// Why an input is refused.

// What the program says as it ends.
pub data BadInput { message: LogLine }

BadInput is Shown {
  fn text(self) -> LogLine { @message }
}

// A fault in one line of a coverage file, which is numbered from 1.
pub data BadLine { number: Size, reason: LogLine }

BadLine is Shown {
  fn text(self) -> LogLine { "line {@number}: {@reason}" }
}
