test "text that fits is left as it is" {
  expect keep_start("日本 12", 7) == "日本 12" and keep_end("日本 12", 7) == "日本 12"
}

test "as much is kept as fits, but only whole numbers and whole characters" {
  widths = List.filled_by(10, at => Size(at))
  expect widths.map(columns => keep_start("日1,234, e\u{301}x", columns))
    == ["", "…", "…", "日…", "日…", "日…", "日…", "日…", "日1,234…", "日1,234,…"]
  expect widths.map(columns => keep_end("ab/18.20/e\u{301}日", columns))
    == ["", "…", "…", "…日", "…e\u{301}日"] + List<Text>.filled(5, "…/e\u{301}日")
}
