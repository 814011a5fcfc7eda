// Types into the built program, and checks what it draws. Whole screens are tested with a
// ui.Session.
import ./driver { Driver }

// Node wrote this coverage.
const source: Str = embed "../example/cart.js"
const coverage: Str = embed "../example/au.json"

fn main() {
  var program = Driver.start(source, coverage.replace("cart.js", "source.js"))
  program.expect_after("", "Using the runs of /shop/source.js.")
  program.expect_after("n", "Line 11: ran 2×, missed")
  program.expect_after("j", "Line 12: missed")
  program.expect_after("--g", "⋯ 2 lines, none missed")
  program.quit()
}
