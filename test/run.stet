// Types into the built program, and checks what it draws. Whole screens are tested with a
// ui.Session.
import ./driver { Driver }

fn main() {
  var program = Driver.start("if (a)\n  b()\n", "0 13 1\n9 12 0\n")
  program.expect_after("", "Line 1: ran 1×")
  program.expect_after("j", "Line 2: missed")
  program.quit()
}
