// Opens the README's sample towns, and tries the arrows and a day that has no readings.
import ./program { down }
import ./sample

fn check_arrows() {
  var program = sample.open()
  program.press(down, until: "Port Marren had 85.4 mm")
  list = program.styled_rows()
  program.press("\x1b[C", until: "escape back")
  opened = program.styled_rows()
  program.press("\x1b[D", until: "enter open")
  program.check(program.styled_rows() == list, "← didn't give back the list as it was")
  program.press("\r", until: "escape back")
  program.check(program.styled_rows() == opened, "→ and Enter gave different screens")
  _ = program.finish("q")
}

const warning =
  "Readings missing on this day for 4 towns: Ashby, Coldwell, Port Marren, Sunderfield"

fn check_day_after() {
  var program = sample.open()
  first_screen = program.styled_rows()
  program.press("]", until: "Nothing stands out on this day.")
  program.check(program.rows()[0].contains("10 January 2027"), "the title is wrong")
  program.check(program.rows().join(" ").contains(warning), "the warning is wrong")

  // If p had quit, or Enter had opened a claim, [ would do nothing.
  program.press("p\r[", until: "enter open")
  program.check(program.styled_rows() == first_screen, "[ didn't give back the first screen")
  if program.finish("q").contains("Ashby had") { panic("it printed a sentence") }
}

fn main() {
  sample.make()
  check_arrows()
  check_day_after()
}
