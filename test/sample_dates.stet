// Opens the README's sample towns at many widths, and reads the dates off the screen.
import extra/tui
import ./program { down }
import ./sample

fn check_first_day(columns: tui.Dimension) {
  var program = sample.open(columns)
  program.press("\r", until: "escape back")
  figure = if columns == 80 { "4 Jan 2027 6.3 mm" } else { " 6.3 mm" }
  is_readable = program.rows().any(row => row.replace("…6", " 6").contains(figure))
  program.check(is_readable, "the first day can't be read")
  _ = program.finish("p")
}

const frosts =
  "From 27 October 2026 to 9 January 2027, Coldwell had 75 days in a row with a frost, "
    + "its longest run of frosts since the 81 days of 20 November 2025 to 8 February 2026."

fn check_frosts(columns: tui.Dimension, dates: Str) {
  var program = sample.open(columns)
  at = program.listed().find("1 in 335 Coldwell Longest run of frosts since {dates}")
    else panic("at {columns} columns, the frosts' row is wrong:\n{program.text()}")
  program.press(down.repeat(at), until: "Coldwell had 75 days")
  program.check_prints("", frosts)
}

fn main() {
  sample.make()
  for columns in 40..=80 { check_first_day(columns) }
  check_frosts(120, "20 Nov 2025–8 Feb 2026")
  check_frosts(80, "8 Feb 2026")
}
