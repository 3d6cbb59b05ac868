// Opens the README's sample towns, and narrows to their months and years.
import ./sample

const expected_rows: List<Text> = [
  "1 in 67 Ashby Wettest start to January on record",
  "1 in 67 Port Marren Wettest start to January on record",
  "Coldwell Wettest start to January in 51 years",
  "Sunderfield Wettest start to January in 31 years",
  "Sunderfield Warmest start to January in 27 years",
]

const sentence = "From 1 to 9 January 2027, Sunderfield had temperatures averaging 7.79°C, its "
  + "warmest start to January in 27 years, since the 12.58°C of 1 to 9 January 2000."

fn main() {
  sample.make()
  var program = sample.open()
  program.wait_for("m month/year")
  program.press("m", until: "months and years only")
  rows = program.listed()
  is_right = rows.size == expected_rows.size
    and every at, row in rows { row.contains(expected_rows[at]) }
  program.check(is_right, "the list is wrong")
  program.check_prints("h", sentence)
}
