// Opens the README's sample towns, and prints claims with and without a placing.
import ./program { down }
import ./sample

fn check_row(row: Str, is_yesterday: Bool, sentence: Str) {
  var program = sample.open(rows: 50)
  if is_yesterday { program.press("[", until: "Since When  8 January 2027") }
  at = program.listed().find_where(drawn => drawn.contains(row))
    else panic("{row} isn't listed:\n{program.text()}")
  program.check_prints(down.repeat(at), sentence)
}

fn main() {
  sample.make()
  check_row(
    "Ashby Wettest January day in 10 years",
    is_yesterday: false,
    "On 9 January 2027, Ashby had 33.8 mm of rain, its wettest January day in 10 years, since the "
      + "38.3 mm of 27 January 2016, and its third wettest January day on record, in readings "
      + "that go back to January 1961.",
  )
  check_row(
    "Ashby Wettest day since 4 Oct 2026",
    is_yesterday: true,
    "On 8 January 2027, Ashby had 26.9 mm of rain, its wettest day since the 37.1 mm of "
      + "4 October 2026.",
  )
  check_row(
    "Ashby Wettest January day in 10 years",
    is_yesterday: true,
    "On 8 January 2027, Ashby had 26.9 mm of rain, its wettest January day in 10 years, since the "
      + "38.3 mm of 27 January 2016, and its fifth wettest January day on record up to then, in "
      + "readings that go back to January 1961.",
  )
}
