// Opens the README's sample towns in small windows, and reads the sentence off each screen.
import extra/tui
import ./program { Program }
import ./sample

const sentence = "From 7 to 9 January 2027, Ashby had 85.3 mm of rain, its wettest three days on "
  + "record, in readings that go back to January 1961, although readings are missing for six of "
  + "the days compared."

fn check_sentence(program: Program, has_room: Bool) {
  words = program.text().replace("│", " ").words().list().join(" ")
  is_right = if has_room {
    words.contains(sentence)
  } else {
    words.contains("Enlarge the window")
      and not ["From", "had", "readings"].any(word => words.contains(word))
  }

  program.check(is_right, "the screen is wrong")
}

fn try_window(columns: tui.Dimension, rows: tui.Dimension, has_room: Bool) {
  var program = sample.open(columns, rows)
  check_sentence(program, has_room)
  program.press("\r", until: "escape back")
  check_sentence(program, has_room)
  program.check_prints("", sentence)
}

fn main() {
  sample.make()
  try_window(60, 10, has_room: true)
  try_window(40, 12, has_room: true)
  try_window(30, 8, has_room: false)
}
