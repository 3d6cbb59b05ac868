// Opens the README's sample towns in small windows, and reads the sentence off each screen.
import exec
import io
import settings
import tasks
import extra/tui
import ./run { wait_for }

const make_stations: [u8] = embed "../sample/make_stations.py"

const sentence = "From 7 to 9 January 2027, Ashby had 85.3 mm of rain, its wettest three days on "
  + "record, in readings that go back to January 1961, although readings are missing for six of "
  + "the days compared."

fn check(screen: tui.Pane, has_room: Bool) {
  text = screen.frame(0).text()
  words = text.replace("│", " ").words().list().join(" ")
  is_right = if has_room {
    words.contains(sentence)
  } else {
    words.contains("Enlarge the window")
      and not ["From", "had", "readings"].any(word => words.contains(word))
  }

  if not is_right { panic("the screen is wrong:\n{text}") }
}

fn try_window(columns: tui.Dimension, rows: tui.Dimension, has_room: Bool) {
  program = settings.program("PROGRAM") else panic("PROGRAM isn't set")
  options = exec.Start {
    input: :terminal,
    output: :terminal,
    rows,
    columns,
    input_permit: exec.any_input(),
  }

  files = ["Ashby.csv", "Coldwell.csv", "Port Marren.csv", "Sunderfield.csv"]
  command: Command = "{program} {exec.any_argument(files)}"
  :started(child) = exec.start(command, options) else panic("it didn't start")
  terminal = Exec.stream(child, :input) else panic("it has no terminal")
  var screen = tui.Pane.new(columns, rows, 0)
  wait_for(terminal, edit screen, "enter open")
  check(screen, has_room)
  terminal.add("\r".bytes)
  wait_for(terminal, edit screen, "escape back")
  check(screen, has_room)

  terminal.add("p".bytes)
  var output = List<u8>()
  while tasks.limit_waits(10s, () => terminal.next()) is some(more) { output.extend(more) }
  if not exec.wait_for_end(child) is :exited(0) { panic("it didn't end cleanly") }
  if not output.contains(sentence) { panic("it didn't print the sentence") }
}

fn main() {
  io.save("make_stations.py", make_stations)
  _ = exec.output("python3 make_stations.py .", timeout: 60s)
  try_window(60, 10, has_room: true)
  try_window(40, 12, has_room: true)
  try_window(30, 8, has_room: false)
}
