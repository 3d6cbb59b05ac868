// Opens the README's sample towns, and narrows to their months and years.
import exec
import io
import settings
import tasks
import extra/tui
import ./run { wait_for }

const make_stations: [u8] = embed "../sample/make_stations.py"

const expected_rows: List<Text> = [
  "1 in 67 Ashby Wettest start to January on record",
  "1 in 67 Port Marren Wettest start to January on record",
  "Coldwell Wettest start to January in 51 years",
  "Sunderfield Wettest start to January in 31 years",
  "Sunderfield Warmest start to January in 27 years",
]

const sentence = "From 1 to 9 January 2027, Sunderfield had temperatures averaging 7.79°C, its "
  + "warmest start to January in 27 years, since the 12.58°C of 1 to 9 January 2000."

fn check_rows(screen: tui.Pane) {
  text = screen.frame(0).text()
  rows =
    text.lines().map(line => line.words().list().join(" ")).filter(row => row.starts_with("1 in "))
  is_right = rows.size == expected_rows.size
    and every at, row in rows { row.contains(expected_rows[at]) }
  if not is_right { panic("the list is wrong:\n{text}") }
}

fn main() {
  io.save("make_stations.py", make_stations)
  _ = exec.output("python3 make_stations.py .", timeout: 60s)
  program = settings.program("PROGRAM") else panic("PROGRAM isn't set")
  options = exec.Start {
    input: :terminal,
    output: :terminal,
    rows: 24,
    columns: 80,
    input_permit: exec.any_input(),
  }

  files = ["Ashby.csv", "Coldwell.csv", "Port Marren.csv", "Sunderfield.csv"]
  command: Command = "{program} {exec.any_argument(files)}"
  :started(child) = exec.start(command, options) else panic("it didn't start")
  terminal = Exec.stream(child, :input) else panic("it has no terminal")
  var screen = tui.Pane.new(80, 24, 0)
  wait_for(terminal, edit screen, "m month/year")
  terminal.add("m".bytes)
  wait_for(terminal, edit screen, "months and years only")
  check_rows(screen)

  terminal.add("hp".bytes)
  var output = List<u8>()
  while tasks.limit_waits(10s, () => terminal.next()) is some(more) { output.extend(more) }
  if not exec.wait_for_end(child) is :exited(0) { panic("it didn't end cleanly") }
  if not output.contains(sentence) { panic("it didn't print the sentence") }
}
