// Opens the README's sample towns, and prints claims with and without a placing.
import exec
import io
import settings
import tasks
import extra/tui
import ./run { wait_for }

const make_stations: [u8] = embed "../sample/make_stations.py"

// Returns how far down the list the row is.
fn position(screen: tui.Pane, row: Str) -> Size {
  text = screen.frame(0).text()
  rows = text.lines()
    .map(line => line.words().list().join(" "))
    .filter(line => line.starts_with("1 in "))
  rows.find_where(line => line.contains(row)) else panic("it isn't listed:\n{text}")
}

fn check_row(row: Str, is_yesterday: Bool, sentence: Str) {
  program = settings.program("PROGRAM") else panic("PROGRAM isn't set")
  options = exec.Start {
    input: :terminal,
    output: :terminal,
    rows: 50,
    columns: 80,
    input_permit: exec.any_input(),
  }

  files = ["Ashby.csv", "Coldwell.csv", "Port Marren.csv", "Sunderfield.csv"]
  command: Command = "{program} {exec.any_argument(files)}"
  :started(child) = exec.start(command, options) else panic("it didn't start")
  terminal = Exec.stream(child, :input) else panic("it has no terminal")
  var screen = tui.Pane.new(80, 50, 0)
  wait_for(terminal, edit screen, "q quit")
  if is_yesterday {
    terminal.add("[".bytes)
    wait_for(terminal, edit screen, "8 January 2027 (not today)")
  }

  terminal.add(("\x1b[B".repeat(position(screen, row)) + "p").bytes)
  var output = List<u8>()
  while tasks.limit_waits(10s, () => terminal.next()) is some(more) { output.extend(more) }
  if not exec.wait_for_end(child) is :exited(0) { panic("it didn't end cleanly") }
  if not output.contains(sentence) { panic("it didn't print: {sentence}") }
}

fn main() {
  io.save("make_stations.py", make_stations)
  _ = exec.output("python3 make_stations.py .", timeout: 60s)
  check_row(
    "Ashby Wettest January day in 10 years",
    is_yesterday: false,
    "On 9 January 2027, Ashby had 33.8 mm of rain, its wettest January day in 10 years, since the "
      + "38.3 mm of 27 January 2016, and its third wettest January day on record, in readings "
      + "that go back to January 1961.",
  )
  check_row(
    "Ashby Wettest day since 4 Oct 2026",
    is_yesterday: true,
    "On 8 January 2027, Ashby had 26.9 mm of rain, its wettest day since the 37.1 mm of "
      + "4 October 2026.",
  )
  check_row(
    "Ashby Wettest January day in 10 years",
    is_yesterday: true,
    "On 8 January 2027, Ashby had 26.9 mm of rain, its wettest January day in 10 years, since the "
      + "38.3 mm of 27 January 2016, and its fifth wettest January day on record up to then, in "
      + "readings that go back to January 1961.",
  )
}
