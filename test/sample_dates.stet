// Opens the README's sample towns at many widths, and reads the dates off the screen.
import exec
import io
import settings
import tasks
import extra/tui
import ./run { wait_for }

const make_stations: [u8] = embed "../sample/make_stations.py"

// Types `keys`, waits for `awaited` and then prints. Returns that screen's rows, and what followed.
fn visit(columns: tui.Dimension, keys: Str, awaited: Str) -> (List<Text>, List<u8>) {
  program = settings.program("PROGRAM") else panic("PROGRAM isn't set")
  options = exec.Start {
    input: :terminal,
    output: :terminal,
    rows: 24,
    columns,
    input_permit: exec.any_input(),
  }

  files = ["Ashby.csv", "Coldwell.csv", "Port Marren.csv", "Sunderfield.csv"]
  command: Command = "{program} {exec.any_argument(files)}"
  :started(child) = exec.start(command, options) else panic("it didn't start")
  terminal = Exec.stream(child, :input) else panic("it has no terminal")
  var screen = tui.Pane.new(columns, 24, 0)
  wait_for(terminal, edit screen, "enter open")
  terminal.add(keys.bytes)
  wait_for(terminal, edit screen, awaited)

  terminal.add("p".bytes)
  var output = List<u8>()
  while tasks.limit_waits(10s, () => terminal.next()) is some(more) { output.extend(more) }
  if not exec.wait_for_end(child) is :exited(0) { panic("it didn't end cleanly") }
  (screen.frame(0).text().lines().map(line => line.words().list().join(" ")), output)
}

fn check_first_day(columns: tui.Dimension) {
  (rows, _) = visit(columns, "\r", "escape back")
  figure = if columns == 80 { "4 Jan 2027 6.3 mm" } else { " 6.3 mm" }
  if not rows.any(row => row.replace("…6", " 6").contains(figure)) {
    panic("at {columns} columns, the first day can't be read:\n{rows.join("\n")}")
  }
}

const frosts =
  "From 27 October 2026 to 9 January 2027, Coldwell had 75 days in a row with a frost, "
    + "its longest run of frosts since the 81 days of 20 November 2025 to 8 February 2026."

fn check_frosts(columns: tui.Dimension, dates: Str) {
  (rows, _) = visit(columns, "", "q quit")
  at = rows
      .filter(row => row.starts_with("1 in "))
      .find("1 in 335 Coldwell Longest run of frosts since {dates}")
    else panic("at {columns} columns, the frosts' row is wrong:\n{rows.join("\n")}")
  (_, output) = visit(columns, "\x1b[B".repeat(at), "Coldwell had 75 days")
  if not output.contains(frosts + "\r\n") { panic("it didn't print the sentence") }
}

fn main() {
  io.save("make_stations.py", make_stations)
  _ = exec.output("python3 make_stations.py .", timeout: 60s)
  for columns in 40..=80 { check_first_day(columns) }
  check_frosts(120, "20 Nov 2025–8 Feb 2026")
  check_frosts(80, "8 Feb 2026")
}
