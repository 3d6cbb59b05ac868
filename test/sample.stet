// Helps a script to make and open the README's sample towns.
import exec
import io
import extra/tui
import ./program { Program }

const make_stations: [u8] = embed "../sample/make_stations.py"

const files: List<Str> = ["Ashby.csv", "Coldwell.csv", "Port Marren.csv", "Sunderfield.csv"]

// Writes their files in the script's folder.
pub fn make() {
  io.save("make_stations.py", make_stations)
  _ = exec.output("python3 make_stations.py .", timeout: 60s)
}

// Opens them on their last day, whatever the computer's date is, and waits for the list.
pub fn open(columns: tui.Dimension = 80, rows: tui.Dimension = 24) -> Program {
  var program = Program.start(files, "2027-01-09", columns, rows)
  program.wait_for("enter open")
  program
}
