// Types into the built program on a terminal of its own, and checks what it draws.
//
// Keep this to starting, a key or two and quitting. Test whole screens with a ui.Session.
import io
import ./program { Program }

fn main() {
  io.save("Ashby.csv", "date,rain\n1999-12-31,30\n")
  var program = Program.start(["Ashby.csv"], date: none, columns: 80, rows: 24)
  program.wait_for("31 December 1999")
  _ = program.finish("q")
}
