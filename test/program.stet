// Helps a script to run the built program, PROGRAM, on a terminal of its own.
import exec
import tasks
import extra/tui

pub const down = "\x1b[B"

// The program's output is played on `screen`, which is a terminal emulator.
pub type Program { child: exec.Child, screen: tui.Pane }

pub fn Program.start(
  files: [Str],
  date: Str?,
  columns: tui.Dimension,
  rows: tui.Dimension,
) -> Program {
  path = Env.get("PROGRAM") else panic("PROGRAM isn't set")
  options = exec.Start {
    input: :terminal,
    output: :terminal,
    rows,
    columns,
    input_permit: exec.any_input(),
  }

  command: Command = "{path} --date={exec.any_argument(date)} {exec.any_argument(files)}"
  :started(child) = exec.start(command, options) else panic("it didn't start")
  Program { child, screen: tui.Pane.new(columns, rows, 0) }
}

pub fn Program.text(self) -> Text { @screen.frame(0).text() }

// Unlike the text, these show which row is selected.
pub fn Program.styled_rows(self) -> List<List<tui.Run>> { @screen.frame(0).runs() }

// Returns the screen's rows, with one space between words.
pub fn Program.rows(self) -> List<Text> {
  @text().lines().map(line => line.words().list().join(" "))
}

// Returns just the rows that are claims.
pub fn Program.listed(self) -> List<Text> { @rows().filter(row => row.starts_with("1 in ")) }

// Fails the script, and shows the screen, unless `is_right`.
pub fn Program.check(self, is_right: Bool, problem: Str) {
  if not is_right {
    panic("{problem}, at {@screen.columns} by {@screen.rows}:\n{@text()}")
  }
}

pub fn Program.wait_for(edit self, text: Str) {
  while @screen.is_updating() or not @text().contains(text) {
    output = @next_output() catch _ { none }
    _ = @screen.push(output else panic("it didn't show {text}, but {@text()}"))
  }
}

// Types the keys, and waits for the screen to show `until`.
pub fn Program.press(edit self, keys: Str, until: Str) {
  @send(keys)
  @wait_for(until)
}

// Types keys that end the program, and returns all that it wrote after them.
pub fn Program.finish(take self, keys: Str) -> List<u8> {
  @send(keys)

  // Read to the end, since it can't end while the terminal's buffer is full.
  var output = List<u8>()
  while @next_output() is some(more) { output.extend(more) }
  if not exec.wait_for_end(@child) is :exited(0) { panic("it didn't end cleanly") }
  output
}

// Types the keys and then p, which has to print `sentence`.
pub fn Program.check_prints(take self, keys: Str, sentence: Str) {
  if not @finish("{keys}p").contains("{sentence}\r\n") { panic("it didn't print: {sentence}") }
}

fn Program.send(self, keys: Str) {
  terminal = Exec.stream(@child, :input) else panic("it has no terminal")
  terminal.add(keys.bytes)
}

// Returns none once the program has closed its terminal.
fn Program.next_output(self) -> List<u8>? {
  terminal = Exec.stream(@child, :input) else panic("it has no terminal")
  tasks.limit_waits(10s, () => terminal.next())
}
