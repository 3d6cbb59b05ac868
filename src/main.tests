// These tests run the real main on a simulated machine.
import extra/tui
import server/scenarios { CommandResult, HostProcess, becomes_true, run_command, start_command }

const ashby = "date,rain\n1990-01-01,30\n1999-12-31,30\n9999-01-01,0\n"

fn with_files(scene: fn()) {
  files: List<(Str, [u8])> = [
    ("data/Ashby.csv", ashby),
    ("bad.csv", "date,low\n1999-12-31,cold\n"),
    ("empty.csv", "date,low\n"),
  ]
  scenarios.run(main, autostart: false, files: files, scene)
}

fn screen(process: HostProcess) -> Text {
  var pane = tui.Pane.new(80, 24, 0)
  _ = pane.push(process.terminal_output().bytes)
  pane.frame(0).text()
}

fn start_showing(arguments: Str, expected: Str) -> HostProcess {
  process = start_command(arguments, has_piped_output: true, has_terminal: true)
  expect becomes_true(5s, () => screen(process).contains(expected))
  process
}

test "it opens on the latest day that isn't in the future, or on --date" with scenarios {
  with_files(() => {
    _ = start_showing("data/Ashby.csv", "1999-12-31")
    _ = start_showing("data/Ashby.csv --date 1990-01-01", "1990-01-01")
  })
}

test "q and Ctrl-C leave without printing anything" with scenarios {
  with_files(
    () => for (key, code) in [("q", 0), ("\x03", 130)] {
      process = start_showing("data/Ashby.csv", "Ashby")
      process.type_text(key)
      expect process.wait_for_exit(5s) == code and process.stdout() == ""
    }
  )
}

test "it says why it can't start" with scenarios {
  with_files(() => {
    bad_cell = `bad.csv, line 2: the low "cold" isn't a number with at most three decimal places`
    expect run_command("bad.csv") == CommandResult { exit_code: 1, stderr: "warmest: {bad_cell}\n" }
    expect run_command("absent.csv")
      == CommandResult { exit_code: 1, stderr: "warmest: absent.csv: no such file or folder\n" }
    expect run_command("empty.csv")
      == CommandResult { exit_code: 1, stderr: "warmest: the files have no readings up to today\n" }
    expect run_command("data/Ashby.csv").stderr.contains("can't use the terminal")
    expect run_command("").exit_code == 2
  })
}
