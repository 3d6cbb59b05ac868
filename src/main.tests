// These tests run the real main on a simulated machine.
import extra/tui
import server/scenarios { CommandResult, HostProcess, becomes_true, run_command, start_command }
import ./fixtures { daily_file, steady_file_from_2015 }
import ./screens

fn with_files(scene: fn()) {
  // Eleven dry days are followed by a long gap, a storm and a reading from the future.
  sparse = daily_file(["date", "rain 0"], "1990-01-01..1990-01-11", [
    "rain 1999-12-31 30",
    "rain 2999-01-01 0",
  ])
  files: List<(Str, [u8])> = [
    ("data/Ashby.csv", sparse),
    ("bad.csv", "date,low\n1999-12-31,cold\n"),
    ("blank.csv", "date,low\n1999-12-31,\n"),
    ("empty.csv", "date,low\n"),
  ]
  scenarios.run(main, autostart: false, files: files, scene)
}

fn screen(process: HostProcess) -> Text {
  var pane = tui.Pane.new(80, 24, 0)
  _ = pane.push(process.terminal_output().bytes)
  pane.frame(0).text()
}

fn start_showing(arguments: Str, expected: Str) -> HostProcess {
  process = start_command(arguments, has_piped_output: true, has_terminal: true)
  expect becomes_true(5s, () => screen(process).contains(expected))
  process
}

test "it opens on the latest day that isn't in the future, or on --date" with scenarios {
  with_files(() => {
    _ = start_showing("data/Ashby.csv", "31 December 1999")
    _ = start_showing("data/Ashby.csv --date 1990-01-01", "1 January 1990")
  })
}

test "p prints the chosen claim, and nothing else, on standard output" with scenarios {
  with_files(() => {
    process = start_showing("data/Ashby.csv", "Ashby")
    process.type_text("p")
    expect process.wait_for_exit(5s) == 0
    expect process.stdout()
      == "On 31 December 1999, Ashby had 30 mm of rain, its wettest day on record up to then, "
        + "in readings that go back to January 1990, although readings are missing for 3,640 of the days compared.\n"
  })
}

test "q and Ctrl-C leave without printing anything" with scenarios {
  with_files(
    () => for (key, code) in [("q", 0), ("\x03", 130)] {
      process = start_showing("data/Ashby.csv", "Ashby")
      process.type_text(key)
      expect process.wait_for_exit(5s) == code and process.stdout() == ""
    }
  )
}

test "it says why it can't start" with scenarios {
  with_files(() => {
    bad_cell = `bad.csv, line 2: the low "cold" isn't a number with at most three decimal places`
    expect run_command("bad.csv") == CommandResult { exit_code: 1, stderr: "warmest: {bad_cell}\n" }
    expect run_command("absent.csv")
      == CommandResult { exit_code: 1, stderr: "warmest: absent.csv: no such file or folder\n" }
    expect run_command("empty.csv")
      == CommandResult { exit_code: 1, stderr: "warmest: the files have no readings up to today\n" }
    expect run_command("data/Ashby.csv").stderr.contains("can't use the terminal")
    expect run_command("").exit_code == 2
  })
}

test "a date that doesn't exist, or unknown units, is refused by the option's name" with scenarios {
  with_files(() => {
    (option, fault) = each(
      ("--date 2027-02-29", "--date must be a date, such as 2026-01-02"),
      ("--units imperial", "--units has to be one of metric, us"),
    )
    expect run_command("data/Ashby.csv {option}")
      == CommandResult { exit_code: 2, stderr: "warmest: {fault} (see --help)\n" }
  })
}

test "a town whose file has no readings at all is named as missing" with scenarios {
  with_files(() => {
    _ = start_showing("data/Ashby.csv blank.csv", "Readings missing on this day: blank")
    _ = start_showing("data/Ashby.csv empty.csv", "Readings missing on this day: empty")
  })
}

// Starts the program on a file that ends today.
fn start_today() -> HostProcess {
  today = time.date(Clock.now()).day_number()
  scenarios.write_file("Tarn.csv", "date,low\n{history.date_of(today)},5\n")
  process = start_showing("Tarn.csv", "Nothing stands out")
  expect not screen(process).contains("not today")
  process
}

test "left open overnight, it says that the day isn't today" with scenarios {
  with_files(() => {
    process = start_today()
    scenarios.move_clock(24h)
    process.type_text("a")
    expect becomes_true(5s, () => screen(process).contains("(not today)"))
  })
}

test "however the computer's date moves, the title follows it with no key pressed" with scenarios {
  with_files(() => {
    process = start_today()
    var days_on = 0
    for _ in 0..2 {
      days = each(-1, 0, 1, 400)
      scenarios.move_clock(24h * days)
      days_on += days
      scenarios.wait(2s)
      expect screen(process).contains("(not today)") == (days_on != 0)
    }
  })
}

test "a file named St. Ives isn't the town of St" { expect file_stem("St. Ives") == "St. Ives" }

test "a town's name survives being a file's, in any folder and with or without an extension" {
  name = each("Ashby", "Åby", "St. Ives", "Sault Ste. Marie", "Washington D.C.")
  path = each("", "./", "data.2027/") + name + each("", ".csv", ".CSV", ".txt")
  expect file_stem(path) == name
}

// Enough days to make a claim of 9 January 2027. A row that's added after them is on line 41.
const lead_up = "2026-12-01..2027-01-08"

fn expect_refusal(arguments: Str, message: Str) {
  expect run_command(arguments) == CommandResult { exit_code: 1, stderr: "warmest: {message}\n" }
}

fn print_selected_claim(process: HostProcess) -> Text {
  process.type_text("p")
  expect process.wait_for_exit(5s) == 0
  process.stdout()
}

test "a low above the high is refused, and one that equals it isn't" with scenarios {
  with_files(() => {
    quiet = daily_file(["date", "high 10", "low 3"], lead_up)
    scenarios.write_file("Ashby.csv", quiet + "2027-01-09,2,25\n")
    expect_refusal(
      "Ashby.csv",
      "Ashby.csv, line 41: Ashby's low of 25°C is above its high of 2°C on 2027-01-09",
    )

    scenarios.write_file("Ashby.csv", quiet + "2027-01-09,10,10\n")
    expect print_selected_claim(start_showing("Ashby.csv --date 2027-01-09", "On air"))
      == "On 9 January 2027, Ashby had a low of 10°C, its warmest night on record, "
        + "in readings that go back to December 2026.\n"
  })
}

test "a low above another file's high is refused in the second file, on any date" with scenarios {
  with_files(() => {
    scenarios.write_file("highs.csv", "date,town,high\n2027-01-09,Ashby,-3\n")
    scenarios.write_file("lows.csv", "date,town,low\n2027-01-09,ashby,-2.9\n")
    fault = "low of -2.9°C is above its high of -3°C on 2027-01-09"
    for option in ["", " --date 2027-01-01"] {
      expect_refusal("highs.csv lows.csv{option}", "lows.csv, line 2: Ashby's {fault}")
      expect_refusal("lows.csv highs.csv{option}", "highs.csv, line 2: ashby's {fault}")
    }
  })
}

fn quiet_station() -> Text {
  daily_file(["STATION US1", "NAME Ashby", "DATE", "TMAX 10"], lead_up)
}

test "a town's second station id is refused where it first appears" with scenarios {
  with_files(() => {
    row = "US2,Ashby,2027-01-09,14\n"
    fault = "Ashby has two station ids, US1 and US2. "
      + "Rename one to keep them apart, or remove the STATION column to join them"
    scenarios.write_file("ids.csv", quiet_station() + row)
    expect_refusal("ids.csv", "ids.csv, line 41: {fault}")

    scenarios.write_file("ids.csv", quiet_station())
    scenarios.write_file("more.csv", "STATION,NAME,DATE,TMAX\n{row}")
    expect_refusal("ids.csv more.csv", "more.csv, line 2: {fault}")
  })
}

test "a file with no station ids joins a station's town by name" with scenarios {
  with_files(() => {
    scenarios.write_file("ids.csv", quiet_station())
    scenarios.write_file("morning.csv", "date,town,high\n2027-01-09,Ashby,14\n")
    process = start_showing("ids.csv morning.csv --date 2027-01-09", "On air")
    expect screen(process).contains("Not in the files: Ashby (low, rain)")
    expect print_selected_claim(process)
      == "On 9 January 2027, Ashby had a high of 14°C, its warmest day on record, "
        + "in readings that go back to December 2026.\n"
  })
}

fn downpour(heading: Str) -> Text {
  daily_file(["date", "high 10", "low 3", "{heading} 1"], lead_up, ["{heading} 2027-01-09 80"])
}

test "rain under an unknown heading is said not to be in the files" with scenarios {
  with_files(() => {
    scenarios.write_file("Ashby.csv", downpour("rainfall"))
    unread = start_showing("Ashby.csv --date 2027-01-09", "Nothing stands out on this day.")
    expect screen(unread).contains("Not in the files: Ashby (rain)")

    scenarios.write_file("Ashby.csv", downpour("rain"))
    loaded = start_showing("Ashby.csv --date 2027-01-09", "1 in 40 Ashby Wettest day on record")
    expect not screen(loaded).contains("Not in the files")
  })
}

// Returns the rows that say what wasn't loaded or reported.
fn warnings(process: HostProcess) -> List<Text> {
  screen(process)
    .lines()
    .filter(row => row.contains("Not in the files") or row.contains("Readings missing"))
    .map(row => "{row.trim()}")
}

test "what's not in the files follows the narrowing, and leaves out a silent town" with scenarios {
  with_files(() => {
    scenarios.write_file("Ashby.csv", downpour("rainfall"))
    scenarios.write_file("Birch.csv", "date,rain\n2027-01-09,0\n")
    scenarios.write_file("Cole.csv", "date,high,low,rain\n2027-01-09,10,3,0\n")
    scenarios.write_file("Dell.csv", "date,high,low,rain\n")
    process = start_showing("Dell.csv Cole.csv Birch.csv Ashby.csv --date 2027-01-09", "all towns")
    dell = "Readings missing on this day: Dell"
    expect warnings(process)
      == ["Not in the files for 2 towns: Ashby (rain), Birch (high, low)", dell]

    process.type_text("r")
    expect becomes_true(5s, () => warnings(process) == ["Not in the files: Ashby (rain)", dell])
    process.type_text("c")
    expect becomes_true(
      5s,
      () => warnings(process) == ["Not in the files: Birch (high, low)", dell],
    )
    process.type_text("atcole\r")
    expect becomes_true(5s, () => screen(process).contains("in Cole"))
    expect warnings(process).is_empty()
  })
}

test "--date prints a day that a later one has beaten as on record up to then" with scenarios {
  with_files(() => {
    highs: List<Str> = ["high 2027-01-08 20", "high 2027-01-09 25"]
    scenarios.write_file("Ashby.csv", steady_file_from_2015("2027-01-09", highs))
    expect print_selected_claim(start_showing("Ashby.csv --date 2027-01-08", "On air"))
      == "On 8 January 2027, Ashby had a high of 20°C, its warmest day on record up to then, "
        + "in readings that go back to January 2015.\n"
  })
}

test "two flag columns are ignored, and two rain columns are refused" with scenarios {
  with_files(() => {
    flagged = daily_file(
      ["date", "high 10", "flag", "low 2", "flag", "rain 0"],
      "2026-01-01..2027-01-09",
      ["high 2027-01-09 20"],
    )
    scenarios.write_file("Ashby.csv", flagged)
    process = start_showing("Ashby.csv --date 2027-01-09", "Warmest day on record")
    expect print_selected_claim(process)
      == "On 9 January 2027, Ashby had a high of 20°C, its warmest day on record, "
        + "in readings that go back to January 2026.\n"

    scenarios.write_file("Ashby.csv", flagged.replace("flag,low,flag,rain", "rain,low,flag,PRCP"))
    expect_refusal("Ashby.csv", "Ashby.csv, line 1: there's more than one rain column")
  })
}

// Two changes to a high that's usually 10. With both, the sentence ends as `second_warmest` does.
const warmest_day = "high 2020-07-01 40"
const warm_today = "high 2027-01-09 20"

const second_warmest = "had a high of 20°C, its warmest day in six years, since the 40°C of "
  + "1 July 2020, and its second warmest day on record, in readings that go back to January 2015.\n"

fn write_note(note: Str, dates: Str) {
  changes: List<Str> = [warmest_day, warm_today, "notes {dates} {note}"]
  noted = daily_file(["date", "high 10", "notes"], "2015-01-01..2027-01-09", changes)
  scenarios.write_file("Ashby.csv", noted)
}

test "ditto marks are refused, and a quoted note on one line isn't" with scenarios {
  with_files(() => {
    write_note(`"hail, 2"" deep"`, "2020-06-30")
    expect print_selected_claim(start_showing("Ashby.csv --date 2027-01-09", "On air"))
      == "On 9 January 2027, Ashby {second_warmest}"

    write_note(`"`, "2020-06-30..2020-07-01")
    expect_refusal(
      "Ashby.csv",
      "Ashby.csv, line 2009: a cell spans lines, since its quote isn't closed on this one",
    )
  })
}

test "AYDIN's archive and Aydın's recent file are one town" with scenarios {
  with_files(() => {
    (archived, recent) = each(("AYDIN", "Aydın"), ("İZMİR", "İzmir"), ("IZMIR", "İzmir"))
    for (file, town, dates, change) in [
      ("archive.csv", archived, "2015-01-01..2025-12-31", warmest_day),
      ("recent.csv", recent, "2026-01-01..2027-01-09", warm_today),
    ] {
      scenarios.write_file(file, daily_file(["date", "high 10", "town {town}"], dates, [change]))
    }

    expect print_selected_claim(start_showing("archive.csv recent.csv --date 2027-01-09", "On air"))
      == "On 9 January 2027, {archived} {second_warmest}"
  })
}

test "a NOAA file opens with --units us, and is refused without it" with scenarios {
  with_files(() => {
    noaa = daily_file(
      ["STATION US1", `NAME "RENO, NV US"`, "DATE", "TMAX 50", "PRCP 0"],
      "2015-01-01..2027-01-09",
      ["TMAX 2027-01-09 71", "PRCP 2020-07-01 2", "PRCP 2027-01-09 1.25"],
    )
    scenarios.write_file("noaa.csv", noaa)
    process = start_showing("noaa.csv --units us", "On air")
    at = screens.rows_of(screen(process))
        .filter(row => row.starts_with("1 in "))
        .find("1 in 2,383 RENO, NV US Wettest day in six years")
      else panic("it isn't listed")
    process.type_text(screens.down.repeat(at))
    expect print_selected_claim(process)
      == "On 9 January 2027, RENO, NV US had 1.25 in of rain, its wettest day in six years, since "
        + "the 2 in of 1 July 2020, and its second wettest day on record, in readings that go back "
        + "to January 2015.\n"

    expect_refusal(
      "noaa.csv",
      "noaa.csv, line 4393: the high 71 isn't between -95 and 65 °C. "
        + "Leave a missing reading blank, and check --units",
    )
  })
}

test "a file may have a byte-order mark, but has to be UTF-8" with scenarios {
  with_files(() => {
    towns = daily_file(["date", "town Mâcon", "high 10"], "2026-01-01..2027-01-09", [warm_today])
    scenarios.write_file("towns.csv", "\u{feff}{towns}")
    expect print_selected_claim(start_showing("towns.csv", "On air"))
      == "On 9 January 2027, Mâcon had a high of 20°C, its warmest day on record, "
        + "in readings that go back to January 2026.\n"

    // In Windows-1252, each of these characters is one byte, which is its code point.
    scenarios.write_file("towns.csv", towns.chars.map(char => u8(Int(char))))
    expect_refusal("towns.csv", "towns.csv: it isn't UTF-8 text")
  })
}
