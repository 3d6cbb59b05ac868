import tasks
import ./fixtures

fn load(files: [Str], units: Units = :metric) -> List<Town> {
  fixtures.read_towns(files, "Default", units)
}

fn refusal(text: Str) -> Text {
  _ = load([text]) catch e { return "{e.line}: {e.reason}" }
  "accepted"
}

test "readings are exact, and a blank cell or an absent row is missing" {
  [town] = load(["date,high,low,rain\n1970-01-04,1.5,-0.25,T\n1970-01-01, 2 ,M,\n,,,\n"])
    else panic("there's one town")
  expect town.name == "Default"
  expect [0, 1, 3].map(day => town.highs.at(day)) == [2000, none, 1500]
  expect town.lows.at(0) is none and town.lows.at(3) == -250
  expect town.rain.at(0) is none and town.rain.at(3) == 0
}

test "a town's files are joined, however its name is capitalized" {
  towns = load([
    "town,date,rain\nOrsk,1970-01-01,1\nÅby,1970-01-01,2\nashby,1970-01-01,3\n",
    "Date,Town,Rain\r\n1970-01-02,ORSK,4\r\n1970-01-01,Orsk,1.0\r\n",
  ])
  expect towns.map(town => town.name) == ["ashby", "Orsk", "Åby"]
  expect towns[1].rain.at(0) == 1000 and towns[1].rain.at(1) == 4000
}

test "NOAA's headings are understood" {
  text = "STATION,NAME,DATE,PRCP,SNOW,TMAX,TMIN\nUS1,\"RENO, NV US\",1970-01-01,0.01,0,101,70\n"
  town = load([text], :us)[0]
  expect town.name == "RENO, NV US"
  expect (town.highs.at(0), town.lows.at(0), town.rain.at(0)) == (101_000, 70_000, 10)
  expect load(["station,date,tmax\nUS1,1970-01-01,5\n"])[0].name == "US1"
}

test "a town's name can't drive the terminal" {
  expect not load(["town,date,rain\na\x1b[2Jb,1970-01-01,1\n"])[0].name.contains("\x1b")
}

test "a bad line is refused, with its number" {
  expect refusal("") == "1: there's no date column"
  expect refusal("date,wind\n") == "1: there's no high, low or rain column"
  expect refusal("date,low\n2026-02-29,1\n") == `2: "2026-02-29" isn't a date such as 2027-01-09`
  expect refusal("town,date,low\n ,2026-01-01,1\n") == "2: the town is blank"
  expect refusal("date,low\n2026-01-01,1\n2026-01-01,2\n")
    == "3: Default already has a different low for 2026-01-01"
  for row in ["2026-01-01,1,2", "2026-01-01"] {
    expect refusal("date,low\n{row}\n")
      == "2: a row has a different number of cells than the header"
  }

  expect refusal("date,high,tmax\n").starts_with("1: ")
  for cell in ["T", "1.2345", "warm"] {
    expect refusal("date,low\n2026-01-01,{cell}\n")
      == "2: the low \"{cell}\" isn't a number with at most three decimal places"
  }
}

test "a code for a missing reading isn't taken for weather" {
  expect refusal("date,low\n2026-01-01,-9999\n").starts_with("2: the low -9999 isn't between")
  expect refusal("date,high\n2026-01-01,99.9\n").contains("between -95 and 65 °C")
  expect refusal("date,rain\n2026-01-01,-1\n").contains("between 0 and 2000 mm")
}

test "a damaged file is read or refused, and never crashes" (position: u16, new_byte: u8?) {
  var input = copy "town,date,high,rain\n\"A, B\",2026-01-02,-1.5,T\nC,2026-01-01,,3\n".bytes
  index = Int(position) % input.size
  if new_byte is some(byte) { input[index] = byte } else { input.truncate(index) }
  _ = tasks.isolated(limits: tasks.Limits { cpu: :total(5s) }, () => refusal(input.utf8_lossy()))
}

// With so few towns, stations, days and values, rows often repeat or contradict each other.
type Few = Int where 0 <= it <= 2

data Row {
  town: Few,
  station: Few?,
  day: Few,
  measure: Measure,
  tenths: Few?,
  is_in_second_file: Bool,
}

const names: List<Text> = ["Ashby", "Orsk", "Tarn"]

// Writes the rows as two files, whose columns are in opposite orders.
fn load_rows(rows: [Row]) -> List<Town> {
  var first = "town,date,high,low,rain,station\n", second = "station,rain,low,high,date,town\n"
  for row in rows {
    var cells: List<Text> = [names[row.town], "1970-01-0{1 + 2 * row.day}", "", "", "", ""]
    if row.tenths is some(tenths) { cells[2 + Int(row.measure)] = "0.{tenths}" }
    if row.station is some(number) { cells[5] = "US{number}" }
    if row.is_in_second_file {
      cells[5] = " {cells[5]} "
      second.add("{cells.reversed().join(",")}\n")
    } else {
      first.add("{cells.join(",")}\n")
    }
  }

  load([first, second])
}

fn refused_line(rows: [Row]) -> Int? {
  _ = load_rows(rows) catch e { return e.line }
  none
}

// Whether two rows can't both be true of one station.
fn clash(a: Row, b: Row) -> Bool {
  if a.town != b.town { return false }
  if a.station is not none and b.station is not none and a.station != b.station { return true }
  if a.day != b.day { return false }
  (some(a_tenths), some(b_tenths)) = (a.tenths, b.tenths) else return false
  match (a.measure, b.measure) {
    (:low, :high) => a_tenths > b_tenths
    (:high, :low) => a_tenths < b_tenths
    else => a.measure == b.measure and a_tenths != b_tenths
  }
}

test "a row is refused if it clashes with an earlier one, and otherwise its reading is kept" (
  rows: List<Row>,
) {
  var kept = List<Row>(), model = Map<(Text, Int, Measure), Int>()
  for row in rows.sorted_by(row => row.is_in_second_file) {
    if kept.any(earlier => clash(earlier, row)) {
      line = 2 + kept.count(earlier => earlier.is_in_second_file == row.is_in_second_file)
      expect refused_line(kept + [row]) == line
      continue
    }

    kept.push(row)
    if row.tenths is some(tenths) {
      model[(names[row.town], 2 * row.day, row.measure)] = 100 * tenths
    }
  }

  towns = load_rows(kept)
  expect towns.size == Set.of(rows.map(row => row.town)).size
  for town in towns {
    for measure in Measure.all {
      for day in -1..=5 {
        expect town.series(measure).at(day) == model.get((town.name, day, measure))
      }
    }
  }
}

test "two ids are refused in any order, whatever is read between them" {
  (first, last) = each(("US1", "US2"), ("US2", "US1"), ("US1", "us1"))
  between =
    each("town,date,low\nAshby,1970-01-01,1\n", "station,name,date,low\n,Ashby,1970-01-01,1\n")

  // The readings disagree too, but the ids are the reason for that.
  files: List<Str> = [
    "station,name,date,high\n{first},Ashby,1970-01-01,5\n",
    between,
    "station,name,date,high\n{last},ASHBY,1970-01-01,6\n",
  ]
  _ = load(files) catch e {
    expect e.reason.starts_with("Ashby has two station ids, {first} and {last}.")
    return
  }

  panic("they were joined")
}

test "an id that stands in for a name is still an id" {
  expect load(["station,date,low\nUS1,1970-01-01,1\nUS2,1970-01-01,2\n"]).size == 2
  expect load([
    "station,date,low\nUS1,1970-01-01,1\n", "station,name,date,low\nUS2,US1,1970-01-02,1\n",
  ]) fails BadLine { line: 2, .. }
}

test "-99°F and 999.9 mm aren't taken for weather" {
  expect load(["date,low\n2027-01-07,-99\n"], :us) fails BadLine { line: 2, .. }
  expect load(["date,rain\n2015-01-07,999.9\n"]) fails BadLine { line: 2, .. }
}

fn is_accepted(cell: Str, measure: Measure, units: Units) -> Bool {
  _ = load(["date,{measure.label}\n2026-01-01,{cell}\n"], units) catch _ { return false }
  true
}

test "a row of nines is a reading only if ordinary weather could give it" {
  (measure, units) = (each(Measure.all), each(Units.all))
  whole = each(9, 99, 999, 9999) * each(1, -1)
  is_ordinary = match (measure, units) {
    (:rain, :metric) => whole is 9 | 99
    (:rain, :us) => whole == 9
    (_, :metric) => whole is -9 | 9
    (_, :us) => whole is -9 | 9 | 99
  }

  for fraction in ["", ".0", ".9", ".90", ".99", ".999"] {
    expect is_accepted("{whole}{fraction}", measure, units) == is_ordinary
  }
}

test "extreme weather beside a code is still a reading" {
  for cell in ["-98.9", "-99.1", "-100"] { expect is_accepted(cell, :low, :us) }
  for cell in ["998.9", "999.1", "1000"] { expect is_accepted(cell, :rain, :metric) }
}

// A column that may be added to a file, what it's for, and a cell for it.
table Extra    | heading: Str | purpose: Str | cell: Str {
  flag         | "flag"       | ""           | "X"
  capital_flag | " Flag"      | ""           | "99"
  unnamed      | ""           | ""           | ""
  space        | " "          | ""           | "7"
  snow         | "SNOW"       | ""           | "-9999"
  date         | "Date "      | "date"       | "1970-01-01"
  town         | "town"       | "town"       | "Default"
  noaa_town    | "NAME"       | "town"       | "Default"
  station      | "STATION"    | "station"    | "Default"
  high         | "high"       | "high"       | "9"
  noaa_high    | "TMAX"       | "high"       | "9"
  low          | "Low"        | "low"        | "1"
  noaa_low     | "tmin"       | "low"        | "1"
  noaa_rain    | "PRCP"       | "rain"       | "2"
}

fn file_with(before: [Extra], after: [Extra]) -> Text {
  headings =
    before.map(extra => extra.heading) + ["date", "rain"] + after.map(extra => extra.heading)
  cells = before.map(extra => extra.cell) + ["1970-01-01", "2"] + after.map(extra => extra.cell)
  "{headings.join(",")}\n{cells.join(",")}\n"
}

test "an unused column changes nothing, and a second one for anything else is refused by name" (
  extras: List<(Extra, Bool)>,
) {
  var before = List<Extra>(), after = List<Extra>(), purposes = Set.of<Str>(["date", "rain"])
  for (extra, goes_first) in extras {
    if extra.purpose != "" and not purposes.add(extra.purpose) {
      expect refusal(file_with(before, after + [extra]))
        == "1: there's more than one {extra.purpose} column"
      continue
    }

    if goes_first { before.push(extra) } else { after.push(extra) }
    used = (before + after).filter(column => column.purpose != "")
    expect load([file_with(before, after)]) == load([file_with([], used)])
  }
}

test "a doubled column is refused on the line that the headings are on" {
  expect refusal("\n\ndate,low,low\n") == "3: there's more than one low column"
}

test "a column that's absent is refused on line 1, wherever the headings are" {
  expect refusal("\n\nlow\n") == "1: there's no date column"
  expect refusal("\n\ndate\n") == "1: there's no high, low or rain column"
}

// What an unused column may hold, and whether it opens a quote that its line doesn't close.
table Note          | cell: Str              | is_good: Bool | spans_lines: Bool {
  blank             | ""                     | true          | false
  word              | "hail"                 | true          | false
  empty_quotes      | `""`                   | true          | false
  quoted            | `"hail, 2"" deep"`     | true          | false
  inches            | `2" of snow`           | false         | false
  after_quote       | `"hail" again`         | false         | false
  ditto             | `"`                    | false         | true
  unclosed          | `"2"" deep`            | false         | true
  two_lines         | "\"hail\nand snow\""   | false         | true
  two_windows_lines | "\"hail\r\nand snow\"" | false         | true
  two_mac_lines     | "\"hail\rand snow\""   | false         | true
  blank_lines       | "\"\n\""               | false         | true
}

// The first note is the column's heading, and the rest are on rows that may have nothing else.
test "whatever the notes say, every row is read, or the first bad line is refused" (
  notes: List<(Note, Bool)>,
  is_first_column: Bool,
  has_windows_lines: Bool,
) {
  var text = "", plain = "", expected: (Int, Note)? = none
  for at, (note, has_reading) in notes + [(Note.blank, true)] {
    cells: Text = if at == 0 {
      "date,high"
    } else if has_reading {
      "{date_of(at)},{at % 60}"
    } else {
      ","
    }

    lacks_date = at > 0 and not has_reading and note is not :blank | :empty_quotes
    if (lacks_date or not note.is_good) and expected is none {
      expected = (text.count("\n") + 1, note)
    }

    text.add(if is_first_column { "{note.cell},{cells}" } else { "{cells},{note.cell}" })
    text.add(if has_windows_lines { "\r\n" } else { "\n" })
    plain.add("{cells}\n")
  }

  if expected is some((line, note)) {
    expect refusal(text).starts_with("{line}: ")
    expect refusal(text).contains("spans lines") == note.spans_lines
  } else {
    expect load([text]) == load([plain])
  }
}

test "a reading or a name that spans lines is refused too" {
  row = each("\"A\nB\",1970-01-01,1", "A,\"1970-01-01\n\",1", "A,1970-01-01,\"1\n\"", "\"A\nB\",1")
  expect refusal("town,date,low\n\n{row}\n").starts_with("3: a cell spans lines")
}

test "a quote that's left open on the last line spans nothing" {
  expect refusal("date,low,notes\n1970-01-01,1,\"hai{each("", "l\n")}") == "2: a quote isn't closed"
}
