// Reads station histories from CSV, and gathers them by town.
import csv
import printf
import time
import unicode
import ./history { Day, Measure, Reading, Thousandths, Town, Units, date_of }
import ./town_names { matching_key, sorting_key }
import ./wording { quantity }

pub data BadLine { line: Int, reason: Text }

// The towns read so far, by `matching_key`.
pub type Archive { units: Units, towns: Map<Text, Town> }
  claim every _, town in @towns { has_no_low_above_high(town) }

spec fn has_no_low_above_high(town: Town) -> Bool {
  every day: Int {
    if town.lows.at(day) is some(low) and town.highs.at(day) is some(high) { low <= high }
  }
}

// The weather could reach -99°F or 999 mm, but these are far likelier to mean "missing".
const codes_within_range: List<Int> = [
  -99_000, -99_900, -99_990, -99_999, 999_000, 999_900, 999_990, 999_999,
]

const spans_lines = "a cell spans lines, since its quote isn't closed on this one"

// What the whole file lacks is reported on this line, even if blank ones come before the headings.
const top_of_file = 1

// Where each kind of cell is in a row.
type Columns { date: Int, town: Int?, station: Int?, measures: List<(Measure, Int)> }

pub fn Archive.new(units: Units) -> Archive { Archive { units, towns: Map() } }

// Adds a file's readings. If it has no column for the town, they belong to `default_town`.
pub fn Archive.add_file(edit self, text: Str, default_town: Str) {
  // A named reader would refuse any repeated heading, even one that isn't used.
  var reader = csv.reader(text, ',')
  _ = next_row(edit reader, text)
  headings = reader.row.map(name => usual_heading(name.trim().lower_ascii()))
  columns = find_columns(headings, reader.line)

  // A file with no rows still stands for its town, which hasn't reported.
  if columns.town is none { _ = @add_town(default_town, top_of_file) }
  while next_row(edit reader, text) {
    if reader.row.size != headings.size {
      fail BadLine { line: reader.line, reason: "{csv.ErrorKind.wrong_cell_count.message()}" }
    }

    @add_row(reader.row, reader.line, columns, default_town)
  }
}

// CSV lets a quoted cell span lines, but then a stray quote could swallow the rows that follow it.
// The first such cell starts on the line that its row does.
fn next_row(edit reader: csv.Reader, text: Str) -> Bool {
  has_row = reader.next() catch e {
    has_spanned = line_reached(e, text) > reader.line
    reason: Text = if has_spanned { spans_lines } else { "{e.kind.message()}" }
    fail BadLine { line: reader.line, reason }
  }

  if reader.row.any(cell => cell.has('\n') or cell.has('\r')) {
    fail BadLine { line: reader.line, reason: spans_lines }
  }

  has_row
}

// Returns the line that the reader had got to when it failed. A quote that's never closed is
// reported where it opens, though its cell runs to the end of the text.
fn line_reached(error: csv.ParseError, text: Str) -> Int {
  if error.kind is :unclosed_quote { text.lines().size } else { error.line }
}

// Returns the towns in the order of `sorting_key`.
pub fn Archive.into_towns(take self) -> List<Town> {
  claim every town in result { has_no_low_above_high(town) }

  var towns = List<Town>()
  for _, town in take @towns { towns.push(town) }
  towns.sort_by(town => sorting_key(town.name))
  towns
}

// NOAA's daily summaries have their own names for the same columns.
fn usual_heading(heading: Str) -> Text {
  match heading {
    "name" => "town"
    "tmax" => "high"
    "tmin" => "low"
    "prcp" => "rain"
    else => heading
  }
}

fn find_columns(headings: [Text], headings_line: Int) -> Columns {
  date = find_column(headings, "date", headings_line)
    else fail BadLine { line: top_of_file, reason: "there's no date column" }
  measures = Measure.all.filter_map(
    measure => find_column(headings, measure.label, headings_line).map(at => (measure, at))
  )
  if measures.is_empty() {
    fail BadLine { line: top_of_file, reason: "there's no high, low or rain column" }
  }

  // A station's id names the town if nothing else does, or stations would be mixed up.
  station = find_column(headings, "station", headings_line)
  Columns {
    date,
    town: find_column(headings, "town", headings_line) else station,
    station,
    measures,
  }
}

fn find_column(headings: [Text], name: Str, line: Int) -> Int? {
  if headings.count(heading => heading == name) > 1 {
    fail BadLine { line, reason: "there's more than one {name} column" }
  }

  headings.find(name)
}

fn Archive.add_row(edit self, cells: [Text], line: Int, columns: Columns, default_town: Str) {
  // A spreadsheet often ends with rows that have only commas.
  if cells.all(cell => cell.is_blank()) { return }

  date = cells[columns.date].trim()
  day = time.Date.parse(date)?.day_number()
    else fail BadLine { line, reason: "\"{date}\" isn't a date such as 2027-01-09" }
  units = @units
  edit town = @add_town(if columns.town is some(at) { cells[at] } else { default_town }, line)
  if columns.station is some(at) { add_station_id(edit town, unicode.trim(cells[at]), line) }
  for (measure, at) in columns.measures {
    cell = cells[at].trim()
    if cell is "" | "M" | "NA" { continue }
    add_reading(edit town, measure, day, parse_reading(cell, measure, units, line), line)
  }
}

// Returns the town, which may be there already.
fn Archive.add_town(edit self, written_name: Str, line: Int) -> edit Town fails BadLine {
  name = unicode.trim(written_name)
  if name.is_empty() { fail BadLine { line, reason: "the town is blank" } }

  units = @units
  @towns.get_or_insert_by(matching_key(name), () => Town(printf.replace_control_chars(name), units))
}

// A town has one station, so that no record is set against another site's history.
fn add_station_id(edit town: Town, id: Str, line: Int) {
  if id.is_empty() { return }
  if town.station_id is none { town.station_id = id }
  if town.station_id is some(earlier) and earlier != id {
    reason = "{town.name} has two station ids, {earlier} and {id}. "
      + "Rename one to keep them apart, or remove the STATION column to join them"
    fail BadLine { line, reason }
  }
}

// Files may overlap, as long as they agree. A day's high and low may come from different rows.
fn add_reading(edit town: Town, measure: Measure, day: Day, reading: Reading, line: Int) {
  claim if has_no_low_above_high(old town) { has_no_low_above_high(town) }

  if town.series(measure).at(day) is some(earlier) and earlier != reading {
    reason = "{town.name} already has a different {measure.label} for {date_of(day)}"
    fail BadLine { line, reason }
  }

  day_high: Reading? = if measure is :high { reading } else { town.highs.at(day) }
  day_low: Reading? = if measure is :low { reading } else { town.lows.at(day) }
  if day_low is some(low) and day_high is some(high) and low > high {
    reason = "{town.name}'s low of {quantity(low, :low, town.units)} is above its high of "
      + "{quantity(high, :high, town.units)} on {date_of(day)}"
    fail BadLine { line, reason }
  }

  town.series(measure).put(day, reading)
}

fn parse_reading(cell: Str, measure: Measure, units: Units, line: Int) -> Reading {
  // A trace is rain that was too little to measure.
  if measure is :rain and cell == "T" { return 0 }

  number = Thousandths.read(cell) else {
    reason = "the {measure.label} \"{cell}\" isn't a number with at most three decimal places"
    fail BadLine { line, reason }
  }

  (least, most) = possible_range(measure, units)
  if not least * 1000 <= number.units <= most * 1000 {
    unit = if measure is :rain { units.depth } else { units.degrees }
    reason = "the {measure.label} {cell} isn't between {least} and {most} {unit}. "
      + "Leave a missing reading blank, and check --units"
    fail BadLine { line, reason }
  }

  if codes_within_range.has(number.units) {
    reason = "the {measure.label} {cell} looks like a code. Leave a missing reading blank"
    fail BadLine { line, reason }
  }

  number.units
}

// These lie just beyond the world's records. They keep a code for "missing", such as -9999 or 99.9,
// from being announced as weather.
table possible_range(measure: Measure, units: Units) -> (Int, Int) {
  :rain | :metric => (0, 2000)
  :rain | :us     => (0, 80)
  _     | :metric => (-95, 65)
  _     | :us     => (-140, 150)
}
