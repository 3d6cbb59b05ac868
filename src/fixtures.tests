// Builds station histories for the tests, and puts a standing into words. Each history is written
// by `daily_file`, and read as a user's is.
import time
import ./contests { Contest }
import ./history { Day, Measure, Town, Units, date_of }
import ./standing { Standing }
import ./station_files { Archive }

pub fn day(date: Str) -> Day {
  (time.Date.parse(date) else panic("that's a date")).day_number()
}

pub fn measure_of(contest: Contest) -> Measure {
  :only(measure) = contest.gauge() else panic("it's judged by one measure")
  measure
}

// Returns a CSV file with a row for each of the `dates`, which are one date or FIRST..LAST.
//
// A column is a heading and then its usual cell, as in "high 10". The column "date" has the date.
// A change is a heading, dates and then their cell, as in "high 2020-07-01..2020-07-03 25", and it
// adds any rows that it needs. In both, a cell that's left out is blank.
pub fn daily_file(columns: [Str], dates: Str, changes: [Str] = []) -> Text {
  headings = columns.map(column => column.cut(' ').0)
  usual = columns.map(column => column.cut(' ').1 else "")
  var rows = Map<Day, List<Str>>()
  for each_day in days_in(dates) { rows[each_day] = usual }
  for change in changes {
    (heading, some(rest)) = change.cut(' ') else panic("a change has dates")
    (changed_dates, cell) = rest.cut(' ')
    at = headings.find(heading) else panic("there's no {heading} column")
    for each_day in days_in(changed_dates) {
      rows.get_or_insert(each_day, usual)[at] = cell else ""
    }
  }

  date_at = headings.find_where(heading => heading.equals_no_case_ascii("date"))
    else panic("there's no date column")
  var text = "{headings.join(",")}\n"
  for each_day, cells in rows {
    for at, cell in cells {
      if at == date_at { text.add("{date_of(each_day)}") } else { text.add(cell) }
      text.push(if at == cells.size - 1 { '\n' } else { ',' })
    }
  }

  text
}

fn days_in(dates: Str) -> List<Day> {
  (first, last) = dates.cut_text("..")
  history.days_where(day(first), day(last else first) + 1, _ => true)
}

// Returns the towns in the files. Rows that don't name one belong to `default_town`.
pub fn read_towns(files: [Str], default_town: Str, units: Units = :metric) -> List<Town> {
  var archive = Archive(units)
  for text in files { archive.add_file(text, default_town) }
  archive.into_towns()
}

pub fn read_town(file: Str, name: Str = "Ashby", units: Units = :metric) -> Frozen<Town> {
  Frozen.of(read_towns([file], name, units)[0])
}

pub fn renamed(town: Frozen<Town>, name: Str) -> Frozen<Town> {
  Frozen.of(Town { ..town.value, name })
}

// Returns Ashby, with just one measure, from 1 January 2000 to `last`. A change has no heading.
pub fn one_measure_from_2000(
  measure: Measure,
  usual: Str,
  last: Str,
  changes: [Str],
) -> Frozen<Town> {
  columns: List<Text> = ["date", "{measure.label} {usual}"]
  headed = changes.map(change => "{measure.label} {change}")
  read_town(daily_file(columns, "2000-01-01..{last}", headed))
}

// Returns a file from 1 January 2015 to `last`, in which a usual day has a high of 10, a low of 2
// and 1 mm of rain.
pub fn steady_file_from_2015(last: Str, changes: [Str]) -> Text {
  daily_file(["date", "high 10", "low 2", "rain 1"], "2015-01-01..{last}", changes)
}

// Returns Ashby, as it's read from that file.
pub fn steady_from_2015(last: Str, changes: [Str]) -> Frozen<Town> {
  read_town(steady_file_from_2015(last, changes))
}

// Returns "record", or else "tied" or "since" and then the rival's date, or its FIRST..LAST.
pub fn in_words(standing: Standing) -> Text {
  rival = standing.rival() else return "record"
  (first, last) = (date_of(rival.first), date_of(rival.last))
  dates = if first == last { "{last}" } else { "{first}..{last}" }
  if standing is :tied(_) { "tied {dates}" } else { "since {dates}" }
}
