// Builds station histories for the tests.
import time
import ./contests { Contest }
import ./history { Day, Measure, Town }
import ./station_files { Archive }

pub fn day(date: Str) -> Day {
  (time.Date.parse(date) else panic("that's a date")).day_number()
}

pub fn measure_of(contest: Contest) -> Measure {
  :only(measure) = contest.gauge() else panic("it's judged by one measure")
  measure
}

// Returns a town, Ashby, with the reading `usual` on every day from 1 January 2000 to `last`, apart
// from the `changes`. Each is a date or FIRST..LAST, and then a reading unless it's missing.
pub fn ashby(measure: Measure, usual: Str, last: Str, changes: [Str]) -> Frozen<Town> {
  var cells = Map<Day, Str>()
  for each_day in day("2000-01-01")..=day(last) { cells[each_day] = usual }
  for change in changes {
    (dates, reading) = change.cut(' ')
    (from, to) = dates.cut_text("..")
    for each_day in day(from)..=day(to else from) { cells[each_day] = reading else "" }
  }

  var text = "date,{measure.label}\n", archive = Archive(:metric)
  for each_day, cell in cells { text.add("{history.date_of(each_day)},{cell}\n") }
  archive.add_file(text, "Ashby")
  Frozen.of(archive.into_towns()[0])
}

// Returns a file in which each day from 1 January 2015 to `last` has a high of 10, a low of 2 and
// 1 mm of rain, apart from the `changes`. Each is a measure, and then a change as for `ashby`.
pub fn steady_file(last: Str, changes: [Str]) -> Text {
  var rows = Map<Day, List<Str>>()
  for each_day in day("2015-01-01")..=day(last) { rows[each_day] = ["10", "2", "1"] }
  for change in changes {
    (label, some(rest)) = change.cut(' ') else panic("a change has dates")
    measure = Measure.from_name(label) else panic("that's a measure")
    (dates, reading) = rest.cut(' ')
    (from, to) = dates.cut_text("..")
    for each_day in day(from)..=day(to else from) { rows[each_day][Int(measure)] = reading else "" }
  }

  var text = "date,high,low,rain\n"
  for each_day, cells in rows { text.add("{history.date_of(each_day)},{cells.join(",")}\n") }
  text
}

// Returns Ashby, as it's read from that file.
pub fn steady(last: Str, changes: [Str]) -> Frozen<Town> {
  var archive = Archive(:metric)
  archive.add_file(steady_file(last, changes), "Ashby")
  Frozen.of(archive.into_towns()[0])
}
