// Builds station histories for the tests.
import time
import ./contests { Contest }
import ./history { Day, Measure, Town }
import ./station_files { Archive }

pub fn day(date: Str) -> Day {
  (time.Date.parse(date) else panic("that's a date")).day_number()
}

pub fn measure_of(contest: Contest) -> Measure {
  :only(measure) = contest.gauge() else panic("it's judged by one measure")
  measure
}

// Returns a town, Ashby, with the reading `usual` on every day from 1 January 2000 to `last`, apart
// from the `changes`. Each is a date or FIRST..LAST, and then a reading unless it's missing.
pub fn ashby(measure: Measure, usual: Str, last: Str, changes: [Str]) -> Frozen<Town> {
  var cells = Map<Day, Str>()
  for each_day in day("2000-01-01")..=day(last) { cells[each_day] = usual }
  for change in changes {
    (dates, reading) = change.cut(' ')
    (from, to) = dates.cut_text("..")
    for each_day in day(from)..=day(to else from) { cells[each_day] = reading else "" }
  }

  var text = "date,{measure.label}\n", archive = Archive(:metric)
  for each_day, cell in cells { text.add("{history.date_of(each_day)},{cell}\n") }
  archive.add_file(text, "Ashby")
  Frozen.of(archive.into_towns()[0])
}
