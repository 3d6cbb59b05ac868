// What the stations observed. A day with no reading is missing, and nothing here fills it in.
import time

// Days are numbered, so that the day before is `day - 1`.
pub type Day = time.DayNumber

// Thousandths of a degree, a millimeter or an inch. Whole numbers keep ties exact.
pub type Reading = Int where -140_000 <= it <= 2_000_000

// A reading as people write it.
pub type Thousandths = Decimal(3)

pub table Measure | label: Str {
  high            | "high"
  low             | "low"
  rain            | "rain"
}

// What a contest is judged by: one measure, or each day's high and low together.
pub type Gauge = only(Measure) | high_and_low

// How many figures `Town.reading` adds up for one day.
pub table figures_per_day(gauge: Gauge) -> Int {
  :only(_)      => 1
  :high_and_low => 2
}

pub table Units | degrees: Str | depth: Str {
  metric        | "°C"         | "mm"
  us            | "°F"         | "in"
}

// One measure's readings at one station, from its first observed day to its last.
pub type Series { pub readonly first: Day = 0, readings: Deque<Reading?> = Deque() }
  // "Readings that go back to" names a day that was observed.
  claim @readings.is_empty() or @readings[0] is not none
  claim @readings.is_empty() or Day.of(@first + @readings.size - 1) is not none

pub data Town {
  name: Text,
  // It's none if no file gave one.
  station_id: Text? = none,
  units: Units,
  highs: Series,
  lows: Series,
  rain: Series,
}

pub fn date_of(day: Day) -> time.Date { time.Date.from_day_number(day) }

// Returns the days from `first` up to, but not including, `end` that pass a test.
pub fn days_where(first: Day, end: Day, is_wanted: pure fn(Day) -> Bool) -> List<Day> {
  claim every day in first..end {
    if is_wanted(day) { result.has(day) }
  }

  claim every day in result { first <= day < end and is_wanted(day) }
  claim result == range_list(first, end).filter(day => is_wanted(day))
  claim every at in 0..result.size {
    every before in 0..at { result[before] < result[at] }
  }

  var days = List<Day>()
  for day in first..end {
    if is_wanted(day) { days.push(day) }
  }

  days
}

pub fn Series.new() -> Series { Series {} }

// Returns none if the day is missing.
pub fn Series.at(self, day: Int) -> Reading? {
  if @first <= day < @first + @readings.size { @readings[day - @first] } else { none }
}

// Returns the day after its last reading.
fn Series.end(self) -> Int { @first + @readings.size }

// Days may come in any order.
pub fn Series.put(edit self, day: Day, reading: Reading) {
  // No other day gains, loses or changes its reading.
  claim every other: Int {
    @at(other) == if other == day { reading } else { (old self).at(other) }
  }

  if @readings.is_empty() { @first = day }
  while day < @first {
    @readings.push_front(none)
    @first -= 1
  }

  while day >= @first + @readings.size {
    invariant every other: Int {
      reading_at(@first, @readings.items(), other) == (old self).at(other)
    }

    @readings.push_back(none)
  }

  @readings[day - @first] = reading
}

// This is `at`, for a series that's partway through a change.
spec fn reading_at(first: Int, readings: [Reading?], day: Int) -> Reading? {
  if first <= day < first + readings.size { readings[day - first] } else { none }
}

// Returns the last observed day that isn't after `limit`.
pub fn Series.latest_day(self, limit: Day) -> Day? {
  for day in reverse @first..min(@end(), limit + 1) {
    if @at(day) is not none { return day }
  }

  none
}

pub fn Town.new(name: Str, units: Units) -> Town {
  Town { name, units, highs: Series(), lows: Series(), rain: Series() }
}

pub fn Town.series(self, measure: Measure) -> edit Series {
  match measure {
    :high => @highs
    :low => @lows
    :rain => @rain
  }
}

// Returns none if the day is missing. A high and a low are added, which keeps their mean exact, and
// a day that lacks either is missing.
pub fn Town.reading(self, gauge: Gauge, day: Int) -> Int? {
  match gauge {
    :only(measure) => Int(try @series(measure).at(day))
    :high_and_low => (try @highs.at(day)) + (try @lows.at(day))
  }
}

// Returns the day that the readings go back to. It means nothing if there are none.
pub fn Town.first_day(self, gauge: Gauge) -> Day {
  match gauge {
    :only(measure) => @series(measure).first
    :high_and_low => @first_day_with_both()
  }
}

fn Town.first_day_with_both(self) -> Day {
  claim never panics
  claim every day: Day {
    if @reading(:high_and_low, day) is not none {
      result <= day and @reading(:high_and_low, result) is not none
    }
  }

  start = max(@highs.first, @lows.first)
  for day in start..@end(:high_and_low) {
    if @reading(:high_and_low, day) is not none { return day }
  }

  start
}

pub fn Town.has_reading_after(self, gauge: Gauge, day: Day) -> Bool {
  claim result == any later: Int { later > day and @reading(gauge, later) is not none }

  any later in day + 1..@end(gauge) { @reading(gauge, later) is not none }
}

// Returns a day from which there are no more readings.
fn Town.end(self, gauge: Gauge) -> Int {
  match gauge {
    :only(measure) => @series(measure).end()
    :high_and_low => min(@highs.end(), @lows.end())
  }
}

// Returns the measures that the town has a reading of, on any day.
pub fn Town.measured(self) -> List<Measure> {
  Measure.all.filter(measure => not @series(measure).readings.is_empty())
}

// Whether the town lacks a reading on `day` of something that it measures, or has none at all.
pub fn Town.lacks_reading(self, day: Day) -> Bool {
  measured = @measured()
  measured.is_empty() or measured.any(measure => @series(measure).at(day) is none)
}

// Returns the last day, up to `limit`, on which any of the towns observed anything.
pub fn latest_day(towns: [Town], limit: Day) -> Day? {
  towns
    .flat_map(town => Measure.all.filter_map(measure => town.series(measure).latest_day(limit)))
    .max()
}

test "a series keeps each reading on its day, in whatever order they come" (
  entries: List<(u8, Reading)>,
) {
  var series = Series(), model = Map<Int, Reading>()
  for (day, reading) in entries {
    series.put(day, reading)
    model[day] = reading
  }

  for day in -1..=256 { expect series.at(day) == model.get(day) }
  expect series.first == (model.keys().min() else 0)
  expect series.latest_day(100) == model.keys().filter(day => day <= 100).max()
}

test "highs and lows together go back to the first day that has both" {
  var town = Town("Ashby", :metric)
  for day in [1, 3, 5, 6] { town.highs.put(day, 10_000) }
  for day in [2, 4, 5, 7] { town.lows.put(day, -3001) }
  expect town.first_day(:high_and_low) == 5 and town.first_day(:only(:low)) == 2
  expect [4, 5, 6].map(day => town.reading(:high_and_low, day)) == [none, 6999, none]
}
