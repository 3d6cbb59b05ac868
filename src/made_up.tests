// Draws station histories that are full of ties and gaps.
import random
import time { Date }
import ./history { Gauge, Measure, Town }

// One gauge's readings, in whole units, and every date from the first reading to today. For the
// high and the low together, a reading is their sum.
pub data Log { readings: Map<Date, Int>, dates: List<Date>, today: Date }

// The same readings as a log, for a test to look up, and as a town, for the program.
pub data Sample { gauge: Gauge, log: Log, town: Frozen<Town> }

pub fn shifted(date: Date, days: Int) -> Date {
  date.plus_days(days) else panic("it's a recent date")
}

pub fn sample(seed: u64) -> Sample {
  var rng = random.new(seed)
  leap_day = Date { year: 2024, month: 2, day: 29 }
  today = if rng.below(4) == 0 {
    shifted(leap_day, rng.below(3) - 1)
  } else {
    shifted(leap_day, rng.below(730))
  }

  measure = Measure.all[rng.below(3)]
  sample_of(measure, made_up_log(edit rng, measure, today))
}

pub fn sample_of(measure: Measure, take log: Log) -> Sample {
  var town = Town("Ashby", :metric)
  for date, reading in log.readings { town.series(measure).put(date.day_number(), reading * 1000) }
  Sample { gauge: :only(measure), log, town: Frozen.of(town) }
}

// The weather is usually mild, with spells of a few other values, and one of those ends the log.
fn made_up_log(edit rng: random.Rng, measure: Measure, today: Date) -> Log {
  values = match measure {
    :high => [20, 10, 11, 30, 31]
    :low => [5, -1, 0, 15, 16]
    :rain => [0, 0, 1, 2, 9]
  }

  dates = shifted(today, -rng.below(5000)).through(today)
  spell_odds = [2, 30, 400, 4000][rng.below(4)]
  gap_odds = [4, 100, 10_000][rng.below(3)]
  last_spell = dates.size - 1 - rng.below(2) * rng.below(6)
  cool_month = [1, 7, 0][rng.below(3)]  // With 0, chance decides which hemisphere it's in.
  var readings = Map<Date, Int>(), value = values[0]
  for at, date in dates {
    if at == last_spell or (at < last_spell and rng.below(spell_odds) == 0) {
      value = values[rng.below(5)]
    } else if at < last_spell and rng.below(3) == 0 {
      value = values[0]
    }

    is_cool = measure is not :rain and date.month == cool_month and value == values[0]
    if at == 0 or rng.below(gap_odds) != 0 {
      readings[date] = if is_cool { value - 2 } else { value }
    }
  }

  // Chance alone seldom repeats a frost on the same date, which is what ties a season's record.
  echo = today.plus_months(-12 * (1 + rng.below(5))) else panic("it's a recent date")
  if rng.below(2) == 0 and echo > dates[0] { readings[echo] = value }
  Log { readings, dates, today }
}

// Draws a history for months and years, in which whole years are alike, and gaps are often close to
// a tenth of a period.
pub fn yearly_sample(seed: u64) -> Sample {
  var rng = random.new(seed)
  (month, day) =
    [(1, 7), (2, 1), (2, 28), (2, 29), (3, 7), (3, 30), (4, 30), (12, 31)][rng.below(8)]
  today = Date { year: [2024, 2026][rng.below(2)], month, day: 1 }.with_day(day)
  log = yearly_log(edit rng, today)
  if rng.below(2) == 0 { return sample_of(:rain, log) }
  high_and_low_sample(edit rng, log)
}

fn high_and_low_sample(edit rng: random.Rng, take log: Log) -> Sample {
  // A missing day may have a high or a low, and so may the days before the first.
  var town = Town("Ashby", :metric)
  for date in shifted(log.dates[0], -40).through(log.today) {
    low = -1 - rng.below(3)
    lone = if log.readings.has(date) { none } else { rng.below(3) }
    if lone is none or lone == 0 { town.lows.put(date.day_number(), low * 1000) }
    if lone is none or lone == 1 {
      town.highs.put(date.day_number(), ((log.readings.get(date) else 40) - low) * 1000)
    }
  }

  Sample { gauge: :high_and_low, log, town: Frozen.of(town) }
}

fn yearly_log(edit rng: random.Rng, today: Date) -> Log {
  first_year = today.year - 2 - rng.below(20)
  tenth = [today.day, today.day_of_year()][rng.below(2)] / 10
  start = Date { year: first_year, month: [1, today.month][rng.below(2)], day: 1 }
  dates = shifted(start, [0, 1, tenth, tenth + 1, 45][rng.below(5)]).through(today)

  // The unusual years are all on one side of the usual 2, so that they're each other's rivals.
  levels = [[0, 1], [3, 4]][rng.below(2)]
  run_month = [1, today.month][rng.below(2)]
  var readings = Map<Date, Int>()
  for year in first_year..=today.year {
    end = Date { year, month: today.month, day: 1 }.with_day(today.day)
    start_of_run = Date { year, month: run_month, day: 1 }
    is_unusual = year == today.year or rng.below(6) == 0
    level = if is_unusual { levels[rng.below(2)] } else { 2 }

    // An unusual run may fill the period exactly, or end a little before or after it.
    offset = if year == today.year { 0 } else { [0, 0, 0, 1, -3, 3][rng.below(6)] }
    for date in Date { year, month: 1, day: 1 }.through(Date { year, month: 12, day: 31 }) {
      if not dates[0] <= date <= today { continue }
      readings[date] = if start_of_run <= shifted(date, -offset) <= end { level } else { 2 }
    }

    if rng.below(4) == 0 and readings.has(end) { readings[end] += 1 }
    has_gap = rng.below(if year == today.year { 20 } else if is_unusual { 3 } else { 8 }) == 0
    for back in 0..if has_gap { [1, tenth, tenth + 1][rng.below(3)] } else { 0 } {
      if shifted(end, -back) != dates[0] { _ = readings.swap_remove(shifted(end, -back)) }
    }
  }

  Log { readings, dates, today }
}

// Draws a history for placings. It's about ten years long, or more, and today is one of a few
// unusual days, which are all on its date or the day before.
pub fn contested_sample(seed: u64) -> Sample {
  var rng = random.new(seed)
  (month, day) = [(1, 9), (2, 28), (2, 29), (4, 30)][rng.below(4)]
  today = Date { year: [2024, 2026][rng.below(2)], month, day: 1 }.with_day(day)
  start = today.plus_months(-12 * [10, 16][rng.below(2)]) else panic("it's a recent date")
  dates = shifted(start, [-60, -1, 0, 1][rng.below(4)]).through(today)
  side = [1, -1][rng.below(2)]
  var readings = Map.of(dates, date => (date, 5))
  readings[today] = 5 + 2 * side
  for year in start.year + 1..today.year {
    if rng.below(2) == 0 { continue }
    date = shifted(Date { year, month, day: 1 }.with_day(today.day), -rng.below(2))
    readings[date] = 5 + [1, 2, 3, 3][rng.below(4)] * side
    if rng.below(8) == 0 { _ = readings.swap_remove(shifted(date, -rng.below(3))) }
  }

  log = Log { readings, dates, today }
  if rng.below(4) == 0 {
    high_and_low_sample(edit rng, log)
  } else {
    sample_of(Measure.all[rng.below(3)], log)
  }
}
