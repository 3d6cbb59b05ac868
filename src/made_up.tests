// Draws station histories that are full of ties and gaps.
import random
import time { Date }
import ./history { Measure, Town }

// One measure's readings, in whole units, and every date from the first reading to today.
pub data Log { readings: Map<Date, Int>, dates: List<Date>, today: Date }

// The same readings as a log, for a test to look up, and as a town, for the program.
pub data Sample { measure: Measure, log: Log, town: Frozen<Town> }

pub fn shifted(date: Date, days: Int) -> Date {
  date.plus_days(days) else panic("it's a recent date")
}

pub fn sample(seed: u64) -> Sample {
  var rng = random.new(seed)
  leap_day = Date { year: 2024, month: 2, day: 29 }
  today = if rng.below(4) == 0 {
    shifted(leap_day, rng.below(3) - 1)
  } else {
    shifted(leap_day, rng.below(730))
  }

  measure = Measure.all[rng.below(3)]
  sample_of(measure, made_up_log(edit rng, measure, today))
}

pub fn sample_of(measure: Measure, take log: Log) -> Sample {
  var town = Town("Ashby", :metric)
  for date, reading in log.readings { town.series(measure).put(date.day_number(), reading * 1000) }
  Sample { measure, log, town: Frozen.of(town) }
}

// The weather is usually mild, with spells of a few other values, and one of those ends the log.
fn made_up_log(edit rng: random.Rng, measure: Measure, today: Date) -> Log {
  values = match measure {
    :high => [20, 10, 11, 30, 31]
    :low => [5, -1, 0, 15, 16]
    :rain => [0, 0, 1, 2, 9]
  }

  dates = shifted(today, -rng.below(5000)).through(today)
  spell_odds = [2, 30, 400, 4000][rng.below(4)]
  gap_odds = [4, 100, 10_000][rng.below(3)]
  last_spell = dates.size - 1 - rng.below(2) * rng.below(6)
  cool_month = [1, 7, 0][rng.below(3)]  // With 0, chance decides which hemisphere it's in.
  var readings = Map<Date, Int>(), value = values[0]
  for at, date in dates {
    if at == last_spell or (at < last_spell and rng.below(spell_odds) == 0) {
      value = values[rng.below(5)]
    } else if at < last_spell and rng.below(3) == 0 {
      value = values[0]
    }

    is_cool = measure is not :rain and date.month == cool_month and value == values[0]
    if at == 0 or rng.below(gap_odds) != 0 {
      readings[date] = if is_cool { value - 2 } else { value }
    }
  }

  // Chance alone seldom repeats a frost on the same date, which is what ties a season's record.
  echo = today.plus_months(-12 * (1 + rng.below(5))) else panic("it's a recent date")
  if rng.below(2) == 0 and echo > dates[0] { readings[echo] = value }
  Log { readings, dates, today }
}
