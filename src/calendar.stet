// The months and years that a claim can be about, and how years are counted. A period is known by
// its last day.
import time { Date }
import ./history { Day, date_of }

pub type Period = month | year

// Whether enough of the period has gone by to claim anything.
pub fn Period.is_under_way(self, today: Day) -> Bool {
  match self {
    :month => date_of(today).day >= 7
    :year => date_of(today).month >= 2
  }
}

// Whether it's the whole month or year, and not just a start to it.
pub fn Period.is_finished(self, today: Day) -> Bool {
  date = date_of(today)
  ends_its_month(date) and (self is :month or date.month == 12)
}

pub fn Period.start(self, last: Day) -> Day {
  claim date_of(result).year == date_of(last).year and date_of(result).day == 1
  claim date_of(result).month == if self is :month { date_of(last).month } else { 1 }
  claim 0 <= last - result < 366

  date = date_of(last)
  Date { year: date.year, month: if self is :month { date.month } else { 1 }, day: 1 }.day_number()
}

// Returns its number of days.
pub fn Period.length(self, last: Day) -> Int { last - @start(last) + 1 }

// Whether `day` is in its own year's period.
pub fn Period.covers(self, day: Day, today: Day) -> Bool {
  last = end_in(date_of(day).year, today)
  @start(last) <= day <= last
}

// Whether `day` ends its own year's period.
pub fn is_end(day: Day, today: Day) -> Bool {
  spec date = date_of(day)
  spec now = date_of(today)

  // It's today's date, except that February's last day goes with February's last day.
  claim result
    == (date.month == now.month
      and if now.month == 2 and ends_its_month(now) {
        ends_its_month(date)
      } else {
        date.day == now.day
      })

  day == end_in(date_of(day).year, today)
}

// Any day of a period that's compared is a day that the contest covers.
pub proof fn covers_its_days(period: Period, last: Day, today: Day) {
  require is_end(last, today)

  claim every day in period.start(last)..=last { period.covers(day, today) }
}

// The periods that are compared don't overlap.
pub proof fn starts_after_earlier_ends(period: Period, earlier: Day, last: Day, today: Day) {
  require is_end(earlier, today), is_end(last, today), earlier < last

  claim earlier < period.start(last)
}

// Returns the last day of each earlier period that ended on `first` or later, oldest first.
pub fn earlier_ends(first: Day, today: Day) -> List<Day> {
  claim every day in result { first <= day < today and is_end(day, today) }
  claim every day in first..today {
    if is_end(day, today) { result.has(day) }
  }

  claim every at in 0..result.size {
    every before in 0..at { result[before] < result[at] }
  }

  var ends = List<Day>()
  for year in date_of(first).year..date_of(today).year {
    invariant every day in first..today {
      if is_end(day, today) and date_of(day).year < year { ends.has(day) }
    }

    invariant every day in ends { date_of(day).year < year }

    last = end_in(year, today)
    if last >= first { ends.push(last) }
  }

  ends
}

fn end_in(year: time.Year, today: Day) -> Day {
  claim date_of(result).year == year and date_of(result).month == date_of(today).month
  claim if year == date_of(today).year { result == today }

  now = date_of(today)
  day = if ends_its_month(now) { time.days_in_month(year, now.month) } else { now.day }
  Date { year, month: now.month, day }.day_number()
}

fn ends_its_month(date: Date) -> Bool { date.day == time.days_in_month(date.year, date.month) }

pub fn whole_years(earlier: Day, later: Day) -> Int {
  // That many anniversaries have come, and no more.
  claim has_come(date_of(earlier), result, date_of(later))
  claim not has_come(date_of(earlier), result + 1, date_of(later))

  // The reach is never overstated, as someone who counts the days can see.
  claim if result >= 0 { later - earlier >= 365 * result }

  (then, now) = (date_of(earlier), date_of(later))
  now.year - then.year - if (now.month, now.day) < (then.month, then.day) { 1 } else { 0 }
}

// Whether a date's anniversary, `years` on, is `now` or earlier.
spec fn has_come(date: Date, years: Int, now: Date) -> Bool {
  (date.year + years) * 10_000 + date.month * 100 + date.day
    <= now.year * 10_000 + now.month * 100 + now.day
}
