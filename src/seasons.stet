// Contests for the earliest or latest frost, or hot day, of a season.
import time { Date }
import ./conditions { Condition }
import ./history { Day, Series, Town, date_of, days_where }
import ./standing { Lineup, Occasion }

pub type Edge = earliest | latest

// A season is a year long. It starts when its kind of day is least likely, so that one winter's
// frosts stay together.
pub table Season | first_month: Int {
  from_january   | 1
  from_july      | 7
}

pub data Race { condition: Condition, edge: Edge, season: Season }

// Returns the races that a town's day can be entered in.
pub fn races(town: Town, today: Day) -> List<Race> {
  var entered = List<Race>()
  for condition in [Condition.frost, Condition.hot] {
    is_south = is_southern(town.series(condition.measure), today) else continue
    season: Season = if is_south == (condition is :frost) { :from_january } else { :from_july }
    for edge in Edge.all { entered.push(Race { condition, edge, season }) }
  }

  entered
}

// The files don't say where a station is, but its Julys are colder than its Januaries if it's south
// of the equator. Returns none if either month was never observed.
fn is_southern(temperatures: Series, today: Day) -> Bool? {
  (july_total, july_days) = monthly_total(temperatures, 7, today)
  (january_total, january_days) = monthly_total(temperatures, 1, today)
  if july_days == 0 or january_days == 0 { return none }

  // This compares the means without rounding them.
  july_total * january_days < january_total * july_days
}

// Returns the total of a month's readings in all years, and their number.
fn monthly_total(temperatures: Series, month: Int, today: Day) -> (Int, Int) {
  readings = days_where(temperatures.first, today, day => date_of(day).month == month)
    .filter_map(day => temperatures.at(day))
  (readings.sum(reading => Int(reading)), readings.size)
}

// The year in which the day's season began.
pub fn Season.year_of(self, day: Day) -> Int {
  claim 0 <= 12 * (date_of(day).year - result) + date_of(day).month - @first_month < 12

  date = date_of(day)
  if date.month < @first_month { date.year - 1 } else { date.year }
}

// Returns the first day of the season that began in `year`.
fn Season.start(self, year: Int) -> Day {
  require year <= 9999
  claim every day: Day { (result <= day) == (year <= @year_of(day)) }

  // The calendar has nothing before the year 0.
  date = if year < 0 {
    Date { year: 0, month: 1, day: 1 }
  } else {
    Date { year, month: @first_month, day: 1 }
  }

  date.day_number()
}

// Whether one day's date comes before the other's as a season goes by, whatever their years.
pub spec fn Season.comes_before(self, day: Day, other: Day) -> Bool {
  (a, b) = (date_of(day), date_of(other))
  if (a.month < @first_month) != (b.month < @first_month) {
    b.month < @first_month
  } else {
    a.month < b.month or (a.month == b.month and a.day < b.day)
  }
}

// Whether a frost on `day` would be earlier, or later, than one on `other`.
pub spec fn Race.outdoes(self, day: Day, other: Day) -> Bool {
  match @edge {
    :earliest => @season.comes_before(day, other)
    :latest => @season.comes_before(other, day)
  }
}

// Whether the town had a frost on `day`, and none in the same season that outdid it.
pub spec fn Race.is_best_of_season(self, town: Town, day: Day) -> Bool {
  @condition.holds(town, day) and every other: Day {
    if @season.year_of(other) == @season.year_of(day) and @condition.holds(town, other) {
      not @outdoes(other, day)
    }
  }
}

const places_per_month = 31

// Orders the dates within a season. A date has the same place every year, which a count of days
// wouldn't after 29 February.
fn Season.place_of(self, day: Day) -> Int {
  date = date_of(day)
  (date.month - @first_month).floor_mod(12) * places_per_month + date.day - 1
}

pub fn Race.score(self, day: Day) -> Int {
  match @edge {
    :earliest => -@season.place_of(day)
    :latest => @season.place_of(day)
  }
}

// Whether a frost on `day` would be as early, or as late, as one today.
pub fn Race.covers(self, day: Day, today: Day) -> Bool {
  claim result == not @outdoes(today, day)

  @score(day) >= @score(today)
}

pub spec fn Race.is_entry_for(self, town: Town, year: Int, entry: Occasion) -> Bool {
  @season.year_of(entry.last) == year
    and if entry.score is some(score) {
      entry.first == entry.last
        and score == @score(entry.last)
        and @condition.holds(town, entry.last)
    }
    and every day: Day {
      if @season.year_of(day) == year and @condition.holds(town, day) { entry.reaches(@score(day)) }
    }
}

// Returns the first or last frost of the season that began in `year`. It has no score if there
// wasn't one.
fn Race.entry(self, town: Town, year: Int, today: Day) -> Occasion {
  require -1 <= year < @season.year_of(today)
  claim @is_entry_for(town, year, result)

  (start, end) = (@season.start(year), @season.start(year + 1))
  series = town.series(@condition.measure)

  // Beating a season shows nothing if none of the days that matter was observed.
  observed = days_where(start, end, day => series.at(day) is not none)
  weight = u16(if observed.any(day => @covers(day, today)) { observed.size } else { 0 })
  is_partial = any day in start..end { series.at(day) is none and @covers(day, today) }
  best = observed.filter(day => @condition.holds(town, day)).max_by(day => @score(day))
    else return Occasion { first: start, last: end - 1, score: none, is_partial, weight }
  Occasion { first: best, last: best, score: @score(best), is_partial, weight }
}

// Returns none unless today is the season's first frost and is in its first half, or is a frost in
// its second half.
pub fn Race.lineup(self, town: Town, today: Day) -> Lineup? {
  spec first_day = town.series(@condition.measure).first
  claim if result is some(found) {
    found.today == Occasion { first: today, last: today, score: found.score }
      and found.score == @score(today)
      and @condition.holds(town, today)
  }

  // This season has had no frost that outdoes today's, or equals it.
  claim if result is not none {
    every day in first_day..today {
      if @season.year_of(day) == @season.year_of(today) and @condition.holds(town, day) {
        @outdoes(today, day)
      }
    }
  }

  // Each earlier season has an entry.
  claim if result is some(found) {
    found.earlier.size == @season.year_of(today) - @season.year_of(first_day)
      and every at, entry in found.earlier {
        @is_entry_for(town, @season.year_of(first_day) + at, entry)
      }
  }

  // Every frost that did as well as today's is there to be found, or one that outdid it that
  // season.
  claim if result is some(found) {
    every day in first_day..today {
      if @condition.holds(town, day) and not @outdoes(today, day) {
        any entry in found.earlier {
          @season.year_of(entry.last) == @season.year_of(day) and entry.reaches(@score(day))
        }
      }
    }
  }

  is_first_half = @season.place_of(today) < 6 * places_per_month
  if not @condition.holds(town, today) or is_first_half != (@edge is :earliest) { return none }

  this_year = @season.year_of(today)
  has_had_one = any day in @season.start(this_year)..today { @condition.holds(town, day) }
  if @edge is :earliest and has_had_one { return none }

  first_year = @season.year_of(town.series(@condition.measure).first)
  earlier = List.filled_by(this_year - first_year, at => @entry(town, first_year + at, today))
  score = @score(today)

  prove every day in first_day..today {
    if @season.year_of(day) < this_year and @condition.holds(town, day) {
      first_year <= @season.year_of(day)
        and @season.year_of(earlier[@season.year_of(day) - first_year].last) == @season.year_of(day)
        and earlier[@season.year_of(day) - first_year].reaches(@score(day))
    }
  }

  Lineup { today: Occasion { first: today, last: today, score }, score, earlier }
}
