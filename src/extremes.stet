// Contests for the warmest, coldest or wettest day, or run of days.
import ./history { Day, Measure, Series, Town, date_of, days_where }
import ./standing { Lineup, Occasion, is_in_order }

// A reading times `sign` is its score.
pub table Extreme | measure: Measure | sign: Sign {
  warm_day        | :high            | 1
  warm_night      | :low             | 1
  cold_day        | :high            | -1
  cold_night      | :low             | -1
  wet             | :rain            | 1
}

pub type Sign = Int where it == 1 or it == -1

// How many days in a row are taken together.
pub type Span = Int where 1 <= it <= 30

// Which days today is compared with: all of them, those in the same month of any year, or those on
// the same date.
pub type Scope = all_year | month | date

pub fn Scope.covers(self, day: Day, today: Day) -> Bool {
  match self {
    :all_year => true
    :month => date_of(day).month == date_of(today).month
    :date => date_of(day).month == date_of(today).month and date_of(day).day == date_of(today).day
  }
}

// Scores the `span` days that end on `last` by the total of their readings.
pub fn window(series: Series, extreme: Extreme, span: Span, last: Day) -> Occasion {
  spec days = range_list(last - span + 1, last + 1)
  claim result.last == last and result.first <= last
  claim if series.first <= last { result.first == max(last - span + 1, series.first) }
  claim result.is_partial or result.first == last - span + 1
  claim result.is_partial == any day in days { series.at(day) is none }
  claim (result.score is not none) == (extreme is :wet or not result.is_partial)
  claim if result.score is some(score) {
    score == extreme.sign * days.sum(day => series.at(day) else 0)
  }

  claim if result.score is some(score) and series.first <= last {
    score == extreme.sign * range_list(result.first, last + 1).sum(day => series.at(day) else 0)
  } by {
    range_list_join(last - span + 1, result.first, last + 1)
  }

  var total = 0, is_partial = false
  for day in last - span + 1..last + 1 {
    // The claims speak of `days`, and this loop goes through the same ones.
    prove days[day - (last - span + 1)] == day

    if series.at(day) is some(reading) { total += reading } else { is_partial = true }
  }

  // A missing day can only add rain, so what did fall may be enough to match today. A missing
  // temperature could move the total either way.
  is_comparable = extreme is :wet or not is_partial
  Occasion {
    // A window can't start before the station's readings do.
    first: max(last - span + 1, min(series.first, last)),
    last,
    score: if is_comparable { extreme.sign * total } else { none },
    is_partial,
    weight: if is_partial { 0 } else { 1 },
  }
}

// How far the days that end on `day` outscored those that end today, if they can be compared.
pub spec fn margin(town: Town, extreme: Extreme, span: Span, day: Day, today: Day) -> Int? {
  series = town.series(extreme.measure)
  (try window(series, extreme, span, day).score) - (try window(series, extreme, span, today).score)
}

// Returns none if any of today's own days is missing, or if the contest is for rain and none fell.
pub fn lineup(series: Series, extreme: Extreme, span: Span, scope: Scope, today: Day) -> Lineup? {
  claim if result is some(found) {
    found.today == window(series, extreme, span, today)
      and found.today.score == found.score
      and not found.today.is_partial
  }

  // No earlier day is left out, and none is made up.
  claim if result is some(found) {
    every day in series.first..today {
      if scope.covers(day, today) { found.earlier.has(window(series, extreme, span, day)) }
    }
  }

  claim if result is some(found) {
    every past in found.earlier {
      past.last < today
        and scope.covers(past.last, today)
        and past == window(series, extreme, span, past.last)
    }
  }

  claim if result is some(found) { is_in_order(found.earlier) }

  current = window(series, extreme, span, today)
  score = try current.score
  if current.is_partial or (extreme is :wet and score == 0) { return none }

  // Windows that overlap today's count too. If the three days to yesterday were wetter, these
  // aren't the wettest three days in years.
  days = days_where(series.first, today, day => scope.covers(day, today))
  earlier = days.map(day => window(series, extreme, span, day))
  Lineup { today: current, score, earlier }
}

pub proof fn same_readings_score_alike(
  a: Series,
  b: Series,
  extreme: Extreme,
  span: Span,
  last: Day,
) {
  require every day in last - span + 1..last + 1 { a.at(day) == b.at(day) }

  claim window(a, extreme, span, last).score == window(b, extreme, span, last).score
}

pub proof fn one_day_scores_its_reading(series: Series, extreme: Extreme, day: Day) {
  require extreme is not :wet

  claim window(series, extreme, 1, day).score
    == series.at(day).map(reading => extreme.sign * reading)
}
