// Contests for the warmest, coldest, wettest or driest month or year, or start to one.
import ./calendar { Period, earlier_ends, is_end }
import ./extremes { Sign, Span }
import ./history { Day, Gauge, Town }
import ./standing { Lineup, Occasion, is_in_order }
import ./streaks

// A mean or a total times `sign` is higher if it's more extreme.
pub table Quality | gauge: Gauge  | sign: Sign {
  warmest         | :high_and_low | 1
  coldest         | :high_and_low | -1
  wettest         | :only(:rain)  | 1
  driest          | :only(:rain)  | -1
}

// The total of a period's readings, and the number of its days that have one.
pub data Tally { total: Int, observed: Int }

pub fn tally(town: Town, gauge: Gauge, period: Period, last: Day) -> Tally {
  claim result.total == total_of(town, gauge, period, last)
  claim result.observed == observed_in(town, gauge, period, last)

  var total = 0, observed = 0
  for day in period.start(last)..last + 1 {
    if town.reading(gauge, day) is some(reading) {
      total += reading
      observed += 1
    }
  }

  Tally { total, observed }
}

pub spec fn total_of(town: Town, gauge: Gauge, period: Period, last: Day) -> Int {
  opaque
  range_list(period.start(last), last + 1).sum(day => town.reading(gauge, day) else 0)
}

pub spec fn observed_in(town: Town, gauge: Gauge, period: Period, last: Day) -> Int {
  opaque

  claim 0 <= result <= period.length(last)

  range_list(period.start(last), last + 1).count(day => town.reading(gauge, day) is not none)
}

pub spec fn is_whole(town: Town, gauge: Gauge, period: Period, last: Day) -> Bool {
  claim result
      == every day in period.start(last)..last + 1 { town.reading(gauge, day) is not none } by {
    days = range_list(period.start(last), last + 1)
    prove observed_in(town, gauge, period, last)
      == days.count(day => town.reading(gauge, day) is not none)
    prove every day in period.start(last)..last + 1 { days[day - period.start(last)] == day }
  }

  observed_in(town, gauge, period, last) == period.length(last)
}

// It's above zero if the observed days of the period that ends on `day` outdid today's, and zero if
// they equaled them. Means are cross-multiplied, so nothing is rounded.
pub spec fn lead(town: Town, quality: Quality, period: Period, day: Day, today: Day) -> Int {
  opaque
  gauge = quality.gauge
  (then, now) = (total_of(town, gauge, period, day), total_of(town, gauge, period, today))
  (days_then, days_now) =
    (observed_in(town, gauge, period, day), observed_in(town, gauge, period, today))
  match quality {
    :warmest => then * days_now - now * days_then
    :coldest => now * days_then - then * days_now
    :wettest => then - now
    :driest => now - then
  }
}

// Whether `day` ends a period that can be today's rival.
pub spec fn can_rival(town: Town, quality: Quality, period: Period, day: Day, today: Day) -> Bool {
  is_end(day, today) and (quality is :wettest or is_whole(town, quality.gauge, period, day))
}

// Whether `day` ends a period that lacks up to a tenth of its days, and did as well on the rest.
pub spec fn casts_doubt(
  town: Town,
  quality: Quality,
  period: Period,
  day: Day,
  today: Day,
) -> Bool {
  observed = observed_in(town, quality.gauge, period, day)
  is_end(day, today)
    and 9 * period.length(day) <= 10 * observed < 10 * period.length(day)
    and lead(town, quality, period, day, today) >= 0
}

// Whether the town's readings bear out an occasion's days and its score.
pub spec fn is_real(town: Town, quality: Quality, period: Period, occasion: Occasion) -> Bool {
  (gauge, last) = (quality.gauge, occasion.last)
  occasion.first == max(period.start(last), min(town.first_day(gauge), last))
    and occasion.is_partial == (not is_whole(town, gauge, period, last))
    and (quality is :wettest or not occasion.is_partial)
    and occasion.score == score_of(town, quality, period, last)
}

pub spec fn score_of(town: Town, quality: Quality, period: Period, last: Day) -> Int {
  opaque
  total = total_of(town, quality.gauge, period, last)
  observed = observed_in(town, quality.gauge, period, last)
  match quality {
    :warmest => scaled_mean(total, observed)
    :coldest => scaled_mean(-total, observed)
    :wettest => total
    :driest => -total
  }
}

spec fn scaled_mean(total: Int, count: Int) -> Int {
  if count > 0 { (total * mean_scale).floor_div(count) } else { 0 }
}

// Two means of up to 366 days are equal, or differ by at least one part in this many. So a mean can
// be scaled by it and rounded down without making or breaking a tie.
const mean_scale = 366 * 366

// It has to have an observed day.
fn Quality.score(self, counted: Tally) -> Int {
  claim if counted.observed > 0 or @gauge is not :high_and_low {
    result == match self {
      :warmest => scaled_mean(counted.total, counted.observed)
      :coldest => scaled_mean(-counted.total, counted.observed)
      :wettest => counted.total
      :driest => -counted.total
    }
  }

  total = @sign * counted.total
  if @gauge is :high_and_low { (total * mean_scale).floor_div(counted.observed) } else { total }
}

// Returns the period that ends on `last`, as an entry in today's contest.
fn entry(town: Town, quality: Quality, period: Period, last: Day, today: Day) -> Occasion {
  claim result.last == last
    and result.is_partial == (not is_whole(town, quality.gauge, period, last))
  claim (result.score is not none) == (quality is :wettest or not result.is_partial)
  claim if result.score is not none { is_real(town, quality, period, result) }

  counted = tally(town, quality.gauge, period, last)
  is_partial = counted.observed < period.length(last)

  // A missing day can only add rain, so what did fall may be enough to be as wet as today's.
  is_comparable = quality is :wettest or not is_partial

  // A whole month or year comes up on only one of its days.
  weight = if period.is_finished(today) { period.length(last) } else { 1 }
  Occasion {
    // It can't start before the station's readings do.
    first: max(period.start(last), min(town.first_day(quality.gauge), last)),
    last,
    score: if is_comparable { quality.score(counted) } else { none },
    is_partial,
    weight: if is_partial { 0 } else { u16(weight) },
  }
}

// Returns none if it's too early in the period, or if any of today's own days is missing.
pub fn lineup(town: Town, quality: Quality, period: Period, today: Day) -> Lineup? {
  spec first_day = town.first_day(quality.gauge)
  claim if result is some(found) {
    is_real(town, quality, period, found.today)
      and found.today.last == today
      and found.today.score == found.score
      and not found.today.is_partial
  }

  // No earlier period is made up, and its score says truly how it compares with today's.
  claim if result is some(found) {
    every past in found.earlier {
      if past.score is not none {
        is_real(town, quality, period, past)
          and first_day <= past.last < today
          and can_rival(town, quality, period, past.last, today)
          and past.reaches(found.score) == (lead(town, quality, period, past.last, today) >= 0)
          and past.exceeds(found.score) == (lead(town, quality, period, past.last, today) > 0)
      }
    }
  } by {
    scores_follow_lead(town, quality, period, past.last, today)
  }

  // None is left out.
  claim if result is some(found) {
    every day in first_day..today {
      if can_rival(town, quality, period, day, today) {
        any past in found.earlier { past.last == day and past.score is not none }
      }
    }
  }

  claim if result is some(found) { is_in_order(found.earlier) }

  if not period.is_under_way(today) { return none }
  current = entry(town, quality, period, today, today)
  if current.is_partial { return none }
  score = current.score else panic("a period with no gap has a score")
  ends = earlier_ends(town.first_day(quality.gauge), today)
  earlier = ends.map(last => entry(town, quality, period, last, today))
  Lineup { today: current, score, earlier }
}

// Whether a claim that reaches back to `first` would cross a nearly whole period that did as well
// on its observed days. That can't be named as a rival, but nor can today be said to beat it.
pub fn is_in_doubt(town: Town, quality: Quality, period: Period, first: Day, today: Day) -> Bool {
  claim if quality is not :wettest and is_whole(town, quality.gauge, period, today) {
    result == any day in first..today { casts_doubt(town, quality, period, day, today) }
  }

  if quality is :wettest { return false }
  score = quality.score(tally(town, quality.gauge, period, today))
  prove every day in first..today {
    if is_whole(town, quality.gauge, period, today)
        and observed_in(town, quality.gauge, period, day) > 0 {
      (score_of(town, quality, period, day) >= score)
        == (lead(town, quality, period, day, today) >= 0)
    }
  } by {
    scores_follow_lead(town, quality, period, day, today)
  }

  earlier_ends(first, today).any(last => nearly_reaches(town, quality, period, last, score))
}

fn nearly_reaches(town: Town, quality: Quality, period: Period, last: Day, score: Int) -> Bool {
  spec observed = observed_in(town, quality.gauge, period, last)
  claim result
    == (9 * period.length(last) <= 10 * observed < 10 * period.length(last)
      and score_of(town, quality, period, last) >= score)

  counted = tally(town, quality.gauge, period, last)
  lacking = period.length(last) - counted.observed
  lacking > 0 and 10 * lacking <= period.length(last) and quality.score(counted) >= score
}

// Comparing two scores is the same as comparing the exact means, or the totals.
proof fn scores_follow_lead(town: Town, quality: Quality, period: Period, day: Day, today: Day) {
  spec gauge = quality.gauge
  spec m = observed_in(town, gauge, period, day)
  spec n = observed_in(town, gauge, period, today)
  spec ahead = score_of(town, quality, period, day) - score_of(town, quality, period, today)
  claim if quality is :wettest or (m > 0 and n > 0) {
    (ahead >= 0) == (lead(town, quality, period, day, today) >= 0)
      and (ahead > 0) == (lead(town, quality, period, day, today) > 0)
  }

  (a, b) = (total_of(town, gauge, period, day), total_of(town, gauge, period, today))
  if m > 0 and n > 0 {
    scaling_keeps_order(a, m, b, n)
    scaling_keeps_order(b, n, a, m)
    scaling_keeps_order(-a, m, -b, n)
    scaling_keeps_order(-b, n, -a, m)
  }
}

proof fn scaling_keeps_order(a: Int, m: Int, b: Int, n: Int) {
  require 1 <= m <= 366, 1 <= n <= 366

  claim (scaled_mean(a, m) >= scaled_mean(b, n)) == (a * n >= b * m)

  (q, r) = (scaled_mean(a, m), scaled_mean(b, n))

  // Rounding down loses less than m * n from each cross product, once that's scaled. Unequal cross
  // products are at least `mean_scale` apart, which is no less.
  prove q * m <= a * mean_scale < (q + 1) * m
  prove r * n <= b * mean_scale < (r + 1) * n              // Each mean was rounded down.
  prove q * m * n <= a * n * mean_scale < (q + 1) * m * n  // This is the first, cross-multiplied.
  prove r * m * n <= b * m * mean_scale < (r + 1) * m * n  // The same goes for the other mean.
  prove 1 <= m * n <= mean_scale                           // This is why the scale is 366 squared.
}

pub proof fn same_readings_tally_alike(a: Town, b: Town, gauge: Gauge, period: Period, last: Day) {
  require every day in period.start(last)..last + 1 {
    a.reading(gauge, day) == b.reading(gauge, day)
  }

  claim total_of(a, gauge, period, last) == total_of(b, gauge, period, last)
  claim observed_in(a, gauge, period, last) == observed_in(b, gauge, period, last)
}

// Days before the first reading add nothing to a total.
pub proof fn total_is_of_its_own_days(
  town: Town,
  quality: Quality,
  period: Period,
  occasion: Occasion,
) {
  spec gauge = quality.gauge

  require is_real(town, quality, period, occasion), town.first_day(gauge) <= occasion.last

  claim total_of(town, gauge, period, occasion.last)
    == range_list(occasion.first, occasion.last + 1).sum(day => town.reading(gauge, day) else 0)
  claim occasion.is_partial or occasion.first == period.start(occasion.last)
}

// A period's rain is that of the run of days over the same dates.
pub proof fn rain_is_a_windows(town: Town, period: Period, span: Span, last: Day) {
  require span == period.length(last)

  claim extremes.window(town.rain, :wet, span, last).score
    == total_of(town, :only(:rain), period, last)

  sum_same(
    range_list(period.start(last), last + 1),
    day => town.rain.at(day) else 0,
    day => town.reading(:only(:rain), day) else 0,
  )
}

// If no reading is below zero, a period is dry throughout just when it's whole and has no rain.
pub proof fn no_rain_is_dry(town: Town, period: Period, last: Day) {
  spec total = total_of(town, :only(:rain), period, last)

  require every day: Int { (town.rain.at(day) else 0) >= 0 }

  claim total >= 0
  claim streaks.holds_throughout(town, :dry, period.start(last), last)
    == (is_whole(town, :only(:rain), period, last) and total == 0)

  days = range_list(period.start(last), last + 1)
  prove total == days.sum(day => town.reading(:only(:rain), day) else 0)
  prove every day in period.start(last)..last + 1 {
    0 <= (town.reading(:only(:rain), day) else 0) <= total
  } by {
    prove days[day - period.start(last)] == day
  }
}
