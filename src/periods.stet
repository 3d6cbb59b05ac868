// Contests for the warmest, coldest, wettest or driest month or year, or start to one.
import ./calendar { Period, earlier_ends, is_end }
import ./extremes { Sign }
import ./history { Day, Gauge, Town }
import ./standing { Lineup, Occasion }

// A mean or a total times `sign` is higher if it's more extreme.
pub table Quality | gauge: Gauge  | sign: Sign {
  warmest         | :high_and_low | 1
  coldest         | :high_and_low | -1
  wettest         | :only(:rain)  | 1
  driest          | :only(:rain)  | -1
}

// The total of a period's readings, and the number of its days that have one.
pub data Tally { total: Int, observed: Int }

pub fn tally(town: Town, gauge: Gauge, period: Period, last: Day) -> Tally {
  claim result.total == total_of(town, gauge, period, last)
  claim result.observed == observed_in(town, gauge, period, last)

  var total = 0, observed = 0
  for day in period.start(last)..last + 1 {
    if town.reading(gauge, day) is some(reading) {
      total += reading
      observed += 1
    }
  }

  Tally { total, observed }
}

pub spec fn total_of(town: Town, gauge: Gauge, period: Period, last: Day) -> Int {
  range_list(period.start(last), last + 1).sum(day => town.reading(gauge, day) else 0)
}

pub spec fn observed_in(town: Town, gauge: Gauge, period: Period, last: Day) -> Int {
  range_list(period.start(last), last + 1).count(day => town.reading(gauge, day) is not none)
}

pub spec fn is_whole(town: Town, gauge: Gauge, period: Period, last: Day) -> Bool {
  observed_in(town, gauge, period, last) == period.length(last)
}

// It's above zero if the observed days of the period that ends on `day` outdid today's, and zero if
// they equaled them. Means are cross-multiplied, so nothing is rounded.
pub spec fn lead(town: Town, quality: Quality, period: Period, day: Day, today: Day) -> Int {
  gauge = quality.gauge
  (then, now) = (total_of(town, gauge, period, day), total_of(town, gauge, period, today))
  (days_then, days_now) =
    (observed_in(town, gauge, period, day), observed_in(town, gauge, period, today))
  match quality {
    :warmest => then * days_now - now * days_then
    :coldest => now * days_then - then * days_now
    :wettest => then - now
    :driest => now - then
  }
}

// Whether `day` ends a period that can be today's rival.
pub spec fn can_rival(town: Town, quality: Quality, period: Period, day: Day, today: Day) -> Bool {
  is_end(day, today) and (quality is :wettest or is_whole(town, quality.gauge, period, day))
}

// Whether `day` ends a period that lacks up to a tenth of its days, and did as well on the rest.
pub spec fn casts_doubt(
  town: Town,
  quality: Quality,
  period: Period,
  day: Day,
  today: Day,
) -> Bool {
  observed = observed_in(town, quality.gauge, period, day)
  is_end(day, today)
    and 9 * period.length(day) <= 10 * observed < 10 * period.length(day)
    and lead(town, quality, period, day, today) >= 0
}

// Whether the town's readings bear out an occasion's days and its score.
pub spec fn is_real(town: Town, quality: Quality, period: Period, occasion: Occasion) -> Bool {
  (gauge, last) = (quality.gauge, occasion.last)
  occasion.first == max(period.start(last), min(town.first_day(gauge), last))
    and occasion.is_partial == (not is_whole(town, gauge, period, last))
    and (quality is :wettest or not occasion.is_partial)
    and occasion.score == quality.score(tally(town, gauge, period, last))
}

// Two means of up to 366 days are equal, or differ by at least one part in this many. So a mean can
// be scaled by it and rounded down without making or breaking a tie.
const mean_scale = 366 * 366

// It has to have an observed day.
fn Quality.score(self, counted: Tally) -> Int {
  total = @sign * counted.total
  if @gauge is :high_and_low { (total * mean_scale).floor_div(counted.observed) } else { total }
}

// Returns the period that ends on `last`, as an entry in today's contest.
fn entry(town: Town, quality: Quality, period: Period, last: Day, today: Day) -> Occasion {
  counted = tally(town, quality.gauge, period, last)
  is_partial = counted.observed < period.length(last)

  // A missing day can only add rain, so what did fall may be enough to be as wet as today's.
  is_comparable = quality is :wettest or not is_partial

  // A whole month or year comes up on only one of its days.
  weight = if period.is_finished(today) { period.length(last) } else { 1 }
  Occasion {
    // It can't start before the station's readings do.
    first: max(period.start(last), min(town.first_day(quality.gauge), last)),
    last,
    score: if is_comparable { quality.score(counted) } else { none },
    is_partial,
    weight: if is_partial { 0 } else { u16(weight) },
  }
}

// Returns none if it's too early in the period, or if any of today's own days is missing.
pub fn lineup(town: Town, quality: Quality, period: Period, today: Day) -> Lineup? {
  if not period.is_under_way(today) { return none }
  current = entry(town, quality, period, today, today)
  if current.is_partial { return none }
  score = current.score else panic("a period with no gap has a score")
  ends = earlier_ends(town.first_day(quality.gauge), today)
  earlier = ends.map(last => entry(town, quality, period, last, today))
  Lineup { today: current, score, earlier }
}

// Whether a claim that reaches back to `first` would cross a nearly whole period that did as well
// on its observed days. That can't be named as a rival, but nor can today be said to beat it.
pub fn is_in_doubt(town: Town, quality: Quality, period: Period, first: Day, today: Day) -> Bool {
  if quality is :wettest { return false }
  score = quality.score(tally(town, quality.gauge, period, today))
  earlier_ends(first, today).any(last => {
    counted = tally(town, quality.gauge, period, last)
    lacking = period.length(last) - counted.observed
    lacking > 0 and 10 * lacking <= period.length(last) and quality.score(counted) >= score
  })
}
