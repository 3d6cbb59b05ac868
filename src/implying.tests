// Checks what's dropped against what a viewer can work out, on made-up histories. One claim follows
// from another if any correction to a past reading that would make it false would make the other
// false too.
import random
import time { Date }
import ./findings { Finding, find_all }
import ./history { Measure, date_of }
import ./made_up { Log, Sample, shifted }
import ./ranking { rank }
import ./seasons { Race }

// Returns the year in which a date's season began, and how late in that season it is.
fn season_position(race: Race, date: Date) -> (Int, Int) {
  has_wrapped = race.season is :from_july and date.month < 7
  (date.year - Int(has_wrapped), date.month * 100 + date.day + 1200 * Int(has_wrapped))
}

// Whether a claim about one day would be false, had this been the reading on `date`.
fn is_refuted(found: Finding, log: Log, date: Date, reading: Int) -> Bool {
  rival = found.standing.rival().map(occasion => date_of(occasion.last))
  var is_more_recent = rival is none or (rival is some(then) and date > then)
  margin = match found.contest {
    :extreme(extreme, _, scope) => {
      if scope is not :all_year and date.month != log.today.month { return false }
      if scope is :date and date.day != log.today.day { return false }
      rise = reading - log.readings[log.today]
      if extreme.name.starts_with("cold") { -rise } else { rise }
    }
    :season(race) => {
      if not (if race.condition is :hot { reading >= 30 } else { reading <= 0 }) { return false }
      (year, lateness) = season_position(race, date)
      delay = lateness - season_position(race, log.today).1
      if race.edge is :earliest and rival is some(then) {
        is_more_recent = year > season_position(race, then).0
      }

      if race.edge is :earliest { -delay } else { delay }
    }
    :streak(_) | :period(..) => panic("it isn't about one day")
  }

  (margin >= 0 and is_more_recent) or (margin > 0 and found.standing is :tied(_))
}

// Tries each past day at today's reading, and just to either side.
fn follows(weak: Finding, strong: Finding, log: Log) -> Bool {
  now = log.readings[log.today]
  log.dates.all(date => {
    date == log.today or [now - 1, now, now + 1].all(reading => {
      not is_refuted(weak, log, date, reading) or is_refuted(strong, log, date, reading)
    })
  })
}

fn is_about_one_day(found: Finding) -> Bool { found.contest is :extreme(_, 1, _) | :season(_) }

// NOTES.md keeps a season's claim, and keeps a record or a tie unless another of its kind implies
// it.
fn may_drop(weak: Finding, strong: Finding) -> Bool {
  weak.contest is :extreme(..) and is_same_kind_or_weaker(weak, strong)
}

fn is_same_kind_or_weaker(weak: Finding, strong: Finding) -> Bool {
  match weak.standing {
    :record => strong.standing is :record
    :tied(_) => strong.standing is :tied(_)
    :since(_) => true
  }
}

fn family(found: Finding) -> Text {
  match found.contest {
    :extreme(_, _, scope) => scope.name
    :season(race) => race.edge.name
    :streak(_) => "streak"
    :period(quality, _) => quality.name
  }
}

// Whether a claim over the same dates says that today's rain outdid every period that `weak` does.
fn follows_by_year(weak: Finding, strong: Finding, log: Log) -> Bool {
  if strong.today.first != weak.today.first or not is_same_kind_or_weaker(weak, strong) {
    return false
  }

  if (strong.contest, weak.contest) is not (:extreme(:wet, _, _), :period(:wettest, _))
      | (:streak(:dry), :period(:driest, _)) {
    return false
  }

  own_dates = date_of(weak.today.first).through(log.today)
  if own_dates.any(date => (date.month, date.day) == (2, 29)) { return false }
  is_last_of_month = shifted(log.today, 1).day == 1
  every year in log.dates[0].year..log.today.year {
    end = Date { year, month: log.today.month, day: 1 }.with_day(
      if is_last_of_month { 31 } else { log.today.day }
    )
    end < log.dates[0] or not is_past_rival(weak, end) or is_past_rival(strong, end)
  }
}

fn is_past_rival(found: Finding, date: Date) -> Bool {
  if found.standing.rival() is some(rival) { date > date_of(rival.last) } else { true }
}

// Returns which months and years were dropped, and which were kept beside a claim on their dates.
fn check_periods(sample: Sample, listed: [Finding]) -> List<Text> {
  found = find_all(sample.town, sample.log.today.day_number())
  others = listed.filter(other => other.contest is not :period(..))

  // They drop no other kind of claim, and don't change the order of those.
  expect others
    == ranking.strongest(found.filter(other => other.contest is not :period(..)))
      .sorted_by(other => -other.rarity)

  var fates = List<Text>()
  for weak in found.filter(weak => weak.contest is :period(..)) {
    is_dropped = not listed.has(weak)
    expect is_dropped == others.any(strong => follows_by_year(weak, strong, sample.log))
    if others.any(other => other.today.first == weak.today.first) {
      fates.push("{family(weak)} {if is_dropped { "dropped" } else { "kept" }}")
    }
  }

  fates
}

// Returns which kinds of claim were dropped for which, as in "month for all_year".
fn check_list(sample: Sample) -> List<Text> {
  Sample { log, town, .. } = sample
  listed = rank([town], log.today.day_number())
  _ = check_periods(sample, listed)
  daily = listed.filter(found => is_about_one_day(found))
  for weak in daily {
    for strong in daily {
      if weak != strong and may_drop(weak, strong) { expect not follows(weak, strong, log) }
    }
  }

  var drops = List<Text>()
  for weak in find_all(town, log.today.day_number()).filter(found => not listed.has(found)) {
    if weak.contest is :period(..) { continue }  // `check_periods` has these.

    // Each run of days and each streak has a measure to itself.
    expect is_about_one_day(weak)
    reasons = daily.filter(strong => may_drop(weak, strong) and follows(weak, strong, log))
    expect not reasons.is_empty()
    drops.extend(reasons.map(strong => "{family(weak)} for {family(strong)}"))
  }

  drops
}

// Rivals on the same date, in the same month and just outside it are what decide whether one claim
// implies another, and so are the ends of a month. The rest of these histories is ordinary.
fn close_rivals(seed: u64) -> Sample {
  var rng = random.new(seed), readings = Map<Date, Int>()
  (measure, usual, threshold, step) =
    [(Measure.high, 20, 30, 1), (Measure.low, 5, 0, -1)][rng.below(2)]
  today = Date { year: 2024, month: [5, 10][rng.below(2)], day: [1, 15, 31][rng.below(3)] }
  dates = shifted(today, -5000 + rng.below(365)).through(today)
  for date in dates { readings[date] = usual }
  for _ in 0..rng.below(5) {
    date = shifted(
      Date { ..today, year: 2012 + rng.below(5) },
      [0, 0, -1, 1, -10, 10, -40, 40][rng.below(8)],
    )
    readings[date] = threshold + step * rng.below(3)
  }

  readings[today] = threshold + step * rng.below(2)
  made_up.sample_of(measure, Log { readings, dates, today })
}

test "a claim is dropped just when it follows from one that's listed" {
  set_time_limit(120s)
  var drops = Set<Text>()
  for seed in 0..200 {
    drops.extend(check_list(made_up.sample(u64(seed))))
    drops.extend(check_list(close_rivals(u64(seed))))
  }

  expect drops.keys().sorted() == [
    "date for all_year", "date for earliest", "date for latest", "date for month",
    "month for all_year", "month for earliest", "month for latest",
  ]
}

test "a month or a year is dropped just for a claim over the same dates that says as much" {
  set_time_limit(120s)
  var fates = Set<Text>()
  for seed in 0..400 {
    sample = made_up.yearly_sample(u64(seed))
    fates.extend(check_periods(sample, rank([sample.town], sample.log.today.day_number())))
  }

  expect fates.has_all(Set.of(["wettest dropped", "wettest kept", "driest dropped", "driest kept"]))
}
