// Checks every contest against a slow model, on made-up histories that are full of ties and gaps.
// The model works on dates, and shares no calculation with the program.
import time { Date }
import ./calendar { Period }
import ./conditions { Condition }
import ./contests { Contest }
import ./extremes { Extreme }
import ./findings { Finding }
import ./history { Gauge, Town, date_of }
import ./made_up { Log, Sample, shifted }
import ./periods { Quality }
import ./seasons { Race, Season }
import ./support { Outcome }

type Entry { first: Date, last: Date, value: Int?, observed_days: Int }

// A placing is a place, and whether it's shared.
type Verdict {
  kind: Text,
  rival: (Date, Date)?,
  placing: (Int, Bool)?,
  rarity: Int,
  missing: List<Date>,
}

fn is_kind(log: Log, kind: Str, date: Date) -> Bool {
  reading = log.readings.get(date) else return false
  match kind {
    "hot" => reading >= 30
    "frost" => reading <= 0
    "dry" => reading == 0
    else => reading > 0
  }
}

fn window_entry(log: Log, kind: Str, span: Int, last: Date) -> Entry {
  first = shifted(last, 1 - span)
  readings = first.through(last).filter_map(date => log.readings.get(date))
  is_whole = readings.size == span
  total = if kind.starts_with("cold") { -readings.sum() } else { readings.sum() }
  Entry {
    first: if first < log.dates[0] { log.dates[0] } else { first },
    last,
    value: if is_whole or kind == "wet" { total } else { none },
    observed_days: if is_whole { 1 } else { 0 },
  }
}

fn streak_entry(log: Log, kind: Str, last: Date) -> Entry {
  var length = 0
  while is_kind(log, kind, shifted(last, -length)) { length += 1 }
  observed_days = if log.readings.has(last) { 1 } else { 0 }
  Entry { first: shifted(last, 1 - length), last, value: length, observed_days }
}

// Returns the year in which a date's season began, and a number that's higher for a rarer date.
fn season_position(race: Race, date: Date) -> (Int, Int) {
  has_wrapped = race.season is :from_july and date.month < 7
  lateness = date.month * 100 + date.day + if has_wrapped { 1200 } else { 0 }
  (
    if has_wrapped { date.year - 1 } else { date.year },
    if race.edge is :latest { lateness } else { -lateness },
  )
}

fn season_entry(log: Log, race: Race, year: Int) -> Entry {
  observed =
    log.dates.filter(date => season_position(race, date).0 == year and log.readings.has(date))
  observed_days = if observed.any(date => matters(log, :season(race), date)) {
    observed.size
  } else {
    0
  }

  events = observed.filter(date => is_kind(log, race.condition.name, date))
  event = (if race.edge is :latest { events.last() } else { events.first() })
    else return Entry { first: log.today, last: log.today, value: none, observed_days }
  Entry { first: event, last: event, value: season_position(race, event).1, observed_days }
}

// Returns the dates of a year's period.
fn period_dates(log: Log, period: Period, year: Int) -> List<Date> {
  Date { year, month: 1, day: 1 }.through(Date { year, month: 12, day: 31 })
    .filter(date => is_in_period(log, period, date))
}

fn is_in_period(log: Log, period: Period, date: Date) -> Bool {
  if date.month != log.today.month { return period is :year and date.month < log.today.month }
  date.day <= log.today.day or (date.month == 2 and shifted(log.today, 1).month == 3)
}

// Returns a period's total or its mean, negated if less is more extreme, as a fraction.
fn period_value(quality: Quality, readings: [Int]) -> (Int, Int) {
  match quality {
    :warmest => (readings.sum(), readings.size)
    :coldest => (-readings.sum(), readings.size)
    :wettest => (readings.sum(), 1)
    :driest => (-readings.sum(), 1)
  }
}

fn period_entry(log: Log, quality: Quality, period: Period, dates: [Date]) -> Entry {
  readings = dates.filter_map(date => log.readings.get(date))
  is_whole = readings.size == dates.size
  tomorrow = shifted(log.today, 1)
  is_finished = tomorrow.day == 1 and (period is :month or tomorrow.month == 1)

  // Every whole period's length divides this.
  length = period_dates(log, period, log.today.year).size
  multiple = (length - 1) * length * (length + 1)
  (top, bottom) = period_value(quality, readings)
  Entry {
    first: if dates[0] < log.dates[0] { log.dates[0] } else { dates[0] },
    last: dates[dates.size - 1],
    value: if is_whole or quality is :wettest { top * multiple / bottom } else { none },
    observed_days: if not is_whole { 0 } else if is_finished { dates.size } else { 1 },
  }
}

// Whether a nearly whole period, in `first_year` or later, did as well as today on its observed
// days.
fn is_withheld(log: Log, contest: Contest, first_year: Int) -> Bool {
  :period(quality, period) = contest else return false
  if quality is :wettest { return false }
  own = period_dates(log, period, log.today.year).map(date => log.readings[date])
  (own_top, own_bottom) = period_value(quality, own)
  any year in first_year..log.today.year {
    dates = period_dates(log, period, year)
    readings = dates.filter_map(date => log.readings.get(date))
    (top, bottom) = period_value(quality, readings)
    0 < dates.size - readings.size <= dates.size / 10 and top * own_bottom >= own_top * bottom
  }
}

fn matters(log: Log, contest: Contest, date: Date) -> Bool {
  match contest {
    :extreme(_, _, :month) => date.month == log.today.month
    :extreme(_, _, :date) => (date.month, date.day) == (log.today.month, log.today.day)
    :season(race) => season_position(race, date).1 >= season_position(race, log.today).1
    :period(_, period) => is_in_period(log, period, date)
    else => true
  }
}

// Returns a contest's entries in order, ending with today's, or none if today can't enter.
fn entries(log: Log, contest: Contest) -> List<Entry>? {
  match contest {
    :extreme(extreme, span, _) => {
      now = window_entry(log, extreme.name, span, log.today)
      if now.observed_days == 0 or (extreme is :wet and now.value == 0) { return none }
      log.dates
        .filter(date => matters(log, contest, date))
        .map(date => window_entry(log, extreme.name, span, date))
    }
    :streak(condition) => {
      if streak_entry(log, condition.name, log.today).value is some(0 | 1 | 2) { return none }
      log.dates.map(date => streak_entry(log, condition.name, date))
    }
    :season(race) => {
      this_year = season_position(race, log.today).0
      is_first_half = (log.today.month < 7) == (race.season is :from_january)
      now = season_entry(log, race, this_year)
      if is_first_half != (race.edge is :earliest) or now.value is none or now.last != log.today {
        return none
      }

      first_year = season_position(race, log.dates[0]).0
      List.filled_by(this_year - first_year + 1, at => season_entry(log, race, first_year + at))
    }
    :period(quality, period) => {
      own = period_dates(log, period, log.today.year)
      if own.size < (if period is :month { 7 } else { 32 }) { return none }
      if not own.all(date => log.readings.has(date)) { return none }
      first_year = log.dates[0].year
      List
        .filled_by(
          log.today.year + 1 - first_year,
          at => period_dates(log, period, first_year + at),
        )
        .filter(dates => dates[dates.size - 1] >= log.dates[0])
        .map(dates => period_entry(log, quality, period, dates))
    }
  }
}

fn has_colder_julys(log: Log) -> Bool {
  past = log.dates.filter(date => date < log.today)
  julys = past.filter(date => date.month == 7).filter_map(date => log.readings.get(date))
  januaries = past.filter(date => date.month == 1).filter_map(date => log.readings.get(date))
  julys.sum() * januaries.size < januaries.sum() * julys.size
}

fn period_contests(qualities: [Quality]) -> List<Contest> {
  qualities.flat_map(quality => Period.all.map(period => Contest.period(quality, period)))
}

// Lists what README.md says that the program looks for, in the readings of one gauge.
fn expected_contests(log: Log, gauge: Gauge) -> List<Contest> {
  :only(measure) = gauge else return period_contests([:warmest, :coldest])
  kinds: List<Extreme> = match measure {
    :high => [:warm_day, :cold_day]
    :low => [:warm_night, :cold_night]
    :rain => [:wet]
  }

  var listed = List<Contest>()
  for kind in kinds {
    listed.extend([
      :extreme(kind, 1, :all_year),
      :extreme(kind, 1, :month),
      :extreme(kind, 1, :date),
    ])
    if measure is not :low {
      listed.extend([:extreme(kind, 3, :all_year), :extreme(kind, 7, :all_year)])
    }
  }

  if measure is :rain {
    listed.extend(period_contests([:wettest, :driest]))
    return listed + [:extreme(:wet, 30, :all_year), :streak(:dry), :streak(:wet)]
  }

  condition: Condition = if measure is :high { :hot } else { :frost }
  observed = log.dates.filter(date => date < log.today and log.readings.has(date))
  if not [1, 7].all(month => observed.any(date => date.month == month)) {
    return listed + [:streak(condition)]
  }

  season: Season = if (condition is :hot) == has_colder_julys(log) {
    :from_july
  } else {
    :from_january
  }

  listed + [
    :streak(condition),
    :season(Race { condition, edge: :earliest, season }),
    :season(Race { condition, edge: :latest, season }),
  ]
}

// Lines up today and the past entries, best first, and looks for today in the first five.
fn expected_placing(log: Log, contest: Contest, past: [Entry], value: Int) -> (Int, Bool)? {
  is_one_day = contest is :extreme(_, span, _) and span == 1
  if not (is_one_day or contest is :period(..)) { return none }
  start = log.dates[0]
  tenth_anniversary = Date.of(start.year + 10, start.month, start.day)
    else Date { year: start.year + 10, month: 3, day: 1 }
  if log.today < tenth_anniversary or is_withheld(log, contest, start.year) { return none }
  values = (past.filter_map(entry => entry.value) + [value]).sorted().reversed()
  at = try values.first_items(5).find(value)
  (at + 1, values.get(at + 1) == value)
}

fn expected_verdict(log: Log, contest: Contest) -> Verdict? {
  var past = try entries(log, contest)
  now = try past.pop()
  value = try now.value
  var rival: Entry? = none, rarity = 1
  for entry in reverse past {
    if entry.value is some(other) and other >= value {
      rival = entry
      break
    }

    rarity += entry.observed_days
  }

  var kind = "record", start = log.dates[0]
  if rival is some(named) {
    if named.last >= now.first { return none }
    if past.any(entry => entry.value is some(other) and other > value) {
      (kind, start) = ("since", named.first)
    } else {
      kind = "tied"
      holders = 1 + past.count(entry => entry.value == value)
      share = (1 + past.sum(entry => entry.observed_days)) / holders
      beaten = past.filter(entry => entry.value != value).sum(entry => entry.observed_days)
      rarity = max(rarity, min(share, 1 + beaten))
    }
  }

  if rarity < 10 or is_withheld(log, contest, start.year) { return none }
  placing = if kind == "since" { expected_placing(log, contest, past, value) } else { none }
  if placing is not none { start = log.dates[0] }
  missing = log.dates.filter(
    date => date >= start and matters(log, contest, date) and not log.readings.has(date)
  )
  Verdict { kind, rival: rival.map(named => (named.first, named.last)), placing, rarity, missing }
}

fn actual_verdict(town: Frozen<Town>, contest: Contest, today: Date) -> Verdict? {
  found = try findings.assess(town, contest, today.day_number())
  Verdict {
    kind: match found.standing {
      :record => "record"
      :tied(_) => "tied"
      :since(_) => "since"
    },
    rival: found.standing.rival().map(rival => (date_of(rival.first), date_of(rival.last))),
    placing: found.placing.map(placing => (Int(placing.place), placing.is_joint)),
    rarity: found.rarity,
    missing: found.missing.map(day => date_of(day)),
  }
}

// Returns the kinds of verdict that were reached, such as "streak tied".
fn compare_with_model(seed: u64) -> List<Text> {
  Sample { gauge, log, town } = made_up.sample(seed)
  var kinds = List<Text>()
  entered =
    contests.all(town.value, log.today.day_number()).filter(contest => contest.gauge() == gauge)
  wanted = expected_contests(log, gauge)
  expect entered.size == wanted.size and wanted.all(contest => entered.has(contest))
  for contest in wanted {
    expected = expected_verdict(log, contest)
    expect actual_verdict(town, contest, log.today) == expected
    family = match contest {
      :extreme(..) => "extreme"
      :streak(_) => "streak"
      // Few of these histories suit them, so they have a test of their own.
      :period(..) => continue
      :season(_) => if has_colder_julys(log) { "southern season" } else { "northern season" }
    }

    if expected is some(verdict) { kinds.push("{family} {verdict.kind}") }
  }

  kinds
}

test "every contest agrees with the model, on histories that reach every kind of verdict" {
  set_time_limit(120s)
  var kinds = Set<Text>()
  for seed in 0..600 { kinds.extend(compare_with_model(u64(seed))) }
  expect kinds.size == 12
}

test "months and years agree with the model, on histories that reach every kind of verdict" {
  set_time_limit(120s)
  var kinds = Set<Text>()
  for seed in 0..1000 {
    Sample { gauge, log, town } = made_up.yearly_sample(u64(seed))
    for contest in expected_contests(log, gauge) {
      :period(quality, period) = contest else continue
      expected = expected_verdict(log, contest)
      expect actual_verdict(town, contest, log.today) == expected
      if expected is some(verdict) { kinds.add("{quality.name} {period.name} {verdict.kind}") }
    }
  }

  expect kinds.size == 4 * 2 * 3
}

// Whether a reading that's missing, or is from before the first, could have lifted the entry.
fn could_be_higher(log: Log, contest: Contest, entry: Entry) -> Bool {
  match contest {
    :extreme(..) | :period(..) => entry.observed_days == 0
    :streak(_) => false
    :season(race) => shifted(entry.last, -366).through(shifted(entry.last, 366)).any(date => {
      season_position(race, date).0 == season_position(race, entry.last).0
        and matters(log, contest, date)
        and not log.readings.has(date)
    })
  }
}

fn expected_outcome(log: Log, contest: Contest, entry: Entry, now: Entry) -> Outcome {
  if entry == now { return :claimed }
  if value_of(entry) > value_of(now) { return :exceeded }
  if value_of(entry) == value_of(now) { return :equaled }
  if could_be_higher(log, contest, entry) { :incomplete } else { :fell_short }
}

fn value_of(entry: Entry) -> Int {
  entry.value else panic("only an entry with a value is shown")
}

// Returns today, the named rival and up to five on each side of it, newest first.
fn expected_rivals(all: [Entry], named_last: Date?) -> List<Entry> {
  var shown = all.filter(entry => entry.last == named_last)
  shown.push(all[all.size - 1])
  strongest_first = all
    .filter(entry => entry.value is not none and entry.first <= entry.last)
    .sorted_by(entry => (value_of(entry), entry.last))
    .reversed()
  for is_recent in [true, false] {
    var room = 5
    for entry in strongest_first {
      if room == 0 { break }
      if is_recent != (if named_last is some(date) { entry.last > date } else { true }) { continue }
      if shown.any(other => other.first <= entry.last and entry.first <= other.last) { continue }
      shown.push(entry)
      room -= 1
    }
  }

  shown.sorted_by(entry => entry.last).reversed()
}

// Returns the results that its rivals have.
fn compare_open_claim(log: Log, found: Finding) -> List<Outcome> {
  opened = support.gather(found)
  all = entries(log, found.contest) else panic("today takes part")
  named_last = found.standing.rival().map(rival => date_of(rival.last))
  expect opened.rivals.map(
    rival => (
      date_of(rival.occasion.first),
      date_of(rival.occasion.last),
      rival.outcome,
      rival.is_named,
    )
  )
    == expected_rivals(all, named_last).map(
      entry => (
        entry.first,
        entry.last,
        expected_outcome(log, found.contest, entry, all[all.size - 1]),
        entry.last == named_last,
      )
    )

  gaps = opened.gaps.reversed()
  expect gaps.flat_map(gap => date_of(gap.first).through(date_of(gap.last)))
    == found.missing.map(day => date_of(day))
  expect every at in 1..gaps.size { gaps[at].first > gaps[at - 1].last + 1 }
  opened.rivals.map(rival => rival.outcome)
}

test "an open claim has the model's rivals and results, and its gaps are its missing days" {
  set_time_limit(120s)
  var outcomes = Set<(Bool, Outcome)>()
  for seed in 0..300 {
    Sample { log, town, .. } = made_up.sample(u64(seed))
    for found in findings.find_all(town, log.today.day_number()) {
      for outcome in compare_open_claim(log, found) {
        outcomes.add((found.contest is :season(_), outcome))
      }
    }
  }

  // Each of the five results came up, for a season and for another contest.
  expect outcomes.size == 10
}

test "an open month or year has the model's rivals, and only the wettest shows one with a gap" {
  set_time_limit(120s)
  var outcomes = Set<(Quality, Outcome)>()
  for seed in 0..200 {
    Sample { log, town, .. } = made_up.yearly_sample(u64(seed))
    for found in findings.find_all(town, log.today.day_number()) {
      :period(quality, _) = found.contest else continue
      for outcome in compare_open_claim(log, found) { outcomes.add((quality, outcome)) }
    }
  }

  expect outcomes.size == 4 * 4 + 1 and outcomes.has((:wettest, :incomplete))
}

test "placings agree with the model, on histories that reach every place, joint or not" {
  set_time_limit(120s)
  var placings = Set<(Bool, (Int, Bool))>()
  for seed in 0..400 {
    Sample { gauge, log, town } = made_up.contested_sample(u64(seed))
    for contest in expected_contests(log, gauge) {
      if contest is not :extreme(_, 1 | 3, _) | :period(..) { continue }
      expected = expected_verdict(log, contest)
      expect actual_verdict(town, contest, log.today) == expected
      if expected is some(verdict) and verdict.placing is some(placing) {
        placings.add((contest is :period(..), placing))
      }
    }
  }

  // Each came up for a day, and for a month or a year.
  expect placings.size == 2 * 4 * 2
}
