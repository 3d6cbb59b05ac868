// Puts findings into words.
import time
import ./calendar
import ./conditions { Condition, hot_threshold }
import ./contests { Contest }
import ./extremes { Extreme }
import ./findings { Finding, missing_days }
import ./history { Day, Gauge, Measure, Thousandths, Units, date_of, figures_per_day }
import ./periods
import ./standing { Occasion, Place }

const small_numbers: [Str; 10] = [
  "zero", "one", "two", "three", "four", "five", "six", "seven", "eight", "nine",
]

// Returns a few words for a list, such as "Wettest three days in nine years". A brief one gives
// just the last day of a range of dates.
pub fn headline(finding: Finding, is_brief: Bool = false) -> Text {
  spec name = capitalized(superlative(finding))
  claim if finding.standing is :record { result == "{name} on record" }
  claim if finding.standing is :tied(_) { result.starts_with("Ties the ") }
  claim if finding.standing is :since(rival) {
    years = years_back(finding, rival)
    result
      == if years >= 2 {
        "{name} in {number(years)} years"
      } else if is_brief {
        "{name} since {short_date(rival.last)}"
      } else {
        "{name} since {short_range(rival.first, rival.last)}"
      }
  }

  title = superlative(finding)
  match finding.standing {
    :record => "{capitalized(title)} on record"
    :tied(_) => "Ties the {title} on record"
    :since(rival) => {
      if in_years(finding, rival) is some(years) { return "{capitalized(title)} {years}" }
      since = if is_brief { short_date(rival.last) } else { short_range(rival.first, rival.last) }
      "{capitalized(title)} since {since}"
    }
  }
}

// Returns the whole finding as it would be read on air.
pub fn sentence(finding: Finding) -> Text {
  spec name = superlative(finding)
  spec gap_count =
    missing_days(finding.town.value, finding.contest, finding.reach(), finding.today.last).size
  spec ending = if gap_count == 0 {
    "."
  } else {
    ", although readings are missing for {number(gap_count)} of the days compared."
  }

  // "On record" is left unqualified just when no later day could have undone it.
  spec has_later_reading = any day: Int {
    day > finding.today.last and finding.reading(day) is not none
  }

  spec record = if has_later_reading { "on record up to then" } else { "on record" }

  claim if finding.standing is :record {
    result == "{opening(finding)}, its {name} {record}, {extent(finding)}{ending}"
  }

  // A tie says so, and says when the record was last reached.
  claim if finding.standing is :tied(rival) {
    result
      == "{opening(finding)}, which ties its {name} {record}, last reached {when(rival)}, {extent(finding)}{ending}"
  }

  // The years are counted from the rival, and the figure and dates after "since" are the rival's.
  // Any placing comes straight after those.
  claim if finding.standing is :since(rival) {
    years = years_back(finding, rival)
    how_long = if years >= 2 { " in {number(years)} years," } else { "" }
    figure = if finding.contest is :season(_) { "" } else { "the {amount(finding, rival)} of " }
    placing = if finding.placing is some(own) {
      rank = match own.place {
        2 => "second"
        3 => "third"
        4 => "fourth"
        else => "fifth"
      }

      ", and its {if own.is_joint { "joint " } else { "" }}{rank} {name} {record}, {extent(finding)}"
    } else {
      ""
    }

    result
      == "{opening(finding)}, its {name}{how_long} since {figure}{dates(rival)}{placing}{ending}"
  }

  statement = "{opening(finding)}, {comparison(finding)}"
  if finding.missing.is_empty() { return "{statement}." }
  "{statement}, although readings are missing for {number(finding.missing.size)} of the days compared."
}

fn opening(finding: Finding) -> Text {
  // The dates and the figure are today's.
  claim result.starts_with(
    "{if finding.today.first == finding.today.last { "On" } else { "From" }} {dates(finding.today)}, {finding.town.name} had "
  )
  claim result.contains(amount(finding, finding.today))

  "{capitalized(when(finding.today))}, {finding.town.name} had {evidence(finding)}"
}

// A finding is judged against earlier days alone, so a later one may have beaten it.
fn on_record(finding: Finding) -> Str {
  has_later_reading =
    finding.town.value.has_reading_after(finding.contest.gauge(), finding.today.last)
  if has_later_reading { "on record up to then" } else { "on record" }
}

fn extent(finding: Finding) -> Text {
  start = date_of(finding.first_day())
  "in readings that go back to {month_name(start)} {start.year}"
}

fn comparison(finding: Finding) -> Text {
  title = superlative(finding)
  match finding.standing {
    :record => "its {title} {on_record(finding)}, {extent(finding)}"
    :tied(rival) =>
      "which ties its {title} {on_record(finding)}, last reached {when(rival)}, {extent(finding)}"
    :since(rival) => {
      how_long = if in_years(finding, rival) is some(years) { " {years}," } else { "" }
      feat = if finding.contest is :season(_) { "" } else { "the {amount(finding, rival)} of " }
      "its {title}{how_long} since {feat}{dates(rival)}{placing_clause(finding)}"
    }
  }
}

// It's empty if there's no placing.
fn placing_clause(finding: Finding) -> Text {
  placing = finding.placing else return ""
  joint = if placing.is_joint { "joint " } else { "" }
  ", and its {joint}{ordinal(placing.place)} {superlative(finding)} {on_record(finding)}, {extent(finding)}"
}

table ordinal(place: Place) -> Str {
  2 => "second"
  3 => "third"
  4 => "fourth"
  5 => "fifth"
}

// It's none for less than two years.
fn in_years(finding: Finding, rival: Occasion) -> Text? {
  years = years_back(finding, rival)
  if years < 2 { none } else { "in {number(years)} years" }
}

// A month or a year goes by its year alone, so a February that ended on the 29th is no nearer.
fn years_back(finding: Finding, rival: Occasion) -> Int {
  claim finding.contest is not :period(..)
    or date_of(rival.last).year + result == date_of(finding.today.last).year
  claim finding.contest is :period(..)
    or result == calendar.whole_years(rival.last, finding.today.last)

  if finding.contest is :period(..) {
    date_of(finding.today.last).year - date_of(rival.last).year
  } else {
    calendar.whole_years(rival.last, finding.today.last)
  }
}

fn superlative(finding: Finding) -> Text {
  today = date_of(finding.today.last)
  match finding.contest {
    :extreme(extreme, span, scope) => {
      (adjective, noun) = extreme_words(extreme)
      match scope {
        :all_year if span > 1 => "{adjective} {number(span)} {noun}s"
        :all_year => "{adjective} {noun}"
        :month => "{adjective} {month_name(today)} {noun}"
        :date if noun == "day" => "{adjective} {today.day} {month_name(today)}"
        :date => "{adjective} {today.day} {month_name(today)} {noun}"
      }
    }
    :streak(condition) => "longest {streak_name(condition)}"
    :season(race) if race.condition is :hot => "{race.edge.name} {hot_day(finding.town.units)} day"
    :season(race) => "{race.edge.name} frost"
    :period(quality, period) => match (period, period.is_finished(finding.today.last)) {
      (:month, true) => "{quality.name} {month_name(today)}"
      (:month, false) => "{quality.name} start to {month_name(today)}"
      (:year, true) => "{quality.name} year"
      (:year, false) => "{quality.name} start to the year"
    }
  }
}

table extreme_words(extreme: Extreme) -> (Str, Str) {
  :warm_day   => ("warmest", "day")
  :warm_night => ("warmest", "night")
  :cold_day   => ("coldest", "day")
  :cold_night => ("coldest", "night")
  :wet        => ("wettest", "day")
}

table streak_name(condition: Condition) -> Str {
  :hot   => "hot spell"
  :frost => "run of frosts"
  :dry   => "dry spell"
  :wet   => "wet spell"
}

fn hot_day(units: Units) -> Text { temperature(hot_threshold(units), units) }

// Says what the town had today, as in "a high of 15.2°C".
fn evidence(finding: Finding) -> Text {
  figure = amount(finding, finding.today)
  match finding.contest {
    :streak(:hot) => "{figure} in a row at {hot_day(finding.town.units)} or more"
    :streak(:frost) => "{figure} in a row with a frost"
    :streak(:dry) => "{figure} in a row with no measurable rain"
    :streak(:wet) => "{figure} in a row with rain"
    :extreme(:wet, _, _) | :period(:wettest | :driest, _) => "{figure} of rain"
    :period(:warmest | :coldest, _) => "temperatures averaging {figure}"
    :extreme(extreme, span, _) if span > 1 => "{extreme.measure.label}s averaging {figure}"
    :extreme(extreme, _, _) => "a {extreme.measure.label} of {figure}"
    :season(race) => "a {race.condition.measure.label} of {figure}"
  }
}

// Returns an occasion's figure, such as "61.2 mm" or "12 days". It has to have a score.
pub fn amount(finding: Finding, occasion: Occasion) -> Text {
  spec day_count = occasion.last - occasion.first + 1
  spec total = range_list(occasion.first, occasion.last + 1).sum(day => finding.reading(day) else 0)
  spec is_real =
    finding.contest.is_real(finding.town.value, occasion) and finding.first_day() <= occasion.last

  // The figure is what was read on the occasion's own days.
  claim if is_real {
    match finding.contest {
      :streak(_) => result
        == decimal_with_commas(day_count) + if day_count == 1 { " day" } else { " days" }
      :period(:warmest | :coldest, _) =>
        result == temperature(mean(total, 2 * day_count), finding.town.units)
      :extreme(:wet, _, _) | :period(:wettest | :driest, _) => result
        == quantity(total, :rain, finding.town.units)
          + if occasion.is_partial { " or more" } else { "" }
      :extreme(..) | :season(_) => finding.contest.gauge() is :only(measure)
        and result == quantity(
          if day_count == 1 { total } else { mean(total, day_count) },
          measure,
          finding.town.units,
        )
    }
  }

  score = occasion.score else panic("only an occasion with a score is put into words")
  units = finding.town.units
  prove if is_real and finding.contest is :extreme(extreme, span, _) {
    total == extreme.sign * score and (extreme is :wet or day_count == span)
  }

  proof if is_real and finding.contest is :period(quality, period) {
    periods.total_is_of_its_own_days(finding.town.value, quality, period, occasion)
    prove total == periods.total_of(finding.town.value, quality.gauge, period, occasion.last)
  }

  match finding.contest {
    :extreme(:wet, _, _) | :period(:wettest, _) => quantity(score, :rain, units)
      + if occasion.is_partial { " or more" } else { "" }
    :period(:driest, _) => quantity(-score, :rain, units)
    :period(:warmest | :coldest, period) => {
      counted = periods.tally(finding.town.value, :high_and_low, period, occasion.last)
      mean_temperature(counted.total, counted.observed, :high_and_low, units)
    }
    :extreme(extreme, 1, _) => quantity(extreme.sign * score, extreme.measure, units)
    :extreme(extreme, span, _) =>
      mean_temperature(extreme.sign * score, span, :only(extreme.measure), units)
    :streak(_) => score.with_noun("day", "days")
    :season(race) => {
      reading = finding.reading(occasion.last) else panic("a frost or a hot day was observed")
      quantity(reading, race.condition.measure, units)
    }
  }
}

// Returns one day's figure, from what `Town.reading` gave for it.
pub fn daily_figure(reading: Int, gauge: Gauge, units: Units) -> Text {
  match gauge {
    :only(measure) => quantity(reading, measure, units)
    :high_and_low => mean_temperature(reading, 1, gauge, units)
  }
}

// Takes the total of what `Town.reading` gave for that many days.
fn mean_temperature(total: Int, days: Int, gauge: Gauge, units: Units) -> Text {
  temperature(mean(total, days * figures_per_day(gauge)), units)
}

// Takes and returns thousandths, and rounds to the nearest hundredth.
fn mean(total: Int, count: Int) -> Int {
  claim if count > 0 {
    result % 10 == 0 and -5 * count <= result * count - total <= 5 * count
  }

  rounded = Thousandths.units(total).div_to_places(count, 2, :half_up)
    else panic("a mean of readings is small")
  rounded.units
}

pub fn quantity(thousandths: Int, measure: Measure, units: Units) -> Text {
  match measure {
    :high | :low => temperature(thousandths, units)
    :rain => "{digits(thousandths)} {units.depth}"
  }
}

fn temperature(thousandths: Int, units: Units) -> Text { "{digits(thousandths)}{units.degrees}" }

fn digits(thousandths: Int) -> Text {
  Thousandths.units(thousandths).text().without_trailing_zeros()
}

fn when(occasion: Occasion) -> Text {
  claim result.ends_with(dates(occasion))

  if occasion.first == occasion.last { "on {dates(occasion)}" } else { "from {dates(occasion)}" }
}

// Returns "3 to 5 October 2017".
fn dates(occasion: Occasion) -> Text {
  spec from = date_of(occasion.first)
  spec to = date_of(occasion.last)
  claim occasion.first != occasion.last or result == full_date(to)

  // A listener who takes what's left out from the last date gets the first.
  claim if occasion.first != occasion.last {
    result == full_date(from) + " to " + full_date(to)
      or (from.year == to.year
        and result == "{from.day} {time.month_names[from.month - 1]} to " + full_date(to))
      or (from.year == to.year
        and from.month == to.month
        and result == "{from.day} to " + full_date(to))
  }

  date_range(occasion.first, occasion.last, " to ", month_name)
}

spec fn full_date(date: time.Date) -> [u8] {
  "{date.day} {time.month_names[date.month - 1]} {date.year}"
}

// Returns "5 October 2017".
pub fn long_date(day: Day) -> Text { one_date(date_of(day), month_name) }

// Returns "5 Oct 2017".
pub fn short_date(day: Day) -> Text { one_date(date_of(day), short_month_name) }

// Returns "3–5 Oct 2017".
pub fn short_range(first: Day, last: Day) -> Text { date_range(first, last, "–", short_month_name) }

fn one_date(date: time.Date, month: fn(time.Date) -> Text) -> Text {
  "{date.day} {month(date)} {date.year}"
}

// Leaves out the parts of the first date that the last repeats.
fn date_range(first_day: Day, last_day: Day, joiner: Str, month: fn(time.Date) -> Text) -> Text {
  (first, last) = (date_of(first_day), date_of(last_day))
  end = one_date(last, month)
  if first == last { return end }
  if first.year != last.year { return "{one_date(first, month)}{joiner}{end}" }

  if first.month != last.month { return "{first.day} {month(first)}{joiner}{end}" }
  "{first.day}{joiner}{end}"
}

fn month_name(date: time.Date) -> Text { time.month_names[date.month - 1] }

fn short_month_name(date: time.Date) -> Text { month_name(date).first_bytes(3) }

fn number(count: Int) -> Text {
  claim result == match count {
    0 => "zero"
    1 => "one"
    2 => "two"
    3 => "three"
    4 => "four"
    5 => "five"
    6 => "six"
    7 => "seven"
    8 => "eight"
    9 => "nine"
    else => decimal_with_commas(count)
  }

  small_numbers.get(count) else count.with_commas()
}

fn capitalized(words: Str) -> Text { words.first_bytes(1).upper_ascii() + words[1..] }
