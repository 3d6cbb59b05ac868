// Writes the headline and the sentence again from the log, for each finding on made-up histories.
// It takes only the contest, the standing, the placing and the dates from the finding, and
// model.tests checks those.
import random
import time { Date }
import zone
import ./contests { Contest, Topic }
import ./findings { Finding, find_all }
import ./history { Measure, date_of }
import ./made_up { Log }
import ./ranking
import ./standing { Occasion, Placing }
import ./wording

fn formatted(pattern: Str, date: Date) -> Text { zone.format(pattern, date.start_of_day()) }

fn spelled(count: Int) -> Text {
  words = "zero one two three four five six seven eight nine".words().list()
  if count < 10 { words[count] } else { count.with_commas() }
}

fn dates(occasion: Occasion, joiner: Str, month: Str) -> Text {
  (first, last) = (date_of(occasion.first), date_of(occasion.last))
  end = formatted("%-d {month} %Y", last)
  if first == last { return end }
  pattern = if first.year != last.year {
    "%-d {month} %Y"
  } else if first.month != last.month {
    "%-d {month}"
  } else {
    "%-d"
  }

  formatted(pattern, first) + joiner + end
}

fn figure(log: Log, contest: Contest, occasion: Occasion) -> Text {
  days = date_of(occasion.first).through(date_of(occasion.last))
  readings = days.filter_map(date => log.readings.get(date))
  match contest {
    :streak(_) => "{days.size.with_commas()} days"
    :extreme(:wet, span, _) =>
      "{readings.sum()} mm{if readings.size < span { " or more" } else { "" }}"
    :period(:wettest | :driest, _) => {
      is_whole = readings.size == days.size
        and days[0].day == 1
        and (contest is :period(_, :month) or days[0].month == 1)
      "{readings.sum()} mm{if is_whole { "" } else { " or more" }}"
    }
    :period(..) => {
      // The log has each day's high plus its low, and no such sum is below zero.
      hundredths = (100 * readings.sum() + days.size) / (2 * days.size)
      "{hundredths / 100}.{(hundredths % 100).zero_pad(2)}".without_trailing_zeros() + "°C"
    }
    else => "{(F64(readings.sum()) / F64(days.size)).to_fixed(2).without_trailing_zeros()}°C"
  }
}

// Returns what's claimed, and what the town had, with # for the figure.
fn phrases(contest: Contest, today: Date) -> (Text, Text) {
  (month, date) = (formatted("%B", today), formatted("%-d %B", today))
  match contest {
    :extreme(extreme, span, scope) => {
      (adjective, noun, had) = match extreme {
        :warm_day => ("warmest", "day", "a high of #")
        :cold_day => ("coldest", "day", "a high of #")
        :warm_night => ("warmest", "night", "a low of #")
        :cold_night => ("coldest", "night", "a low of #")
        :wet => ("wettest", "day", "# of rain")
      }

      if span > 1 {
        return (
          "{adjective} {spelled(span)} days",
          if extreme is :wet { had } else { "highs averaging #" },
        )
      }

      match scope {
        :all_year => ("{adjective} {noun}", had)
        :month => ("{adjective} {month} {noun}", had)
        :date => ("{adjective} {date} {noun}".trim_suffix(" day"), had)
      }
    }
    :streak(:hot) => ("longest hot spell", "# in a row at 30°C or more")
    :streak(:frost) => ("longest run of frosts", "# in a row with a frost")
    :streak(:dry) => ("longest dry spell", "# in a row with no measurable rain")
    :streak(:wet) => ("longest wet spell", "# in a row with rain")
    :period(quality, period) => {
      tomorrow = made_up.shifted(today, 1)
      name = if period is :month {
        if tomorrow.month != today.month { month } else { "start to {month}" }
      } else {
        if tomorrow.year != today.year { "year" } else { "start to the year" }
      }

      is_rain = quality is :wettest | :driest
      ("{quality.name} {name}", if is_rain { "# of rain" } else { "temperatures averaging #" })
    }
    :season(race) => {
      edge = if race.edge is :earliest { "earliest" } else { "latest" }
      if race.condition is :hot {
        ("{edge} 30°C day", "a high of #")
      } else {
        ("{edge} frost", "a low of #")
      }
    }
  }
}

// Counts the anniversaries, except for a month or a year. That of 29 February is on 1 March in
// other years.
fn years_since(contest: Contest, rival: Occasion, today: Date) -> Int {
  then = date_of(rival.last)
  if contest is :period(..) { return today.year - then.year }
  var years = 0
  for year in then.year + 1..=today.year {
    anniversary = Date.of(year, then.month, then.day) else Date { year, month: 3, day: 1 }
    if anniversary <= today { years += 1 }
  }

  years
}

fn when(occasion: Occasion, on: Str, from: Str) -> Text {
  "{if occasion.first == occasion.last { on } else { from }} {dates(occasion, " to ", "%B")}"
}

fn expected_words(log: Log, found: Finding) -> (Text, Text) {
  (name, had) = phrases(found.contest, log.today)
  title = name[..1].upper_ascii() + name[1..]
  extent = "in readings that go back to {formatted("%B %Y", log.dates[0])}"
  (headline, claimed) = match found.standing {
    :record => ("{title} on record", "its {name} on record, {extent}")
    :tied(rival) => (
      "Ties the {name} on record",
      "which ties its {name} on record, last reached {when(rival, "on", "from")}, {extent}",
    )
    :since(rival) => {
      feat = if found.contest is :season(_) {
        ""
      } else {
        "the {figure(log, found.contest, rival)} of "
      }

      var since = "since {feat}{dates(rival, " to ", "%B")}"
      if found.placing is some(placing) {
        since.add(if placing.is_joint { ", and its joint " } else { ", and its " })
        since.add(["first", "second", "third", "fourth", "fifth"][placing.place - 1])
        since.add(" {name} on record, {extent}")
      }

      years = years_since(found.contest, rival, log.today)
      if years < 2 {
        ("{title} since {dates(rival, "–", "%b")}", "its {name} {since}")
      } else {
        ("{title} in {spelled(years)} years", "its {name} in {spelled(years)} years, {since}")
      }
    }
  }

  evidence = had.replace("#", figure(log, found.contest, found.today))
  warning = if found.missing.is_empty() {
    ""
  } else {
    ", although readings are missing for {spelled(found.missing.size)} of the days compared"
  }

  (headline, "{when(found.today, "On", "From")}, Ashby had {evidence}, {claimed}{warning}.")
}

fn topic_named_by(headline: Str) -> Topic {
  words = headline.lower_ascii()
  if ["warm", "hot", "°"].any(word => words.contains(word)) { return :heat }
  if ["cold", "frost"].any(word => words.contains(word)) { :cold } else { :rain }
}

test "every finding's words can be written again from the log" {
  set_time_limit(120s)
  var kinds = Set<Text>()
  for seed in 0..300 {
    made_up.Sample { log, town, .. } = made_up.sample(u64(seed))
    for found in find_all(town, log.today.day_number()) {
      expect (wording.headline(found), wording.sentence(found)) == expected_words(log, found)
      expect found.contest.topic() == topic_named_by(wording.headline(found))
      if found.contest is :period(..) { continue }
      kinds.add(phrases(found.contest, Date { year: 2000, month: 1, day: 1 }).0)
    }
  }

  // Every kind of superlative came up, apart from the months and years below.
  expect kinds.size == 30
}

test "every month's and year's words can be written again from the log" {
  set_time_limit(120s)
  var kinds = Set<(Contest, Bool)>()
  for seed in 0..400 {
    made_up.Sample { log, town, .. } = made_up.yearly_sample(u64(seed))
    for found in find_all(town, log.today.day_number()) {
      if found.contest is not :period(..) { continue }
      expect (wording.headline(found), wording.sentence(found)) == expected_words(log, found)
      expect found.contest.topic() == topic_named_by(wording.headline(found))
      kinds.add((found.contest, wording.headline(found).contains("start to")))
    }
  }

  // Each came up as a start, and as a whole month or year.
  expect kinds.size == 4 * 2 * 2
}

test "every placing's words can be written again from the log" {
  set_time_limit(120s)
  var placings = Set<Placing>()
  for seed in 0..100 {
    made_up.Sample { gauge, log, town } = made_up.contested_sample(u64(seed))
    for found in find_all(town, log.today.day_number()) {
      // A log of highs plus lows doesn't have the figure for either alone.
      if found.contest.gauge() != gauge { continue }
      expect (wording.headline(found), wording.sentence(found)) == expected_words(log, found)
      if found.placing is some(placing) { placings.add(placing) }
    }
  }

  // Each place came up, joint and not.
  expect placings.size == 4 * 2
}

test "later readings add \"up to then\" to the sentences that measure them, and change nothing else" {
  set_time_limit(120s)
  var kinds = Set<(Bool, Bool)>()
  for seed in 0..150 {
    made_up.Sample { log, town, .. } = match seed % 3 {
      0 => made_up.sample(u64(seed))
      1 => made_up.yearly_sample(u64(seed))
      else => made_up.contested_sample(u64(seed))
    }

    // A later high and low may be on different days, and beat today's or not.
    today = log.today.day_number()
    var rng = random.new(u64(seed)), longer = town.value, later = Map<Measure, Int>()
    for measure in Measure.all {
      if rng.below(3) == 0 { continue }
      later[measure] = [1, 1, 400][rng.below(3)]
      longer.series(measure).put(today + later[measure], [0, 5000, 60_000][rng.below(3)])
    }

    (before, after) = (ranking.rank([town], today), ranking.rank([Frozen.of(longer)], today))
    expect after.size == before.size
    for at, found in after {
      was = before[at]
      expect (wording.headline(found), found.rarity, found.placing, found.missing)
        == (wording.headline(was), was.rarity, was.placing, was.missing)

      has_later = match found.contest.gauge() {
        :only(measure) => later.has(measure)
        :high_and_low => later.has(:high) and later.get(:high) == later.get(:low)
      }

      words = wording.sentence(was)
      expect wording.sentence(found)
        == if has_later { words.replace("on record", "on record up to then") } else { words }
      if words.contains("on record") { kinds.add((found.contest.gauge() is :only(_), has_later)) }
    }
  }

  // One measure and a mean each came up, with a later reading and without.
  expect kinds.size == 2 * 2
}
