import ./fixtures {
  daily_file, day, measure_of, one_measure_from_2000, read_town, steady_from_2015,
}
import ./seasons { Race }

const earliest_frost: Contest =
  :season(Race { condition: :frost, edge: :earliest, season: :from_july })

// Returns the headline and the sentence for 9 October 2019, in a town that usually reads 1.
fn words(contest: Contest, changes: [Str]) -> (Text, Text) {
  town = one_measure_from_2000(measure_of(contest), "1", "2019-10-09", changes)
  found = findings.assess(town, contest, day("2019-10-09")) else panic("there's a finding")
  (headline(found), sentence(found))
}

test "a claim in years names its rival" {
  expect words(:extreme(:wet, 3, :all_year), [
    "2010-09-30..2010-10-02 25",
    "2019-10-07..2019-10-09 20.4",
  ])
    == (
      "Wettest three days in nine years",
      "From 7 to 9 October 2019, Ashby had 61.2 mm of rain, its wettest three days in nine years, "
        + "since the 75 mm of 30 September to 2 October 2010.",
    )
}

test "years are rounded down, and a short reach gives the date" {
  warmest: Contest = :extreme(:warm_day, 1, :all_year)
  expect words(warmest, ["2010-10-09 21", "2019-10-09 20"]).0 == "Warmest day in nine years"
  expect words(warmest, ["2010-10-10 21", "2019-10-09 20"]).0 == "Warmest day in eight years"
  expect words(warmest, ["2017-10-10 21", "2019-10-09 20"])
    == (
      "Warmest day since 10 Oct 2017",
      "On 9 October 2019, Ashby had a high of 20°C, its warmest day since the 21°C of 10 October 2017, "
        + "and its second warmest day on record, in readings that go back to January 2000.",
    )
}

test "a record says how far back the readings go" {
  expect words(earliest_frost, ["2000-01-01..2001-02-28", "2019-10-09 -0.5"])
    == (
      "Earliest frost on record",
      "On 9 October 2019, Ashby had a low of -0.5°C, its earliest frost on record, "
        + "in readings that go back to March 2001.",
    )
}

test "a tie is called a tie" {
  expect words(:extreme(:cold_night, 1, :month), ["2004-10-30 -3", "2019-10-09 -3"])
    == (
      "Ties the coldest October night on record",
      "On 9 October 2019, Ashby had a low of -3°C, which ties its coldest October night on record, "
        + "last reached on 30 October 2004, in readings that go back to January 2000.",
    )
}

test "missing readings are owned up to, in the reach and in the rival" {
  changes = [
    "2005-03-01 30", "2005-03-02", "2005-03-03 40", "2012-01-01..2012-01-11", "2019-10-09 60",
  ]
  expect words(:extreme(:wet, 3, :all_year), changes).1
    == "From 7 to 9 October 2019, Ashby had 62 mm of rain, its wettest three days in 14 years, "
      + "since the 70 mm or more of 1 to 3 March 2005, "
      + "although readings are missing for 12 of the days compared."
}

test "streaks, means and seasons have their own words" {
  expect words(:streak(:dry), ["2001-12-25..2002-01-05 0", "2019-10-01..2019-10-09 0"]).1
    == "From 1 to 9 October 2019, Ashby had 9 days in a row with no measurable rain, "
      + "its longest dry spell in 17 years, since the 12 days of 25 December 2001 to 5 January 2002."
  expect words(:extreme(:cold_day, 7, :all_year), ["2019-10-09 -9"]).1.starts_with(
    "From 3 to 9 October 2019, Ashby had highs averaging -0.43°C, its coldest seven days on record"
  )
  expect words(earliest_frost, ["2010-10-01 0", "2019-10-09 0"]).1
    == "On 9 October 2019, Ashby had a low of 0°C, its earliest frost in nine years, since 1 October 2010."
  expect words(:extreme(:warm_day, 1, :date), ["2019-10-09 9"]).0 == "Warmest 9 October on record"
}

test "a run's figure is one day, or has commas, like any other count" {
  town = one_measure_from_2000(:rain, "0", "2019-10-09", ["2000-01-02 1"])
  found = findings.assess(town, :streak(:dry), day("2019-10-09")) else panic("it's a record")
  first_day = day("2000-01-01")
  expect amount(found, Occasion { first: first_day, last: first_day, score: 1 }) == "1 day"
  expect amount(found, found.today) == "7,220 days"
}

test "a town in US units has its figures in °F and inches" {
  file = daily_file(["date", "high 89", "rain 0"], "2000-01-01..2019-04-09", [
    "high 2019-04-09 90.5",
    "rain 2019-04-09 1.25",
  ])
  reno = read_town(file, "Reno", :us)
  sentences = findings.find_all(reno, day("2019-04-09")).map(found => sentence(found))
  extent = "on record, in readings that go back to January 2000."
  expect sentences.has("On 9 April 2019, Reno had a high of 90.5°F, its earliest 90°F day {extent}")
  expect sentences.has("On 9 April 2019, Reno had 1.25 in of rain, its wettest day {extent}")
}

test "a day's high and low are shown as their mean, to the nearest hundredth" {
  expect daily_figure(10_300 + 2000, :high_and_low, :metric) == "6.15°C"
  expect daily_figure(1 - 2012, :high_and_low, :us) == "-1.01°F"
  expect daily_figure(1, :only(:rain), :us) == "0.001 in"
}

// Returns the headline and the sentence for a town that's usually at 10°C and 2°C, with 1 mm.
fn period_words(contest: Contest, today: Str, changes: [Str]) -> (Text, Text)? {
  found = try findings.assess(steady_from_2015(today, changes), contest, day(today))
  (headline(found), sentence(found))
}

test "a month or a year is a start to one until its last day" {
  for (contest, today, name) in [
    (Contest.period(:coldest, :month), "2026-12-30", "Coldest start to December"),
    (Contest.period(:coldest, :month), "2026-12-31", "Coldest December"),
    (Contest.period(:driest, :year), "2026-12-30", "Driest start to the year"),
    (Contest.period(:driest, :year), "2026-12-31", "Driest year"),
    (Contest.period(:driest, :month), "2028-02-28", "Driest start to February"),
    (Contest.period(:coldest, :month), "2028-02-29", "Coldest February"),
  ] {
    expect period_words(contest, today, ["low {today} 0", "rain {today} 0"])?.0
      == "{name} on record"
  }
}

test "a mean's readings go back to the first day with a high and a low" {
  changes = ["low 2015-01-01..2015-06-30", "high 2015-07-01..2015-07-31", "low 2026-03-02 -29"]
  expect period_words(:period(:coldest, :month), "2026-03-31", changes)?.1
    == "From 1 to 31 March 2026, Ashby had temperatures averaging 5.5°C, its coldest March on record, "
      + "in readings that go back to August 2015."
}

test "a wetter month that began before the readings is dated from the first of them" {
  changes = ["rain 2015-01-01..2015-05-09", "rain 2015-05-10 90", "rain 2026-05-01 2"]
  expect period_words(:period(:wettest, :month), "2026-05-31", changes)?.1
    == "From 1 to 31 May 2026, Ashby had 32 mm of rain, its wettest May in 11 years, "
      + "since the 111 mm or more of 10 to 31 May 2015, "
      + "and its second wettest May on record, in readings that go back to May 2015."
}

test "a month or a year counts the difference in years from 29 February, and a day doesn't" {
  changes = ["rain 2020-02-29 90", "rain 2026-02-28 9"]
  expect period_words(:period(:wettest, :month), "2026-02-28", changes)?.0
    == "Wettest February in six years"
  expect period_words(:extreme(:wet, 1, :month), "2026-02-28", changes)?.0
    == "Wettest February day in five years"
  expect period_words(:period(:wettest, :month), "2026-02-28", changes + ["rain 2024-02-29 90"])?.0
    == "Wettest February in two years"
}
