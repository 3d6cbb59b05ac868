import ./app { App }
import ./findings { find_all }
import ./fixtures { daily_file, day, in_words, one_measure_from_2000, read_town }
import ./history { Measure }
import ./screens { printed_for }

// Describes the seasonal findings for a town whose readings are usually 10°C.
fn outcome(today: Str, changes: [Str], measure: Measure = :low) -> Text {
  find_all(one_measure_from_2000(measure, "10", today, changes), day(today))
    .filter_map(found => {
      :season(race) = found.contest else return none
      verdict = in_words(found.standing)
      "{race.edge.name} {race.condition.name}, {verdict}, {found.missing.size} missing"
    })
    .join("; ")
}

test "the earliest frost is compared with each season's first" {
  frosts = ["2003-10-05 -1", "2003-10-08 -1", "2006-10-10 -5"]
  expect outcome("2009-10-04", frosts + ["2009-10-04 0"]) == "earliest frost, record, 0 missing"
  expect outcome("2009-10-05", frosts + ["2009-10-05 0"])
    == "earliest frost, tied 2003-10-05, 0 missing"
  expect outcome("2009-10-09", frosts + ["2009-10-09 0"])
    == "earliest frost, since 2003-10-05, 0 missing"
}

test "a season's second frost isn't its earliest" {
  expect outcome("2009-10-04", ["2009-10-01 0", "2009-10-04 0"]) == ""
}

// README.md gives this as a limit.
test "a late cold snap that runs into a new season is that season's earliest frost" {
  thaws = List.filled_by(11, at => "low {2015 + at}-03-01..{2015 + at}-11-30 5")
  file = daily_file(
    ["date", "low -5"],
    "2015-01-01..2026-07-01",
    thaws + ["low 2026-03-01..2026-06-28 5", "low 2026-06-29..2026-07-01 -1"],
  )
  app = App([read_town(file)], day("2026-07-01"))
  expect printed_for(app, "4,019 Ashby Earliest frost on record")
    == "On 1 July 2026, Ashby had a low of -1°C, its earliest frost on record, in readings that go "
      + "back to January 2015."
}

test "the latest frost is compared with each season's last" {
  frosts = ["2003-05-10 -1", "2003-05-20 -1", "2006-05-08 -1", "2009-05-01 -1"]
  expect outcome("2009-05-09", frosts + ["2009-05-09 -1"])
    == "latest frost, since 2003-05-20, 0 missing"
}

test "the same date ties, even in a leap year" {
  expect outcome("2009-04-01", ["2004-04-01 30", "2009-04-01 31"], :high)
    == "earliest hot, tied 2004-04-01, 0 missing"
}

test "only the gaps that could hide an earlier frost count, including this season's" {
  gaps = ["2004-10-04..2004-10-20", "2005-03-01", "2009-10-03"]
  expect outcome("2009-10-04", gaps + ["2009-10-04 0"]) == "earliest frost, record, 2 missing"
}

test "it has to beat a season that was observed" {
  expect outcome("2009-10-04", ["2008-10-01 0", "2009-10-04 0"]) == ""
  expect outcome("2001-10-04", ["2000-07-01..2000-10-04", "2001-10-04 0"]) == ""
}

test "south of the equator, an April frost is early" {
  expect outcome("2009-04-20", ["2003-07-01..2003-07-31 -2", "2009-04-20 0"])
    == "earliest frost, record, 0 missing"
}

test "a history may start in the calendar's first year, partway through a season" {
  town = read_town(daily_file(["date", "low 10"], "0000-01-01..0001-10-04", ["low 0001-10-04 0"]))
  race = Race { condition: :frost, edge: :earliest, season: :from_july }
  lineup = race.lineup(town.value, day("0001-10-04")) else panic("it's the season's first frost")
  expect lineup.earlier.map(entry => entry.weight) == [0, 365]
}

test "south of the equator, an October hot day is early, and an April one is late" {
  winter = "2003-07-01..2003-07-31 5"
  expect outcome("2009-10-20", [winter, "2005-10-20 30", "2009-10-20 30"], :high)
    == "earliest hot, tied 2005-10-20, 0 missing"
  expect outcome("2009-04-20", [winter, "2005-04-21 30", "2009-04-20 30"], :high)
    == "latest hot, since 2005-04-21, 0 missing"
}

test "a town is southern if its Julys are colder at all, and not if they're the same" {
  expect outcome("2009-04-20", ["2003-01-01 10.001", "2009-04-20 0"]).starts_with("earliest frost")
  expect outcome("2009-04-20", ["2009-04-20 0"]).starts_with("latest frost")
}

test "a southern station that's closed in January doesn't call a midwinter frost its latest" {
  winters = List.filled_by(9, year => "200{year}-07-01..200{year}-08-31 -2")
  closures = List.filled_by(10, year => "200{year}-01-01..200{year}-03-31")
  changes = winters + closures + ["2009-06-30 -2"]
  expect outcome("2009-06-30", changes.map(change => change[..])) == ""
}

test "whichever months a station is open, no season splits its winter or its summer" (
  is_south: Bool,
  is_open: [Bool; 12],
) {
  var town = Town("Ashby", :metric)
  today = day("2003-01-01")
  for each_day in day("2000-01-01")..today {
    month = date_of(each_day).month
    if not is_open[month - 1] { continue }
    months_from_july = (month - 7).abs()
    low = 3000 * (if is_south { months_from_july } else { 6 - months_from_july }) - 5000
    town.lows.put(each_day, low)
    town.highs.put(each_day, low + 20_000)
  }

  (midwinter, midsummer) = if is_south { (7, 1) } else { (1, 7) }
  entered = races(town, today)
  for race in entered {
    expect race.season.first_month == if race.condition is :frost { midsummer } else { midwinter }
  }

  if is_open[midwinter - 1] and is_open[midsummer - 1] { expect entered.size == 4 }
}

test "a tie has to beat a season too" {
  expect outcome("2001-10-04", ["2000-10-04 0", "2001-10-04 0"]) == ""
  expect outcome("2002-10-04", ["2000-10-04 0", "2002-10-04 0"])
    == "earliest frost, tied 2000-10-04, 0 missing"
}
