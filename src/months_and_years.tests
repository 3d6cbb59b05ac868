// Which months and years are listed, and what is printed for them.
import ./screens { down, has_row, listed_after, printed, steady_app, type_keys }

test "a start to the month is listed from its 7th day, if every day has a reading" {
  var app = steady_app("2027-01-09", ["rain 2027-01-02 21"])
  listed = listed_after(edit app, "m")
  expect listed == ["13 Ashby Wettest start to January on record"]
  expect printed(app)
    == "From 1 to 9 January 2027, Ashby had 29 mm of rain, its wettest start to January on record, "
      + "in readings that go back to January 2015."
  expect listed_after(edit app, "[[") == listed
  expect listed_after(edit app, "[").is_empty()

  app = steady_app("2027-01-09", ["rain 2027-01-02 21", "rain 2027-01-04"])
  expect listed_after(edit app, "m").is_empty()
}

test "a month's and a year's temperature is the mean of its highs and lows" {
  changes: List<Str> = ["low 2026-03-01..2026-03-31 4", "high 2020-03-01..2020-03-31 12"]
  var app = steady_app("2026-03-31", changes)
  expect listed_after(edit app, "m{down}") == [
    "171 Ashby Ties the warmest March on record",
    "12 Ashby Warmest start to the year on record",
  ]
  expect printed(app)
    == "From 1 January to 31 March 2026, Ashby had temperatures averaging 6.34°C, its warmest start "
      + "to the year on record, in readings that go back to January 2015."

  app = steady_app("2026-03-31", changes + ["high 2017-03-01..2017-03-31 14"])
  expect listed_after(edit app, "m") == ["156 Ashby Warmest March in six years"]
  expect printed(app)
    == "From 1 to 31 March 2026, Ashby had temperatures averaging 7°C, its warmest March in six "
      + "years, since the 7°C of 1 to 31 March 2020, and its joint second warmest March on record, "
      + "in readings that go back to January 2015."
}

test "February is compared with the whole of a leap year's" {
  var app = steady_app("2026-02-28", ["rain 2026-02-10 2"])
  expect listed_after(edit app, "m") == ["78 Ashby Ties the wettest February on record"]
  expect printed(app)
    == "From 1 to 28 February 2026, Ashby had 29 mm of rain, which ties its wettest February on "
      + "record, last reached from 1 to 29 February 2024, in readings that go back to January 2015."
}

test "a month with a gap is the wettest's rival if enough rain was observed" {
  var app = steady_app("2026-05-31", [
    "rain 2026-05-10 11",
    "rain 2016-05-03 13",
    "rain 2016-05-04",
    "rain 2021-05-20..2021-05-21",
  ])
  expect listed_after(edit app, "m") == ["249 Ashby Wettest May in 10 years 3 days"]
  expect printed(app)
    == "From 1 to 31 May 2026, Ashby had 41 mm of rain, its wettest May in 10 years, since the 42 mm "
      + "or more of 1 to 31 May 2016, and its second wettest May on record, in readings that go "
      + "back to January 2015, although readings are missing for three of the days compared."

  screen = type_keys(edit app, ["\r"])
  expect has_row(screen, "»1–31 May 2016 42 mm or more exceeded it")
  expect screen.contains("Gaps (2)")
  expect has_row(screen, "20–21 May 2021, 2 days") and has_row(screen, "4 May 2016, 1 day")
}

test "a drier April that lacks three days withholds the claim, and one that lacks four doesn't" {
  changes: List<Str> = ["rain 2026-04-01..2026-04-30 0.5", "rain 2019-04-01..2019-04-30 0"]
  var app = steady_app("2026-04-30", changes + ["rain 2019-04-10..2019-04-12"])
  expect listed_after(edit app, "m").is_empty()

  app = steady_app("2026-04-30", changes + ["rain 2019-04-10..2019-04-13"])
  expect listed_after(edit app, "m") == ["301 Ashby Driest April on record 4 days"]
  expect printed(app)
    == "From 1 to 30 April 2026, Ashby had 15 mm of rain, its driest April on record, in readings "
      + "that go back to January 2015, although readings are missing for four of the days compared."
}

const warm_years: [Str; 2] = ["high 2026-01-01..2026-12-31 12", "high 2022-01-01..2022-12-31 14"]

test "a warmer year that lacks one day doesn't let this one pass for a record" {
  var app = steady_app("2026-12-31", warm_years)
  december = "94 Ashby Warmest December in four years"
  expect listed_after(edit app, "mh") == ["1,097 Ashby Warmest year in four years", december]
  expect printed(app)
    == "From 1 January to 31 December 2026, Ashby had temperatures averaging 7°C, its warmest year "
      + "in four years, since the 8°C of 1 January to 31 December 2022, and its second warmest "
      + "year on record, in readings that go back to January 2015."

  app = steady_app("2026-12-31", warm_years + ["low 2022-07-04"])
  expect listed_after(edit app, "mh") == [december]
}
