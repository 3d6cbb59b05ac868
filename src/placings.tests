// Which claims are given a placing, and what is printed for them.
import ./app { App }
import ./screens { has_row, printed_for, steady_app, type_keys }

fn third_wettest(changes: [Str]) -> App {
  storms: List<Str> = ["rain 2027-01-09 20", "rain 2021-06-05 25", "rain 2016-10-12 30"]
  steady_app("2027-01-09", storms + changes)
}

const in_five_years = "On 9 January 2027, Ashby had 20 mm of rain, its wettest day in five years, "
  + "since the 25 mm of 5 June 2021"

test "a day in the top five is given its placing, and a run of days isn't" {
  expect printed_for(third_wettest([]), "2,044 Ashby Wettest day in five years")
    == "{in_five_years}, and its third wettest day on record, in readings that go back to January 2015."
  expect printed_for(third_wettest([]), "Wettest three days in five years")
    == "From 7 to 9 January 2027, Ashby had 22 mm of rain, its wettest three days in five years, "
      + "since the 27 mm of 5 to 7 June 2021."
}

test "a placing may be joint, is at worst fifth, and needs ten years of readings" {
  extent = "wettest day on record, in readings that go back to January"
  for (change, ending) in [
    ("rain 2018-04-03 20", ", and its joint third {extent} 2015."),
    ("rain 2018-04-03..2018-04-04 21", ", and its fifth {extent} 2015."),
    ("rain 2018-04-03..2018-04-05 21", "."),
    ("rain 2015-01-01..2017-01-08", ", and its second {extent} 2017."),
    ("rain 2015-01-01..2017-01-09", "."),
  ] {
    expect printed_for(third_wettest([change]), "Wettest day in five years")
      == in_five_years + ending
  }
}

test "a January day is placed among January days" {
  app = steady_app("2027-01-09", [
    "high 2027-01-09 15",
    "high 2019-01-20 16",
    "high 2026-07-01..2026-07-10 25",
    "high 2026-12-31 18",
  ])
  expect printed_for(app, "Warmest January day in seven years")
    == "On 9 January 2027, Ashby had a high of 15°C, its warmest January day in seven years, since "
      + "the 16°C of 20 January 2019, and its second warmest January day on record, in readings "
      + "that go back to January 2015."
}

test "February 2020 is six years before February 2026, which is placed behind it" {
  app = steady_app("2026-02-28", [
    "high 2026-02-01..2026-02-28 12",
    "high 2020-02-01..2020-02-29 14",
  ])
  expect printed_for(app, "142 Ashby Warmest February in six years")
    == "From 1 to 28 February 2026, Ashby had temperatures averaging 7°C, its warmest February in "
      + "six years, since the 8°C of 1 to 29 February 2020, and its second warmest February on "
      + "record, in readings that go back to January 2015."
}

test "a placing owns up to the gaps before its rival, in the list, the sentence and the open claim" {
  gap = "rain 2015-03-01..2015-03-02"
  var app = third_wettest([gap])
  expect printed_for(app, "2,044 Ashby Wettest day in five years 2 days")
    == "{in_five_years}, and its third wettest day on record, in readings that go back to January "
      + "2015, although readings are missing for two of the days compared."
  expect has_row(type_keys(edit app, ["\r"]), "1–2 Mar 2015, 2 days")

  sixth = third_wettest([gap, "rain 2018-04-03..2018-04-05 21"])
  expect printed_for(sixth, "2,044 Ashby Wettest day in five years") == "{in_five_years}."
}
