import ./fixtures { day, steady_from_2015 }

fn lineup_on(today: Str, quality: Quality, period: Period, changes: [Str]) -> Lineup {
  lineup(steady_from_2015(today, changes).value, quality, period, day(today))
    else panic("today takes part")
}

// Returns the years whose periods equaled today's, and those that exceeded it.
fn matches(found: Lineup) -> (List<Int>, List<Int>) {
  (
    found.earlier.filter(past => past.score == found.score).map(past => year_of(past)),
    found.earlier.filter(past => past.exceeds(found.score)).map(past => year_of(past)),
  )
}

fn year_of(past: Occasion) -> Int { history.date_of(past.last).year }

test "Februaries of different lengths are compared by their means, or by their totals" {
  expect matches(lineup_on("2018-02-28", :warmest, :month, [])) == ([2015, 2016, 2017], [])
  expect matches(lineup_on("2018-02-28", :wettest, :month, [])) == ([2015, 2017], [2016])
  expect matches(lineup_on("2018-02-28", :driest, :year, [])) == ([2015, 2017], [])
}

test "the same thousandth of a degree counts for more in a shorter year" {
  changes = ["low 2015-06-01 2.001", "low 2016-06-01 2.001", "high 2018-06-01 10.001"]
  expect matches(lineup_on("2018-12-31", :warmest, :year, changes)) == ([2015], [])
  expect matches(lineup_on("2018-12-31", :coldest, :year, changes)) == ([2015], [2016, 2017])
}

test "a finished period counts as its days, a start as one, and one with a gap as none" {
  gap = ["rain 2017-02-03"]
  expect lineup_on("2018-02-28", :wettest, :month, gap).earlier.map(past => past.weight)
    == [28, 29, 0]
  expect lineup_on("2018-02-28", :wettest, :year, gap).earlier.map(past => past.weight) == [1, 1, 0]
}

test "a period with a gap has a score only in the contest for the wettest" {
  quality = each(Quality.all)
  found = lineup_on("2016-03-09", quality, :month, ["rain 2015-03-09", "low 2015-03-01"])
  expect (found.earlier[0].score is not none) == (quality is :wettest)
}

test "today's period needs every day's reading" {
  town = steady_from_2015("2018-03-09", [
    each("high 2018-03-01", "low 2018-03-09", "low 2015-01-01..2018-03-01"),
  ])
  expect lineup(town.value, :warmest, each(Period.all), day("2018-03-09")) is none
  expect lineup(town.value, :driest, :month, day("2018-03-09")) is not none
}

fn doubts_april(quality: Quality, changes: [Str], first: Str = "2015-01-01") -> Bool {
  town = steady_from_2015(
    "2018-04-30",
    ["high 2018-04-01..2018-04-30 12", "rain 2018-04-01 0"] + changes,
  )
  is_in_doubt(town.value, quality, :month, day(first), day("2018-04-30"))
}

test "a period that lacks up to a tenth of its days puts a claim in doubt, if it did as well" {
  as_warm = "high 2016-04-01..2016-04-30 12"
  expect doubts_april(:warmest, [as_warm, "low 2016-04-01..2016-04-03"])
  expect not doubts_april(:warmest, [as_warm, "low 2016-04-01..2016-04-04"])
  expect not doubts_april(:warmest, [as_warm])
  expect not doubts_april(:warmest, [as_warm, "low 2016-04-01", "low 2016-04-02 1.999"])
  expect not doubts_april(:warmest, [as_warm, "low 2016-04-01"], first: "2017-04-01")
  expect doubts_april(:coldest, ["low 2016-04-01"])
  expect doubts_april(:driest, ["rain 2016-04-01"])
  expect not doubts_april(:driest, ["rain 2016-04-01", "rain 2016-04-02 1.001"])
  expect not doubts_april(:wettest, ["rain 2016-04-01"])
}

test "days before the first reading count toward the tenth" {
  expect doubts_april(:driest, ["rain 2015-01-01..2015-04-03"], first: "2015-04-04")
  expect not doubts_april(
    :driest,
    ["rain 2015-01-01..2015-04-03", "rain 2015-04-09"],
    first: "2015-04-04",
  )
}
