import ./fixtures { day, in_words, measure_of, one_measure_from_2000, steady_from_2015 }

const warmest_day: Contest = :extreme(:warm_day, 1, :all_year)
const warmest_three_days: Contest = :extreme(:warm_day, 3, :all_year)
const wettest_three_days: Contest = :extreme(:wet, 3, :all_year)

fn outcome(contest: Contest, changes: [Str], today: Str = "2010-01-09") -> Text {
  town = one_measure_from_2000(measure_of(contest), "0", today, changes)
  summary(assess(town, contest, day(today)))
}

// Returns the standing, with the count of missing days.
fn summary(finding: Finding?) -> Text {
  found = finding else return "nothing"
  verdict = in_words(found.standing)
  if found.missing.is_empty() { verdict } else { "{verdict}, {found.missing.size} missing" }
}

test "a record is beaten by the smallest margin, and an equal reading only ties it" {
  expect outcome(warmest_day, ["2003-07-01 20", "2010-01-09 20.001"]) == "record"
  expect outcome(warmest_day, ["2003-07-01 20", "2010-01-09 20.0"]) == "tied 2003-07-01"
  expect outcome(:extreme(:cold_night, 1, :all_year), ["2003-02-01 -9", "2010-01-09 -8"])
    == "since 2003-02-01"
}

test "a scope leaves out other months or dates, and their gaps" {
  changes = [
    "2001-01-09 20",
    "2004-01-31 20",
    "2008-02-01 30",
    "2009-01-09..2009-02-09",
    "2015-01-09 15",
  ]
  expect outcome(warmest_day, changes, "2015-01-09") == "since 2008-02-01, 32 missing"
  expect outcome(:extreme(:warm_day, 1, :month), changes, "2015-01-09")
    == "since 2004-01-31, 23 missing"
  expect outcome(:extreme(:warm_day, 1, :date), changes, "2015-01-09")
    == "since 2001-01-09, 1 missing"
}

test "a gap before the rival matters only to a tied record, or a placing" {
  expect outcome(warmest_day, ["2001-05-05", "2003-06-27..2003-07-01 21", "2010-01-09 20"])
    == "since 2003-07-01"
  expect outcome(warmest_day, ["2001-05-05", "2003-07-01 21", "2010-01-09 20"])
    == "since 2003-07-01, 1 missing"
  expect outcome(warmest_day, ["2001-05-05", "2003-07-01 20", "2010-01-09 20"])
    == "tied 2003-07-01, 1 missing"
}

test "later days change nothing" {
  expect outcome(warmest_day, ["2010-01-09 20", "2010-01-20 30"]) == "record"
}

test "three days with a gap are a rival if enough rain fell on the other two" {
  changes = ["2005-03-01 30", "2005-03-02", "2005-03-03 30", "2010-01-08..2010-01-09 25"]
  expect outcome(wettest_three_days, changes) == "since 2005-03-01..2005-03-03, 1 missing"
  expect outcome(warmest_three_days, changes) == "record, 1 missing"
}

test "nothing is claimed for days that are missing, dry or ordinary" {
  expect outcome(wettest_three_days, ["2010-01-08", "2010-01-09 90"]) == "nothing"
  expect outcome(warmest_day, ["2010-01-09"]) == "nothing"
  expect outcome(wettest_three_days, []) == "nothing"
  expect outcome(warmest_day, []) == "nothing"
  expect outcome(warmest_day, ["2009-12-31 21", "2010-01-09 20"]) == "nothing"
  expect outcome(warmest_day, ["2009-12-30 21", "2010-01-09 20"]) == "since 2009-12-30"
}

test "a storm isn't claimed again as it passes out of the window" {
  expect outcome(wettest_three_days, ["2010-01-08 90"]) == "nothing"
  expect outcome(wettest_three_days, ["2010-01-06..2010-01-08 30", "2010-01-09 1"]) == "nothing"
}

// Returns what's claimed of April 2026, whose highs are 12°C where they're usually 10°C.
fn warm_april(changes: [Str]) -> Text {
  town = steady_from_2015("2026-04-30", ["high 2026-04-01..2026-04-30 12"] + changes)
  summary(assess(town, :period(:warmest, :month), day("2026-04-30")))
}

test "a nearly whole month that did as well withholds just the claims that reach across it" {
  (nearly, lacks_a_day) = ("high 2018-04-01..2018-04-30 12", "low 2018-04-15")
  expect warm_april([lacks_a_day]) == "record, 1 missing"
  expect warm_april([nearly, lacks_a_day]) == "nothing"
  expect warm_april([nearly, lacks_a_day, "high 2016-04-01..2016-04-30 13"]) == "nothing"
  expect warm_april([nearly, lacks_a_day, "high 2020-04-01..2020-04-30 13"])
    == "since 2020-04-01..2020-04-30"

  // A tied record speaks of the years before the tie too.
  expect warm_april([nearly, lacks_a_day, "high 2020-04-01..2020-04-30 12"]) == "nothing"
}

test "a month's gaps are on its own dates, and a day that lacks both readings counts once" {
  expect warm_april([
    "low 2018-03-31..2018-04-02",
    "high 2018-04-02..2018-04-03",
    "rain 2018-04-09",
  ]) == "record, 3 missing"
}

// Returns the place of a claim that's made, in a town whose readings begin in 2015.
fn placed(contest: Contest, today: Str, changes: [Str]) -> Text {
  town = steady_from_2015(today, changes)
  found = assess(town, contest, day(today)) else panic("there's a finding")
  Placing { place, is_joint } = found.placing else return "unplaced"
  "{if is_joint { "joint " } else { "" }}{place}"
}

test "a placing needs ten whole years of the claim's own readings" {
  (today, first, expected) = each(
    ("2026-04-30", "2016-04-30", "2"),
    ("2026-04-30", "2016-05-01", "unplaced"),
    ("2026-02-28", "2016-02-28", "2"),
    ("2026-02-28", "2016-02-29", "unplaced"),
  )
  start: List<Str> = ["low 2015-01-01..{first}", "low {first} 2"]
  cold: List<Str> = ["low 2020{today[4..]} -20", "low {today} -9"]
  contest: Contest = each(:extreme(:cold_night, 1, :all_year), :period(:coldest, :month))
  expect placed(contest, today, start + cold) == expected
}

test "a nearly whole month from before the rival takes away the placing, and leaves the claim" {
  warmest: Contest = :period(:warmest, :month)
  aprils: List<Str> = ["high 2026-04-01..2026-04-30 12", "high 2020-04-01..2020-04-30 13"]
  as_well = each("high 2016-04-01..2016-04-30 12", "high 2016-04-01..2016-04-30 14")
  expect placed(warmest, "2026-04-30", aprils + [as_well, "low 2016-04-01..2016-04-03"])
    == "unplaced"
  expect placed(warmest, "2026-04-30", aprils + [as_well, "low 2016-04-01..2016-04-04"]) == "2"
  expect placed(warmest, "2026-04-30", aprils + ["low 2016-04-01"]) == "2"
}

test "a month with a gap is placed against the wettest by its observed rain" {
  aprils: List<Str> = ["rain 2026-04-01 11", "rain 2020-04-01 50", "rain 2016-04-02"]
  (earlier, expected) = each(("11", "2"), ("12", "joint 2"), ("13", "3"))
  expect placed(:period(:wettest, :month), "2026-04-30", aprils + ["rain 2016-04-01 {earlier}"])
    == expected
}
