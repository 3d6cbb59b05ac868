import ./fixtures { day, in_words, one_measure_from_2000, steady_from_2015 }
import ./history { Measure }
import ./wording

// Names the listed findings for single days and seasons, in a town that's usually at 10°C.
fn listed(measure: Measure, today: Str, changes: [Str]) -> List<Text> {
  rank([one_measure_from_2000(measure, "10", today, changes)], day(today)).filter_map(found => {
    verdict = in_words(found.standing)
    match found.contest {
      :extreme(:warm_day | :cold_night, 1, scope) => "{scope.name} {verdict}"
      :season(race) => "{race.edge.name} {verdict}"
      else => none
    }
  })
}

fn warmth(changes: [Str]) -> List<Text> { listed(:high, "2020-01-09", changes + ["2020-01-09 20"]) }

test "an all-time record drops the records for the month and the date" {
  expect warmth([]) == ["all_year record"]
}

test "a narrower claim stays only if it reaches further back" {
  expect warmth(["2005-01-09 21"]) == ["all_year since 2005-01-09"]
  expect warmth(["2005-01-09 21", "2005-07-01 21"])
    == ["all_year since 2005-07-01", "month since 2005-01-09"]
  expect warmth(["2005-01-31 21", "2005-07-01 21"]) == ["all_year since 2005-07-01", "date record"]
}

test "a narrower record stays beside a wider claim that isn't one" {
  expect warmth(["2005-07-01 20"]) == ["all_year tied 2005-07-01", "month record"]
  expect warmth(["2005-01-09 20"]) == ["all_year tied 2005-01-09"]
  expect warmth(["2001-07-01 21", "2005-01-09 20"])
    == ["all_year since 2005-01-09", "month tied 2005-01-09"]
}

test "a month's record drops a claim that reaches back only into that month" {
  expect listed(:high, "2020-01-20", ["2019-12-31 21", "2020-01-20 20"]) == ["month record"]
}

test "the earliest frost drops the coldest night for its date" {
  expect listed(:low, "2019-10-09", ["2018-10-20 -5", "2019-10-09 0"])
    == ["earliest record", "all_year since 2018-10-20"]
}

test "the earliest frost says nothing of the nights after its rival" {
  frosts = ["2001-10-09 -3", "2018-10-20 -5", "2019-10-09 -1"]
  expect listed(:low, "2019-10-09", frosts)
    == ["earliest tied 2001-10-09", "all_year since 2018-10-20"]
  expect listed(:low, "2019-10-09", frosts + ["2002-10-01 0"])
    == ["earliest since 2002-10-01", "all_year since 2018-10-20", "date since 2001-10-09"]
}

test "the latest frost says that the rest of its rival's season had none" {
  frosts = ["2010-05-20 -3", "2015-02-01 -5", "2019-05-01 -1"]
  expect listed(:low, "2019-05-01", frosts)
    == ["latest since 2010-05-20", "all_year since 2015-02-01", "date record"]
}

// Returns the headlines about the month, in a town that usually has 1 mm of rain.
fn month_headlines(today: Str, changes: [Str]) -> List<Text> {
  rank([one_measure_from_2000(:rain, "1", today, changes)], day(today))
    .filter(found => found.contest is :period(_, :month))
    .map(found => wording.headline(found))
}

fn wet_march(today: Str) -> List<Text> { month_headlines(today, ["2020-03-01..{today} 5"]) }

test "the wettest seven or 30 days drop the wettest month over the same dates" {
  expect wet_march("2020-03-07").is_empty()
  expect wet_march("2020-03-08") == ["Wettest start to March on record"]
  expect wet_march("2020-03-30").is_empty()
  expect wet_march("2020-03-31") == ["Wettest March on record"]
}

fn wet_april(changes: [Str]) -> List<Text> {
  month_headlines("2020-04-30", changes + ["2020-04-01..2020-04-30 5"])
}

test "the wettest April stays only if it says more than the wettest 30 days" {
  wetter_april = "2010-04-01 200"
  expect wet_april([]).is_empty()
  expect wet_april(["2010-07-01 200"]) == ["Wettest April on record"]
  expect wet_april([wetter_april]).is_empty()
  expect wet_april(["2010-04-01..2010-04-30 5"]).is_empty()

  // The 30 days that say as much about April 2011 are those that end with it.
  expect wet_april([wetter_april, "2011-03-31 200"]).is_empty()
  expect wet_april([wetter_april, "2011-04-02..2011-05-01 5"]) == ["Wettest April in 10 years"]
}

test "a dry spell drops the driest month only if it has the same dates" {
  dry_april = "2020-04-01..2020-04-30 0"
  expect month_headlines("2020-04-30", [dry_april]).is_empty()
  expect month_headlines("2020-04-30", [dry_april, "2010-04-01..2010-04-30 0"]).is_empty()
  for other in ["2020-03-31 0", "2010-07-01..2010-07-30 0"] {
    expect month_headlines("2020-04-30", [dry_april, other]) == ["Driest April on record"]
  }
}

test "29 dry days say nothing of a February that had 28" {
  expect month_headlines("2019-02-28", ["2019-02-01..2019-02-28 0"]).is_empty()
  expect month_headlines("2020-02-29", ["2020-02-01..2020-02-29 0"])
    == ["Driest February on record"]
}

test "the warmest seven days go by their highs, and don't drop a mean" {
  town = steady_from_2015("2026-03-07", ["high 2026-03-01..2026-03-07 20"])
  headlines = rank([town], day("2026-03-07")).map(found => wording.headline(found))
  expect headlines.has("Warmest seven days on record")
  expect headlines.has("Warmest start to March on record")
}
