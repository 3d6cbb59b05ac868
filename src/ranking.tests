import ./fixtures { ashby, day }
import ./history { Measure }

// Names the listed findings for single days and seasons, in a town that's usually at 10°C.
fn listed(measure: Measure, today: Str, changes: [Str]) -> List<Text> {
  rank([ashby(measure, "10", today, changes)], day(today)).filter_map(found => {
    verdict = match found.standing {
      :record => "record"
      :tied(_) => "tied"
      :since(_) => "since"
    }

    match found.contest {
      :extreme(:warm_day | :cold_night, 1, scope) => "{scope.name} {verdict}"
      :season(race) => "{race.edge.name} {verdict}"
      else => none
    }
  })
}

fn warmth(changes: [Str]) -> List<Text> { listed(:high, "2020-01-09", changes + ["2020-01-09 20"]) }

test "an all-time record drops the records for the month and the date" {
  expect warmth([]) == ["all_year record"]
}

test "a narrower claim stays only if it reaches further back" {
  expect warmth(["2005-01-09 21"]) == ["all_year since"]
  expect warmth(["2005-01-09 21", "2005-07-01 21"]) == ["all_year since", "month since"]
  expect warmth(["2005-01-31 21", "2005-07-01 21"]) == ["all_year since", "date record"]
}

test "a narrower record stays beside a wider claim that isn't one" {
  expect warmth(["2005-07-01 20"]) == ["all_year tied", "month record"]
  expect warmth(["2005-01-09 20"]) == ["all_year tied"]
  expect warmth(["2001-07-01 21", "2005-01-09 20"]) == ["all_year since", "month tied"]
}

test "a month's record drops a claim that reaches back only into that month" {
  expect listed(:high, "2020-01-20", ["2019-12-31 21", "2020-01-20 20"]) == ["month record"]
}

test "the earliest frost drops the coldest night for its date" {
  expect listed(:low, "2019-10-09", ["2018-10-20 -5", "2019-10-09 0"])
    == ["earliest record", "all_year since"]
}

test "the earliest frost says nothing of the nights after its rival" {
  frosts = ["2001-10-09 -3", "2018-10-20 -5", "2019-10-09 -1"]
  expect listed(:low, "2019-10-09", frosts) == ["earliest tied", "all_year since"]
  expect listed(:low, "2019-10-09", frosts + ["2002-10-01 0"])
    == ["earliest since", "all_year since", "date since"]
}

test "the latest frost says that the rest of its rival's season had none" {
  frosts = ["2010-05-20 -3", "2015-02-01 -5", "2019-05-01 -1"]
  expect listed(:low, "2019-05-01", frosts) == ["latest since", "all_year since", "date record"]
}
