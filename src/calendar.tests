import ./fixtures { day }

fn ends(first: Str, today: Str) -> List<Text> {
  earlier_ends(day(first), day(today)).map(last => "{date_of(last)}")
}

test "the month counts from its 7th day, and the year from 1 February" {
  expect not Period.month.is_under_way(day("2026-03-06"))
  expect Period.month.is_under_way(day("2026-03-07"))
  expect not Period.year.is_under_way(day("2026-01-31"))
  expect Period.year.is_under_way(day("2026-02-01"))
}

test "a period is finished only on its last day" {
  dates = ["2024-02-28", "2024-02-29", "2026-02-28", "2026-12-30", "2026-12-31"]
  expect dates.map(date => Period.month.is_finished(day(date))) == [false, true, true, false, true]
  expect dates.map(date => Period.year.is_finished(day(date))) == [false, false, false, false, true]
}

test "earlier periods end on the same date, from the first day on" {
  expect ends("2023-03-09", "2026-03-09") == ["2023-03-09", "2024-03-09", "2025-03-09"]
  expect ends("2023-03-10", "2026-03-09") == ["2024-03-09", "2025-03-09"]
  expect ends("2026-01-01", "2026-03-09").is_empty()
  expect ends("2030-01-01", "2026-03-09").is_empty()
  expect ends("0000-01-01", "9999-12-31").size == 9999
}

test "on the last day of February, every year's period runs to the end of February" {
  expect ends("2023-01-01", "2026-02-28") == ["2023-02-28", "2024-02-29", "2025-02-28"]
  expect ends("2019-01-01", "2024-02-29")[..2] == ["2019-02-28", "2020-02-29"]
  expect ends("2019-01-01", "2024-02-28")[..2] == ["2019-02-28", "2020-02-28"]
  expect ends("2100-01-01", "2101-02-28") == ["2100-02-28"]
}

test "29 February is compared once the period has reached the end of February" {
  leap_day = day("2020-02-29")
  dates = ["2024-02-28", "2024-02-29", "2026-02-27", "2026-02-28", "2026-03-09"]
  expect dates.map(date => Period.month.covers(leap_day, day(date)))
    == [false, true, false, true, false]
  expect dates.map(date => Period.year.covers(leap_day, day(date)))
    == [false, true, false, true, true]
}
