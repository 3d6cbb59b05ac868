// The warnings under the list: towns that haven't reported, and measures that no file has.
import ./app { App }
import ./fixtures { day, one_measure_from_2000, renamed }
import ./history { Town }
import ./screens { has_row, type_keys }

// Ashby has a storm today, and `count` towns with names `length` long haven't reported.
fn with_silent_towns(count: Int, length: Int) -> App {
  last = "2000-02-01"
  silent = one_measure_from_2000(:low, "5", last, [last])
  towns = List.filled_by(count, at => renamed(silent, "T{at}".pad_end(length, 'x')))
  App([one_measure_from_2000(:rain, "0", last, ["{last} 40"])] + towns, day(last))
}

test "the last of twelve towns that haven't reported is named" {
  var app = with_silent_towns(12, 10)
  expect type_keys(edit app, []).contains("T11x")
}

test "the towns that haven't reported are all named or counted, and leave room for the list" {
  (count, length) = (each(1, 2, 5, 24, 200), each(5, 40))
  var app = with_silent_towns(count, length)
  screen = type_keys(edit app, [])
  expect app.towns[1..].all(town => screen.contains(town.name)) or screen.contains("{count} towns")
  expect has_row(screen, "Ashby Wettest day on record")
}

// A town's readings of one measure.
type Reported = not_ever | until_yesterday | until_today

test "a town goes unnamed only if it has reported today, and all that it measures" {
  today = day("2000-02-01")
  var town = Town("Tarn", :metric), reports = List<Reported>()
  for measure in history.Measure.all {
    reported = each(Reported.all)
    if reported is not :not_ever { town.series(measure).put(today - 1, 1000) }
    if reported is :until_today { town.series(measure).put(today, 1000) }
    reports.push(reported)
  }

  var app = App([Frozen.of(town)], today)
  is_complete = reports.has(:until_today) and not reports.has(:until_yesterday)
  expect type_keys(edit app, []).contains("Readings missing on this day: Tarn") != is_complete
}

test "a measure with no reading today is always warned of, if the list is about it" {
  today = day("2000-02-01")
  (key, shown) = each(("a", "high low rain"), ("h", "high low"), ("c", "high low"), ("r", "rain"))
  var town = Town("Tarn", :metric), never_read = List<Str>()
  var has_readings = false, is_short_today = false
  for measure in history.Measure.all {
    days_on: Int? = each(none, -400, 0, 1)
    if days_on is some(days) { town.series(measure).put(today + days, 1000) }
    if days_on is not none { has_readings = true }
    if not shown.contains(measure.label) { continue }
    if days_on is none { never_read.push(measure.label) }
    if days_on != 0 { is_short_today = true }
  }

  var app = App([Frozen.of(town)], today)
  screen = type_keys(edit app, [key])
  expect screen.contains("Tarn") or not is_short_today

  rows = screen.lines().filter(row => row.contains("Not in the files")).map(row => row.trim())
  if has_readings and not never_read.is_empty() {
    expect rows == ["Not in the files: Tarn ({never_read.join(", ")})"]
  } else {
    expect rows.is_empty()
  }
}

test "what's not in the files takes one row, which starts with the count" {
  var app = with_silent_towns(24, 5)
  rows = type_keys(edit app, []).lines()
  at = rows.find_where(row => row.contains("Not in the files")) else panic("there's no such row")
  expect rows[at].starts_with(
    " Not in the files for 25 towns: Ashby (high, low), T0xxx (high, rain), "
  )
  expect rows[at].trim().ends_with("…") and rows[at + 1].starts_with(" Readings missing")
}
