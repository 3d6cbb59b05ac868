// What an open claim shows.
import ./app { App }
import ./fixtures { day, one_measure_from_2000 }
import ./history
import ./screens {
  down, has_row, printed, render, rows_of, screen_after, select_row, steady_app, type_keys,
}

test "Enter opens a claim into its rivals and gaps, and Escape goes back" {
  screen = screen_after(["r", "\r"])
  expect has_row(screen, "9 Oct 2019 40 mm this claim")
  expect has_row(screen, "1 May 2015 35 mm fell short")
  expect has_row(screen, "»3 Oct 2010 50 mm exceeded it")
  expect has_row(screen, "1–12 Jan 2012, 12 days")
  expect screen_after(["r", down, "\r", "\x1b"]) == screen_after(["r", down])
}

test "a rival shows the days around it" {
  screen = screen_after(["r", "\r", down.repeat(6)])
  expect has_row(screen, "30 Sep 2010 0 mm") and has_row(screen, "6 Oct 2010 0 mm")
}

// Returns the rows of the Gaps panel, without the panel beside it.
fn gaps_shown(screen: Str) -> List<Text> {
  rows = rows_of(screen)
  title = rows.find_where(row => row.contains("Gaps (5)")) else panic("there's no such panel")
  rows[title + 1..title + 4].map(row => Text(row.trim_prefix("│ ").cut(',').0))
}

test "three gaps are shown, and Tab and the arrows reach the rest" {
  blanks = List.filled_by(5, at => "high {2016 + at}-03-01")
  var app = steady_app("2027-01-09", blanks + ["high 2027-01-09 20"])
  select_row(edit app, "Warmest day on record 5 days")
  expect gaps_shown(type_keys(edit app, ["\r"])) == ["1 Mar 2020", "1 Mar 2019", "1 Mar 2018"]
  expect gaps_shown(type_keys(edit app, ["", "\t", down, down]))
    == ["1 Mar 2018", "1 Mar 2017", "1 Mar 2016"]
  expect printed(app)
    == "On 9 January 2027, Ashby had a high of 20°C, its warmest day on record, in readings that go "
      + "back to January 2015, although readings are missing for five of the days compared."
}

test "every day of a rival year can be reached, with the mean of its high and low" {
  var app = steady_app("2026-12-31", [
    "high 2026-01-01..2026-12-31 12",
    "high 2022-01-01..2022-12-31 14",
    "low 2022-07-04 2.5",
  ])
  var session = ui.Session.new((80, 24)), seen = ""
  for keys in ["mh\r", down.repeat(4), "\t"] + List.filled(30, "\x1b[6~") {
    session.send_keys(keys)
    seen.add(rows_of(render(edit session, edit app)).join("\n"))
  }

  expect seen.contains("Daily mean")
  for each_day in day("2022-01-01")..=day("2022-12-31") {
    mean = if each_day == day("2022-07-04") { "8.25°C" } else { "8°C" }
    expect seen.contains(" {wording.short_date(each_day)} {mean}")
  }
}

test "at any width, a space or an ellipsis comes before each figure in an open claim" {
  (measure, usual, today) = each(
    (history.Measure.rain, "6.3", "987.125"),
    (history.Measure.rain, "0.4", "9.9"),
    (history.Measure.low, "-3.5", "-44.25"),
    (history.Measure.high, "8.7", "55.5"),
  )
  last = "2000-03-01"
  var app =
    App([one_measure_from_2000(measure, usual, last, ["2000-02-28", "{last} {today}"])], day(last))
  app.open()

  // Three characters are enough to know a figure by, even if it's cut short.
  starts = [usual[..3], today[..3], "mis"]
  var session = ui.Session.new((80, 60))
  for columns in 1..=120 {
    session.resize((columns, 60))
    screen = render(edit session, edit app)
    for start in starts {
      expect columns < 40 or screen.contains(start)
      unparted = screen.lines()
        .filter(row => row.replace(" {start}", "").replace("…{start}", "").contains(start))
        .filter(row => row.contains("││"))
      expect unparted == []
    }
  }
}
