import unicode
import ./fixtures { day, one_measure_from_2000, renamed, steady_from_2015 }
import ./history { Town }
import ./screens {
  down, has_row, letters_of, listed_after, region, render, rows_of, screen_after, steady_app,
  type_keys,
}

test "the list is ranked, marks gaps, and names the towns that haven't reported" {
  screen = screen_after([])
  expect has_row(screen.lines()[4], "1 in 6,940 Åby Earliest frost on record")
  expect has_row(screen, "1 in 3,281 Ashby Wettest day in nine years 12 days")
  expect has_row(screen, "Readings missing on this day: Tarn")
  expect has_row(screen, "On 9 October 2019, Åby had a low of -1°C")
  expect not screen.contains("not today")
}

test "p chooses the selected claim" {
  var app = region()
  _ = type_keys(edit app, [down, "p"])
  expect app.chosen_sentence == wording.sentence(app.listed()[1].value)
}

test "an old day says that it's old, and an empty list has nothing to print" {
  var app = App(region().towns, day("1999-01-01"))
  screen = type_keys(edit app, ["p"])
  expect screen.contains("1 January 1999 (not today)") and screen.contains("Nothing stands out")
  expect app.chosen_sentence is none
}

fn towns_listed_after(groups: [Str]) -> List<Text> {
  var app = region()
  _ = type_keys(edit app, groups)
  Set.of(app.listed().map(finding => finding.town.name)).keys()
}

test "h, c and r narrow by topic, and a widens again" {
  expect towns_listed_after(["h"]) == ["Orsk"]
  expect towns_listed_after(["h", "c"]) == ["Åby"]
  expect towns_listed_after(["r"]) == ["Ashby"]
  expect towns_listed_after(["r", "a"]) == ["Åby", "Ashby", "Orsk"]
}

test "t picks a town by typing or by the arrows" {
  expect towns_listed_after(["t", "aby\r"]) == ["Åby"]
  expect towns_listed_after(["t", down, down, "\r"]) == ["Orsk"]
  expect towns_listed_after(["t", down, down, "by\r"]) == ["Ashby"]
  expect towns_listed_after(["taby\r", "t\r"]).size == 3
  expect towns_listed_after(["t", "quorn\r", "\x1b", "r"]) == ["Ashby"]
}

test "a town and a topic narrow together" {
  screen = screen_after(["torsk\r", "r"])
  expect screen.contains("in Orsk") and screen.contains("Nothing stands out")
  expect not screen.contains("Tarn")
}

test "keys that are typed ahead print the narrowed list's first claim" {
  var app = region()
  _ = type_keys(edit app, ["{down}{down}{down}torsk\rp"])
  expect app.chosen_sentence == wording.sentence(app.listed()[0].value)
  expect app.listed()[0].town.name == "Orsk"
}

test "[ and ] change the day" {
  expect screen_after(["["]).contains("8 October 2019 (not today)")
  expect not screen_after(["["]).contains("Earliest frost")
  expect screen_after(["[", "]"]) == screen_after([])
}

test "Enter opens a claim into its rivals and gaps, and Escape goes back" {
  screen = screen_after(["r", "\r"])
  expect has_row(screen, "9 Oct 2019 40 mm this claim")
  expect has_row(screen, "1 May 2015 35 mm fell short")
  expect has_row(screen, "»3 Oct 2010 50 mm exceeded it")
  expect has_row(screen, "1–12 Jan 2012, 12 days")
  expect screen_after(["r", down, "\r", "\x1b"]) == screen_after(["r", down])
}

test "a rival shows the days around it" {
  screen = screen_after(["r", "\r", down.repeat(6)])
  expect has_row(screen, "30 Sep 2010 0 mm") and has_row(screen, "6 Oct 2010 0 mm")
}

test "whatever keys are pressed, p prints the sentence that's on the screen" (choices: List<u8>) {
  set_time_limit(120s)
  var app = region(), session = ui.Session.new((400, 24))
  var screen = render(edit session, edit app)
  for choice in choices.first_items(20) {
    events = session.active_events()
    session.send_event(events[choice % events.size])
    next_screen = render(edit session, edit app)
    if app.chosen_sentence is some(sentence) { expect screen.contains(sentence) }
    if session.has_quit() { return }
    screen = next_screen
  }
}

test "the keys still work on a tiny terminal" {
  var app = region(), session = ui.Session.new((each(1, 20), each(1, 6)))
  for keys in [each("", "t\r", "\r"), "p"] {
    session.send_keys(keys)
    _ = render(edit session, edit app)
  }

  expect app.chosen_sentence is not none
}

// Ashby has a storm today, and `count` towns with names `length` long haven't reported.
fn with_silent_towns(count: Int, length: Int) -> App {
  last = "2000-02-01"
  silent = one_measure_from_2000(:low, "5", last, [last])
  towns = List.filled_by(count, at => renamed(silent, "T{at}".pad_end(length, 'x')))
  App([one_measure_from_2000(:rain, "0", last, ["{last} 40"])] + towns, day(last))
}

test "the last of twelve towns that haven't reported is named" {
  var app = with_silent_towns(12, 10)
  expect type_keys(edit app, []).contains("T11x")
}

test "the towns that haven't reported are all named or counted, and leave room for the list" {
  (count, length) = (each(1, 2, 5, 24, 200), each(5, 40))
  var app = with_silent_towns(count, length)
  screen = type_keys(edit app, [])
  expect app.towns[1..].all(town => screen.contains(town.name)) or screen.contains("{count} towns")
  expect has_row(screen, "Ashby Wettest day on record")
}

// A town's readings of one measure.
type Reported = not_ever | until_yesterday | until_today

test "a town goes unnamed only if it has reported today, and all that it measures" {
  today = day("2000-02-01")
  var town = Town("Tarn", :metric), reports = List<Reported>()
  for measure in history.Measure.all {
    reported = each(Reported.all)
    if reported is not :not_ever { town.series(measure).put(today - 1, 1000) }
    if reported is :until_today { town.series(measure).put(today, 1000) }
    reports.push(reported)
  }

  var app = App([Frozen.of(town)], today)
  is_complete = reports.has(:until_today) and not reports.has(:until_yesterday)
  expect type_keys(edit app, []).contains("Readings missing on this day: Tarn") != is_complete
}

test "a measure with no reading today is always warned of, if the list is about it" {
  today = day("2000-02-01")
  (key, shown) = each(("a", "high low rain"), ("h", "high low"), ("c", "high low"), ("r", "rain"))
  var town = Town("Tarn", :metric), never_read = List<Str>()
  var has_readings = false, is_short_today = false
  for measure in history.Measure.all {
    days_on: Int? = each(none, -400, 0, 1)
    if days_on is some(days) { town.series(measure).put(today + days, 1000) }
    if days_on is not none { has_readings = true }
    if not shown.contains(measure.label) { continue }
    if days_on is none { never_read.push(measure.label) }
    if days_on != 0 { is_short_today = true }
  }

  var app = App([Frozen.of(town)], today)
  screen = type_keys(edit app, [key])
  expect screen.contains("Tarn") or not is_short_today

  rows = screen.lines().filter(row => row.contains("Not in the files")).map(row => row.trim())
  if has_readings and not never_read.is_empty() {
    expect rows == ["Not in the files: Tarn ({never_read.join(", ")})"]
  } else {
    expect rows.is_empty()
  }
}

test "what's not in the files takes one row, which starts with the count" {
  var app = with_silent_towns(24, 5)
  rows = type_keys(edit app, []).lines()
  at = rows.find_where(row => row.contains("Not in the files")) else panic("there's no such row")
  expect rows[at].starts_with(
    " Not in the files for 25 towns: Ashby (high, low), T0xxx (high, rain), "
  )
  expect rows[at].trim().ends_with("…") and rows[at + 1].starts_with(" Readings missing")
}

// The only claims are Ashby's, under a name that's given, and both warnings are under the list.
fn storm_in(name: Str) -> App {
  last = "2000-03-01"
  storm = one_measure_from_2000(:rain, "0", last, ["2000-01-10..2000-01-15", "{last} 40"])
  App(
    [renamed(storm, name), renamed(one_measure_from_2000(:low, "5", last, [last]), "Tarn")],
    day(last),
  )
}

// Returns whether the sentence is on the screen, and fails if only part of it is.
fn shows_sentence(screen: Text, app: App) -> Bool {
  finding = app.selection() else panic("there's a claim")
  letters = letters_of(screen)
  if letters.contains(letters_of(wording.sentence(finding.value))) { return true }
  for part in ["On air", "On 1", "had 40", ", its", "go back", "although", "compared"] {
    expect not letters.contains(letters_of(part))
  }

  false
}

// Counts the rows that plain words take. None of them is wider than a row.
fn rows_needed(text: Str, columns: Int) -> Int {
  var rows = 0, room = 0
  for word in text.words() {
    if word.size > room { (rows, room) = (rows + 1, columns) }
    room -= word.size + 1
  }

  rows
}

test "the sentence is whole if its frame fits under the title, and is otherwise absent" {
  set_time_limit(120s)
  var app = storm_in("Ashby"), session = ui.Session.new((80, 24))
  sentence = wording.sentence(app.listed()[0].value)
  session.send_keys(each("", "\r"))
  _ = render(edit session, edit app)
  for columns in 13..=90 {
    for rows in 1..=26 {
      session.resize((columns, rows))
      screen = render(edit session, edit app)
      fits = 1 + 2 + rows_needed(sentence, columns - 4) <= rows
      expect shows_sentence(screen, app) == fits
      expect screen.starts_with(" Warmest Sin")
      if rows >= 3 {
        expect letters_of(screen).contains("Enlargethewindow") != fits
      }
    }
  }
}

test "no window, name or dialog leaves part of the sentence on the screen" {
  set_time_limit(120s)
  var app = storm_in(each("Ashby", "東京", "Llanfairpwllgwyngyll-Gogerychwyrndrobwll"))
  var session = ui.Session.new((80, 24))
  session.send_keys(each("", "\r", "t", "t{"x".repeat(200)}"))
  _ = render(edit session, edit app)
  for columns in [1, 4, 5, 6, 9, 12, 13, 30, 50, 60, 80, 200] {
    // A narrow window has to be very tall to hold the sentence below the dialog.
    for rows in 1..=if columns < 9 { 400 } else { 90 } {
      session.resize((columns, rows))
      _ = shows_sentence(render(edit session, edit app), app)
    }
  }
}

test "the town dialog leaves the sentence there if it has room" {
  var app = storm_in("Ashby")
  expect shows_sentence(type_keys(edit app, ["t"]), app)
}

test "the arrows and p work when the sentence has left no room for the list" {
  var app = region(), session = ui.Session.new((60, each(1..=8)))
  for keys in ["", down, "p"] {
    session.send_keys(keys)
    _ = render(edit session, edit app)
  }

  expect app.chosen_sentence == wording.sentence(app.listed()[1].value)
}

fn wet_april() -> App { steady_app("2026-04-30", ["rain 2026-04-01..2026-04-30 5"]) }

test "m lists just the months and years, including one that a hidden claim implies" {
  var app = wet_april()
  usual = listed_after(edit app, "")
  expect usual.any(row => row.ends_with("Wettest 30 days on record"))
  expect usual.any(row => row.ends_with("Wettest start to the year on record"))
  expect not usual.any(row => row.contains("Wettest April on record"))
  expect listed_after(edit app, "m")
    == ["331 Ashby Wettest April on record", "12 Ashby Wettest start to the year on record"]
  expect listed_after(edit app, "m") == usual
}

test "the screen shows when m is on, and the key help has it at 80 columns" {
  var app = wet_april()
  off = type_keys(edit app, [])
  expect off.contains("m month/year  q quit") and not off.contains("months and years only")
  on = type_keys(edit app, ["m"])
  expect on.contains("m month/year  q quit") and on.contains("months and years only")
}

test "m combines with the town and the topic, and stays on until it's pressed again" {
  warm = steady_from_2015("2026-04-30", ["high 2026-04-01..2026-04-30 12"])
  var app = App(wet_april().towns + [renamed(warm, "Mold")], day("2026-04-30"))
  all = listed_after(edit app, "m")
  expect all.size == 4
  expect listed_after(edit app, "h") == all.filter(row => row.contains("Warmest"))
  expect listed_after(edit app, "tmold\rr").is_empty()
  expect listed_after(edit app, "a") == all.filter(row => row.contains("Mold"))
  expect listed_after(edit app, "t\r[")[0] == "12 Ashby Wettest start to April on record"
  expect listed_after(edit app, "]") == all

  // It does nothing while a claim is open.
  _ = type_keys(edit app, ["\r", "m", "\x1b"])
  expect listed_after(edit app, "") == all
}

test "m selects the first row, so p prints what's on the screen" {
  var app = wet_april()
  _ = type_keys(edit app, ["{down}{down}mp"])
  expect app.chosen_sentence?.contains("its wettest April on record") == true
}

test "every day of a rival year can be reached, with the mean of its high and low" {
  var app = steady_app("2026-12-31", [
    "high 2026-01-01..2026-12-31 12",
    "high 2022-01-01..2022-12-31 14",
    "low 2022-07-04 2.5",
  ])
  var session = ui.Session.new((80, 24)), seen = ""
  for keys in ["mh\r", down.repeat(4), "\t"] + List.filled(30, "\x1b[6~") {
    session.send_keys(keys)
    seen.add(rows_of(render(edit session, edit app)).join("\n"))
  }

  expect seen.contains("Daily mean")
  for each_day in day("2022-01-01")..=day("2022-12-31") {
    mean = if each_day == day("2022-07-04") { "8.25°C" } else { "8°C" }
    expect seen.contains(" {wording.short_range(each_day, each_day)} {mean}")
  }
}

test "at any width, a space or an ellipsis comes before each figure in an open claim" {
  (measure, usual, today) = each(
    (history.Measure.rain, "6.3", "987.125"),
    (history.Measure.rain, "0.4", "9.9"),
    (history.Measure.low, "-3.5", "-44.25"),
    (history.Measure.high, "8.7", "55.5"),
  )
  last = "2000-03-01"
  var app =
    App([one_measure_from_2000(measure, usual, last, ["2000-02-28", "{last} {today}"])], day(last))
  app.open()

  // Three characters are enough to know a figure by, even if it's cut short.
  starts = [usual[..3], today[..3], "mis"]
  var session = ui.Session.new((80, 60))
  for columns in 1..=120 {
    session.resize((columns, 60))
    screen = render(edit session, edit app)
    for start in starts {
      expect columns < 40 or screen.contains(start)
      unparted = screen.lines()
        .filter(row => row.replace(" {start}", "").replace("…{start}", "").contains(start))
        .filter(row => row.contains("││"))
      expect unparted == []
    }
  }
}

test "at any width, a headline is whole, or else has its last day alone, which is cut if need be" {
  (change, range, last_day) = each(
    ("2018-12-28..2019-01-06", "28 Dec 2018–6 Jan 2019", "6 Jan 2019"),
    ("2019-01-28..2019-02-06", "28 Jan–6 Feb 2019", "6 Feb 2019"),
    ("2019-02-01..2019-02-10", "1–10 Feb 2019", "10 Feb 2019"),
  )
  (gap, gaps_cell) = each(("2019-05-01 5", "Gaps"), ("2019-05-01..2019-05-12", "12 days"))
  frosty = one_measure_from_2000(:low, "5", "2019-10-09", [
    "{change} -1",
    "2019-10-05..2019-10-09 -1",
    gap,
  ])
  var app = App([frosty], day("2019-10-09")), session = ui.Session.new((80, 40))
  whole = "Longest run of frosts since {range}"
  for columns in reverse 36..=100 {
    session.resize((columns, 40))
    rows = render(edit session, edit app).lines()

    // The headline's room runs from its title to the space before the last column.
    start = rows[3].find_bytes("Claim") else panic("there's a title")
    room = rows[3].trim_end().size - gaps_cell.size - 1 - start
    expected = if whole.char_count() <= room {
      whole
    } else {
      unicode.truncate("Longest run of frosts since {last_day}", room)
    }

    drawn = rows
      .filter(row => row.contains("Longest"))
      .map(row => "{row[start..].trim_suffix("12 days").trim()}")
    expect drawn == [expected]
  }
}
