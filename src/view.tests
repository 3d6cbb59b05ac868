// What the list shows, and then its keys: those that change the day, those that narrow it, and p.
import unicode
import ./fixtures { day, one_measure_from_2000, renamed, steady_from_2015 }
import ./screens {
  down, has_row, listed_after, region, render, screen_after, steady_app, type_keys,
}

test "the list is ranked, marks gaps, and names the towns that haven't reported" {
  screen = screen_after([])
  expect has_row(screen.lines()[4], "1 in 6,940 Åby Earliest frost on record")
  expect has_row(screen, "1 in 3,281 Ashby Wettest day in nine years 12 days")
  expect has_row(screen, "Readings missing on this day: Tarn")
  expect has_row(screen, "On 9 October 2019, Åby had a low of -1°C")
  expect not screen.contains("not today")
}

test "an old day says that it's old, and an empty list has nothing to print" {
  var app = App(region().towns, day("1999-01-01"))
  screen = type_keys(edit app, ["p"])
  expect screen.contains("1 January 1999 (not today)") and screen.contains("Nothing stands out")
  expect app.chosen_sentence is none
}

test "at any width, a headline is whole, or else has its last day alone, which is cut if need be" {
  (change, range, last_day) = each(
    ("2018-12-28..2019-01-06", "28 Dec 2018–6 Jan 2019", "6 Jan 2019"),
    ("2019-01-28..2019-02-06", "28 Jan–6 Feb 2019", "6 Feb 2019"),
    ("2019-02-01..2019-02-10", "1–10 Feb 2019", "10 Feb 2019"),
  )
  (gap, gaps_cell) = each(("2019-05-01 5", "Gaps"), ("2019-05-01..2019-05-12", "12 days"))
  frosty = one_measure_from_2000(:low, "5", "2019-10-09", [
    "{change} -1",
    "2019-10-05..2019-10-09 -1",
    gap,
  ])
  var app = App([frosty], day("2019-10-09")), session = ui.Session.new((80, 40))
  whole = "Longest run of frosts since {range}"
  for columns in reverse 36..=100 {
    session.resize((columns, 40))
    rows = render(edit session, edit app).lines()

    // The headline's room runs from its title to the space before the last column.
    start = rows[3].find_bytes("Claim") else panic("there's a title")
    room = rows[3].trim_end().size - gaps_cell.size - 1 - start
    expected = if whole.char_count() <= room {
      whole
    } else {
      unicode.truncate("Longest run of frosts since {last_day}", room)
    }

    drawn = rows
      .filter(row => row.contains("Longest"))
      .map(row => "{row[start..].trim_suffix("12 days").trim()}")
    expect drawn == [expected]
  }
}

test "[ and ] change the day" {
  expect screen_after(["["]).contains("8 October 2019 (not today)")
  expect not screen_after(["["]).contains("Earliest frost")
  expect screen_after(["[", "]"]) == screen_after([])
}

test "p and Enter do nothing on a day after the readings" {
  expect screen_after(["]", each("p", "\r")]) == screen_after(["]"])
}

fn towns_listed_after(groups: [Str]) -> List<Text> {
  var app = region()
  _ = type_keys(edit app, groups)
  Set.of(app.listed().map(finding => finding.town.name)).keys()
}

test "h, c and r narrow by topic, and a widens again" {
  expect towns_listed_after(["h"]) == ["Orsk"]
  expect towns_listed_after(["h", "c"]) == ["Åby"]
  expect towns_listed_after(["r"]) == ["Ashby"]
  expect towns_listed_after(["r", "a"]) == ["Åby", "Ashby", "Orsk"]
}

test "t picks a town by typing or by the arrows" {
  expect towns_listed_after(["t", "aby\r"]) == ["Åby"]
  expect towns_listed_after(["t", down, down, "\r"]) == ["Orsk"]
  expect towns_listed_after(["t", down, down, "by\r"]) == ["Ashby"]
  expect towns_listed_after(["taby\r", "t\r"]).size == 3
  expect towns_listed_after(["t", "quorn\r", "\x1b", "r"]) == ["Ashby"]
}

test "a town and a topic narrow together" {
  screen = screen_after(["torsk\r", "r"])
  expect screen.contains("in Orsk") and screen.contains("Nothing stands out")
  expect not screen.contains("Tarn")
}

fn wet_april() -> App { steady_app("2026-04-30", ["rain 2026-04-01..2026-04-30 5"]) }

test "m lists just the months and years, including one that a hidden claim implies" {
  var app = wet_april()
  usual = listed_after(edit app, "")
  expect usual.any(row => row.ends_with("Wettest 30 days on record"))
  expect usual.any(row => row.ends_with("Wettest start to the year on record"))
  expect not usual.any(row => row.contains("Wettest April on record"))
  expect listed_after(edit app, "m")
    == ["331 Ashby Wettest April on record", "12 Ashby Wettest start to the year on record"]
  expect listed_after(edit app, "m") == usual
}

test "the screen shows when m is on, and the key help has it at 80 columns" {
  var app = wet_april()
  off = type_keys(edit app, [])
  expect off.contains("m month/year  q quit") and not off.contains("months and years only")
  on = type_keys(edit app, ["m"])
  expect on.contains("m month/year  q quit") and on.contains("months and years only")
}

test "m combines with the town and the topic, and stays on until it's pressed again" {
  warm = steady_from_2015("2026-04-30", ["high 2026-04-01..2026-04-30 12"])
  var app = App(wet_april().towns + [renamed(warm, "Mold")], day("2026-04-30"))
  all = listed_after(edit app, "m")
  expect all.size == 4
  expect listed_after(edit app, "h") == all.filter(row => row.contains("Warmest"))
  expect listed_after(edit app, "tmold\rr").is_empty()
  expect listed_after(edit app, "a") == all.filter(row => row.contains("Mold"))
  expect listed_after(edit app, "t\r[")[0] == "12 Ashby Wettest start to April on record"
  expect listed_after(edit app, "]") == all

  // It does nothing while a claim is open.
  _ = type_keys(edit app, ["\r", "m", "\x1b"])
  expect listed_after(edit app, "") == all
}

test "m selects the first row, so p prints what's on the screen" {
  var app = wet_april()
  _ = type_keys(edit app, ["{down}{down}mp"])
  expect app.chosen_sentence?.contains("its wettest April on record") == true
}

test "p chooses the selected claim" {
  var app = region()
  _ = type_keys(edit app, [down, "p"])
  expect app.chosen_sentence == wording.sentence(app.listed()[1].value)
}

test "keys that are typed ahead print the narrowed list's first claim" {
  var app = region()
  _ = type_keys(edit app, ["{down}{down}{down}torsk\rp"])
  expect app.chosen_sentence == wording.sentence(app.listed()[0].value)
  expect app.listed()[0].town.name == "Orsk"
}

test "whatever keys are pressed, p prints the sentence that's on the screen" (choices: List<u8>) {
  set_time_limit(120s)
  var app = region(), session = ui.Session.new((400, 24))
  var screen = render(edit session, edit app)
  for choice in choices.first_items(20) {
    events = session.active_events()
    session.send_event(events[choice % events.size])
    next_screen = render(edit session, edit app)
    if app.chosen_sentence is some(sentence) { expect screen.contains(sentence) }
    if session.has_quit() { return }
    screen = next_screen
  }
}
