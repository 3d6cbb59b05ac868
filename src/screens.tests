// Helps a test to press keys and read the screen. A Session runs the view with no terminal.
import extra/term_ui as ui
import ./app { App }
import ./fixtures { day, one_measure_from_2000, renamed, steady_from_2015 }
import ./view

pub const down = "\x1b[B"

// On 9 October 2019, Ashby is wet, Åby is frosty, Orsk is warm and Tarn hasn't reported.
pub fn region() -> App {
  last = "2019-10-09"
  storms = ["2010-10-03 50", "2012-01-01..2012-01-12", "2015-05-01 35", "{last} 40"]
  towns = [
    one_measure_from_2000(:rain, "0", last, storms),
    renamed(
      one_measure_from_2000(:high, "10", last, ["2019-08-01 25", "2018-10-09 21", "{last} 20"]),
      "Orsk",
    ),
    renamed(one_measure_from_2000(:low, "5", last, [last]), "Tarn"),
    renamed(one_measure_from_2000(:low, "5", last, ["2018-10-30 -9", "{last} -1"]), "Åby"),
  ]
  App(towns, day(last))
}

// Ashby usually has a high of 10, a low of 2 and 1 mm of rain, from 2015 to `last`.
pub fn steady_app(last: Str, changes: [Str]) -> App {
  App([steady_from_2015(last, changes)], day(last))
}

// The computer's date is always 9 October 2019.
pub fn render(edit session: ui.Session, edit app: App) -> Text {
  today = day("2019-10-09")
  session
    .render((edit provider) => with ui.View = edit provider { view.show(edit app, today) })
    .text()
}

// Types each group of keys in turn, and returns the text on the screen.
pub fn type_keys(edit app: App, groups: [Str]) -> Text {
  var session = ui.Session.new((80, 24))
  for keys in groups {
    session.send_keys(keys)
    _ = render(edit session, edit app)
  }

  render(edit session, edit app)
}

// Does the same, starting from `region`.
pub fn screen_after(groups: [Str]) -> Text {
  var app = region()
  type_keys(edit app, groups)
}

// Returns the screen's rows, with one space between words. Whatever ignores spacing starts here.
pub fn rows_of(screen: Str) -> List<Text> {
  screen.lines().map(line => line.words().list().join(" "))
}

pub fn has_row(screen: Str, row: Str) -> Bool { rows_of(screen).any(drawn => drawn.contains(row)) }

// Leaves out the spaces and the frames' sides too, since a narrow window can break a word anywhere.
pub fn letters_of(screen: Str) -> Text {
  rows_of(screen).join("").replace(" ", "").replace("│", "")
}

// Types the keys, and returns the list's rows, without "1 in".
pub fn listed_after(edit app: App, keys: Str) -> List<Text> {
  rows_of(type_keys(edit app, [keys])).filter_map(row => Text(try row.strip_prefix("1 in ")))
}

// Returns what p prints.
pub fn printed(take app: App) -> Text? {
  _ = type_keys(edit app, ["p"])
  app.chosen_sentence
}

// Goes down from the top of the list to the row that ends with `row`.
pub fn select_row(edit app: App, row: Str) {
  at = listed_after(edit app, "").find_where(drawn => drawn.ends_with(row))
    else panic("it's listed")
  _ = type_keys(edit app, [down.repeat(at)])
}

// Selects that row, and returns what p prints.
pub fn printed_for(take app: App, row: Str) -> Text {
  select_row(edit app, row)
  printed(app) else panic("a claim is selected")
}
