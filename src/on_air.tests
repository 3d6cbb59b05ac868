// The sentence is whole or absent in a window of any size, and the keys still work.
import ./app { App }
import ./fixtures { day, one_measure_from_2000, renamed }
import ./screens { down, letters_of, region, render, type_keys }
import ./wording

// The only claims are Ashby's, under a name that's given, and both warnings are under the list.
fn storm_in(name: Str) -> App {
  last = "2000-03-01"
  storm = one_measure_from_2000(:rain, "0", last, ["2000-01-10..2000-01-15", "{last} 40"])
  App(
    [renamed(storm, name), renamed(one_measure_from_2000(:low, "5", last, [last]), "Tarn")],
    day(last),
  )
}

// Returns whether the sentence is on the screen, and fails if only part of it is.
fn shows_sentence(screen: Text, app: App) -> Bool {
  finding = app.selection() else panic("there's a claim")
  letters = letters_of(screen)
  if letters.contains(letters_of(wording.sentence(finding.value))) { return true }
  for part in ["On air", "On 1", "had 40", ", its", "go back", "although", "compared"] {
    expect not letters.contains(letters_of(part))
  }

  false
}

// Counts the rows that plain words take. None of them is wider than a row.
fn rows_needed(text: Str, columns: Int) -> Int {
  var rows = 0, room = 0
  for word in text.words() {
    if word.size > room { (rows, room) = (rows + 1, columns) }
    room -= word.size + 1
  }

  rows
}

test "the sentence is whole if its frame fits under the title, and is otherwise absent" {
  set_time_limit(120s)
  var app = storm_in("Ashby"), session = ui.Session.new((80, 24))
  sentence = wording.sentence(app.listed()[0].value)
  session.send_keys(each("", "\r"))
  _ = render(edit session, edit app)
  for columns in 13..=90 {
    for rows in 1..=26 {
      session.resize((columns, rows))
      screen = render(edit session, edit app)
      fits = 1 + 2 + rows_needed(sentence, columns - 4) <= rows
      expect shows_sentence(screen, app) == fits
      expect screen.starts_with(" Warmest Sin")
      if rows >= 3 {
        expect letters_of(screen).contains("Enlargethewindow") != fits
      }
    }
  }
}

test "no window, name or dialog leaves part of the sentence on the screen" {
  set_time_limit(120s)
  var app = storm_in(each("Ashby", "東京", "Llanfairpwllgwyngyll-Gogerychwyrndrobwll"))
  var session = ui.Session.new((80, 24))
  session.send_keys(each("", "\r", "t", "t{"x".repeat(200)}"))
  _ = render(edit session, edit app)
  for columns in [1, 4, 5, 6, 9, 12, 13, 30, 50, 60, 80, 200] {
    // A narrow window has to be very tall to hold the sentence below the dialog.
    for rows in 1..=if columns < 9 { 400 } else { 90 } {
      session.resize((columns, rows))
      _ = shows_sentence(render(edit session, edit app), app)
    }
  }
}

test "the town dialog leaves the sentence there if it has room" {
  var app = storm_in("Ashby")
  expect shows_sentence(type_keys(edit app, ["t"]), app)
}

test "the arrows and p work when the sentence has left no room for the list" {
  var app = region(), session = ui.Session.new((60, each(1..=8)))
  for keys in ["", down, "p"] {
    session.send_keys(keys)
    _ = render(edit session, edit app)
  }

  expect app.chosen_sentence == wording.sentence(app.listed()[1].value)
}

test "the keys still work on a tiny terminal" {
  var app = region(), session = ui.Session.new((each(1, 20), each(1, 6)))
  for keys in [each("", "t\r", "\r"), "p"] {
    session.send_keys(keys)
    _ = render(edit session, edit app)
  }

  expect app.chosen_sentence is not none
}
