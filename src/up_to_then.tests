// What is printed for a day that has later readings.
import ./app { App }
import ./screens { printed_for, steady_app, type_keys }

// Ashby had a high of 20°C on 8 January 2027, and [ has gone back to that day from the 9th.
fn warm_yesterday(changes: [Str]) -> App {
  var app = steady_app("2027-01-09", ["high 2027-01-08 20"] + changes)
  _ = type_keys(edit app, ["["])
  app
}

test "yesterday is on record up to then, if today has a high at all" {
  (change, record) = each(
    ("high 2027-01-09 25", "on record up to then"),
    ("high 2027-01-09 10", "on record up to then"),
    ("high 2027-01-09", "on record"),
  )
  expect printed_for(warm_yesterday([change]), "4,391 Ashby Warmest day on record")
    == "On 8 January 2027, Ashby had a high of 20°C, its warmest day {record}, in readings that go "
      + "back to January 2015."
}

test "yesterday's tie is on record up to then" {
  app = warm_yesterday(["high 2027-01-09 25", "high 2020-07-01 20"])
  expect printed_for(app, "Ties the warmest day on record")
    == "On 8 January 2027, Ashby had a high of 20°C, which ties its warmest day on record up to "
      + "then, last reached on 1 July 2020, in readings that go back to January 2015."
}
