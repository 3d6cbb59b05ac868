import ./contests { Contest }
import ./fixtures { day, one_measure_from_2000 }
import ./history { date_of }
import ./seasons { Race }

fn support_for(contest: Contest, changes: [Str]) -> Support {
  town = one_measure_from_2000(:rain, "1", "2010-01-09", changes)
  gather(findings.assess(town, contest, day("2010-01-09")) else panic("there's a finding"))
}

fn rows(support: Support) -> List<Text> {
  support.rivals.map(rival => {
    "{date_of(rival.occasion.last)} {rival.outcome.name}{if rival.is_named { " named" } else { "" }}"
  })
}

test "the rivals are the closest since the named one, and the strongest before it" {
  changes = List.filled_by(7, year => "200{year}-06-01 {60 - year}")
    + ["2007-06-01 50", "2010-01-09 50"]
    + List.filled_by(7, month => "2009-0{month + 1}-01 {49 - month}")
  expect rows(support_for(:extreme(:wet, 1, :all_year), changes.map(change => change[..]))) == [
    "2010-01-09 claimed",
    "2009-05-01 fell_short",
    "2009-04-01 fell_short",
    "2009-03-01 fell_short",
    "2009-02-01 fell_short",
    "2009-01-01 fell_short",
    "2007-06-01 equaled named",
    "2004-06-01 exceeded",
    "2003-06-01 exceeded",
    "2002-06-01 exceeded",
    "2001-06-01 exceeded",
    "2000-06-01 exceeded",
  ]
}

test "a storm is listed once, and one with a gap isn't said to fall short" {
  changes = ["2005-03-01 30", "2005-03-02", "2005-03-03 20", "2010-01-09 90"]
  found = rows(support_for(:extreme(:wet, 3, :all_year), changes))
  expect found.filter(row => row.starts_with("2005")) == ["2005-03-03 incomplete"]
}

test "missing days in a row are one gap" {
  changes = ["2003-01-01..2003-02-10", "2003-02-12", "2010-01-09 90"]
  expect support_for(:extreme(:wet, 1, :all_year), changes).gaps == [
    Gap { first: day("2003-02-12"), last: day("2003-02-12") },
    Gap { first: day("2003-01-01"), last: day("2003-02-10") },
  ]
}

test "a season isn't said to fall short if a gap could hide an earlier frost" {
  frosts = ["2000-01-05 0", "2003-10-20 0", "2005-10-20 0", "2007-10-20 0", "2009-10-04 0"]
  town = one_measure_from_2000(:low, "10", "2009-10-04", frosts + ["2003-10-04", "2005-10-05"])
  earliest: Contest = :season(Race { condition: :frost, edge: :earliest, season: :from_july })
  found = findings.assess(town, earliest, day("2009-10-04")) else panic("it's a record")
  expect rows(gather(found)) == [
    "2009-10-04 claimed",
    "2007-10-20 fell_short",
    "2005-10-20 fell_short",
    "2003-10-20 incomplete",
    "2000-01-05 incomplete",  // The readings begin halfway through this season.
  ]
}
