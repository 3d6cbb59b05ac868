import ./findings { assess }
import ./fixtures { day, in_words, one_measure_from_2000 }
import ./history { date_of }

// Describes the dry spell that ends on 9 January 2010, in a town where it usually rains.
fn dry_spell(changes: [Str]) -> Text {
  town = one_measure_from_2000(:rain, "1", "2010-01-09", changes)
  found = assess(town, :streak(:dry), day("2010-01-09")) else return "nothing"
  "from {date_of(found.today.first)}, {in_words(found.standing)}, {found.missing.size} missing"
}

test "a streak's rival is the whole of the last run that was as long" {
  expect dry_spell([
    "2003-05-01..2003-05-20 0",
    "2006-05-01..2006-05-08 0",
    "2010-01-01..2010-01-09 0",
  ]) == "from 2010-01-01, since 2003-05-01..2003-05-20, 0 missing"
  expect dry_spell(["2006-05-01..2006-05-09 T", "2010-01-01..2010-01-09 0"])
    == "from 2010-01-01, tied 2006-05-01..2006-05-09, 0 missing"
}

test "a missing day doesn't extend today's streak" {
  expect dry_spell(["2010-01-01..2010-01-09 0", "2010-01-05"])
    == "from 2010-01-06, tied 2010-01-01..2010-01-04, 1 missing"
  expect dry_spell(["2010-01-01..2010-01-08 0", "2010-01-09"]) == "nothing"
}

test "a missing day doesn't extend an earlier streak" {
  expect dry_spell(["2003-05-01..2003-05-15 0", "2003-05-08", "2010-01-01..2010-01-09 0"])
    == "from 2010-01-01, record, 1 missing"
}

test "it takes three days to make a streak" {
  expect dry_spell(["2010-01-08..2010-01-09 0"]) == "nothing"
  expect dry_spell(["2010-01-07..2010-01-09 0"]) == "from 2010-01-07, record, 0 missing"
}
