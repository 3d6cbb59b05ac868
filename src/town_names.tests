import ./fixtures { read_towns }
import ./history { Town }

// Returns the towns of two files, one for each name, which have a day each.
fn load_names(first: Str, second: Str) -> List<Town> {
  read_towns(
    ["town,date,high\n{first},1970-01-01,1\n", "town,date,high\n{second},1970-01-02,2\n"],
    "Default",
  )
}

// Each row has the ways to write one letter, with its accent joined on or apart.
const letters: List<List<Text>> = [
  ["I", "İ", "ı", "i", "I\u{307}", "i\u{307}"],
  ["Î", "î", "I\u{302}", "İ\u{302}", "ı\u{302}"],
  ["Į", "į", "I\u{328}", "İ\u{328}", "ı\u{328}"],
  ["A", "a"],
  ["Â", "â", "a\u{302}"],
  ["Z", "z"],
  ["Ż", "ż", "Z\u{307}"],
  ["Ş", "ş"],
  ["ß", "ẞ", "SS"],
  ["Σ", "σ", "ς"],
]

test "two names are one town just if they have the same letters, whichever is read first" {
  (start, end) = each(("", ""), ("K", "r"), ("İ", "ı"))
  for first_letter, first_ways in letters {
    for second_letter, second_ways in letters {
      for first in first_ways {
        for second in second_ways {
          towns = load_names("{start}{first}{end}", "{start}{second}{end}")
          expect (first, second, towns.size == 1) == (first, second, first_letter == second_letter)
        }
      }
    }
  }
}

test "a name in any alphabet is the same town in capitals, and in small letters" {
  for code in u32(0x41)..0x2_0000 {
    letter = Char.of(code) else continue
    name = "A{letter}a"
    for other in [unicode.upper(name), unicode.lower(name)] {
      if other[1..other.size - 1] == "{letter}" { continue }
      expect load_names(name, other).map(town => town.name) == [name]
      expect load_names(other, name).map(town => town.name) == [other]
    }
  }
}

test "MACON and Mâcon are two towns" { expect load_names("MACON", "Mâcon").size == 2 }

test "towns are ordered by code point, whatever their case and whichever is read first" {
  (first, second) = each(("ashby", "Orsk"), ("Orsk", "Åby"), ("Izmir", "İnegöl"), ("Zile", "ılgın"))
  expect load_names(first, second).map(town => town.name) == [first, second]
  expect load_names(second, first).map(town => town.name) == [first, second]
}
