fn on_day(day: Day, score: Int?) -> Occasion {
  Occasion { first: day, last: day, score, weight: if score is none { 0 } else { 1 } }
}

fn days(scores: [Int?]) -> List<Occasion> {
  List.filled_by(scores.size, day => on_day(day, scores[day]))
}

fn rarity_of(scores: [Int?], score: Int) -> Int {
  rarity(days(scores), score, judge(days(scores), score))
}

test "a record has to beat everything" {
  expect judge(days([3, none, 4]), 5) == :record
  expect judge(days([5, 5, 4]), 5) == :tied(on_day(1, 5))
}

test "since names the most recent to equal or exceed it, and not the greatest" {
  expect judge(days([9, 6, 1, none]), 5) == :since(on_day(1, 6))
  expect judge(days([9, 6, 5, 1]), 5) == :since(on_day(2, 5))
  expect judge(days([9, 6, 5, 1]).reversed(), 5) == :since(on_day(2, 5))
}

test "rarity counts today and the observed days that it beats" {
  expect rarity_of([1, 1, none, 1], 5) == 4
  expect rarity_of([1, 9, 1, none, 1], 5) == 3
  expect rarity_of([1, 1, 1, 1, 1, 1, 5], 5) == 4
  expect rarity_of([5, 1, 1, 1, 1, 1, 1], 5) == 7
}

test "a place counts what exceeded today, and is joint if anything equaled it" {
  expect place_among(days([9, 1, none]), 5) == Placing { place: 2, is_joint: false }
  expect place_among(days([5, 9, 9, 5]), 5) == Placing { place: 3, is_joint: true }
  expect place_among(days([6, 7, 8, 9, 5]), 5) == Placing { place: 5, is_joint: true }
}

test "only second to fifth are places" {
  expect place_among(days([]), 5) is none
  expect place_among(days([4, 5]), 5) is none
  expect place_among(days([6, 7, 8, 9, 9]), 5) is none
}
