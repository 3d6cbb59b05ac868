// Decides where today stands among past occasions. Every kind of superlative is judged here.
import ./history { Day }

// One entry in a contest, such as a day, a week, a streak or a season's first frost.
pub data Occasion {
  first: Day,
  last: Day,
  // Higher is more extreme, so a cold night's score is its low negated. It's none if there's
  // nothing to compare.
  score: Int?,
  // Some of its days are missing, so the true score may be higher.
  is_partial: Bool = false,
  // The number of observed days that beating it stands for.
  weight: u16 = 0,
}

// Today's entry in a contest, and all that came before it.
pub data Lineup { today: Occasion, score: Int, earlier: List<Occasion> }

pub type Standing =
  | record           // Nothing has equaled it.
  | tied(Occasion)   // Nothing has exceeded it, and this was the last to equal it.
  | since(Occasion)  // Something has exceeded it, and this was the last to equal or exceed it.

// Where today comes, when something has exceeded it. Only these places are worth saying.
pub data Placing { place: Place, is_joint: Bool }
pub type Place = Int where 2 <= it <= 5

pub fn Standing.rival(self) -> Occasion? {
  match self {
    :record => none
    :tied(rival) | :since(rival) => rival
  }
}

pub fn Occasion.overlaps(self, other: Occasion) -> Bool {
  @first <= other.last and other.first <= @last
}

pub fn Occasion.reaches(self, score: Int) -> Bool { @score is some(own) and own >= score }

pub fn Occasion.exceeds(self, score: Int) -> Bool { @score is some(own) and own > score }

pub fn judge(earlier: [Occasion], score: Int) -> Standing {
  // It's a record just when it beats everything outright, so a tie never is.
  claim (result is :record) == every past in earlier {
    if past.score is some(n) { n < score }
  }

  // The rival really happened, it equaled or exceeded today, and nothing has done so since.
  claim if result.rival() is some(rival) {
    earlier.has(rival) and rival.score is some(n) and n >= score
  }

  claim if result.rival() is some(rival) {
    every past in earlier {
      if past.last > rival.last and past.score is some(n) { n < score }
    }
  }

  // A record is said to be tied just when it was equaled and never exceeded.
  claim if result is :tied(rival) {
    rival.score == score and every past in earlier {
      if past.score is some(n) { n <= score }
    }
  }

  claim if result is :since(_) {
    any past in earlier { past.score is some(n) and n > score }
  }

  rival = earlier.filter(past => past.reaches(score)).max_by(past => past.last) else return :record
  if earlier.any(past => past.exceeds(score)) { :since(rival) } else { :tied(rival) }
}

// Returns none if nothing has exceeded today, or if too much has.
pub fn place_among(earlier: [Occasion], score: Int) -> Placing? {
  place = try Place.of(1 + earlier.count(past => past.exceeds(score)))
  Placing { place, is_joint: earlier.any(past => past.score == score) }
}

// Returns N, where about one day in N brings a result this strong. Missing days add nothing to it.
pub fn rarity(earlier: [Occasion], score: Int, standing: Standing) -> Int {
  // It never counts more days than today and those that today beat.
  claim if standing == judge(earlier, score) {
    result <= 1 + earlier.sum(past => if past.reaches(score) { 0 } else { Int(past.weight) })
  }

  all_days = 1 + earlier.sum(past => Int(past.weight))
  rival = standing.rival() else return all_days
  days_beaten = earlier.sum(past => if past.last > rival.last { Int(past.weight) } else { 0 })

  // Tying a record is rare even if it was set last week, but not if it's tied every time.
  holders = 1 + earlier.count(past => past.score == score)
  days_below = earlier.sum(past => if past.reaches(score) { 0 } else { Int(past.weight) })
  shared_days = min(all_days / holders, 1 + days_below)
  if standing is :tied(_) { max(1 + days_beaten, shared_days) } else { 1 + days_beaten }
}

pub spec fn is_in_order(occasions: [Occasion]) -> Bool {
  every at in 0..occasions.size {
    every before in 0..at { occasions[before].last < occasions[at].last }
  }
}

// If the occasions that count end on just the days that count, there are as many of each.
pub proof fn counts_by_day(
  occasions: [Occasion],
  counts: fn(Occasion) -> Bool,
  first: Day,
  end: Day,
  day_counts: fn(Day) -> Bool,
) {
  require is_in_order(occasions)
  require every past in occasions {
    if counts(past) { first <= past.last < end and day_counts(past.last) }
  }

  require every day in first..end {
    if day_counts(day) {
      any past in occasions { past.last == day and counts(past) }
    }
  }

  claim occasions.count(counts) == range_list(first, end).count(day => day_counts(day))

  if occasions.last() is some(newest) {
    older = occasions[..occasions.size - 1]
    if counts(newest) {
      counts_by_day(older, counts, first, newest.last, day_counts)
      range_list_join(first, newest.last + 1, end)
      prove range_list(newest.last + 1, end).count(day => day_counts(day)) == 0
    } else {
      counts_by_day(older, counts, first, end, day_counts)
    }
  }
}
