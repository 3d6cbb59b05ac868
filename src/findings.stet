// Finds what's true of a town's day. The screen calls a finding a claim.
import ./contests { Contest }
import ./history { Day, Series, Town, days_where }
import ./standing { Occasion, Standing, judge, rarity }

// Anything commoner than one day in this many isn't worth saying.
const min_rarity = 10

// The claims hold of every finding there is, so whatever is listed, opened or printed is true of
// the town's readings.
pub type Finding {
  pub readonly town: Frozen<Town>,
  pub readonly contest: Contest,
  pub readonly today: Occasion,
  pub readonly standing: Standing,
  // About one day in this many brings a finding as strong.
  pub readonly rarity: Int,
  // The days that it reaches across and that have no reading, oldest first.
  pub readonly missing: List<Day>,
}
  // Today's own days were all observed.
  claim @contest.is_real(@town.value, @today) and not @today.is_partial
  // Nobody can look up a day that it says it beat, and find that it did as well. So a tie is never
  // a record, and a rival is the most recent.
  claim @stands_in(@town.value)
  // The rival really happened, before today's days began, and equaled or exceeded them.
  claim if @standing.rival() is some(rival) {
    @contest.is_rival(@town.value, rival, @today)
      and @contest.is_reached(@town.value, rival.last, @today)
      and rival.last < @today.first
  }
  // It says "since" only if today isn't a record, or a tied one.
  claim if @standing is :since(_) {
    any day in @series().first..@today.last { @contest.is_exceeded(@town.value, day, @today) }
  }
  // It lists each missing day that it reaches across, once, and no other day.
  claim @missing == missing_days(@series(), @contest, @reach(), @today.last)

pub fn Finding.series(self) -> read Series { @town.value.series(@contest.measure()) }

// Whether all that it says of the days before today would be true, if these were the readings.
pub spec fn Finding.stands_in(self, town: Town) -> Bool {
  every day in @series().first..@today.last {
    match @standing {
      :record => not @contest.is_reached(town, day, @today)
      :tied(rival) => not @contest.is_exceeded(town, day, @today)
        and not (@contest.is_more_recent(day, rival) and @contest.is_reached(town, day, @today))
      :since(rival) =>
        not (@contest.is_more_recent(day, rival) and @contest.is_reached(town, day, @today))
    }
  }
}

// The first day that it reaches across.
pub spec fn Finding.reach(self) -> Day {
  if @standing is :since(rival) { rival.first } else { @series().first }
}

// The days from `first` up to today that bear on the contest and have no reading.
pub spec fn missing_days(series: Series, contest: Contest, first: Day, today: Day) -> List<Int> {
  range_list(first, today).filter(day => series.at(day) is none and contest.covers(day, today))
}

// Returns a finding for each contest in which the day did well enough to mention.
pub fn find_all(town: Frozen<Town>, today: Day) -> List<Finding> {
  contests.all(town.value, today).filter_map(contest => assess(town, contest, today))
}

pub fn assess(town: Frozen<Town>, contest: Contest, today: Day) -> Finding? {
  claim if result is some(found) {
    found.town == town and found.contest == contest and found.today.last == today
  }

  lineup = try contest.lineup(town.value, today)
  standing = judge(lineup.earlier, lineup.score)

  // The same storm was as wet yesterday, and doesn't tie its own record today.
  if standing.rival() is some(rival) and rival.overlaps(lineup.today) { return none }
  one_in = rarity(lineup.earlier, lineup.score, standing)
  if one_in < min_rarity { return none }

  // A record, even a tied one, says something about every day back to the first.
  series = town.value.series(contest.measure())
  start = if standing is :since(rival) { rival.first } else { series.first }
  missing = days_where(start, today, day => series.at(day) is none and contest.covers(day, today))
  prove missing == missing_days(series, contest, start, today)
  Finding { town, contest, today: lineup.today, standing, rarity: one_in, missing }
}
