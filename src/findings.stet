// Finds what's true of a town's day. The screen calls a finding a claim.
import ./contests { Contest }
import ./extremes
import ./history { Day, Series, Town, days_where }
import ./standing { Occasion, Standing, judge, rarity }
import ./streaks

// Anything commoner than one day in this many isn't worth saying.
const min_rarity = 10

pub data Finding {
  town: Frozen<Town>,
  contest: Contest,
  today: Occasion,
  standing: Standing,
  // About one day in this many brings a finding as strong.
  rarity: Int,
  // The days that it reaches across and that have no reading, oldest first.
  missing: List<Day>,
}

pub fn Finding.series(self) -> read Series { @town.value.series(@contest.measure()) }

spec fn Finding.is_after_rival(self, day: Int) -> Bool {
  if @standing.rival() is some(rival) { day > rival.last } else { true }
}

spec fn Finding.reaches_across(self, day: Int) -> Bool {
  if @standing is :since(rival) { day >= rival.first } else { true }
}

// Returns a finding for each contest in which the day did well enough to mention.
pub fn find_all(town: Frozen<Town>, today: Day) -> List<Finding> {
  contests.all(town.value, today).filter_map(contest => assess(town, contest, today))
}

pub fn assess(town: Frozen<Town>, contest: Contest, today: Day) -> Finding? {
  spec readings = town.value.series(contest.measure())

  // A finding lists every missing day that it reaches across, and no day that was observed.
  claim if result is some(found) {
    every day in readings.first..today {
      if found.reaches_across(day) and contest.covers(day, today) and readings.at(day) is none {
        found.missing.has(day)
      }
    }
  }

  claim if result is some(found) {
    every day in found.missing { readings.at(day) is none and contest.covers(day, today) }
  }

  // Nobody can look up a day that a finding says it beat, and find that it did as well.
  claim if result is some(found) and contest is :extreme(extreme, span, scope) {
    every day in readings.first..today {
      if scope.covers(day, today) and found.is_after_rival(day) {
        if extremes.window(readings, extreme, span, day).score is some(past) {
          found.today.score is some(score) and past < score
        }
      }
    }
  }

  claim if result is some(found) and contest is :extreme(extreme, span, scope) {
    found.today == extremes.window(readings, extreme, span, today)
      and not found.today.is_partial
      and if found.standing.rival() is some(rival) {
        rival == extremes.window(readings, extreme, span, rival.last)
          and rival.last < today
          and scope.covers(rival.last, today)
          and rival.score is some(past)
          and found.today.score is some(score)
          and past >= score
      }
  }

  // Every day of a streak was observed, and so was every day of its rival, which was as long.
  claim if result is some(found) and contest is :streak(condition) {
    streaks.is_run(town.value, condition, found.today)
      and found.today.last == today
      and if found.standing.rival() is some(rival) {
        streaks.is_run(town.value, condition, rival)
          and rival.last - rival.first >= found.today.last - found.today.first
      }
  }

  // No run that was as long has ended since the rival did, or ever if it's a record.
  claim if result is some(found) and contest is :streak(condition) {
    every end in readings.first..today {
      if found.is_after_rival(end) {
        not streaks.holds_throughout(town.value, condition, end - (today - found.today.first), end)
      }
    }
  }

  // Today had a frost, and the rival was an earlier season's first, or last, and did as well.
  claim if result is some(found) and contest is :season(race) {
    found.today.first == today
      and found.today.last == today
      and race.condition.holds(town.value, today)
      and if found.standing.rival() is some(rival) {
        rival.first == rival.last
          and race.is_best_of_season(town.value, rival.last)
          and race.season.year_of(rival.last) < race.season.year_of(today)
          and not race.outdoes(today, rival.last)
      }
  }

  // No frost was as early, or as late, in any season since the rival's, or ever if it's a record.
  claim if result is some(found) and contest is :season(race) {
    every day in readings.first..today {
      if race.condition.holds(town.value, day) and not race.outdoes(today, day) {
        found.standing.rival() is some(rival)
          and race.season.year_of(day) <= race.season.year_of(rival.last)
      }
    }
  }

  lineup = try contest.lineup(town.value, today)
  standing = judge(lineup.earlier, lineup.score)

  // The same storm was as wet yesterday, and doesn't tie its own record today.
  if standing.rival() is some(rival) and rival.overlaps(lineup.today) { return none }
  one_in = rarity(lineup.earlier, lineup.score, standing)
  if one_in < min_rarity { return none }

  // A record, even a tied one, says something about every day back to the first.
  series = town.value.series(contest.measure())
  start = if standing is :since(rival) { rival.first } else { series.first }
  missing = days_where(start, today, day => series.at(day) is none and contest.covers(day, today))
  Finding { town, contest, today: lineup.today, standing, rarity: one_in, missing }
}
