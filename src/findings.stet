// Finds what's true of a town's day. The screen calls a finding a claim.
import ./calendar
import ./contests { Contest }
import ./extremes
import ./history { Day, Town, days_where }
import ./periods
import ./standing { Lineup, Occasion, Placing, Standing, judge, place_among, rarity }

// Anything commoner than one day in this many isn't worth saying.
const min_rarity = 10

// A placing needs readings that go back this far.
const min_years_to_place = 10

// The claims hold of every finding there is, so whatever is listed, opened or printed is true of
// the town's readings.
pub type Finding {
  pub readonly town: Frozen<Town>,
  pub readonly contest: Contest,
  pub readonly today: Occasion,
  pub readonly standing: Standing,
  // Its place on record, if it says "since" and came near the top.
  pub readonly placing: Placing?,
  // About one day in this many brings a finding as strong.
  pub readonly rarity: Int,
  // The days that it reaches across and that have no reading, oldest first.
  pub readonly missing: List<Day>,
}
  // Today's own days were all observed.
  claim @contest.is_real(@town.value, @today) and not @today.is_partial
  // Nobody can look up a day that it says it beat, and find that it did as well. So a tie is never
  // a record, and a rival is the most recent.
  claim @stands_in(@town.value)
  // The rival really happened, before today's days began, and equaled or exceeded them.
  claim if @standing.rival() is some(rival) {
    @contest.is_rival(@town.value, rival, @today)
      and @contest.is_reached(@town.value, rival.last, @today)
      and rival.last < @today.first
  }
  // It says "since" only if today isn't a record, or a tied one.
  claim if @standing is :since(_) {
    any day in @first_day()..@today.last { @contest.is_exceeded(@town.value, day, @today) }
  }
  // A placing is just what the readings bear out.
  claim @is_placed_in(@town.value)
  // It has one whenever that's due, and never on a record or a tied one.
  claim (@placing is not none) == is_due_a_placing(@town.value, @contest, @today)
  claim @placing is none or @standing is :since(_)
  // No warmest, coldest or driest month or year reaches across a nearly whole one that did as well.
  claim if @contest is :period(quality, period) and quality is not :wettest {
    every day in @reach()..@today.last {
      not periods.casts_doubt(@town.value, quality, period, day, @today.last)
    }
  }
  // It lists each missing day that it reaches across, once, and no other day.
  claim @missing == missing_days(@town.value, @contest, @reach(), @today.last)

// Returns the day that its readings go back to.
pub fn Finding.first_day(self) -> Day { @town.value.first_day(@contest.gauge()) }

pub fn Finding.reading(self, day: Int) -> Int? { @town.value.reading(@contest.gauge(), day) }

// Whether all that it says of the days before today would be true, if these were the readings.
pub spec fn Finding.stands_in(self, town: Town) -> Bool {
  every day in @first_day()..@today.last { not @is_refuted(town, day) }
}

pub spec fn Finding.is_refuted(self, town: Town, day: Day) -> Bool {
  is_reached = @contest.is_reached(town, day, @today)
  match @standing {
    :record => is_reached
    :tied(rival) => @contest.is_exceeded(town, day, @today)
      or (is_reached and @contest.is_more_recent(day, rival))
    :since(rival) => is_reached and @contest.is_more_recent(day, rival)
  }
}

// Whether its placing, if it has one, would be right if these were the readings.
pub spec fn Finding.is_placed_in(self, town: Town) -> Bool {
  if @placing is some(placing) {
    placing.place == 1 + @contest.times_exceeded(town, @first_day(), @today)
      and placing.is_joint == @contest.was_equaled(town, @first_day(), @today)
  } else {
    true
  }
}

spec fn is_due_a_placing(town: Town, contest: Contest, today: Occasion) -> Bool {
  first = town.first_day(contest.gauge())
  is_eligible = match contest {
    :extreme(_, span, _) => span == 1
    :streak(_) | :season(_) => false
    :period(quality, period) => quality is :wettest or every day in first..today.last {
      not periods.casts_doubt(town, quality, period, day, today.last)
    }
  }

  is_eligible
    and calendar.whole_years(first, today.last) >= 10
    and 1 <= contest.times_exceeded(town, first, today) <= 4
}

// The first day that it reaches across.
pub spec fn Finding.reach(self) -> Day {
  if @standing is :since(rival) and @placing is none { rival.first } else { @first_day() }
}

// The days from `first` up to today that bear on the contest and have no reading.
pub spec fn missing_days(town: Town, contest: Contest, first: Day, today: Day) -> List<Int> {
  claim every day in first..today {
    if town.reading(contest.gauge(), day) is none and contest.covers(day, today) { result.has(day) }
  } by {
    prove range_list(first, today)[day - first] == day
  }

  range_list(first, today)
    .filter(day => town.reading(contest.gauge(), day) is none and contest.covers(day, today))
}

// Returns a finding for each contest in which the day did well enough to mention.
pub fn find_all(town: Frozen<Town>, today: Day) -> List<Finding> {
  claim every found in result { identical(found.town, town) and found.today.last == today }
  claim every contest in contests.all(town.value, today) {
    if assess(town, contest, today) is some(found) { result.has(found) }
  }

  contests.all(town.value, today).filter_map(contest => assess(town, contest, today))
}

// Returns none if today doesn't take part in the contest, or if its claim is kept off the list.
pub fn assess(town: Frozen<Town>, contest: Contest, today: Day) -> Finding? {
  claim if result is some(found) {
    identical(found.town, town) and found.contest == contest and found.today.last == today
  }

  candidate = try Candidate.of(town, contest, today)
  one_in = try candidate.rarity_if_listed()
  placing = candidate.placing()

  proof judgment_follows_readings(candidate)
  Finding {
    town,
    contest,
    today: candidate.lineup.today,
    standing: candidate.standing,
    placing,
    rarity: one_in,
    missing: candidate.missing(is_placed: placing is not none),
  }
}

// Today's entry in a contest, which has been judged but may not be listed.
type Candidate {
  town: Frozen<Town>,
  contest: Contest,
  // The day that the contest's readings go back to.
  first_day: Day,
  lineup: Lineup,
  standing: Standing,
}
  claim @first_day == @town.value.first_day(@contest.gauge())
  claim @contest.lineup(@town.value, @today()) == @lineup
  claim @standing == judge(@lineup.earlier, @lineup.score)

fn Candidate.of(town: Frozen<Town>, contest: Contest, today: Day) -> Candidate? {
  lineup = try contest.lineup(town.value, today)
  standing = judge(lineup.earlier, lineup.score)
  Candidate { town, contest, first_day: town.value.first_day(contest.gauge()), lineup, standing }
}

// These are the rules that keep a claim off the list.
fn Candidate.rarity_if_listed(self) -> Int? {
  // The same storm was as wet yesterday, and doesn't tie its own record today.
  if @standing.rival() is some(rival) and rival.overlaps(@lineup.today) { return none }
  one_in = rarity(@lineup.earlier, @lineup.score, @standing)
  if one_in < min_rarity { return none }
  if @is_in_doubt(is_placed: false) { return none }
  one_in
}

// These are the rules that only take away its placing.
fn Candidate.placing(self) -> Placing? {
  claim (result is not none) == is_due_a_placing(@town.value, @contest, @lineup.today)
  claim if result is some(placing) {
    @standing is :since(_)
      and placing.place == 1 + @contest.times_exceeded(@town.value, @first_day, @lineup.today)
      and placing.is_joint == @contest.was_equaled(@town.value, @first_day, @lineup.today)
  }

  proof if @contest.has_places() {
    contests.places_follow_readings(@contest, @town.value, @lineup)
  }

  if not @contest.has_places() { return none }
  if calendar.whole_years(@first_day, @today()) < min_years_to_place { return none }
  placing = try place_among(@lineup.earlier, @lineup.score)
  if @is_in_doubt(is_placed: true) { return none }
  placing
}

// Returns the first day that the claim reaches across. A record, even a tied one, says something
// about every day back to the first, and so does a placing.
fn Candidate.reach(self, is_placed: Bool) -> Day {
  if @standing is :since(rival) and not is_placed { rival.first } else { @first_day }
}

// Whether the claim would reach across a nearly whole month or year that did as well.
fn Candidate.is_in_doubt(self, is_placed: Bool) -> Bool {
  @contest is :period(quality, period)
    and periods.is_in_doubt(@town.value, quality, period, @reach(is_placed), @today())
}

fn Candidate.missing(self, is_placed: Bool) -> List<Day> {
  claim result == missing_days(@town.value, @contest, @reach(is_placed), @today())

  (gauge, today) = (@contest.gauge(), @today())
  days_where(
    @reach(is_placed),
    today,
    day => @town.value.reading(gauge, day) is none and @contest.covers(day, today),
  )
}

fn Candidate.today(self) -> Day { @lineup.today.last }

// What was judged from the lineup is true of the readings themselves.
proof fn judgment_follows_readings(candidate: Candidate) {
  spec town = candidate.town.value
  spec contest = candidate.contest
  spec today = candidate.lineup.today
  spec standing = candidate.standing
  claim every day in candidate.first_day..today.last {
    if contest.is_reached(town, day, today) {
      standing.rival() is some(rival) and not contest.is_more_recent(day, rival)
    }
  }

  claim every day in candidate.first_day..today.last {
    if contest.is_exceeded(town, day, today) { standing is :since(_) }
  }

  claim if standing.rival() is some(rival) {
    contest.is_rival(town, rival, today) and contest.is_reached(town, rival.last, today)
  }
}

// Whether `filled` differs from the finding's town only on missing days that it doesn't list.
spec fn Finding.is_filled_in(self, filled: Town) -> Bool {
  filled.units == @town.units and every day: Int {
    filled.reading(@contest.gauge(), day) == @reading(day)
      or (@reading(day) is none and @first_day() <= day < @today.last and not @missing.has(day))
  }
}

// No reading that turns up later can make a finding false, unless it owned up to that day.
pub proof fn only_listed_gaps_can_refute(finding: Finding, filled: Town) {
  require finding.contest.stays_in_scope()
  require finding.is_filled_in(filled)

  claim finding.stands_in(filled)
  claim finding.is_placed_in(filled)

  prove every day in finding.first_day()..finding.today.last {
    not finding.is_refuted(filled, day)
  } by {
    filling_in_leaves_the_day(finding, filled, day)
  }

  if finding.placing is not none {
    (town, contest, today) = (finding.town.value, finding.contest, finding.today)
    prove every day in finding.first_day()..today.last {
      contest.is_reached(filled, day, today) == contest.is_reached(town, day, today)
        and contest.is_exceeded(filled, day, today) == contest.is_exceeded(town, day, today)
    } by {
      filling_in_leaves_the_day(finding, filled, day)
    }
  }
}

proof fn filling_in_leaves_the_day(finding: Finding, filled: Town, day: Day) {
  require finding.contest.stays_in_scope()
  require finding.is_filled_in(filled), finding.first_day() <= day < finding.today.last

  claim not finding.is_refuted(filled, day)
  claim if finding.placing is not none {
    (contest, own) = (finding.contest, finding.today)
    contest.is_reached(filled, day, own) == contest.is_reached(finding.town.value, day, own)
      and contest.is_exceeded(filled, day, own) == contest.is_exceeded(finding.town.value, day, own)
  }

  (town, today) = (finding.town.value, finding.today.last)
  gauge = finding.contest.gauge()
  prove not finding.is_refuted(town, day)
  prove every compared in finding.reach()..today {
    if finding.contest.covers(compared, today) {
      filled.reading(gauge, compared) == town.reading(gauge, compared)
    }
  }

  is_compared = if finding.standing is :since(rival) and finding.placing is none {
    finding.contest.is_more_recent(day, rival)
  } else {
    true
  }

  if is_compared {
    match finding.contest {
      :extreme(extreme, span, scope) => if scope.covers(day, today) {
        (series, other) = (town.series(extreme.measure), filled.series(extreme.measure))
        extremes.same_readings_score_alike(series, other, extreme, span, today)
        extremes.same_readings_score_alike(series, other, extreme, span, day)
      }
      :streak(condition) => {
        start = day - (today - finding.today.first) - 1
        prove every within in start..=day {
          condition.holds(filled, within) == condition.holds(town, within)
        }
      }
      :season(race) => {
        prove if race.covers(day, today) {
          race.condition.holds(filled, day) == race.condition.holds(town, day)
        }
      }
      :period(quality, period) => if calendar.is_end(day, today) {
        calendar.covers_its_days(period, day, today)
        if finding.standing is :since(rival) and finding.placing is none {
          calendar.starts_after_earlier_ends(period, rival.last, day, today)
        }

        calendar.starts_after_earlier_ends(period, day, today, today)
        prove every own in period.start(today)..today + 1 { town.reading(gauge, own) is not none }
        periods.same_readings_tally_alike(town, filled, gauge, period, today)
        periods.same_readings_tally_alike(town, filled, gauge, period, day)
        prove periods.lead(filled, quality, period, day, today)
          == periods.lead(town, quality, period, day, today)
      }
    }
  }
}
