// The superlatives that the program looks for.
import ./calendar { Period }
import ./conditions { Condition }
import ./extremes { Extreme, Scope, Span }
import ./history { Day, Gauge, Town }
import ./periods { Quality }
import ./seasons { Race }
import ./standing { Lineup, Occasion, counts_by_day, is_in_order }
import ./streaks

pub type Contest =
  | extreme(Extreme, Span, Scope)
  | streak(Condition)
  | season(Race)
  | period(Quality, Period)

pub type Topic = heat | cold | rain

pub fn all(town: Town, today: Day) -> List<Contest> {
  claim every contest in result { contest.stays_in_scope() }

  var contests = List<Contest>()
  for extreme in Extreme.all {
    for scope in Scope.all { contests.push(:extreme(extreme, 1, scope)) }
  }

  for extreme in [Extreme.warm_day, Extreme.cold_day, Extreme.wet] {
    contests.extend([:extreme(extreme, 3, :all_year), :extreme(extreme, 7, :all_year)])
  }

  contests.push(:extreme(:wet, 30, :all_year))
  for condition in Condition.all { contests.push(:streak(condition)) }
  for race in seasons.races(town, today) { contests.push(:season(race)) }
  for period in Period.all {
    for quality in Quality.all { contests.push(:period(quality, period)) }
  }

  contests
}

// A run of days is compared with the whole year, or it could take in days that its scope leaves
// out.
pub spec fn Contest.stays_in_scope(self) -> Bool {
  if self is :extreme(_, span, scope) { span == 1 or scope is :all_year } else { true }
}

pub fn Contest.gauge(self) -> Gauge {
  match self {
    :extreme(extreme, _, _) => :only(extreme.measure)
    :streak(condition) => :only(condition.measure)
    :season(race) => :only(race.condition.measure)
    :period(quality, _) => quality.gauge
  }
}

pub fn Contest.topic(self) -> Topic {
  match self {
    :extreme(:warm_day | :warm_night, _, _) => :heat
    :extreme(:cold_day | :cold_night, _, _) => :cold
    :extreme(:wet, _, _) => :rain
    :streak(condition) => topic_of(condition)
    :season(race) => topic_of(race.condition)
    :period(:warmest, _) => :heat
    :period(:coldest, _) => :cold
    :period(:wettest | :driest, _) => :rain
  }
}

table topic_of(condition: Condition) -> Topic {
  :hot         => :heat
  :frost       => :cold
  :dry or :wet => :rain
}

// Whether its claims can give a placing.
pub fn Contest.has_places(self) -> Bool { self is :extreme(_, 1, _) | :period(..) }

// Whether the reading on `day` has any bearing on how today does in this contest.
pub fn Contest.covers(self, day: Day, today: Day) -> Bool {
  match self {
    :extreme(_, _, scope) => scope.covers(day, today)
    :streak(_) => true
    :season(race) => race.covers(day, today)
    :period(_, period) => period.covers(day, today)
  }
}

// Whether the town's readings bear out an occasion's days and its score.
pub spec fn Contest.is_real(self, town: Town, occasion: Occasion) -> Bool {
  opaque
  match self {
    :extreme(extreme, span, _) => occasion
        == extremes.window(town.series(extreme.measure), extreme, span, occasion.last)
      and occasion.score is not none
    :streak(condition) => streaks.is_run(town, condition, occasion)
    :season(race) => occasion.first == occasion.last
      and occasion.score == race.score(occasion.last)
      and race.condition.holds(town, occasion.last)
    :period(quality, period) => periods.is_real(town, quality, period, occasion)
  }
}

// Whether the readings up to `day` equaled or exceeded today's.
pub spec fn Contest.is_reached(self, town: Town, day: Day, today: Occasion) -> Bool {
  opaque
  match self {
    :extreme(extreme, span, scope) => scope.covers(day, today.last)
      and extremes.margin(town, extreme, span, day, today.last) is some(margin)
      and margin >= 0
    :streak(condition) =>
      streaks.holds_throughout(town, condition, day - (today.last - today.first), day)
    :season(race) => race.condition.holds(town, day) and not race.outdoes(today.last, day)
    :period(quality, period) => periods.can_rival(town, quality, period, day, today.last)
      and periods.lead(town, quality, period, day, today.last) >= 0
  }
}

// Whether the readings up to `day` exceeded today's.
pub spec fn Contest.is_exceeded(self, town: Town, day: Day, today: Occasion) -> Bool {
  opaque
  match self {
    :extreme(extreme, span, scope) => scope.covers(day, today.last)
      and extremes.margin(town, extreme, span, day, today.last) is some(margin)
      and margin > 0
    :streak(condition) =>
      streaks.holds_throughout(town, condition, day - (today.last - today.first) - 1, day)
    :season(race) => race.condition.holds(town, day) and race.outdoes(day, today.last)
    :period(quality, period) => periods.can_rival(town, quality, period, day, today.last)
      and periods.lead(town, quality, period, day, today.last) > 0
  }
}

// Counts the earlier occasions that exceeded today's, if the contest has places.
pub spec fn Contest.times_exceeded(self, town: Town, first: Day, today: Occasion) -> Int {
  range_list(first, today.last).count(day => @is_exceeded(town, day, today))
}

// Whether an earlier occasion equaled today's, if the contest has places.
pub spec fn Contest.was_equaled(self, town: Town, first: Day, today: Occasion) -> Bool {
  any day in first..today.last {
    @is_reached(town, day, today) and not @is_exceeded(town, day, today)
  }
}

// Whether `day` is more recent than an occasion. A season has only one earliest frost, and the
// frosts that follow it aren't occasions of their own.
pub spec fn Contest.is_more_recent(self, day: Day, occasion: Occasion) -> Bool {
  opaque
  if self is :season(race) and race.edge is :earliest {
    race.season.year_of(day) > race.season.year_of(occasion.last)
  } else {
    day > occasion.last
  }
}

// Whether `past` really happened before today, and its score says truly how the two compare.
pub spec fn Contest.is_rival(self, town: Town, past: Occasion, today: Occasion) -> Bool {
  @is_real(town, past)
    and town.first_day(@gauge()) <= past.last < today.last
    and today.score is some(score)
    and past.reaches(score) == @is_reached(town, past.last, today)
    and past.exceeds(score) == @is_exceeded(town, past.last, today)
    and if self is :season(race) {
      race.is_best_of_season(town, past.last)
        and race.season.year_of(past.last) < race.season.year_of(today.last)
    }
}

// Whether each occasion that did as well as today is in the lineup, and none is there twice.
pub spec fn Contest.lists_each_once(self, town: Town, found: Lineup) -> Bool {
  is_in_order(found.earlier) and every day in town.first_day(@gauge())..found.today.last {
    if @is_reached(town, day, found.today) {
      any past in found.earlier { past.last == day and past.score is not none }
    }
  }
}

// Returns none if today doesn't take part.
pub fn Contest.lineup(self, town: Town, today: Day) -> Lineup? {
  claim if result is some(found) {
    @is_real(town, found.today)
      and found.today.last == today
      and found.today.score == found.score
      and not found.today.is_partial
  }

  // No rival is made up.
  claim if result is some(found) {
    every past in found.earlier {
      if past.score is not none { @is_rival(town, past, found.today) }
    }
  }

  // None that did as well as today is left out.
  claim if result is some(found) {
    every day in town.first_day(@gauge())..today {
      if @is_reached(town, day, found.today) {
        any past in found.earlier { past.reaches(found.score) and not @is_more_recent(day, past) }
      }
    }
  }

  claim if result is some(found) {
    every day in town.first_day(@gauge())..today {
      if @is_exceeded(town, day, found.today) {
        any past in found.earlier { past.exceeds(found.score) }
      }
    }
  }

  claim if result is some(found) and @has_places() { @lists_each_once(town, found) }

  match self {
    :extreme(extreme, span, scope) =>
      extremes.lineup(town.series(extreme.measure), extreme, span, scope, today)
    :streak(condition) => streaks.lineup(town, condition, today)
    :season(race) => race.lineup(town, today)
    :period(quality, period) => periods.lineup(town, quality, period, today)
  }
}

// Counting in the lineup comes to the same as going through the readings a day at a time.
pub proof fn places_follow_readings(contest: Contest, town: Town, found: Lineup) {
  spec first = town.first_day(contest.gauge())

  require contest.has_places(), contest.lists_each_once(town, found)
  require found.today.score == found.score
  require every past in found.earlier {
    if past.score is not none { contest.is_rival(town, past, found.today) }
  }

  claim found.earlier.count(past => past.exceeds(found.score))
    == contest.times_exceeded(town, first, found.today)
  claim (any past in found.earlier { past.score == found.score })
    == contest.was_equaled(town, first, found.today)

  prove every day in first..found.today.last {
    if contest.is_exceeded(town, day, found.today) { contest.is_reached(town, day, found.today) }
  }

  counts_by_day(
    found.earlier,
    past => past.exceeds(found.score),
    first,
    found.today.last,
    day => contest.is_exceeded(town, day, found.today),
  )
}
