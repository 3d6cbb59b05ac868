// The superlatives that the program looks for.
import ./conditions { Condition }
import ./extremes { Extreme, Scope, Span }
import ./history { Day, Measure, Series, Town }
import ./seasons { Race }
import ./standing { Lineup }
import ./streaks

pub type Contest = extreme(Extreme, Span, Scope) | streak(Condition) | season(Race)

pub type Topic = heat | cold | rain

pub fn all(town: Town, today: Day) -> List<Contest> {
  var contests = List<Contest>()
  for extreme in Extreme.all {
    for scope in Scope.all { contests.push(:extreme(extreme, 1, scope)) }
  }

  for extreme in [Extreme.warm_day, Extreme.cold_day, Extreme.wet] {
    contests.extend([:extreme(extreme, 3, :all_year), :extreme(extreme, 7, :all_year)])
  }

  contests.push(:extreme(:wet, 30, :all_year))
  for condition in Condition.all { contests.push(:streak(condition)) }
  for race in seasons.races(town, today) { contests.push(:season(race)) }
  contests
}

pub fn Contest.measure(self) -> Measure {
  match self {
    :extreme(extreme, _, _) => extreme.measure
    :streak(condition) => condition.measure
    :season(race) => race.condition.measure
  }
}

pub fn Contest.topic(self) -> Topic {
  match self {
    :extreme(:warm_day | :warm_night, _, _) => :heat
    :extreme(:cold_day | :cold_night, _, _) => :cold
    :extreme(:wet, _, _) => :rain
    :streak(condition) => topic_of(condition)
    :season(race) => topic_of(race.condition)
  }
}

table topic_of(condition: Condition) -> Topic {
  :hot         => :heat
  :frost       => :cold
  :dry or :wet => :rain
}

// Whether the reading on `day` has any bearing on how today does in this contest.
pub fn Contest.covers(self, day: Day, today: Day) -> Bool {
  match self {
    :extreme(_, _, scope) => scope.covers(day, today)
    :streak(_) => true
    :season(race) => race.covers(day, today)
  }
}

// Returns none if today doesn't take part.
pub fn Contest.lineup(self, town: Town, today: Day) -> Lineup? {
  series = town.series(@measure())
  match self {
    :extreme(extreme, span, scope) => extremes.lineup(series, extreme, span, scope, today)
    :streak(condition) => streaks.lineup(town, condition, today)
    :season(race) => race.lineup(town, today)
  }
}
