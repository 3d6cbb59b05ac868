// The superlatives that the program looks for.
import ./extremes { Extreme, Scope, Span }
import ./history { Day, Measure, Series, Town }
import ./standing { Lineup }

pub type Contest = extreme(Extreme, Span, Scope)

pub fn all() -> List<Contest> {
  var contests = List<Contest>()
  for extreme in Extreme.all {
    for scope in Scope.all { contests.push(:extreme(extreme, 1, scope)) }
  }

  for extreme in [Extreme.warm_day, Extreme.cold_day, Extreme.wet] {
    contests.extend([:extreme(extreme, 3, :all_year), :extreme(extreme, 7, :all_year)])
  }

  contests.push(:extreme(:wet, 30, :all_year))
  contests
}

pub fn Contest.measure(self) -> Measure {
  match self {
    :extreme(extreme, _, _) => extreme.measure
  }
}

// Whether the reading on `day` has any bearing on how today does in this contest.
pub fn Contest.covers(self, day: Day, today: Day) -> Bool {
  match self {
    :extreme(_, _, scope) => scope.covers(day, today)
  }
}

// Returns none if today doesn't take part.
pub fn Contest.lineup(self, town: Town, today: Day) -> Lineup? {
  series = town.series(@measure())
  match self {
    :extreme(extreme, span, scope) => extremes.lineup(series, extreme, span, scope, today)
  }
}
