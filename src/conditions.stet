// The kinds of day that make up a streak, or mark the ends of a season.
import ./history { Measure, Reading, Town, Units }

pub table Condition | measure: Measure {
  hot               | :high
  frost             | :low
  dry               | :rain
  wet               | :rain
}

pub fn hot_threshold(units: Units) -> Reading {
  match units {
    :metric => 30_000
    :us => 90_000
  }
}

fn freezing_point(units: Units) -> Reading {
  match units {
    :metric => 0
    :us => 32_000
  }
}

// Whether the town is known to have had this kind of day.
pub fn Condition.holds(self, town: Town, day: Int) -> Bool {
  // A missing day is no kind of day, and not even a dry one.
  claim if result { town.series(@measure).at(day) is not none }

  reading = town.series(@measure).at(day) else return false
  match self {
    :hot => reading >= hot_threshold(town.units)
    :frost => reading <= freezing_point(town.units)
    :dry => reading == 0
    :wet => reading > 0
  }
}

test "each condition begins at its threshold, in either units" {
  for (condition, units, inside, outside) in [
    (Condition.hot, Units.metric, 30_000, 29_999),
    (Condition.hot, Units.us, 90_000, 89_999),
    (Condition.frost, Units.metric, 0, 1),
    (Condition.frost, Units.us, 32_000, 32_001),
    (Condition.dry, Units.metric, 0, 1),
    (Condition.wet, Units.us, 1, 0),
  ] {
    var town = Town("Ashby", units)
    town.series(condition.measure).put(0, inside)
    town.series(condition.measure).put(1, outside)
    expect [0, 1, 2].map(day => condition.holds(town, day)) == [true, false, false]
  }
}
