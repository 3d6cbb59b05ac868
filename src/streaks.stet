// Contests for the longest run of hot, frosty, dry or wet days.
import ./conditions { Condition }
import ./history { Day, Town }
import ./standing { Lineup, Occasion }

const min_length = 3

pub spec fn holds_throughout(town: Town, condition: Condition, first: Int, last: Int) -> Bool {
  every day in first..=last { condition.holds(town, day) }
}

// Whether every one of its days was observed to meet the condition, and the day before wasn't.
pub spec fn is_run(town: Town, condition: Condition, run: Occasion) -> Bool {
  run.first <= run.last
    and run.score == run.last - run.first + 1
    and not condition.holds(town, run.first - 1)
    and holds_throughout(town, condition, run.first, run.last)
}

spec fn is_entry_for(town: Town, condition: Condition, day: Int, entry: Occasion) -> Bool {
  entry.last == day
    and not entry.is_partial
    and if condition.holds(town, day) {
      is_run(town, condition, entry)
    } else {
      entry.score is none
    }
}

// Returns an occasion for each day up to today, which is scored by the run that had built up by
// then.
fn runs(town: Town, condition: Condition, today: Day) -> List<Occasion> {
  spec first_day = town.series(condition.measure).first
  claim result.size == max(today + 1 - first_day, 0)
  claim every at, entry in result { is_entry_for(town, condition, first_day + at, entry) }

  series = town.series(condition.measure)
  var entries = List<Occasion>(), length = 0
  for day in series.first..today + 1 {
    invariant entries.size == day - first_day and 0 <= length <= entries.size
    invariant not condition.holds(town, day - length - 1)
    invariant every earlier in day - length..day { condition.holds(town, earlier) }

    weight: u16 = if series.at(day) is none { 0 } else { 1 }
    if condition.holds(town, day) {
      entries.push(Occasion { first: day - length, last: day, score: length + 1, weight })
      length += 1
    } else {
      entries.push(Occasion { first: day, last: day, score: none, weight })
      length = 0
    }
  }

  entries
}

// Returns none unless a streak is under way today.
pub fn lineup(town: Town, condition: Condition, today: Day) -> Lineup? {
  spec first_day = town.series(condition.measure).first
  claim if result is some(found) {
    is_run(town, condition, found.today)
      and not found.today.is_partial
      and found.today.last == today
      and found.today.score == found.score
  }

  claim if result is some(found) {
    found.earlier.size == today - first_day
      and every at, entry in found.earlier { is_entry_for(town, condition, first_day + at, entry) }
  }

  // Every earlier run that was as long is there to be found.
  claim if result is some(found) {
    every end in first_day..today {
      if holds_throughout(town, condition, end - (today - found.today.first), end) {
        found.earlier[end - first_day].last == end
          and found.earlier[end - first_day].reaches(found.score)
      }
    }
  }

  if not condition.holds(town, today) { return none }
  var earlier = runs(town, condition, today)
  current = earlier.pop() else panic("today has a reading, so it has an entry")
  length = current.score else panic("today meets the condition, so it ends a run")
  if length < min_length { return none }

  Lineup { today: current, score: length, earlier }
}
