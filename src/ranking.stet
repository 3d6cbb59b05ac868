// Drops the findings that stronger ones imply, and puts the rest in order of rarity.
import parallel
import ./calendar { Period }
import ./contests { Contest }
import ./extremes
import ./findings { Finding, find_all }
import ./history { Day, Town }
import ./periods { Quality }
import ./streaks

// Which kinds of claim are ranked.
pub type Kinds = all | months_and_years

pub fn Kinds.include(self, contest: Contest) -> Bool { self is :all or contest is :period(..) }

// Returns what's worth saying about the day. Findings that are equally rare keep the towns' order.
pub fn rank(towns: [Frozen<Town>], today: Day, kinds: Kinds = :all) -> List<Finding> {
  claim every at in 1..result.size { result[at - 1].rarity >= result[at].rarity }

  // It has each town's strongest findings, once each, and nothing else.
  claim is_permutation(result, towns.flat_map(town => strongest_in(town, today, kinds)))
  claim every listed in result { towns.has(listed.town) and listed.today.last == today }
  claim every listed in result { kinds.include(listed.contest) }

  // No finding of those kinds is lost, unless one that's listed for the same town implies it.
  claim every town in towns {
    every found in find_all(town, today) {
      not kinds.include(found.contest) or any listed in result {
        listed.town == town and (listed == found or implies(listed, found))
      }
    }
  }

  claim every a in result {
    every b in result { not identical(a.town, b.town) or a == b or not implies(a, b) }
  }

  by_town = parallel.map(towns, town => strongest_in(town, today, kinds))
  var ranked = by_town.flat_map(findings => findings)
  prove identical(ranked, towns.flat_map(town => strongest_in(town, today, kinds))) by {
    flat_map_same(by_town, findings => findings, towns, town => strongest_in(town, today, kinds))
  }

  ranked.sort_by(finding => -finding.rarity)
  prove every town in towns {
    every kept in strongest_in(town, today, kinds) {
      any listed in ranked { identical(listed, kept) }
    }
  }

  prove every listed in ranked {
    any town in towns {
      identical(listed.town, town) and strongest_in(town, today, kinds).has(listed)
    }
  }

  ranked
}

fn strongest_in(town: Frozen<Town>, today: Day, kinds: Kinds) -> List<Finding> {
  claim every kept in result { identical(kept.town, town) and kept.today.last == today }
  claim every kept in result { kinds.include(kept.contest) }
  claim every found in find_all(town, today) {
    if kinds.include(found.contest) { is_accounted_for(found, result) }
  }

  claim none_implies_another(result)

  // The others go first, so that nothing is dropped for a claim that's hidden.
  strongest(find_all(town, today).filter(found => kinds.include(found.contest)))
}

// Takes one town's findings for one day. Of two that imply each other, it keeps the first.
pub fn strongest(findings: [Finding]) -> List<Finding> {
  claim every kept in result {
    any finding in findings { identical(finding, kept) }
  }

  claim none_implies_another(result)
  claim every finding in findings { is_accounted_for(finding, result) }

  var kept = List<Finding>()
  for at, finding in findings {
    invariant every other in kept {
      any given in findings { identical(given, other) }
    }

    invariant none_implies_another(kept)
    invariant every done in findings[..at] { is_accounted_for(done, kept) }

    if kept.any(other => implies(other, finding)) { continue }
    prove every other in kept {
      every done in findings[..at] {
        if implies(finding, other) and (other == done or implies(other, done)) {
          implies(finding, done)
        }
      }
    } by {
      implying_carries_over(finding, other, done)
    }

    spec before = kept
    kept.retain(other => not implies(finding, other))
    kept.push(finding)
    prove kept.has(finding)
    prove every other in before {
      implies(finding, other) or any still in kept { identical(still, other) }
    }
  }

  kept
}

spec fn none_implies_another(findings: [Finding]) -> Bool {
  every a in findings {
    every b in findings { a == b or not implies(a, b) }
  }
}

spec fn is_accounted_for(finding: Finding, kept: [Finding]) -> Bool {
  any other in kept { other == finding or implies(other, finding) }
}

// Whether a viewer who has heard `strong` already knows that the day beat all that `weak` says it
// did. The warmest day in nine years implies the warmest January day in nine, but not in twenty.
pub fn implies(strong: Finding, weak: Finding) -> Bool {
  // A month or a year drops nothing, so every other claim is listed as if they weren't there.
  claim if strong.contest is :period(..) { not result }

  says_as_much = match weak.standing {
    :record => strong.standing is :record
    :tied(_) =>
      strong.standing is :tied(_) and strong.contest is not :season(_) and covers_all(strong, weak)
    :since(_) => true
  }

  speaks_for(strong, weak) and says_as_much and beats_all(strong, weak)
}

// Whether beating a day in one contest means beating it in the other.
fn speaks_for(strong: Finding, weak: Finding) -> Bool {
  if weak.contest is :period(quality, period) {
    return speaks_for_period(strong, weak, quality, period)
  }

  :extreme(extreme, span, _) = weak.contest else return false
  match strong.contest {
    :extreme(own_extreme, own_span, _) => own_extreme == extreme and own_span == span
    :streak(_) | :period(..) => false
    // If tonight had a frost, it was colder than any night that didn't.
    :season(race) =>
      span == 1 and (race.condition, extreme) is (:frost, :cold_night) | (:hot, :warm_day)
  }
}

// A month or a year is spoken for only by a run over the same dates. The leap day can make an
// earlier one longer or shorter than that run.
fn speaks_for_period(strong: Finding, weak: Finding, quality: Quality, period: Period) -> Bool {
  length = period.length(weak.today.last)
  ends = calendar.earlier_ends(weak.first_day(), weak.today.last)
  match (strong.contest, quality) {
    (:extreme(:wet, span, _), :wettest) =>
      span == length and ends.all(last => period.length(last) == length)
    // If today's period had no rain, only one that was dry throughout could be as dry.
    (:streak(:dry), :driest) => strong.today.last - strong.today.first + 1 == length
      and ends.all(last => period.length(last) >= length)
    else => false
  }
}

fn covers_all(strong: Finding, weak: Finding) -> Bool {
  every day in weak.first_day()..weak.today.last { not covers(weak, day) or covers(strong, day) }
}

fn beats_all(strong: Finding, weak: Finding) -> Bool {
  every day in weak.first_day()..weak.today.last { not beats(weak, day) or beats(strong, day) }
}

// Whether the finding compares today with an occasion that ended on `day`.
fn covers(finding: Finding, day: Day) -> Bool {
  today = finding.today.last
  finding.first_day() <= day < today
    and if finding.contest is :period(..) {
      calendar.is_end(day, today)
    } else {
      finding.contest.covers(day, today)
    }
}

// Whether the finding says that `day` fell short of today.
fn beats(finding: Finding, day: Day) -> Bool {
  if not covers(finding, day) { return false }
  rival = finding.standing.rival() else return true

  // More frosts may have followed a season's first, so nothing is said of the rest of that season.
  if finding.contest is :season(race) and race.edge is :earliest {
    return race.season.year_of(day) > race.season.year_of(rival.last)
  }

  day > rival.last
}

proof fn implying_carries_over(a: Finding, b: Finding, c: Finding) {
  claim if implies(a, b) and implies(b, c) { implies(a, c) }
  claim if implies(a, b) and b == c { implies(a, c) }

  if implies(a, b) and implies(b, c) {
    prove speaks_for(a, c)
    prove beats_all(a, c)
    if c.standing is :tied(_) { prove covers_all(a, c) }
  }
}

// Whether `other` has the frost, the hot day or the dry spell that the finding says today had. A
// dry spell is the driest that there can be only because no rainfall is below zero.
spec fn has_the_same_today(finding: Finding, other: Town) -> Bool {
  match finding.contest {
    :season(race) => race.condition.holds(other, finding.today.last)
    :streak(:dry) => streaks.holds_throughout(other, :dry, finding.today.first, finding.today.last)
      and every day: Int { (other.rain.at(day) else 0) >= 0 }
    else => true
  }
}

// In any history at all in which the strong claim is true, so is the weak one.
pub proof fn what_is_implied_follows(strong: Finding, weak: Finding, other: Town) {
  require strong.town == weak.town and strong.today.last == weak.today.last
  require implies(strong, weak)
  require has_the_same_today(strong, other)

  claim if strong.stands_in(other) { weak.stands_in(other) }

  prove every day in weak.first_day()..weak.today.last {
    if weak.is_refuted(other, day) { strong.first_day() <= day and strong.is_refuted(other, day) }
  } by {
    refuting_one_refutes_the_other(strong, weak, other, day)
  }
}

proof fn refuting_one_refutes_the_other(strong: Finding, weak: Finding, other: Town, day: Day) {
  require strong.town == weak.town and strong.today.last == weak.today.last
  require implies(strong, weak)
  require has_the_same_today(strong, other)
  require weak.first_day() <= day < weak.today.last, weak.is_refuted(other, day)

  claim strong.first_day() <= day and strong.is_refuted(other, day)

  prove if beats(weak, day) { beats(strong, day) }
  prove covers(strong, day)

  if strong.contest is :season(race) and weak.contest is :extreme(extreme, _, _) {
    prove race.condition.holds(other, weak.today.last)
    extremes.one_day_scores_its_reading(other.series(extreme.measure), extreme, day)
    extremes.one_day_scores_its_reading(other.series(extreme.measure), extreme, weak.today.last)
    prove weak.contest.is_reached(other, day, weak.today)
    prove race.condition.holds(other, day)
  }

  if weak.contest is :period(quality, period) {
    a_run_does_as_well(strong, weak, quality, period, other, day)
  }

  prove strong.contest.is_reached(other, day, strong.today)
}

// If an earlier month or year did as well as today's, so did the run of days that ended with it.
proof fn a_run_does_as_well(
  strong: Finding,
  weak: Finding,
  quality: Quality,
  period: Period,
  other: Town,
  day: Day,
) {
  require weak.contest == :period(quality, period) and strong.today.last == weak.today.last
  require speaks_for_period(strong, weak, quality, period), has_the_same_today(strong, other)
  require weak.first_day() <= day < weak.today.last
  require weak.contest.is_reached(other, day, weak.today), covers(strong, day)

  claim strong.contest.is_reached(other, day, strong.today)
  claim if weak.contest.is_exceeded(other, day, weak.today) {
    strong.contest.is_exceeded(other, day, strong.today)
  }

  today = weak.today.last
  prove calendar.earlier_ends(weak.first_day(), today).has(day)
  if strong.contest is :extreme(_, span, _) {
    periods.rain_is_a_windows(other, period, span, today)
    periods.rain_is_a_windows(other, period, span, day)
  } else {
    periods.no_rain_is_dry(other, period, today)
    periods.no_rain_is_dry(other, period, day)
    prove periods.total_of(other, :only(:rain), period, today) == 0
    prove streaks.holds_throughout(other, :dry, period.start(day), day)
  }
}
