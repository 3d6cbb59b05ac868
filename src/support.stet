// Gathers the past days that support a finding: its rivals and its gaps.
import ./findings { Finding }
import ./history { Day }
import ./standing { Occasion }

// How many rivals to show on each side of the one that the finding names.
const rivals_per_side = 5

pub table Outcome | label: Str {
  claimed         | "this claim"
  exceeded        | "exceeded it"
  equaled         | "equaled it"
  fell_short      | "fell short"
  incomplete      | "has a gap"
}

pub data Rival { occasion: Occasion, outcome: Outcome, is_named: Bool }

// Missing days in a row.
pub data Gap { first: Day, last: Day }

// Both lists are newest first.
pub data Support { finding: Finding, rivals: List<Rival>, gaps: List<Gap> }

// The rivals are today, its closest challengers, the occasion that it names, and the strongest
// before that.
pub fn gather(finding: Finding) -> Support {
  claim result.finding == finding
  claim every row in result.rivals { is_true(finding, row) }

  // Today is shown, and so is the rival that the sentence names, which alone is marked.
  claim any row in result.rivals { row.occasion == finding.today }
  claim if finding.standing.rival() is some(rival) {
    any row in result.rivals { row.occasion == rival }
  }

  claim every row in result.rivals { row.is_named == (finding.standing.rival() == row.occasion) }

  // The gaps are the finding's missing days, and add up to the count in its sentence.
  claim are_gaps_of(result.gaps, finding.missing)

  lineup = finding.contest.lineup(finding.town.value, finding.today.last)
    else panic("a finding comes from a lineup")
  prove lineup.today.first == finding.today.first and finding.today.score == lineup.score
  prove every past in lineup.earlier {
    if past.score is not none {
      finding.contest.is_rival(finding.town.value, past, finding.today)
    }
  }

  named = finding.standing.rival()
  var shown: List<Occasion> = [finding.today]
  if named is some(rival) {
    shown.push(rival)
    add_strongest(edit shown, lineup.earlier.filter(past => past.last > rival.last))
    add_strongest(edit shown, lineup.earlier.filter(past => past.last < rival.last))
  } else {
    add_strongest(edit shown, lineup.earlier)
  }

  prove every past in shown {
    past == finding.today or finding.contest.is_rival(finding.town.value, past, finding.today)
  }

  shown.sort_by(occasion => -occasion.last)
  rivals = shown.map(occasion => Rival {
    occasion,
    outcome: if occasion == finding.today { :claimed } else { outcome(occasion, lineup.score) },
    is_named: named == occasion,
  })

  Support { finding, rivals, gaps: gaps(finding.missing) }
}

// Whether a row is today's, or a real occasion whose result the readings bear out.
spec fn is_true(finding: Finding, row: Rival) -> Bool {
  (contest, town, past) = (finding.contest, finding.town.value, row.occasion)
  is_reached = contest.is_reached(town, past.last, finding.today)
  if row.outcome is :claimed { return past == finding.today }
  contest.is_rival(town, past, finding.today)
    and (row.outcome is :exceeded) == contest.is_exceeded(town, past.last, finding.today)
    and (row.outcome is :exceeded | :equaled) == is_reached
    and (row.outcome is :incomplete) == (past.is_partial and not is_reached)
}

spec fn are_gaps_of(gaps: [Gap], missing: [Day]) -> Bool {
  gaps.sum(gap => gap.last - gap.first + 1) == missing.size
    and (every day in missing {
      any gap in gaps { gap.first <= day <= gap.last }
    })
    and every gap in gaps {
      every day in gap.first..=gap.last { missing.has(day) }
    }
}

// Occasions that overlap are skipped, or one storm would fill the list.
fn add_strongest(edit shown: List<Occasion>, candidates: [Occasion]) {
  claim every past in old shown { shown.has(past) }
  claim every past in shown {
    (old shown).has(past) or (candidates.has(past) and past.score is not none)
  }

  for _ in 0..rivals_per_side {
    best = candidates
        .filter(past => past.score is not none and not shown.any(other => other.overlaps(past)))
        .max_by(past => (past.score else panic("it has a score"), past.last))
      else return
    shown.push(best)
  }
}

fn outcome(past: Occasion, score: Int) -> Outcome {
  if past.exceeds(score) { return :exceeded }
  if past.reaches(score) { return :equaled }
  if past.is_partial { :incomplete } else { :fell_short }
}

fn gaps(missing: [Day]) -> List<Gap> {
  claim are_gaps_of(result, missing)

  var found = List<Gap>()
  for day in reverse missing {
    invariant every gap in found {
      gap.first <= gap.last and every within in gap.first..=gap.last { missing.has(within) }
    }

    if edit found.last() is some(gap) and gap.first == day + 1 {
      gap.first = day
    } else {
      found.push(Gap { first: day, last: day })
    }
  }

  found
}
