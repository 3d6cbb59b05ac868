// Gathers the past days that support a finding: its rivals and its gaps.
import ./findings { Finding }
import ./history { Day }
import ./standing { Occasion }

// How many rivals to show on each side of the one that the finding names.
const rivals_per_side = 5

pub table Outcome | label: Str {
  claimed         | "this claim"
  exceeded        | "exceeded it"
  equaled         | "equaled it"
  fell_short      | "fell short"
  incomplete      | "has a gap"
}

pub data Rival { occasion: Occasion, outcome: Outcome, is_named: Bool }

// Missing days in a row.
pub data Gap { first: Day, last: Day }

// Both lists are newest first.
pub data Support { finding: Finding, rivals: List<Rival>, gaps: List<Gap> }

// The rivals are today, its closest challengers, the occasion that it names, and the strongest
// before that.
pub fn gather(finding: Finding) -> Support {
  claim result.finding == finding

  lineup = finding.contest.lineup(finding.town.value, finding.today.last)
    else panic("a finding comes from a lineup")
  named = finding.standing.rival()
  var shown: List<Occasion> = [finding.today]
  if named is some(rival) {
    shown.push(rival)
    add_strongest(edit shown, lineup.earlier.filter(past => past.last > rival.last))
    add_strongest(edit shown, lineup.earlier.filter(past => past.last < rival.last))
  } else {
    add_strongest(edit shown, lineup.earlier)
  }

  shown.sort_by(occasion => -occasion.last)
  rivals = shown.map(occasion => Rival {
    occasion,
    outcome: if occasion == finding.today { :claimed } else { outcome(occasion, lineup.score) },
    is_named: named == occasion,
  })

  Support { finding, rivals, gaps: gaps(finding.missing) }
}

// Occasions that overlap are skipped, or one storm would fill the list.
fn add_strongest(edit shown: List<Occasion>, candidates: [Occasion]) {
  for _ in 0..rivals_per_side {
    best = candidates
        .filter(past => past.score is not none and not shown.any(other => other.overlaps(past)))
        .max_by(past => (past.score else panic("it has a score"), past.last))
      else return
    shown.push(best)
  }
}

fn outcome(past: Occasion, score: Int) -> Outcome {
  if past.exceeds(score) { return :exceeded }
  if past.reaches(score) { return :equaled }
  if past.is_partial { :incomplete } else { :fell_short }
}

fn gaps(missing: [Day]) -> List<Gap> {
  var found = List<Gap>()
  for day in reverse missing {
    if edit found.last() is some(gap) and gap.first == day + 1 {
      gap.first = day
    } else {
      found.push(Gap { first: day, last: day })
    }
  }

  found
}
