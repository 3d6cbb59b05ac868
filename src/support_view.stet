// The screen that a claim opens into: its rivals, each rival's days, and its gaps.
import extra/term_ui as ui
import ./findings { Finding }
import ./history { Day }
import ./standing { Occasion }
import ./styles
import ./support { Gap, Rival, Support }
import ./wording

// The days just outside an occasion show what began and ended it.
const context_days = 3

const rival_columns = [
  ui.TableColumn { title: "When" },
  ui.TableColumn { title: "Figure", width: :fit, align: :right },
  ui.TableColumn { title: "Result", width: :fixed(11) },
]

// Returns the position of the rival that's now selected.
pub fn show(support: Support, selected: Size) -> Size {
  var now_selected = selected
  ui.row(height: :fill, () => {
    ui.column(width: :weighted(2), () => {
      now_selected = rivals_panel(support, selected)
      gaps_panel(support.gaps)
    })

    days_panel(support.finding, support.rivals[now_selected].occasion)
  })

  now_selected
}

fn rivals_panel(support: Support, selected: Size) -> Size {
  var now_selected = selected
  ui.panel("Rivals", height: :fill, () => {
    now_selected = ui.table_list(
      "rivals",
      rival_columns,
      support.rivals.size,
      selected,
      (row, column) => { rival_cell(support.finding, support.rivals[row], column) },
    )
  })

  now_selected
}

fn rival_cell(finding: Finding, rival: Rival, column: Size) {
  style = match rival.outcome {
    :claimed => styles.of_topic(finding.contest.topic())
    :incomplete => styles.warning
    :exceeded | :equaled | :fell_short => if rival.is_named { styles.strong } else { styles.plain }
  }

  mark = if rival.is_named { "»" } else { " " }
  match column {
    0 => ui.label(
      "{mark}{wording.short_range(rival.occasion.first, rival.occasion.last)}",
      style: style,
    )
    1 => ui.label(wording.amount(finding, rival.occasion), style: style, align: :right)
    else => ui.label(rival.outcome.label, style: style)
  }
}

fn gaps_panel(gaps: [Gap]) {
  if gaps.is_empty() {
    return ui.panel("Gaps", () => ui.label(" No reading is missing."))
  }

  ui.panel("Gaps ({gaps.size.with_commas()})", () => {
    ui.scroll_list("gaps", gaps.size, height: :fixed(min(gaps.size, 3)), row => {
      gap = gaps[row]
      length = (gap.last - gap.first + 1).with_noun("day", "days")
      ui.label(" {wording.short_range(gap.first, gap.last)}, {length}", style: styles.warning)
    })
  })
}

fn days_panel(finding: Finding, occasion: Occasion) {
  first = max(occasion.first - context_days, finding.first_day())
  last = min(occasion.last + context_days, finding.today.last)
  label = if finding.contest.gauge() is :only(measure) { measure.label } else { "mean" }

  // Each rival has a component of its own, so that its days start at the top.
  ui.panel("Daily {label}", width: :fill, height: :fill, () => {
    ui.component("{occasion.last}", () => {
      ui.scroll_list("days", last - first + 1, row => {
        day_row(finding, first + row, is_inside: occasion.first <= first + row <= occasion.last)
      })
    })
  })
}

fn day_row(finding: Finding, day: Day, is_inside: Bool) {
  ui.row(gap: 1, padding: (1, 0), () => {
    style = if is_inside { styles.of_topic(finding.contest.topic()) } else { styles.muted }
    ui.label(wording.short_date(day).pad_start(11), style: style, width: :fill)
    if finding.reading(day) is some(reading) {
      ui.label(
        wording.daily_figure(reading, finding.contest.gauge(), finding.town.units),
        style: style,
      )
    } else {
      ui.label("missing", style: styles.warning)
    }
  })
}
