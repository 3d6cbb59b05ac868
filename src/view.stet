// The main screen, and what each key does.
import extra/term_ui as ui
import extra/tui { Run }
import ./app { App }
import ./findings { Finding }
import ./styles
import ./wording

const claim_columns = [
  ui.TableColumn { title: "Rarity", width: :fit, align: :right },
  ui.TableColumn { title: "Town", width: :at_most(18) },
  ui.TableColumn { title: "Claim" },
  ui.TableColumn { title: "Gaps", width: :fit, align: :right },
]

// This runs again after every key, so it changes the state only inside a handler.
pub fn show(edit app: App) {
  title_bar(app)
  claim_list(edit app)
  if app.selection() is some(finding) {
    sentence_panel(finding.value)
    if ui.is_pressed(:char('p'), help: "print") {
      app.choose()
      ui.quit()
    }
  }

  if ui.is_pressed(:char('q'), help: "quit") { ui.quit() }
  ui.key_help()
}

fn title_bar(app: App) {
  var runs: List<Run> = [
    Run { text: " Warmest Since When  ", style: styles.strong },
    Run { text: wording.long_date(app.day) },
  ]
  if app.day != app.today {
    runs.push(Run { text: " (not today)", style: styles.warning })
  }

  ui.styled_text(runs, wraps: false)
}

fn claim_list(edit app: App) {
  ui.column(height: :fill, padding: (1, 0), () => {
    if app.listed.is_empty() {
      ui.text("\nNothing stands out on this day.", align: :center)
      ui.spacer()
    } else {
      app.selected = ui.table_list(
        "claims",
        claim_columns,
        app.listed.size,
        app.selected,
        (row, column) => { claim_cell(app.listed[row].value, column) },
      )
    }

    unreported = app.unreported_towns()
    if not unreported.is_empty() {
      ui.label("Readings missing on this day: {unreported.join(", ")}", style: styles.warning)
    }
  })
}

fn claim_cell(finding: Finding, column: Size) {
  match column {
    0 => ui.label("1 in {finding.rarity.with_commas()}", align: :right)
    1 => ui.label(finding.town.name)
    2 => ui.label(wording.headline(finding), style: styles.of_topic(finding.contest.topic()))
    _ if finding.missing.is_empty() => ui.label("")
    else =>
      ui.label(finding.missing.size.with_noun("day", "days"), style: styles.warning, align: :right)
  }
}

fn sentence_panel(finding: Finding) {
  ui.panel("On air", padding: (1, 0), () => ui.text(wording.sentence(finding)))
}
