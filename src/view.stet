// The main screen, and what each key does.
import unicode
import extra/term_ui as ui
import extra/tui { Run, Style }
import ./app { App, TownPicker, Unloaded }
import ./contests { Topic }
import ./findings { Finding }
import ./history { Day }
import ./on_air { OnAir }
import ./styles
import ./support_view
import ./wording

const claim_columns = [
  ui.TableColumn { title: "Rarity", width: :fit, align: :right },
  ui.TableColumn { title: "Town", width: :at_most(18) },
  ui.TableColumn { title: "Claim" },
  ui.TableColumn { title: "Gaps", width: :fit, align: :right },
]

const topic_keys: [(Char, Topic); 3] = [('h', :heat), ('c', :cold), ('r', :rain)]

const title_rows = 1

// The town dialog has a border, a query and its choices.
const choice_rows = 8
const dialog_rows = 2 + 1 + choice_rows

// This runs again after every key, so it changes the state only inside a handler. `today` is the
// computer's date.
pub fn show(edit app: App, today: Day) {
  ui.with_size((columns, rows) => show_in_window(edit app, today, columns, rows))
}

fn show_in_window(edit app: App, today: Day, columns: Size, rows: Size) {
  // The title and the sentence get their rows first, and the rest share what's spare. The body
  // can't fill less than a row, so the key help leaves it one, unless there's only one.
  sentence = lay_out_sentence(app, columns, rows)
  spare_rows = max(rows - title_rows - sentence.height(), 0)
  has_body = spare_rows >= 2
  body_height: ui.Length = if has_body { :fill } else { :fixed(0) }
  help_rows = if has_body and app.picker is none { spare_rows - 1 } else { min(spare_rows, 1) }

  title_bar(app, today)
  if app.opened is some(support) {
    sentence.show()

    // Unlike a column, this doesn't insist on room for the panels' borders.
    ui.with_size(height: body_height, (_, _) => {
      app.selected_rival = support_view.show(support.value, app.selected_rival)
    })

    if ui.is_pressed(:escape, help: "back") or ui.is_pressed(:left) { app.close() }
    print_key(edit app)
  } else {
    claim_list(edit app, body_height)
    sentence.show()
    if app.selection() is not none {
      if ui.is_pressed(:enter, help: "open") or ui.is_pressed(:right) { app.open() }
      print_key(edit app)
    }

    narrowing_keys(edit app)
  }

  if ui.is_pressed(:char('q'), help: "quit") { ui.quit() }
  ui.column(height: :at_most(help_rows), () => ui.key_help())
  if app.picker is not none { town_dialog(edit app) }
}

fn lay_out_sentence(app: App, columns: Size, rows: Size) -> OnAir {
  finding = app.selection() else return OnAir.blank()
  sentence = OnAir(wording.sentence(finding.value), columns, rows - title_rows)

  // The dialog is centered, and the sentence has to fit below it, along with a row of key help.
  is_covered = app.picker is not none and sentence.height() + 1 > (rows - dialog_rows) / 2
  if is_covered { OnAir.blank() } else { sentence }
}

fn print_key(edit app: App) {
  if ui.is_pressed(:char('p'), help: "print") {
    app.choose()
    ui.quit()
  }
}

fn title_bar(app: App, today: Day) {
  var runs: List<Run> = [
    Run { text: " Warmest Since When  ", style: styles.strong },
    Run { text: wording.long_date(app.day) },
  ]
  if app.day != today {
    runs.push(Run { text: " (not today)", style: styles.warning })
  }

  hint = if app.opened is none { "[ and ] change the day" } else { "Tab changes the panel" }
  runs.push(Run { text: "   {hint}", style: styles.muted })
  ui.styled_text(runs, wraps: false)
}

// Shows what the list is narrowed to.
fn narrowing_bar(app: App) {
  var runs: List<Run> = [tab("all", app.topic is none, styles.plain)]
  for topic in Topic.all {
    runs.push(tab(topic.name, app.topic == topic, styles.of_topic(topic)))
  }

  if app.kinds is :months_and_years {
    runs.extend([Run { text: " " }, tab("months and years only", true, styles.plain)])
  }

  runs.push(Run { text: " in {app.town else "all towns"}" })
  ui.styled_text(runs, wraps: false)
}

fn tab(title: Str, is_chosen: Bool, style: Style) -> Run {
  Run { text: " {title} ", style: Style { ..style, reverse: is_chosen } }
}

fn narrowing_keys(edit app: App) {
  if ui.is_pressed(:char('t'), help: "town") { app.picker = TownPicker {} }
  for (key, topic) in topic_keys {
    if ui.is_pressed(:char(key), help: topic.name) { app.narrow_to_topic(topic) }
  }

  if ui.is_pressed(:char('a'), help: "all") { app.narrow_to_topic(none) }
  if ui.is_pressed(:char('m'), help: "month/year") { app.toggle_months_and_years() }
  if ui.is_pressed(:char('[')) { app.step_day(-1) }
  if ui.is_pressed(:char(']')) { app.step_day(1) }
}

fn town_dialog(edit app: App) {
  ui.dialog("towns", "Town", () => {
    var picker = app.picker else TownPicker {}
    is_submitted = ui.text_input("query", edit picker.query, placeholder: "Type part of a name")
    if ui.has_changed("query", picker.query) { picker.selected = 0 }
    choices = app.town_choices(picker.query)
    picker.selected = ui.list(
      "choices",
      choices.size,
      picker.selected,
      takes_focus: false,
      height: :fixed(choice_rows),
      row => { ui.label(choices[row] else "All towns") },
    )

    if is_submitted and choices.get(picker.selected) is some(town) {
      app.narrow_to_town(town)
    } else {
      app.picker = if ui.is_pressed(:escape, help: "cancel") { none } else { picker }
    }
  })
}

fn claim_list(edit app: App, height: ui.Length) {
  listed = app.listed()
  ui.column(height: height, padding: (1, 0), () => {
    narrowing_bar(app)
    ui.separator()
    if listed.is_empty() {
      ui.text("\nNothing stands out on this day.", align: :center)
      ui.spacer()
    } else {
      selected = ui.table_list(
        "claims",
        claim_columns,
        listed.size,
        app.selected,
        (row, column) => { claim_cell(listed[row].value, column) },
      )
      app.select(selected)
    }

    unloaded_warning(app.unloaded())
    unreported_warning(app.unreported_towns())
  })
}

fn unloaded_warning(towns: [Unloaded]) {
  if towns.is_empty() { return }
  entries = towns.map(unloaded => {
    labels = unloaded.measures.map(measure => measure.label)
    "{unloaded.town} ({labels.join(", ")})"
  })

  ui.label(warning("Not in the files", entries), style: styles.warning)
}

fn unreported_warning(names: [Text]) {
  if names.is_empty() { return }
  ui.column(height: :at_most(3), () => {
    ui.text(warning("Readings missing on this day", names), style: styles.warning)
  })
}

// The count comes first, since there may be no room for all the towns.
fn warning(problem: Str, towns: [Text]) -> Text {
  count = if towns.size > 1 { " for {towns.size.with_commas()} towns" } else { "" }
  "{problem}{count}: {towns.join(", ")}"
}

fn claim_cell(finding: Finding, column: Size) {
  match column {
    0 => ui.label("1 in {finding.rarity.with_commas()}", align: :right)
    1 => ui.label(finding.town.name)
    2 => headline_cell(finding)
    _ if finding.missing.is_empty() => ui.label("")
    else =>
      ui.label(finding.missing.size.with_noun("day", "days"), style: styles.warning, align: :right)
  }
}

fn headline_cell(finding: Finding) {
  ui.with_size(height: :fixed(1), (columns, _) => {
    is_brief = unicode.display_width(wording.headline(finding)) > columns
    ui.label(wording.headline(finding, is_brief), style: styles.of_topic(finding.contest.topic()))
  })
}
