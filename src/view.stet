// What the screen shows, and what each key does.
import extra/term_ui as ui
import ./app { App }
import ./history { date_of }

// This runs again after every key, so it changes the state only inside a handler.
pub fn show(edit app: App) {
  ui.panel("{date_of(app.day)}", height: :fill, () => {
    for town in app.towns.value { ui.label(town.name) }
  })

  if ui.is_pressed(:char('q'), help: "quit") { ui.quit() }
  ui.key_help()
}
