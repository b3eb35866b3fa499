// The boxes that open over the grid.
import extra/term_ui as ui
import ./app { App }

pub fn show(edit app: App) {
  dialog = app.dialog else return
  match dialog {
    :quit => confirm_quit(edit app)
  }
}

fn confirm_quit(edit app: App) {
  ui.dialog("quit", "Save before you quit?", () => {
    ui.text("The new times of {app.unsaved().size.with_noun("job", "jobs")} aren't saved.\n")
    if ui.is_pressed(:char('s'), help: "save and quit") {
      app.dialog = none
      app.save()

      // If the save failed, the grid stays open to say why.
      if app.unsaved().is_empty() { ui.quit() }
    }

    if ui.is_pressed(:char('d'), help: "discard") { ui.quit() }
    if ui.is_pressed(:escape, help: "go back") { app.dialog = none }
    ui.key_help()
  })
}
