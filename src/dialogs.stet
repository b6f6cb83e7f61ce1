// The boxes that open over the desk. While one is open, it takes every key.
import extra/term_ui as ui
import ./app { App }
import ./styles { hint, hints }

pub fn show(edit desk: App) {
  dialog = desk.dialog else return
  match dialog {
    :not_saved(reason) => not_saved(edit desk, reason)
  }
}

// Only Esc closes this, so that someone who is typing results quickly can't miss it.
fn not_saved(edit desk: App, reason: Str) {
  ui.dialog("not saved", "Not saved", width: :fixed(64), gap: 1, () => {
    ui.text("That change wasn't saved.", style: styles.bad)
    ui.text(reason)
    hints([hint("Esc", "close")])
    if ui.is_pressed(:escape) { desk.dialog = none }
  })
}
