// The boxes that open over the desk. While one is open, it takes every key.
import extra/term_ui as ui
import ./app { App }
import ./styles { hint, hints, notice_line }

pub fn show(edit desk: App) {
  dialog = desk.dialog else return
  match dialog {
    :add_player => if ask_name(edit desk, "Add players", "add") { desk.add_player() }
    :rename => if ask_name(edit desk, "Change a name", "save") { desk.rename() }
    :not_saved(reason) => not_saved(edit desk, reason)
  }
}

// Returns true when the name is entered.
fn ask_name(edit desk: App, title: Str, action: Str) -> Bool {
  var is_entered = false
  ui.dialog("name", title, width: :fixed(64), gap: 1, () => {
    is_entered = ui.text_input("name", edit desk.typed, placeholder: "Name")
    notice_line(desk.notice)
    hints([hint("Enter", action), hint("Esc", "close")])
    if ui.is_pressed(:escape) { desk.dialog = none }
  })

  is_entered
}

// Only Esc closes this, so that someone who is typing results quickly can't miss it.
fn not_saved(edit desk: App, reason: Str) {
  ui.dialog("not saved", "Not saved", width: :fixed(64), gap: 1, () => {
    ui.text("That change wasn't saved.", style: styles.bad)
    ui.text(reason)
    hints([hint("Esc", "close")])
    if ui.is_pressed(:escape) { desk.dialog = none }
  })
}
