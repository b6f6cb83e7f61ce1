// A player's name, as the boards and the standings show it.
import extra/term_ui as ui
import extra/tui { Frame, Style }
import ./styles

// A name of up to this many columns is never cut.
const full_columns = 40

// A name that doesn't fit goes on to further lines. `mark` goes before it, and doesn't count toward
// its length.
pub fn show(name: Str, mark: Str = "", style: Style = styles.plain) {
  ui.with_size(height: :fit, children: (columns, _) => {
    limit = max(columns - tui.display_width(mark), full_columns)
    text = "{mark}{tui.truncate(name, limit)}"
    if tui.display_width(text) <= columns { return ui.label(text, style: style) }

    ui.row(() => {
      ui.canvas(width: :fixed(1), height: :auto, draw: (edit frame) => draw_bracket(edit frame))
      ui.text(text, style: style, width: :fill)
    })
  })
}

// This joins a name's lines. It begins on the first, so that the start of a name at the foot of a
// list can't pass for all of it.
fn draw_bracket(edit frame: Frame) {
  for row in 0..frame.rows {
    part = if row == 0 { "┌" } else if row + 1 < frame.rows { "│" } else { "└" }
    frame.put(0, row, part, styles.muted)
  }
}
