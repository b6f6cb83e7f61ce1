// Takes the place of the boards while the next round waits to be confirmed.
import unicode
import extra/term_ui as ui
import ./app { App }
import ./field { Field }
import ./lineup { Board, PlayerId }
import ./round_table
import ./standings { points_text }
import ./styles { Hint, hint }

const points_column = ui.TableColumn { title: "Points", width: :fit, align: :center }

pub fn show(edit desk: App) {
  draft = copy (desk.shown_draft() else return)
  ui.panel("Round {desk.round + 1}, proposed", width: :weighted(11), () => {
    desk.row = round_table.show(
      desk,
      draft.sheet(),
      points_column,
      middle_cell: (_, board) => points_cell(draft.field, board),
      seat_style: (_, _) => styles.plain,
    )

    if ui.is_pressed(:char('1')) { desk.pick(:first) }
    if ui.is_pressed(:char('2')) { desk.pick(:second) }
    if ui.is_pressed(:escape) { desk.picked = none }
    if ui.is_pressed(:char('u')) { desk.discard_draft() }
  })
}

pub fn row_hints(desk: App) -> List<Hint> {
  verb = if desk.picked is none { "swap" } else { "with" }
  players: List<PlayerId> = match desk.selected_row() {
    some(:board(board)) => [board.first, board.second]
    some(:bye(player)) => [player]
    some(:away(_)) | none => []
  }

  var items = List<Hint>()
  for at, player in players {
    items.push(hint("{at + 1}", "{verb} {desk.name_of(player)}"))
  }

  if desk.picked is some(player) { return items + [hint("Esc", "leave {desk.name_of(player)}")] }
  items + [hint("p", "start over"), hint("u", "unpair")]
}

fn points_cell(field: Field, board: Board) {
  if field.is_rematch(board) {
    return ui.label("rematch", style: styles.bad, align: :center)
  }

  first = points_text(field.entrants[board.first].score)
  second = points_text(field.entrants[board.second].score)
  ui.label("{unicode.pad_start(first, 2)} v {unicode.pad_end(second, 2)}", align: :center)
}
