// Takes the place of the boards while the next round waits to be confirmed.
import unicode
import extra/term_ui as ui
import ./app { App }
import ./boards_panel
import ./draft { Draft }
import ./lineup { PlayerId }
import ./name_cell
import ./standings { points_text }
import ./styles { Hint, hint }

const columns = [
  ui.TableColumn { title: "#", width: :fit, align: :right },
  ui.TableColumn { title: "First" },
  ui.TableColumn { title: "Points", width: :fit, align: :center },
  ui.TableColumn { title: "Second" },
]

pub fn show(edit desk: App) {
  draft = copy (desk.shown_draft() else return)
  ui.panel("Round {desk.round + 1}, proposed", width: :weighted(11), () => {
    rows = draft.lineup.row_count() + desk.away().size
    desk.row = ui.table_list(boards_panel.name, columns, rows, desk.row, (row, column) => {
      if row < draft.lineup.boards.size {
        board_cell(desk, draft, row, column)
      } else if row < draft.lineup.row_count() {
        bye_cell(desk, draft, column)
      } else {
        boards_panel.away_cell(desk, row - draft.lineup.row_count(), column)
      }
    })

    if ui.is_pressed(:char('1')) { desk.pick(:first) }
    if ui.is_pressed(:char('2')) { desk.pick(:second) }
    if ui.is_pressed(:escape) { desk.picked = none }
    if ui.is_pressed(:char('u')) { desk.discard_draft() }
  })
}

pub fn row_hints(desk: App, draft: Draft) -> List<Hint> {
  verb = if desk.picked is none { "swap" } else { "with" }
  players: List<PlayerId> = if draft.lineup.boards.get(desk.row) is some(board) {
    [board.first, board.second]
  } else if desk.row < draft.lineup.row_count() {
    [draft.lineup.player_at(:bye)]
  } else {
    []
  }

  var items = List<Hint>()
  for at, player in players {
    items.push(hint("{at + 1}", "{verb} {desk.name_of(player)}"))
  }

  if desk.picked is some(player) { return items + [hint("Esc", "leave {desk.name_of(player)}")] }
  items + [hint("p", "start over"), hint("u", "unpair")]
}

fn board_cell(desk: App, draft: Draft, row: Size, column: Size) {
  board = draft.lineup.boards[row]
  match column {
    0 => ui.label("{row + 1}", align: :right)
    1 => player_cell(desk, board.first)
    2 if draft.field.is_rematch(board) => ui.label("rematch", style: styles.bad, align: :center)
    2 => {
      first = points_text(draft.field.entrants[board.first].score)
      second = points_text(draft.field.entrants[board.second].score)
      ui.label("{unicode.pad_start(first, 2)} v {unicode.pad_end(second, 2)}", align: :center)
    }
    else => player_cell(desk, board.second)
  }
}

fn bye_cell(desk: App, draft: Draft, column: Size) {
  match column {
    1 => player_cell(desk, draft.lineup.player_at(:bye))
    2 => ui.label("bye", align: :center)
    else => ui.label("")
  }
}

fn player_cell(desk: App, player: PlayerId) {
  name = desk.name_of(player)
  if desk.picked == player {
    name_cell.show(name, "▸", styles.caution)
  } else {
    name_cell.show(name)
  }
}
