// The table on the left of the screen, which a confirmed round and a draft share.
import extra/term_ui as ui
import extra/tui { Style }
import ./app { App }
import ./lineup { Board, PlayerId, Side }
import ./name_cell
import ./sheet { Sheet }
import ./styles

pub const name = "boards"

// Returns the selected row. For a board, `middle_cell` draws what's between its players, under
// `middle`, and `seat_style` colors their names. Both are given that board's row.
pub fn show(
  desk: App,
  sheet: Sheet,
  middle: ui.TableColumn,
  middle_cell: fn(Size, Board),
  seat_style: fn(Size, Side) -> Style,
) -> Size {
  columns = [
    ui.TableColumn { title: "#", width: :fit, align: :right },
    ui.TableColumn { title: "First" },
    middle,
    ui.TableColumn { title: "Second" },
  ]
  ui.table_list(name, columns, sheet.row_count(), desk.row, (row, column) => {
    match sheet.row(row) else panic("the sheet has each row that it counts") {
      :board(board) => match column {
        0 => ui.label("{row + 1}", align: :right)
        1 => player_cell(desk, board.first, seat_style(row, :first))
        2 => middle_cell(row, board)
        else => player_cell(desk, board.second, seat_style(row, :second))
      }
      :bye(player) => unseated_cell(desk, player, "bye", column)
      :away(player) => unseated_cell(desk, player, "away", column)
    }
  })
}

fn unseated_cell(desk: App, player: PlayerId, reason: Str, column: Size) {
  match column {
    1 => player_cell(desk, player, styles.plain)
    2 => ui.label(reason, align: :center)
    else => ui.label("")
  }
}

// A pick can outlast a draft that was unpaired, and mustn't then show in a confirmed round.
fn player_cell(desk: App, player: PlayerId, style: Style) {
  if desk.picked == player and desk.shown_draft() is not none {
    name_cell.show(desk.name_of(player), "▸", styles.caution)
  } else {
    name_cell.show(desk.name_of(player), style: style)
  }
}
