// The right of the screen: everyone's place, score and tiebreaks.
import extra/term_ui as ui
import ./app { App }
import ./name_cell
import ./standings { Standing, points_text, quarters_text }
import ./styles { Hint, hint }

pub const name = "standings"

const result_keys = "12d0f"

const columns = [
  ui.TableColumn { title: "#", width: :fit, align: :right },
  ui.TableColumn { title: "Player" },
  ui.TableColumn { title: "Pts", width: :fit, align: :right },
  ui.TableColumn { title: "Buch", width: :fit, align: :right },
  ui.TableColumn { title: "SB", width: :fit, align: :right },
  ui.TableColumn { title: "W", width: :fit, align: :right },
]

pub fn show(edit desk: App) {
  ui.panel("Standings", width: :weighted(10), () => {
    rows = desk.standings
    at = rows.find_where(row => row.player == desk.player) else 0
    selected = ui.table_list(name, columns, rows.size, at, (row, column) => {
      cell(desk, rows[row], column)
    })

    if rows.get(selected) is some(row) {
      desk.player = row.player
      if ui.is_pressed(:char('x')) { desk.toggle_withdrawn() }
      if ui.is_pressed(:char('h')) { desk.toggle_away() }
      if ui.is_pressed(:char('n')) { desk.start_renaming() }
    }

    for key in result_keys.chars {
      if ui.is_pressed(:char(key)) { desk.notice = way_to_boards(desk) }
    }
  })
}

fn way_to_boards(desk: App) -> Str {
  if desk.sheet() is none { return "There are no boards yet. Press p to pair a round." }
  "That key works on the boards. Press Tab to get back to them."
}

pub fn row_hints(desk: App) -> List<Hint> {
  player = desk.tournament.players.get(desk.player) else return []
  action = if player.is_active { "withdraw" } else { "bring back" }
  items: List<Hint> = [hint("x", "{action} {player.name}"), hint("n", "change the name")]
  if not player.is_active { return items }
  presence = if desk.tournament.is_away(desk.player) { "not away" } else { "away" }
  items + [hint("h", "{presence} for round {desk.tournament.rounds.size + 1}")]
}

fn cell(desk: App, row: Standing, column: Size) {
  player = desk.tournament.players[row.player]
  style = if player.is_active { styles.plain } else { styles.muted }
  match column {
    0 => ui.label("{row.place}", style: style, align: :right)
    1 => name_cell.show(
      player.name,
      mark(player.is_active, desk.tournament.is_away(row.player)),
      style,
    )
    2 => ui.label(aligned(points_text(row.score)), style: styles.strong, align: :right)
    3 => ui.label(aligned(points_text(row.buchholz)), style: style, align: :right)
    4 => ui.label(aligned(quarters_text(row.sonneborn_berger)), style: style, align: :right)
    else => ui.label("{row.history.count_of(:won)}", style: style, align: :right)
  }
}

table mark(is_active: Bool, is_away: Bool) -> Str {
  false | _     => "(out) "
  true  | true  => "(away) "
  true  | false => ""
}

// Leaves room for a fraction after a whole number, so that the digits line up.
fn aligned(points: Str) -> Text {
  if points.is_ascii() { "{points} " } else { points }
}
