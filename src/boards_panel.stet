// The left of the screen: who sits where in one round.
import extra/term_ui as ui
import extra/tui { Style }
import ./app { App }
import ./lineup { Lineup, Side }
import ./name_cell
import ./styles { Hint, hint }
import ./tournament { Outcome }

pub const name = "boards"

const columns = [
  ui.TableColumn { title: "#", width: :fit, align: :right },
  ui.TableColumn { title: "First" },
  ui.TableColumn { title: "Result", width: :fixed(6), align: :center },
  ui.TableColumn { title: "Second" },
]

table outcome_text(outcome: Outcome?) -> Str {
  :first_won         => "1–0"
  :draw              => "½–½"
  :second_won        => "0–1"
  :first_by_forfeit  => "1F–0F"
  :second_by_forfeit => "0F–1F"
  :both_absent       => "0F–0F"
  none               => "·"
}

pub fn show(edit desk: App) {
  lineup = desk.lineup() else return welcome()
  ui.panel("Round {desk.round + 1}", width: :weighted(11), () => {
    rows = lineup.row_count() + desk.away().size
    desk.row = ui.table_list(name, columns, rows, desk.row, (row, column) => {
      if row < lineup.boards.size {
        board_cell(desk, lineup, row, column)
      } else if row < lineup.row_count() {
        bye_cell(desk, lineup, column)
      } else {
        away_cell(desk, row - lineup.row_count(), column)
      }
    })

    if ui.is_pressed(:char('1')) { desk.record(:first_won) }
    if ui.is_pressed(:char('2')) { desk.record(:second_won) }
    if ui.is_pressed(:char('d')) { desk.record(:draw) }
    if ui.is_pressed(:char('0')) { desk.record(none) }
    if ui.is_pressed(:char('f')) { desk.ask_about_forfeit() }
    if ui.is_pressed(:char('u')) { desk.ask_to_take_back() }
  })
}

// The keys name the players, so that the organizer needn't work out who went first.
pub fn row_hints(desk: App) -> List<Hint> {
  // A round that can be taken back has no result to clear, so one hint takes the other's place.
  take_back: Hint? = if desk.take_back_refusal() is none { hint("u", "take back") } else { none }

  board = desk.board() else return [take_back].filter_map(item => item)
  [
    hint("1", "{desk.name_of(board.first)} won"),
    hint("2", "{desk.name_of(board.second)} won"),
    hint("d", "draw"),
    hint("f", "forfeit"),
    take_back else hint("0", "no result"),
  ]
}

fn welcome() {
  ui.panel("Welcome", width: :weighted(11), height: :fill, gap: 1, padding: (1, 1), () => {
    ui.text("No round has been paired yet.")
    ui.text("Press a to add the players, and then p to pair them.")
    ui.text("To try a made-up club instead, start the desk with --demo.", style: styles.muted)
  })
}

fn board_cell(desk: App, lineup: Lineup, row: Size, column: Size) {
  outcome = desk.tournament.rounds[desk.round].outcomes[row]
  board = lineup.boards[row]
  match column {
    0 => ui.label("{row + 1}", align: :right)
    1 => name_cell.show(desk.name_of(board.first), style: name_style(:first, outcome))
    2 => ui.label(outcome_text(outcome), align: :center)
    else => name_cell.show(desk.name_of(board.second), style: name_style(:second, outcome))
  }
}

table name_style(side: Side, outcome: Outcome?) -> Style {
  :first  | :first_won or :first_by_forfeit   => styles.good
  :second | :second_won or :second_by_forfeit => styles.good
  _       | _                                 => styles.plain
}

fn bye_cell(desk: App, lineup: Lineup, column: Size) {
  match column {
    1 => name_cell.show(desk.name_of(lineup.player_at(:bye)))
    2 => ui.label("bye", align: :center)
    else => ui.label("")
  }
}

// `at` counts from the first of those who are away.
pub fn away_cell(desk: App, at: Size, column: Size) {
  match column {
    1 => name_cell.show(desk.name_of(desk.away()[at]))
    2 => ui.label("away", align: :center)
    else => ui.label("")
  }
}
