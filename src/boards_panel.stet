// The left of the screen: who sits where in one round.
import extra/term_ui as ui
import extra/tui { Style }
import ./app { App }
import ./lineup { Side }
import ./round_table
import ./styles { Hint, hint }
import ./tournament { Outcome }

const result_column = ui.TableColumn { title: "Result", width: :fixed(6), align: :center }

table outcome_text(outcome: Outcome?) -> Str {
  :first_won         => "1–0"
  :draw              => "½–½"
  :second_won        => "0–1"
  :first_by_forfeit  => "1F–0F"
  :second_by_forfeit => "0F–1F"
  :both_absent       => "0F–0F"
  none               => "·"
}

pub fn show(edit desk: App) {
  if desk.sheet() is none { return welcome() }
  ui.panel("Round {desk.round + 1}", width: :weighted(11), () => {
    round = desk.tournament.rounds[desk.round]
    desk.row = round_table.show(
      desk,
      round.sheet(),
      result_column,
      middle_cell: (row, _) => ui.label(outcome_text(round.outcomes[row]), align: :center),
      seat_style: (row, side) => name_style(side, round.outcomes[row]),
    )

    if ui.is_pressed(:char('1')) { desk.record(:first_won) }
    if ui.is_pressed(:char('2')) { desk.record(:second_won) }
    if ui.is_pressed(:char('d')) { desk.record(:draw) }
    if ui.is_pressed(:char('0')) { desk.record(none) }
    if ui.is_pressed(:char('f')) { desk.ask_about_forfeit() }
    if ui.is_pressed(:char('u')) { desk.ask_to_take_back() }
  })
}

// The keys name the players, so that the organizer needn't work out who went first.
pub fn row_hints(desk: App) -> List<Hint> {
  // A round that can be taken back has no result to clear, so one hint takes the other's place.
  take_back: Hint? = if desk.take_back_refusal() is none { hint("u", "take back") } else { none }

  board = desk.board() else return [take_back].filter_map(item => item)
  [
    hint("1", "{desk.name_of(board.first)} won"),
    hint("2", "{desk.name_of(board.second)} won"),
    hint("d", "draw"),
    hint("f", "forfeit"),
    take_back else hint("0", "no result"),
  ]
}

fn welcome() {
  ui.panel("Welcome", width: :weighted(11), height: :fill, gap: 1, padding: (1, 1), () => {
    ui.text("No round has been paired yet.")
    ui.text("Press a to add the players, and then p to pair them.")
    ui.text("To try a made-up club instead, start the desk with --demo.", style: styles.muted)
  })
}

table name_style(side: Side, outcome: Outcome?) -> Style {
  :first  | :first_won or :first_by_forfeit   => styles.good
  :second | :second_won or :second_by_forfeit => styles.good
  _       | _                                 => styles.plain
}
