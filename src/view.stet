// The whole screen, and the keys that work wherever the focus is.
import extra/term_ui as ui
import ./app { App }
import ./boards_panel
import ./dialogs
import ./standings_panel
import ./styles { hint, hints, notice_line }

// This runs again after every key, so the state only changes inside a handler.
pub fn show(edit desk: App) {
  ui.intercept_keys(_ => {
    desk.notice.clear()
    false
  })

  title_bar(desk)
  ui.row(height: :fill, () => {
    boards_panel.show(edit desk)
    standings_panel.show(edit desk)
  })

  footer(desk)

  if ui.is_pressed(:left) { desk.show_earlier_round() }
  if ui.is_pressed(:right) { desk.show_later_round() }
  if ui.is_pressed(:char('a')) { desk.start_adding() }
  if not desk.standings.is_empty() and ui.is_pressed(:char('x')) {
    ui.focus(standings_panel.name)
    desk.notice = "Choose the player in the standings, and press x again."
  }

  if ui.is_pressed(:char('q')) { ui.quit() }
  dialogs.show(edit desk)
}

fn footer(desk: App) {
  notice_line(if desk.dialog is none { desk.notice } else { "" })
  is_on_boards = ui.has_focus(boards_panel.name)
  hints(if is_on_boards { boards_panel.row_hints(desk) } else { standings_panel.row_hints(desk) })
  hints([
    hint("a", "add"),
    hint("x", "withdraw"),
    hint("←→", "round"),
    hint("Tab", if is_on_boards { "standings" } else { "boards" }),
    hint("q", "quit"),
  ])
}

fn title_bar(desk: App) {
  ui.row(gap: 3, padding: (1, 0), () => {
    ui.label("Pairing Desk", style: styles.accent)
    ui.label(progress(desk), width: :fill)
    ui.label(desk.tournament.active_players().size.with_noun("player", "players"))
  })
}

fn progress(desk: App) -> Text {
  rounds = desk.tournament.rounds
  round = rounds.get(desk.round) else return ""
  missing = round.missing_results()
  state = if missing == 0 {
    "all results in"
  } else {
    "{missing.with_noun("result", "results")} to come"
  }

  "Round {desk.round + 1} of {rounds.size}: {state}"
}
