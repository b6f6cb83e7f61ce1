// The whole screen, and the keys that work wherever the focus is.
import extra/term_ui as ui
import ./app { App }
import ./boards_panel
import ./dialogs
import ./draft_panel
import ./round_table
import ./standings_panel
import ./styles { hint, hints, notice_line }
import ./warnings

const usual_rows = 24

// However much the footer has to say, it leaves these: one for the title, three for a panel's
// border and headings, and nine for the tallest name that has to be shown in full.
const rows_above_footer = 13

// This runs again after every key, so the state only changes inside a handler.
pub fn show(edit desk: App) {
  ui.intercept_keys(_ => {
    desk.notice.clear()
    false
  })

  ui.with_size((_, rows) => {
    title_bar(desk)
    ui.row(height: :fill, () => {
      if desk.shown_draft() is none {
        boards_panel.show(edit desk)
      } else {
        draft_panel.show(edit desk)
      }

      standings_panel.show(edit desk)
    })

    ui.column(height: :at_most(max(rows, usual_rows) - rows_above_footer), () => footer(desk))
  })

  if ui.is_pressed(:left) { desk.show_earlier_round() }
  if ui.is_pressed(:right) { desk.show_later_round() }
  if ui.is_pressed(:char('p')) {
    desk.pair()
    ui.focus(round_table.name)
  }

  if desk.shown_draft() is not none and ui.is_pressed(:char('c')) { desk.ask_to_confirm() }
  if ui.is_pressed(:char('w')) { desk.ask_why() }
  if ui.is_pressed(:char('?')) { desk.dialog = :guide(0) }
  if ui.is_pressed(:char('a')) { desk.start_adding() }
  if not desk.standings.is_empty() and ui.is_pressed(:char('x')) {
    ui.focus(standings_panel.name)
    desk.notice = "Choose the player in the standings, and press x again."
  }

  if ui.is_pressed(:char('q')) { ui.quit() }
  dialogs.show(edit desk)
}

fn footer(desk: App) {
  if desk.shown_draft() is some(draft) {
    style = if draft.objection() is none { styles.caution } else { styles.bad }
    for warning in warnings.about(draft, desk.tournament) { ui.text(warning, style: style) }
  }

  // A dialog has its own keys. These rows stay, so that the screen behind it doesn't jump.
  if desk.dialog is not none {
    return ui.column(height: :fixed(3), () => {})
  }

  notice_line(desk.notice)
  is_on_boards = ui.has_focus(round_table.name)
  hints(
    if not is_on_boards {
      standings_panel.row_hints(desk)
    } else if desk.shown_draft() is not none {
      draft_panel.row_hints(desk)
    } else {
      boards_panel.row_hints(desk)
    }
  )
  hints([
    if desk.shown_draft() is none { hint("p", "pair") } else { hint("c", "confirm") },
    hint("w", "why"),
    hint("a", "add"),
    hint("x", "withdraw"),
    hint("←→", "round"),
    hint("Tab", "list"),
    hint("?", "guide"),
    hint("q", "quit"),
  ])
}

fn title_bar(desk: App) {
  ui.row(gap: 3, padding: (1, 0), () => {
    ui.label("Pairing Desk", style: styles.accent)
    ui.label(progress(desk), width: :fill)
    ui.label(desk.tournament.active_players().size.with_noun("player", "players"))
  })
}

fn progress(desk: App) -> Text {
  if desk.shown_draft() is not none { return "Round {desk.round + 1}: not confirmed yet" }
  rounds = desk.tournament.rounds
  round = rounds.get(desk.round) else return ""
  missing = round.missing_results()
  state = if missing == 0 {
    "all results in"
  } else {
    "{missing.with_noun("result", "results")} to come"
  }

  "Round {desk.round + 1} of {rounds.size}: {state}"
}
