// The boxes that open over the desk. While one is open, it takes every key.
import extra/term_ui as ui
import ./app { App, Dialog }
import ./explain { Explanation }
import ./guide
import ./later_rounds { Fault }
import ./reports { Unsaved }
import ./sign_up { SignUp }
import ./styles { Hint, hint, hints, notice_line }
import ./tournament { Outcome }
import ./warnings

pub fn show(edit desk: App) {
  dialog = desk.dialog else return
  match dialog {
    :add_player => add_players(edit desk)
    :rename => rename(edit desk)
    :forfeit => forfeit(edit desk)
    :confirm => confirm(edit desk)
    :take_back => take_back(edit desk)
    :why(explanation) => why(edit desk, explanation)
    :guide(page) => guide_pages(edit desk, page)
    :not_saved(unsaved) => not_saved(edit desk, unsaved, next: none)
    :not_added(unsaved) => not_saved(edit desk, unsaved, next: :add_player)
    :spoiled(news, faults) => spoiled(edit desk, news, faults)
  }
}

fn add_players(edit desk: App) {
  if pasted_list() is some(list) {
    desk.offer_list(list)
    ui.scroll_to("names", 0)
  }

  // The field is still drawn under a list, so that it keeps its cursor.
  if ask_name(edit desk, "Add players", "add") { desk.add_player() }
  ask_about_list(edit desk)
}

fn rename(edit desk: App) {
  if pasted_list() is some(list) {
    desk.notice = "That's a list of {list.lines.size} names. Paste just one here."
  }

  if ask_name(edit desk, "Change a name", "save") { desk.rename() }
}

// Takes a list before the field can, since that would run its lines together.
fn pasted_list() -> SignUp? {
  var list: SignUp? = none
  ui.intercept_keys(event => {
    if event is :paste(text) { list = SignUp.from_paste(text) }
    list is not none
  })

  list
}

// Returns true when the name is entered.
fn ask_name(edit desk: App, title: Str, action: Str) -> Bool {
  var is_entered = false
  ui.dialog("name", title, width: :fixed(64), gap: 1, () => {
    is_entered = ui.text_input("name", edit desk.typed, placeholder: "Name")
    notice_line(desk.notice)
    hints([hint("Enter", action), hint("Esc", "close")])
    if ui.is_pressed(:escape) { desk.dialog = none }
  })

  is_entered
}

fn ask_about_list(edit desk: App) {
  list = copy (desk.sign_up else return)
  count = list.lines.size
  digits = "{list.lines[count - 1].number}".size
  ui.dialog("list", "Add {count} players?", width: :fixed(64), gap: 1, () => {
    ui.text("{count} names, with their line numbers:")
    ui.scroll_list("names", count, height: :at_most(12), item: at => ui.row(gap: 1, () => {
      line = list.lines[at]
      ui.label("{line.number}", style: styles.muted, align: :right, width: :fixed(digits))
      ui.text(line.name, width: :fill)
    }))

    var keys: List<Hint> = [hint("↑↓", "scroll"), hint("Esc", "go back")]
    if list.refusal is some(reason) {
      ui.text("{reason} Nobody is added.", style: styles.bad)
    } else {
      keys.insert(0, hint("Enter", "add them all"))
    }

    hints(keys)
    if ui.is_pressed(:enter) { desk.add_list() }
    if ui.is_pressed(:escape) { desk.sign_up = none }
  })
}

fn forfeit(edit desk: App) {
  board = desk.board() else panic("only a game is forfeited")
  choices: [(Char, Outcome, Text); 3] = [
    ('1', :first_by_forfeit, "{desk.name_of(board.first)} wins by forfeit"),
    ('2', :second_by_forfeit, "{desk.name_of(board.second)} wins by forfeit"),
    ('b', :both_absent, "Both are absent"),
  ]
  ui.dialog("forfeit", "Forfeit on board {desk.row + 1}", width: :fixed(64), gap: 1, () => {
    ui.column(() => {
      for (key, outcome, meaning) in choices {
        ui.row(gap: 1, () => {
          ui.label("{key}", style: styles.accent, width: :fixed(1))
          ui.text(meaning, width: :fill)
        })

        if ui.is_pressed(:char(key)) {
          desk.dialog = none
          desk.record(outcome)
        }
      }
    })

    hints([hint("Esc", "no change")])
    if ui.is_pressed(:escape) { desk.dialog = none }
  })
}

fn confirm(edit desk: App) {
  draft = desk.draft else panic("only a draft is confirmed")
  round = desk.tournament.rounds.size + 1
  cautions = warnings.about(draft, desk.tournament)
  ui.dialog("confirm", "Confirm round {round}?", width: :fixed(64), gap: 1, () => {
    for warning in cautions { ui.text(warning, style: styles.caution) }

    bye = if draft.lineup.bye is some(player) {
      ", and a bye for {desk.name_of(player)}"
    } else {
      ""
    }

    boards = draft.lineup.boards.size.with_noun("board", "boards")
    ui.text(
      "{boards}{bye}. Once it's confirmed, this pairing can only be taken back while it has no result."
    )
    hints([hint("Enter", "confirm"), hint("Esc", "go back")])
    if ui.is_pressed(:enter) { desk.confirm() }
    if ui.is_pressed(:escape) { desk.dialog = none }
  })
}

fn take_back(edit desk: App) {
  ui.dialog("take back", "Take back round {desk.round + 1}?", width: :fixed(64), gap: 1, () => {
    ui.text(
      "Its boards, its bye and its half points go. Anyone who was away for it is marked again, unless they're withdrawn."
    )
    hints([hint("Enter", "take it back"), hint("Esc", "keep it")])
    if ui.is_pressed(:enter) { desk.take_back() }
    if ui.is_pressed(:escape) { desk.dialog = none }
  })
}

fn why(edit desk: App, explanation: Explanation) {
  ui.dialog("why", explanation.title, width: :fixed(76), gap: 1, () => {
    for section in explanation.sections {
      ui.column(() => {
        ui.text(section.heading, style: styles.strong)
        for line in section.lines { ui.text(line) }
      })
    }

    hints([hint("Esc", "close")])
    if ui.is_pressed(:escape) or ui.is_pressed(:char('w')) { desk.dialog = none }
  })
}

fn guide_pages(edit desk: App, shown: Size) {
  ui.dialog("guide", "How the desk works", width: :fixed(76), gap: 1, () => {
    var page = shown
    ui.tabs("page", guide.titles, edit page)
    desk.dialog = :guide(page)
    guide.show(page)
    hints([hint("←→", "page"), hint("Esc", "close")])
    if ui.is_pressed(:escape) or ui.is_pressed(:char('?')) { desk.dialog = none }
  })
}

// Only Esc closes this, so that someone who is typing results quickly can't miss it.
fn not_saved(edit desk: App, unsaved: Unsaved, next: Dialog?) {
  ui.dialog("not saved", "Not saved", width: :fixed(64), gap: 1, () => {
    ui.text("That change wasn't saved.", style: styles.bad)
    ui.text(unsaved.reason)
    if unsaved.lost.is_empty() {
      hints([hint("Esc", "close")])
    } else {
      count = unsaved.lost.size.with_noun("result", "results")
      ui.text("The desk had {count} that the file lacks or has changed:", style: styles.caution)
      lines_to_read(unsaved.lost)
    }

    if ui.is_pressed(:escape) { desk.dialog = next }
  })
}

// Only Esc closes this too.
fn spoiled(edit desk: App, news: Text, faults: [Fault]) {
  ui.dialog("spoiled", "Check the later rounds", width: :fixed(64), gap: 1, () => {
    // The news has names in it, so it may be long enough to need scrolling.
    lines_to_read([news] + faults.map(fault => fault_text(desk, fault)))
    if ui.is_pressed(:escape) { desk.dialog = none }
  })
}

fn fault_text(desk: App, fault: Fault) -> Text {
  board = desk.tournament.rounds[fault.round].lineup.boards[fault.board]
  wrong = match fault.flaw {
    :rematch => "{desk.name_of(board.first)}–{desk.name_of(board.second)} is now a rematch"
    :over_limit(side) => "{desk.name_of(board.player(side))} is now over the side limit"
  }

  "Round {fault.round + 1}: {wrong}."
}

// These scroll by themselves, so that the keys below them stay in view at 24 rows.
fn lines_to_read(lines: [Text]) {
  ui.scroll_list("lines", lines.size, height: :at_most(10), item: at => ui.text(lines[at]))
  hints([hint("↑↓ PgUp PgDn", "scroll"), hint("Esc", "close")])
}
